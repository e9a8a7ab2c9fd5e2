// privacy.stet leaves out the list of sets, placing an order, and the calls about accounts. The
// first test tries them all, and any that are added later.
import calls { Seen }
import server/scenarios
import server/scenarios { anonymous }
import server/two_worlds
import ./main { play }
import ./orders { open_lab, plan_for }
import ./people { invited }
import ./sets

with scenarios

test "a researcher can't tell that another has ordered a set" {
  set_time_limit(5m)
  two_worlds.run(play, worlds => {
    (lab, (bo, _)) = (open_lab(), invited("bo"))
    ordering = Server.orders.place(Seen.of(lab.springs), plan_for(1))
    _ = bo.send(ordering)
    _ = worlds.secretly(
      owner: lab.ann,
      outsiders: [copy bo, anonymous()],
      () => lab.ann.post_call(ordering),
    )

    _ = bo.send(ordering)
  })
}

test "each researcher's list has just their own sets, newest first, whatever their role becomes" {
  play(() => {
    (lab, (bo, _)) = (open_lab(), invited("bo"))
    first = lab.order()
    bos = bo.send(Server.orders.place(Seen.of(lab.springs), plan_for(1)))
    last = lab.order()
    expect bo.send(Server.sets.list()).map(it => it.id) == [bos]

    lab.manager.send(Server.people.set_role(lab.ann_id, :technician))
    expect lab.ann.send(Server.sets.list()).map(it => (it.id, it.researcher, it.is_own))
      == [(last, "ann", true), (bos, "bo", false), (first, "ann", true)]
    lab.manager.send(Server.people.set_role(lab.ann_id, :researcher))
    expect lab.ann.send(Server.sets.list()).map(it => it.id) == [last, first]
  })
}
