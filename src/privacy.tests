// privacy.stet leaves out the list of sets, placing an order, asking for a replacement, and the
// calls about accounts. The first two tests try them all, and any that are added later.
import server/scenarios
import server/scenarios { anonymous }
import server/two_worlds
import ./main { play }
import ./people
import ./sets
import ./helpers/accounts { invited }
import ./helpers/lab {
  Lab, asking, codes_in, delivered_set, open_lab, ordering, plan_for, recording,
}

with scenarios

test "a researcher can't tell that another has ordered a set" {
  set_time_limit(5m)
  two_worlds.run(play, worlds => {
    (lab, (bo, _)) = (open_lab(), invited("bo"))
    order = ordering(lab.springs, plan_for(1))
    _ = bo.send(order)
    _ = worlds.secretly(
      owner: lab.ann,
      outsiders: [copy bo, anonymous()],
      () => lab.ann.post_call(order),
    )

    _ = bo.send(order)
  })
}

test "a researcher can't tell that another has had a part replaced" {
  set_time_limit(5m)
  two_worlds.run(play, worlds => {
    (lab, (bo, _)) = (open_lab(), invited("bo"))
    bos_lab = Lab { ..lab, ann: copy bo }
    (anns_code, bos_id) =
      (codes_in(lab, delivered_set(lab, rounds: 1))[0], delivered_set(bos_lab, rounds: 1))
    _ = worlds.secretly(
      owner: lab.ann,
      outsiders: [copy bo, anonymous()],
      () => lab.ann.post_call(asking(anns_code)),
    )

    for code in [anns_code, codes_in(bos_lab, bos_id)[0]] {
      _ = bo.post_call(recording(code, none, none))
      _ = bo.post_call(asking(code))
    }
  })
}

test "each researcher's list has just their own sets, newest first, whatever their role becomes" {
  play(() => {
    (lab, (bo, _)) = (open_lab(), invited("bo"))
    first = lab.order()
    bos = bo.send(ordering(lab.springs, plan_for(1)))
    last = lab.order()
    expect bo.send(Server.sets.list()).map(it => it.id) == [bos]

    lab.manager.send(Server.people.set_role(lab.ann_id, :technician))
    expect lab.ann.send(Server.sets.list()).map(it => (it.id, it.researcher, it.is_own))
      == [(last, "ann", true), (bos, "bo", false), (first, "ann", true)]
    lab.manager.send(Server.people.set_role(lab.ann_id, :researcher))
    expect lab.ann.send(Server.sets.list()).map(it => it.id) == [last, first]
  })
}
