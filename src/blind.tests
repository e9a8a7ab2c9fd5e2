// blind.stet proves that opening a set gives nothing away. These try every other call too. Each
// plays a scene twice, changing only a secret, and fails if an outsider is sent anything different.
import calls { Seen }
import test_tabs { css }
import server/scenarios
import server/scenarios { anonymous, becomes_true }
import server/two_worlds
import ./bench { codes_in, locking, record_sevens, recording }
import ./main { play }
import ./orders { open_lab, plan_for }
import ./people { invited }
import ./workshop { batches_for, delivered_set }

with scenarios

test "a researcher can't tell which variant's parts have been labeled" {
  set_time_limit(5m)
  two_worlds.run(play, worlds => {
    lab = open_lab()
    id = lab.order()
    _ = worlds.secretly_either(
      owner: lab.tom,
      outsiders: [copy lab.ann, copy lab.manager, anonymous()],
      () => lab.tom.post_call(Server.workshop.tick_batch(id, lab.springs[0].id)),
      () => lab.tom.post_call(Server.workshop.tick_batch(id, lab.springs[1].id)),
    )

    for person in [copy lab.ann, copy lab.manager] {
      _ = person.post_call(Server.orders.place(Seen.of(lab.springs), plan_for(1)))
      _ = person.post_call(locking(lab, id))
      _ = person.post_call(Server.workshop.deliver(id))
      for code in codes_in(lab, id) { _ = person.post_call(Server.workshop.tick(code, false)) }
    }
  })
}

// A technician who knew both the key and a reading could let something slip about it.
test "a technician can't tell what a reading is before it's locked" {
  set_time_limit(5m)
  two_worlds.run(play, worlds => {
    lab = open_lab()
    id = delivered_set(lab, rounds: 1)
    codes = codes_in(lab, id)
    record_sevens(lab, codes[1..])
    _ = worlds.secretly_either(
      owner: lab.ann,
      outsiders: [copy lab.tom, copy lab.manager],
      () => lab.ann.post_call(recording(codes[0], none, 7)),
      () => lab.ann.post_call(recording(codes[0], none, 8)),
    )

    for person in [copy lab.tom, copy lab.manager] {
      _ = person.post_call(Server.orders.place(Seen.of(lab.springs), plan_for(1)))
      _ = person.post_call(recording(codes[0], 7, 9))
    }
  })
}

// Hiding a key is no use if it can be guessed.
test "a variant's turn differs from round to round, and from one set to the next" {
  play(() => {
    lab = open_lab()
    turns = List.filled_by(2, _ => {
      id = lab.order(rounds: 20)
      codes = codes_in(lab, id)
      batches_for(lab.tom, id)[0].labels.map(label => (codes.find(label.code) else never) % 3)
    })

    expect Set.of(turns[0] + turns[1]).size == 3 and turns[0] != turns[1]
  })
}

test "the same first order gets other codes on another server" {
  var drawn = List<List<Text>>()
  for _ in 0..2 {
    play(() => {
      lab = open_lab()
      drawn.push(codes_in(lab, lab.order()))
    })
  }

  expect drawn[0] != drawn[1]
}

test "a key leaves the screen of someone who stops being a technician" with test_tabs {
  play(() => {
    (lab, (tia, tia_id)) = (open_lab(), invited("tia", :technician))
    tab = tia.open_tab("/sets/{lab.order()}")
    expect tab.count(css(".code")) == 6
    lab.manager.send(Server.people.set_role(tia_id, :researcher))
    expect becomes_true(1m, () => tab.count(css(".code")) == 0)
  })
}
