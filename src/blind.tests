// These try every route of the real server, including those that blind.stet's proofs leave out.
// Each plays a scene twice, changing only a secret, and fails if an outsider is sent anything
// different.
import tasks
import test_tabs { BrowserTab, css }
import server/scenarios
import server/scenarios { Reply, anonymous, becomes_true, wait }
import server/two_worlds
import ../share/set_details { Stage }
import ./main { play, play_with_seeds }
import ./people
import ./sets
import ./workshop
import ./helpers/accounts { invited }
import ./helpers/lab {
  Lab, asking, batches_for, canceling, codes_in, deliver_set, delivered_set, delivering, label_all,
  locking, open_lab, ordering, plan_for, read_and_lock, record_sevens, recording,
}
import ./helpers/seeds { SeedQueue, Seeds }
import ./helpers/trial { play_trial }

with scenarios

// Has Ann order a set, whose codes are the same whichever key `key_seed` gives it.
fn order_with_key(lab: Lab, key_seed: u8) -> Reply {
  Seeds.add(0)
  Seeds.add(key_seed)
  lab.ann.post_call(ordering(lab.springs))
}

test "nobody outside the workshop can tell which key a set has, at any stage but locked"
    with Seeds = SeedQueue {} {
  set_time_limit(10m)
  (stage, is_promoted) =
    each((Stage.ordered, false), (Stage.delivered, false), (Stage.canceled, true))
  two_worlds.run(play_with_seeds, worlds => {
    lab = open_lab()
    _ = worlds.secretly_either(
      owner: lab.tom,
      outsiders: [copy lab.ann, copy lab.manager, anonymous()],
      () => order_with_key(lab, 1),
      () => order_with_key(lab, 2),
    )

    id = lab.ann.send(Server.sets.list())[0].id
    _ = lab.order()
    if is_promoted {
      lab.manager.send(Server.people.set_role(lab.ann_id, :technician))
    }

    try_every_change(lab, id)
    if stage is :ordered { return }

    deliver_set(lab.tom, id)
    record_sevens(lab.ann, codes_in(lab, id)[2..])
    try_every_change(lab, id)
    if stage is :canceled {
      lab.ann.send(canceling(id, :delivered))
      try_every_change(lab, id)
    }
  })
}

// Has the outsiders send the changes whose inputs have to agree, which `two_worlds` can't make up.
// A reading is always left out, so none of them locks the set.
fn try_every_change(lab: Lab, id: Str) {
  for person in [copy lab.ann, copy lab.manager] {
    for code in codes_in(lab, id) {
      _ = person.post_call(Server.sets.with_code(code))
      _ = person.post_call(Server.workshop.tick(code, true))
      _ = person.post_call(recording(code, 7, 8))
    }

    _ = person.post_call(Server.workshop.tick_batch(id, lab.springs[0].id))
    _ = person.post_call(Server.workshop.deliver(id))
    _ = person.post_call(delivering(id, waiting_codes(lab, id)))
    _ = person.post_call(locking(lab.ann, id))
  }
}

fn waiting_codes(lab: Lab, id: Str) -> List<Text> {
  lab.ann.send(Server.sets.overview(id)).replacements
    .filter(it => it.delivery is none)
    .map(it => it.code)
}

// The first slots of the two rounds are of one variant under one key, and not under the other.
test "replacements tell nobody outside the workshop whether two are of one variant"
    with Seeds = SeedQueue {} {
  set_time_limit(10m)
  two_worlds.run(play_with_seeds, worlds => {
    lab = open_lab()
    _ = worlds.secretly_either(
      owner: lab.tom,
      outsiders: [copy lab.ann, copy lab.manager, anonymous()],
      () => order_with_key(lab, alike_seed),
      () => order_with_key(lab, unlike_seed),
    )

    id = lab.ann.send(Server.sets.list())[0].id
    deliver_set(lab.tom, id)
    record_sevens(lab.ann, codes_in(lab, id)[2..])
    for is_delivered in [true, false] {
      for turn in [3, 0] { lab.ann.send(asking(codes_in(lab, id)[turn])) }
      for code in waiting_codes(lab, id) { lab.tom.send(Server.workshop.tick(code, true)) }
      try_every_change(lab, id)
      if is_delivered { lab.tom.send(delivering(id, waiting_codes(lab, id))) }
    }

    // This gives `two_worlds` a reading and a lock that went through, to make up others from.
    read_and_lock(lab.ann, delivered_set(lab, rounds: 1))
  })
}

const alike_seed: u8 = 6
const unlike_seed: u8 = 5

test "those two seeds give the keys that they're meant to" with Seeds = SeedQueue {} {
  (seed, are_alike) = each((alike_seed, true), (unlike_seed, false))
  play_with_seeds(() => {
    lab = open_lab()
    _ = order_with_key(lab, seed)
    id = lab.ann.send(Server.sets.list())[0].id
    codes = codes_in(lab, id)
    expect batches_for(lab.tom, id)
        .any(it => it.labels.map(label => label.code) == [codes[0], codes[3]])
      == are_alike
  })
}

test "a researcher can't tell which replacement has been labeled" {
  set_time_limit(5m)
  two_worlds.run(play, worlds => {
    lab = open_lab()
    id = delivered_set(lab, rounds: 1)
    for code in codes_in(lab, id)[..2] { lab.ann.send(asking(code)) }
    waiting = waiting_codes(lab, id)
    _ = worlds.secretly_either(
      owner: lab.tom,
      outsiders: [copy lab.ann, copy lab.manager, anonymous()],
      () => lab.tom.post_call(Server.workshop.tick(waiting[0], true)),
      () => lab.tom.post_call(Server.workshop.tick(waiting[1], true)),
    )

    try_every_change(lab, id)

    // This gives `two_worlds` a reading and a lock that went through, to make up others from.
    read_and_lock(lab.ann, delivered_set(lab, rounds: 1))
  })
}

test "a researcher can't tell which variant's parts have been labeled" {
  set_time_limit(5m)
  two_worlds.run(play, worlds => {
    lab = open_lab()
    id = lab.order()
    _ = worlds.secretly_either(
      owner: lab.tom,
      outsiders: [copy lab.ann, copy lab.manager, anonymous()],
      () => lab.tom.post_call(Server.workshop.tick_batch(id, lab.springs[0].id)),
      () => lab.tom.post_call(Server.workshop.tick_batch(id, lab.springs[1].id)),
    )

    for person in [copy lab.ann, copy lab.manager] {
      _ = person.post_call(ordering(lab.springs, plan_for(1)))
      _ = person.post_call(locking(lab.ann, id))
      _ = person.post_call(Server.workshop.deliver(id))
      _ = person.post_call(delivering(id, []))
      for code in codes_in(lab, id) { _ = person.post_call(Server.workshop.tick(code, false)) }
    }
  })
}

// A technician who knew both the key and a reading could let something slip about it.
test "a technician can't tell what a reading is before it's locked, even if it's set aside" {
  set_time_limit(5m)
  is_set_aside = each(false, true)
  two_worlds.run(play, worlds => {
    lab = open_lab()
    id = delivered_set(lab, rounds: 1)
    codes = codes_in(lab, id)
    record_sevens(lab.ann, codes[1..])
    _ = worlds.secretly_either(
      owner: lab.ann,
      outsiders: [copy lab.tom, copy lab.manager],
      () => lab.ann.post_call(recording(codes[0], none, 7)),
      () => lab.ann.post_call(recording(codes[0], none, 8)),
    )

    lab.ann.send(asking(codes[if is_set_aside { 0 } else { 1 }]))
    lab.tom.send(Server.workshop.tick(waiting_codes(lab, id)[0], true))
    for person in [copy lab.tom, copy lab.manager] {
      _ = person.post_call(asking(codes[0]))
      _ = person.post_call(delivering(id, waiting_codes(lab, id)))
      _ = person.post_call(ordering(lab.springs, plan_for(1)))
      _ = person.post_call(recording(codes[0], 7, 9))
    }
  })
}

// Whether each of these tabs is sent a query's result because of `change`. Any tab is also told now
// and then that nothing has changed.
fn hear_of(tabs: [BrowserTab], change: fn()) -> List<Bool> {
  wait(15s)
  earlier = tabs.map(tab => tab.received_text().size)
  change()
  wait(15s)
  List.filled_by(tabs.size, i => tabs[i].received_text()[earlier[i]..].has('{'))
}

// Even the timing of an update could tell a researcher how far the labeling has got.
test "an open screen hears nothing of ticks, corrections or sets that it mustn't know of"
    with test_tabs {
  play(() => {
    (lab, (bo, _)) = (open_lab(), invited("bo"))
    id = lab.order(rounds: 1)
    codes = codes_in(lab, id)
    screens = [copy lab.ann, copy lab.tom, copy lab.manager].map(it => it.open_tab("/sets/{id}"))
    tabs = screens + [bo.open_tab("/")]
    expect hear_of(tabs, () => label_all(lab.tom, id)) == [false, true, false, false]
    expect hear_of(tabs, () => lab.tom.send(Server.workshop.deliver(id)))
      == [true, true, true, false]
    expect hear_of(tabs, () => record_sevens(lab.ann, codes)) == [true, true, true, false]
    expect hear_of(tabs, () => { _ = lab.ann.send(recording(codes[0], 7, 8)) })
      == [true, false, false, false]
    expect hear_of(tabs, () => lab.ann.send(locking(lab.ann, id))) == [true, true, true, false]
  })
}

test "an open screen hears nothing of a replacement's tick" with test_tabs, Seeds = SeedQueue {} {
  play_trial(trial => {
    (lab, (bo, _)) = (trial.lab, invited("bo"))
    screens =
      [copy lab.ann, copy lab.tom, copy lab.manager].map(it => it.open_tab("/sets/{trial.id}"))
    tabs = screens + [lab.ann.open_tab("/"), bo.open_tab("/")]
    expect hear_of(tabs, () => lab.ann.send(asking(trial.first[0])))
      == [true, true, true, true, false]
    waiting = waiting_codes(lab, trial.id)
    expect hear_of(tabs, () => lab.tom.send(Server.workshop.tick(waiting[0], true)))
      == [false, true, false, false, false]
    expect hear_of(tabs, () => lab.tom.send(delivering(trial.id, waiting)))
      == [true, true, true, true, false]
  })
}

test "of those who have the workshop's list open, only a technician hears of a replacement"
    with test_tabs, Seeds = SeedQueue {} {
  play_trial(trial => {
    lab = trial.lab
    tabs = [copy lab.ann, copy lab.tom, copy lab.manager].map(it => it.open_tab("/workshop-list"))
    expect hear_of(tabs, () => { _ = trial.resupply(trial.first[0]) }) == [false, true, false]
    expect hear_of(tabs, () => { _ = delivered_set(lab) }) == [false, true, true]
  })
}

test "two orders at once share no code, even if they draw the same ones" with Seeds = SeedQueue {} {
  play_with_seeds(() => {
    simulate(only: [], () => {
      lab = open_lab()
      for _ in 0..4 { Seeds.add(1) }
      order = ordering(lab.springs)
      _ = tasks.map_index(2, _ => lab.ann.post_call(order))
      codes = lab.ann.send(Server.sets.list()).flat_map(summary => codes_in(lab, summary.id))
      expect codes.size == 12 and Set.of(codes).size == 12
    })
  })
}

// Hiding a key is no use if it can be guessed.
test "a variant's slot differs from round to round, and from one set to the next" {
  play(() => {
    lab = open_lab()
    slots = List.filled_by(2, _ => {
      id = lab.order(rounds: 20)
      codes = codes_in(lab, id)
      batches_for(lab.tom, id)[0].labels.map(label => (codes.find(label.code) else never) % 3)
    })

    expect Set.of(slots[0] + slots[1]).size == 3 and slots[0] != slots[1]
  })
}

test "the same first order gets other codes on another server" {
  var drawn = List<List<Text>>()
  for _ in 0..2 {
    play(() => {
      lab = open_lab()
      drawn.push(codes_in(lab, lab.order()))
    })
  }

  expect drawn[0] != drawn[1]
}

test "a key leaves the screen of someone who stops being a technician" with test_tabs {
  play(() => {
    (lab, (tia, tia_id)) = (open_lab(), invited("tia", :technician))
    tab = tia.open_tab("/sets/{lab.order()}")
    expect tab.count(css(".code")) == 6
    lab.manager.send(Server.people.set_role(tia_id, :researcher))
    expect becomes_true(1m, () => tab.count(css(".code")) == 0)
  })
}
