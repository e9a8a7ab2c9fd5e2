// These tests break each rule in `State.rules` on purpose. The mutations never do, so nothing else
// would notice if a rule were weakened or removed.
import ../share/set_details { Note, Plan, Reading, Stage }
import ./access_list { Grant, Viewer }
import ./part_set { Delivery, Event, Order, OrderedVariant }
import ./helpers/lab { described, only_left }

// Returns the name of the rule that stops `user_id` from making this edit, or "" if none does.
fn broken_rule(before: State, user_id: Str, role: Role, make_edit: fn(edit State)) -> Text {
  var after = copy before, tx = saved_state.fake_tx(user_id, Moment.epoch(), role.rank())
  make_edit(edit after)
  saved_state.run_rules(before, after, edit tx)
  "{tx.broken_rule?.text() else ""}"
}

test "only a manager can set someone else's name" {
  rule = "only a manager can set someone else's name"
  expect broken_rule(State {}, "ann", :researcher, db => db.names.put("ann", "Ann")) == ""
  expect broken_rule(State {}, "tom", :technician, db => db.names.put("ann", "Ann")) == rule
  expect broken_rule(State {}, "max", :manager, db => db.names.put("ann", "Ann")) == ""
}

test "a person's new name looks like something" {
  expect broken_rule(State {}, "max", :manager, db => db.names.put("ann", "\u{ad}"))
    == "a person's new name looks like something"
}

test "researchers can't change the list, and nobody deletes from it" {
  rule = "researchers can't change the list, and nobody deletes from it"
  soft = Variant { kind: :spring, description: Description { name: "Soft", specification: "" } }
  expect broken_rule(State {}, "tom", :technician, db => db.variants.put("soft", soft)) == ""
  expect broken_rule(State {}, "ann", :researcher, db => db.variants.put("soft", soft)) == rule

  var listed = State {}
  listed.variants.put("soft", soft)
  expect broken_rule(listed, "max", :manager, db => db.variants.remove("soft")) == rule
}

test "a new name looks like something, and like no other" {
  var db = State {}
  db.variants.put("soft", spring("Soft 1"))
  db.variants.put("twin", spring("Soft  1"))
  (id, variant, is_allowed) = each(
    ("new", spring("Soft 2"), true),
    ("new", Variant { ..spring("Soft 1"), kind: :damper }, true),
    ("new", spring("soft\t1"), false),
    ("new", spring("\u{2060}"), false),
    ("twin", spring("Soft   1"), false),
    ("twin", Variant { ..spring("Soft  1"), is_retired: true }, true),
  )

  expect broken_rule(db, "tom", :technician, it => it.variants.put(id, variant))
    == if is_allowed { "" } else { "a new name looks like something, and like no other" }
}

fn spring(name: Str) -> Variant { Variant { kind: :spring, description: described(name) } }

// ## Sets

const first_codes: List<Text> = ["A1", "A2", "A3", "A4"]
const next_codes: List<Text> = ["B1", "B2", "B3", "B4"]
const full_key = Key { rounds: [["soft", "firm"], ["firm", "soft"]] }

// Saves Ann's order for two rounds of some springs, without any of a mutation's checks.
fn force_order(
  edit db: State,
  id: Str,
  codes: List<Text>,
  key: Key = full_key,
  springs: [Str] = ["soft", "firm"],
) {
  variants = springs.map(name => OrderedVariant { id: name, description: described(name) })
  plan = Plan { title: "Springs", measurement: "Force", unit: "N", rounds: 2 }
  order = Order { researcher_id: "ann", plan, kind: :spring, variants, codes }
  placed = Event { stage: :ordered, user_id: "ann", at: Moment.epoch() }
  db.sets.put(id, PartSet { order, history: [placed] })
  db.keys.put(id, Private(id, key))
  for code in codes { db.codes.put(code, id) }
}

fn with_set(stage: Stage, readings: Int = 4) -> State {
  var db = State {}
  force_order(edit db, "first", first_codes)
  move(edit db, stage)
  tick(edit db, first_codes)
  for code in first_codes[..readings] { enter(edit db, code, Reading { value: 1 }) }
  db
}

fn move(edit db: State, stage: Stage, note: Note = "No time.") {
  _ = db.sets.update("first", it => it.move_to(stage, "ann", Moment.epoch(), note: note))
}

fn tick(edit db: State, codes: List<Text>) { db.labeled.put("first", Private("first", codes)) }

fn enter(edit db: State, code: Str, reading: Reading) {
  _ = db.sets.update("first", it => { it.readings[code] = reading })
}

// The rule that stops Ann from making this edit.
fn stops_ann(before: State, make_edit: fn(edit State)) -> Text {
  broken_rule(before, "ann", :researcher, make_edit)
}

test "only a researcher orders a set, in their own name" {
  rule = "only a researcher orders a set, in their own name"
  expect stops_ann(State {}, db => force_order(edit db, "first", first_codes)) == ""
  (user_id, role) = each(("bo", Role.researcher), ("ann", Role.technician), ("ann", Role.manager))
  expect broken_rule(State {}, user_id, role, db => force_order(edit db, "1", first_codes)) == rule
  expect stops_ann(State {}, db => {
    force_order(edit db, "first", first_codes)
    move(edit db, :locked)
  }) == rule
}

test "each round has every ordered variant exactly once" {
  rule = "each round has every ordered variant exactly once"
  key = each(
    Key { rounds: [["soft", "soft"], ["firm", "firm"]] },
    Key { rounds: [["soft", "firm"], ["soft", "other"]] },
    Key { rounds: [["soft", "firm"]] },
  )

  expect stops_ann(State {}, db => force_order(edit db, "first", first_codes, key: key)) == rule
  expect stops_ann(State {}, db => force_order(edit db, "first", ["A1", "A2", "A3"])) == rule
}

// Each round here has the right size, and has every variant of the order once.
test "a variant that's ordered twice leaves no room in a round for another" {
  expect stops_ann(State {}, db => {
    force_order(edit db, "first", first_codes, springs: ["soft", "soft"])
  }) == "each round has every ordered variant exactly once"
}

test "a set hides at least two variants" {
  lone_key = Key { rounds: [["soft"], ["soft"]] }
  expect stops_ann(State {}, db => {
    force_order(edit db, "first", ["A1", "A2"], key: lone_key, springs: ["soft"])
  }) == "a set hides at least two variants"
}

test "no two names in a set look the same" {
  key = Key { rounds: [["a b", "a  b"], ["a b", "a  b"]] }
  expect stops_ann(State {}, db => {
    force_order(edit db, "first", first_codes, key: key, springs: ["a b", "a  b"])
  }) == "no two names in a set look the same"
}

test "a new title and measurement look like something" {
  expect stops_ann(State {}, db => {
    force_order(edit db, "first", first_codes)
    is_title = each(true, false)
    _ = db.sets.update("first", it => {
      if is_title { it.order.plan.title = "\u{200b}" } else { it.order.plan.measurement = "\u{ad}" }
    })
  }) == "a new title and measurement look like something"
}

test "no code is ever used twice" {
  (rule, before) = ("no code is ever used twice", with_set(:canceled))
  expect stops_ann(before, db => force_order(edit db, "next", next_codes)) == ""
  expect stops_ann(before, db => force_order(edit db, "next", ["B1", "B2", "B3", "A4"])) == rule
  expect stops_ann(before, db => force_order(edit db, "next", ["B1", "B2", "B3", "B1"])) == rule
  expect stops_ann(before, db => db.codes.remove("A1")) == rule
}

test "an order and its key never change" {
  (rule, before) = ("an order and its key never change", with_set(:delivered))
  swapped = Key { rounds: full_key.rounds.reversed() }
  expect stops_ann(before, db => db.keys.put("first", Private("first", swapped))) == rule
  expect stops_ann(before, db => db.sets.remove("first")) == rule
  expect stops_ann(before, db => { _ = db.sets.update("first", it => it.order.codes.reverse()) })
    == rule
}

fn backdate(edit db: State, id: Str, age: Duration) {
  _ = db.sets.update(id, it => { it.history[0].at = Moment.epoch() - age })
}

test "nobody orders over 1,000 parts in 24 hours" {
  (parts, age, researcher_id, is_allowed) = each(
    (996, 0s, "ann", true),
    (997, 0s, "ann", false),
    (997, 24h - 1ms, "ann", false),
    (997, 24h, "ann", true),
    (997, -48h, "ann", false),  // The clock has been set back.
    (997, 0s, "bo", true),
  )

  var before = State {}
  force_order(edit before, "first", List.filled_by(parts, i => "C{i}"))
  move(edit before, each(:ordered, :locked, :canceled))
  backdate(edit before, "first", age)
  _ = before.sets.update("first", it => { it.order.researcher_id = researcher_id })
  expect stops_ann(before, db => force_order(edit db, "next", next_codes))
    == if is_allowed { "" } else { "nobody orders over 1,000 parts in 24 hours" }
}

test "someone whom an earlier release let go over the limit is told that no parts are left" {
  var db = State {}
  force_order(edit db, "first", List.filled_by(1_200, i => "C{i}"))
  force_order(edit db, "next", next_codes)
  expect allowance.check(db, "ann", Moment.epoch(), new_parts: 4) fails e
    and e.message == only_left("0 more parts")
}

test "a set keeps the time that it was ordered" {
  rule = "a set keeps the time that it was ordered"
  expect stops_ann(with_set(:delivered), db => backdate(edit db, "first", 24h)) == rule
  expect stops_ann(State {}, db => {
    force_order(edit db, "first", first_codes)
    backdate(edit db, "first", 24h)
  }) == rule
}

test "a locked or canceled set never changes" {
  (rule, before) = ("a locked or canceled set never changes", with_set(each(:locked, :canceled)))
  expect stops_ann(before, db => enter(edit db, "A1", Reading { value: 2 })) == rule
  expect stops_ann(before, db => move(edit db, :delivered)) == rule
}

test "a set goes through its stages in order" {
  rule = "a set goes through its stages in order"
  expect stops_ann(with_set(:ordered), db => move(edit db, :locked)) == rule
  expect stops_ann(with_set(:delivered), db => move(edit db, :ordered)) == rule
}

test "only the right person delivers, locks or cancels" {
  (user_id, role, from, to, is_allowed) = each(
    ("tom", Role.technician, Stage.ordered, Stage.delivered, true),
    ("ann", Role.technician, Stage.ordered, Stage.delivered, false),
    ("max", Role.manager, Stage.ordered, Stage.delivered, false),
    ("ann", Role.researcher, Stage.delivered, Stage.locked, true),
    ("max", Role.manager, Stage.delivered, Stage.locked, false),
    ("tom", Role.technician, Stage.ordered, Stage.canceled, true),
    ("tom", Role.technician, Stage.delivered, Stage.canceled, false),
    ("bo", Role.researcher, Stage.ordered, Stage.canceled, false),
  )

  expect broken_rule(with_set(from), user_id, role, db => move(edit db, to))
    == if is_allowed { "" } else { "only the right person delivers, locks or cancels" }
}

test "a set's history says whether it was delivered" {
  rule = "a set's history says whether it was delivered"
  delivery = Event { stage: :delivered, user_id: "tom", at: Moment.epoch() }
  expect stops_ann(State {}, db => {
    force_order(edit db, "first", first_codes)
    _ = db.sets.update("first", it => it.history.push(delivery))
  }) == rule

  expect stops_ann(with_set(:ordered), db => {
    _ = db.sets.update("first", it => it.history.push(delivery))
    move(edit db, :canceled)
  }) == rule

  expect broken_rule(with_set(:ordered), "tom", :technician, db => {
    _ = db.sets.update("first", it => { it.stage = :delivered })
  }) == rule

  expect stops_ann(with_set(:delivered), db => {
    _ = db.sets.update("first", it => it.history.truncate(1))
    move(edit db, :canceled)
  }) == rule
}

test "only its researcher enters a set's readings, once it's delivered" {
  (rule, two) = ("only its researcher enters a set's readings", Reading { value: 2 })
  expect stops_ann(with_set(:delivered), db => enter(edit db, "A1", two)) == ""
  expect stops_ann(with_set(:ordered), db => enter(edit db, "A1", two)) == rule
  expect broken_rule(with_set(:delivered), "max", :manager, db => enter(edit db, "A1", two)) == rule
}

test "locking or canceling a set leaves its readings as they were" {
  (stage, readings) = (each(Stage.locked, Stage.canceled), each(3, 4))
  expect stops_ann(with_set(:delivered, readings: readings), db => {
    enter(edit db, "A4", Reading { value: 0 })
    move(edit db, stage)
  }) == "locking or canceling leaves the readings alone"
}

test "a locked set has a reading for every code" {
  expect stops_ann(with_set(:delivered, readings: 3), db => move(edit db, :locked))
    == "a locked set has a reading for every code"
}

test "only a technician labels parts" {
  (role, rule) = each((Role.technician, ""), (Role.manager, "only a technician labels parts"))
  expect broken_rule(with_set(:ordered), "tom", role, db => tick(edit db, ["A1"])) == rule
}

test "only the workshop ticks labels, until it delivers" {
  (user_id, stage) = each(
    ("ann", Stage.ordered),
    ("tom", Stage.delivered),
    ("tom", Stage.locked),
    ("tom", Stage.canceled),
  )
  expect broken_rule(with_set(stage), user_id, :technician, db => tick(edit db, ["A1"]))
    == "only the workshop ticks labels, until it delivers"
}

test "a set is only delivered once every part is ticked" {
  var before = with_set(:ordered)
  if each(false, true) {
    tick(edit before, ["A1", "A2", "A3", "A3"])
  } else {
    before.labeled.remove("first")
  }

  expect broken_rule(before, "tom", :technician, db => move(edit db, :delivered))
    == "a set is only delivered once every part is ticked"
}

test "a delivery can't tick the parts itself" {
  var before = with_set(:ordered)
  tick(edit before, ["A1"])
  expect broken_rule(before, "tom", :technician, db => {
    tick(edit db, first_codes)
    move(edit db, :delivered)
  }) == "only the workshop ticks labels, until it delivers"
}

// ## Replacements

const by_tom = Delivery { user_id: "tom", at: Moment.epoch() }

fn force_replacement(
  edit db: State,
  turn: Int,
  old_code: Str,
  code: Str,
  delivery: Delivery? = none,
) {
  added = Replacement { turn, old_code, code, reason: "Lost", asked_at: Moment.epoch(), delivery }
  _ = db.sets.update("first", it => it.replacements.push(added))
  db.codes.put(code, "first")
}

fn rewrite(edit db: State, at: Int, change: fn(edit Replacement)) {
  _ = db.sets.update("first", it => change(edit it.replacements[at]))
}

// R1 has been delivered for A1, and R2 is waiting for A2. All four first codes have readings.
fn with_replacements() -> State {
  var db = with_set(:delivered)
  force_replacement(edit db, 0, "A1", "R1", delivery: by_tom)
  force_replacement(edit db, 1, "A2", "R2")
  tick(edit db, first_codes + ["R1"])
  db
}

test "a replacement's code has never been used" {
  (rule, before) = ("no code is ever used twice", with_replacements())
  expect stops_ann(before, db => force_replacement(edit db, 2, "A3", "R3")) == ""
  for code in ["A1", "A4", "R1", "R2"] {
    expect stops_ann(before, db => force_replacement(edit db, 2, "A3", code)) == rule
  }

  expect stops_ann(before, db => {
    force_replacement(edit db, 2, "A3", "R3")
    force_replacement(edit db, 3, "A4", "R3")
  }) == rule
}

test "a replacement counts as a part for 24 hours, however old its set is" {
  (parts, age, is_allowed) = each((997, 0s, true), (998, 24h - 1ms, false), (998, 24h, true))
  var before = with_replacements()
  backdate(edit before, "first", 48h)
  rewrite(edit before, 0, it => { it.asked_at = Moment.epoch() - age })
  force_order(edit before, "next", List.filled_by(parts, i => "C{i}"))
  expect stops_ann(before, db => force_replacement(edit db, 2, "A3", "R3"))
    == if is_allowed { "" } else { "nobody orders over 1,000 parts in 24 hours" }
}

test "a replacement is never removed or rewritten" {
  at = each(0, 1)
  expect stops_ann(with_replacements(), db => match each(0..7) {
    0 => {
      _ = db.sets.update("first", it => it.replacements.truncate(at))
    }
    1 => rewrite(edit db, at, it => { it.turn = 3 })
    2 => rewrite(edit db, at, it => { it.old_code = "A4" })
    3 => rewrite(edit db, at, it => { it.code = "R3" })
    4 => rewrite(edit db, at, it => { it.reason = "Cracked" })
    5 => rewrite(edit db, at, it => { it.asked_at = it.asked_at - 24h })
    else => rewrite(edit db, 0, it => {
      it.delivery = if at == 0 { none } else { Delivery { ..by_tom, user_id: "tia" } }
    })
  }) == "a replacement is never removed or rewritten"
}

test "only a delivered set's researcher asks for a part" {
  (user_id, stage) = each(("bo", Stage.delivered), ("ann", Stage.ordered))
  rule = "only a delivered set's researcher asks for a part"
  expect broken_rule(with_set(stage), user_id, :researcher, db => {
    force_replacement(edit db, 0, "A1", "R1")
  }) == rule

  expect stops_ann(with_set(:delivered), db => {
    force_replacement(edit db, 0, "A1", "R1")
    match each(0..3) {
      0 => move(edit db, :canceled)
      1 => rewrite(edit db, 0, it => { it.asked_at = it.asked_at - 24h })
      else => rewrite(edit db, 0, it => { it.delivery = by_tom })
    }
  }) == rule
}

test "a new reason looks like something" {
  expect stops_ann(with_set(:delivered), db => move(edit db, :canceled, note: "\u{200b}"))
    == "a reason for canceling looks like something"
  expect stops_ann(with_set(:delivered), db => {
    force_replacement(edit db, 0, "A1", "R1")
    rewrite(edit db, 0, it => { it.reason = "\u{200b}" })
  }) == "a reason for a replacement looks like something"
}

test "a replacement takes a delivered part's turn, up to 3 times" {
  rule = "a replacement takes a delivered part's turn, up to 3 times"
  var before = with_replacements()
  for (turn, old_code) in [(3, "A3"), (0, "A1"), (1, "R2"), (4, "A4"), (-1, "A4")] {
    expect stops_ann(before, db => force_replacement(edit db, turn, old_code, "R9")) == rule
  }

  force_replacement(edit before, 0, "R1", "R3", delivery: by_tom)
  expect stops_ann(before, db => force_replacement(edit db, 0, "R3", "R4")) == ""
  force_replacement(edit before, 0, "R3", "R4", delivery: by_tom)
  expect stops_ann(before, db => force_replacement(edit db, 0, "R4", "R5")) == rule
}

test "a replaced or waiting code's reading never changes" {
  (rule, before) = ("a replaced or waiting code's reading never changes", with_replacements())
  for (code, broken) in [("R1", ""), ("A3", ""), ("A1", rule), ("A2", rule), ("R2", rule)] {
    expect stops_ann(before, db => enter(edit db, code, Reading { value: 2 })) == broken
  }

  expect stops_ann(before, db => { _ = db.sets.update("first", it => it.readings.clear()) }) == rule
}

test "a reading that's set aside doesn't do for the lock" {
  expect stops_ann(with_replacements(), db => move(edit db, :locked))
    == "a locked set has a reading for every code"
}

test "only a waiting replacement's tick changes once a set is delivered" {
  (rule, before) = ("only the workshop ticks labels, until it delivers", with_replacements())
  ticked: List<Text> = first_codes + ["R1", "R2"]
  expect broken_rule(before, "tom", :technician, db => tick(edit db, ticked)) == ""
  expect broken_rule(before, "ann", :technician, db => tick(edit db, ticked)) == rule
  for ticks in [ticked[1..], ticked[..4], ticked + ["R9"]] {
    expect broken_rule(before, "tom", :technician, db => tick(edit db, ticks)) == rule
  }

  expect broken_rule(before, "tom", :technician, db => {
    tick(edit db, ticked)
    rewrite(edit db, 1, it => { it.delivery = by_tom })
  }) == rule
}

test "the workshop delivers replacements together, once ticked" {
  rule = "the workshop delivers replacements together, once ticked"
  (user_id, role, signer, ticked, delivered, is_allowed) = each(
    ("tom", Role.technician, "tom", 3, 3, true),
    ("tom", Role.technician, "tom", 2, 3, false),
    ("tom", Role.technician, "tom", 2, 2, false),
    ("tom", Role.technician, "tom", 3, 2, false),
    ("tom", Role.technician, "tia", 3, 3, false),
    ("ann", Role.technician, "ann", 3, 3, false),
    ("max", Role.manager, "max", 3, 3, false),
  )

  var before = with_replacements()
  force_replacement(edit before, 2, "A3", "R3")
  tick(edit before, first_codes + List.filled_by(ticked, i => "R{i + 1}"))
  expect broken_rule(before, user_id, role, db => {
    for at in 1..delivered {
      rewrite(edit db, at, it => { it.delivery = Delivery { ..by_tom, user_id: signer } })
    }
  }) == if is_allowed { "" } else { rule }
}

// ## Who could see a key

const by_ann = Grant { manager_id: "ann", means: :enabling, at: Moment.epoch() }
const tom = Viewer { name: "Tom", email: "tom@example.com", began: none, from_researcher: none }

fn list_only(edit db: State, user_id: Str, viewer: Viewer, is_since_order: Bool = true) {
  var viewers = Map<Text, Viewer>()
  viewers[user_id] = viewer
  db.access_lists.put("first", AccessList { viewers, is_since_order })
}

test "a locked or canceled set's list never changes, and it never gets one" {
  var before = with_set(each(:locked, :canceled))
  if each(false, true) { list_only(edit before, "tom", tom, is_since_order: false) }
  expect stops_ann(before, db => {
    list_only(edit db, "tom", Viewer { ..tom, from_researcher: by_ann }, is_since_order: false)
  }) == "a locked or canceled set's list never changes"
}

test "a list never loses an entry, or hides when it began" {
  rule = "a list never loses an entry, or hides when it began"
  (marked, unlisted) = (Viewer { ..tom, from_researcher: by_ann }, with_set(:delivered))
  expect stops_ann(unlisted, db => list_only(edit db, "tom", tom)) == rule

  var before = copy unlisted
  list_only(edit before, "tom", tom)
  expect stops_ann(before, db => list_only(edit db, "tom", marked)) == ""
  expect stops_ann(before, db => list_only(edit db, "tia", tom)) == rule
  expect stops_ann(before, db => list_only(edit db, "tom", tom, is_since_order: false)) == rule
  expect stops_ann(before, db => db.access_lists.remove("first")) == rule

  list_only(edit before, "tom", marked)
  for rewritten in [
    Viewer { ..marked, name: "Tim" },
    Viewer { ..marked, email: "tim@example.com" },
    Viewer { ..marked, began: by_ann },
    Viewer { ..marked, from_researcher: none },
  ] {
    expect stops_ann(before, db => list_only(edit db, "tom", rewritten)) == rule
  }
}

test "a manager gives access in their own name, for good" {
  rule = "a manager gives access in their own name, for good"
  var db = State {}
  expect broken_rule(db, "ann", :manager, it => it.grants.put(("tom", "ann"), by_ann)) == ""
  expect broken_rule(db, "max", :manager, it => it.grants.put(("tom", "ann"), by_ann)) == rule
  expect broken_rule(db, "max", :manager, it => it.grants.put(("tom", "max"), by_ann)) == rule
  expect stops_ann(db, it => it.grants.put(("tom", "ann"), by_ann)) == rule

  db.grants.put(("tom", "ann"), by_ann)
  expect broken_rule(db, "ann", :manager, it => it.grants.remove(("tom", "ann"))) == rule
}

// ## Sets that were saved earlier

test "a start passes a set at any stage, and no set whose key or codes are wrong" {
  var db = with_set(each(:ordered, :delivered, :locked, :canceled))
  force_order(edit db, "next", next_codes)
  expect db.has_only_sound_sets()

  match each(0..7) {
    0 => db.keys.remove("next")
    1 => db.keys.put("next", Private("next", Key { rounds: [["soft", "soft"], ["firm", "firm"]] }))
    2 => db.codes.remove("B4")
    3 => force_order(edit db, "next", ["B1", "B2", "B3", "B1"])
    4 => force_replacement(edit db, 0, "A1", "A2")
    5 => force_replacement(edit db, 0, "A1", "B1")
    else => force_order(edit db, "next", ["B1", "B2", "B3", "A4"])
  }

  expect not db.has_only_sound_sets()
}
