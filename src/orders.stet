// Ordering a set, and canceling it.
import calls { Seen }
import time
import server/backend { After, Tx, User }
import server/private_rows
import server/private_rows { Private }
import ../share/set_details {
  max_variants, Measurement, min_variants, Plan, Reason, Rounds, Stage, Title,
}
import ./access
import ./allowance
import ./catalog
import ./catalog { ListedVariant }
import ./draw
import ./draw { Dice }
import ./key_access
import ./looks { check_visible, is_visible, look_of, refusal_of_empty }
import ./part_set { Event, Key, Order, OrderedVariant, PartSet }
import ./state { State }

// Returns the new set's id. `chosen` has the variants as the researcher saw them, so that nobody
// orders one that has been rewritten since.
export mutation place(
  _user: User,
  chosen: Seen<List<ListedVariant>>,
  plan: Plan,
) -> After<NewOrder, Text> {
  claim if succeeds {
    identical(result.value.chosen, chosen) and result.value.plan == plan
  }

  // Each seed is drawn afresh, so neither says anything about the other.
  claim if succeeds {
    Random.bytes.calls.map(call => call.args.n) == [32, 32]
      and result.value.code_seed == Random.bytes.calls[0].result
      and result.value.key_seed == Random.bytes.calls[1].result
  }

  After(NewOrder { chosen, plan, code_seed: Random.bytes(32), key_seed: Random.bytes(32) })
}

// The key has a seed to itself, so that nothing else that's saved can depend on it.
pub data NewOrder {
  chosen: Seen<List<ListedVariant>>,
  plan: Plan,
  code_seed: List<u8>,
  key_seed: List<u8>,
}

pub NewOrder is backend.Change {
  fn save(self, user: User, edit db: State, edit tx: Tx) -> Text {
    claim if succeeds {
      db.sets.row(result) is some(saved) and is_as_asked(saved.order, @chosen.value, @plan)
    }

    // Nor does the key depend on the codes, the time, or anything that's been saved.
    claim if succeeds {
      db.key_of(result) == draw_key(@key_seed, @chosen.value.map(it => it.id), @plan.rounds)
    }

    claim never uses private_rows.read_as  // It opens no other set's key.

    access.permit(user, :order_sets)
    check_words(@plan)
    check_choice(db, @chosen)
    check_date(@plan.needed_by, tx.now)
    var dice = Dice(@code_seed)
    id = add_set(edit db, edit tx, edit dice, @chosen.value, @plan)
    key = draw_key(@key_seed, @chosen.value.map(it => it.id), @plan.rounds)
    db.keys.insert(id, Private(id, key))
    id
  }
}

// The rules and the other proofs all go by the saved order, so this ties that to the request.
spec fn is_as_asked(order: Order, chosen: [ListedVariant], plan: Plan) -> Bool {
  order.plan == plan and order.variants.size == chosen.size and every i, variant in order.variants {
    variant.id == chosen[i].id
      and variant.description == chosen[i].description
      and order.kind == chosen[i].kind
  }
}

const no_title = refusal_of_empty<Title>()
const no_measurement = refusal_of_empty<Measurement>()

fn check_words(plan: Plan) {
  check_visible(plan.title, no_title, "title")
  check_visible(plan.measurement, no_measurement, "measurement")
}

fn check_choice(db: State, chosen: Seen<List<ListedVariant>>) {
  variants = chosen.value
  if not (min_variants <= variants.size <= max_variants) {
    fail calls.invalid("Choose from {min_variants} to {max_variants} variants to compare.")
  }

  current = variants.map(it => catalog.listed(it.id, catalog.find(db, it.id)))
  if current.first_where(it => it.is_retired) is some(retired) {
    fail calls.invalid("The workshop has retired {retired.description.name}. Choose another.")
  }

  chosen.check_unchanged(current)
  if current.any(it => it.kind != current[0].kind) {
    fail calls.invalid("A set has to be all springs or all dampers, so that its parts look alike.")
  }
}

// The server doesn't know the lab's time zone, so it goes by the one where each day ends last.
fn check_date(needed_by: time.Date?, now: Moment) {
  if needed_by is some(day) and day < time.date(now - 12h) {
    fail calls.invalid("That date has passed.", field: "needed_by")
  }
}

fn draw_key(seed: List<u8>, variant_ids: [Text], rounds: Rounds) -> Key {
  var dice = Dice(seed)
  Key { rounds: draw.rounds(edit dice, variant_ids, rounds) }
}

// Saves all of a new set but its key.
fn add_set(
  edit db: State,
  edit tx: Tx,
  edit dice: Dice,
  chosen: [ListedVariant],
  plan: Plan,
) -> Text {
  variants = chosen.map(it => OrderedVariant { id: it.id, description: it.description })
  ids = variants.map(variant => variant.id)
  if draw.has_repeats(ids) { fail calls.invalid("Choose each variant only once.") }
  if draw.has_repeats(variants.map(it => look_of(it.description.name))) {
    fail calls.invalid(
      "Two of these variants have names that look the same. The workshop has to rename one."
    )
  }

  codes = draw.fresh_codes(edit dice, plan.rounds * ids.size, code => db.codes.has(code))
    else fail calls.invalid("There aren't enough unused codes left for this set.")
  order = Order { researcher_id: tx.user_id, plan, kind: chosen[0].kind, variants, codes }
  placed = Event { stage: :ordered, user_id: tx.user_id, at: tx.now }

  id = tx.new_id()
  for done, code in codes {
    invariant every saved in codes[..done] { db.codes.row(saved) == id }

    db.codes.insert(code, id)
  }

  db.sets.insert(id, PartSet { order, history: [placed] })
  allowance.check(db, tx.user_id, tx.now, new_parts: codes.size)
  key_access.start_list(edit db, tx, id, tx.user_id, is_since_order: true)
  id
}

const no_reason = refusal_of_empty<Reason>()

// This reveals nothing. If it did, a researcher could cancel a set to see how it was going.
export mutation cancel(
  user: User,
  edit db: State,
  edit tx: Tx,
  id: Text,
  seen: Seen<Stage>,
  reason: Reason,
) {
  var saved = access.set_for(db, user, id, :cancel)
  check_visible(reason, no_reason, "reason")
  seen.check_unchanged(
    saved.stage,
    message: "This set has just been delivered. Check before you cancel it.",
  )
  saved.move_to(:canceled, tx.user_id, tx.now, note: reason)
  prove saved.history.last() is some(last) and is_visible(last.note)  // for State.rules
  db.sets.put(id, saved)
}
