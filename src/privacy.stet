// The proofs that unlocked readings are private, and that researchers' sets are kept apart. They
// work as those in blind.stet do.
//
// A proof can't compare two walks through a table that has changed, so these leave out the list of
// sets. `sets.list` claims instead which sets it has, in what order, and that it says of each just
// what opening it would. The proof about readings also leaves out `supply.counts`, which claims
// just what each of its numbers is.
import server/backend { Tx, User }
import server/store
import ../share/set_details { Reading }
import ./access
import ./any_call { ask, outcome, Query, run }
import ./part_set { PartSet }
import ./state { State }

// ## Readings

// Until a set is locked, others can tell how many readings it has, and nothing else about them.
pub fn readings_change_no_answer(
  edit db: State,
  user: User,
  query: Query,
  id: Text,
  readings: Map<Text, Reading>,
) -> ProofOnly<Bool> fails nothing {
  claim result

  saved = db.sets.get(id) else return proof_only(true)
  is_private = saved.stage is not :locked and saved.order.researcher_id != user.id
  other = PartSet { ..saved, readings }
  if not is_private or counted(other) != counted(saved) or query is :sets | :supplied {
    return proof_only(true)
  }

  before = outcome(() => ask(db, user, query))
  db.sets.put(id, other)
  after = outcome(() => ask(db, user, query))
  proof_only(identical(before, after))
}

// This doesn't ask part_set.stet, or a slip there would change the claim along with the code.
fn counted(saved: PartSet) -> Int {
  set_aside = saved.replacements.count(it => saved.readings.has(it.old_code))
  saved.readings.size - set_aside
}

// They make no difference to the reply to anyone else's mutation. And no mutation, even one of
// their researcher's, leaves a trace of them where someone else would find it.
pub fn readings_leave_no_trace<T, E>(
  db: State,
  tx: Tx,
  user: User,
  id: Text,
  readings: Map<Text, Reading>,
  mutate: fn(User, edit State, edit Tx) -> T fails E,
) -> ProofOnly<Bool> fails nothing {
  claim result

  saved = db.sets.get(id) else return proof_only(true)
  is_own = saved.order.researcher_id == user.id
  var other_db = copy db
  other_db.sets.put(id, PartSet { ..saved, readings })
  one = run(copy db, copy tx, user, mutate)
  other = run(other_db, copy tx, user, mutate)
  proof_only(
    if identical(one.reply, other.reply) {
      differ_only_in_readings(one.db, other.db, id) and identical(one.tx, other.tx)
    } else {
      is_own
    }
  )
}

spec fn differ_only_in_readings(db: State, other_db: State, id: Text) -> Bool {
  identical(db, State { ..other_db, sets: db.sets })
    and db.sets.row(id) is some(saved)
    and other_db.sets.row(id) is some(other)
    and identical(saved, PartSet { ..other, readings: saved.readings })
    and every other_id: Text {
      other_id == id or identical(db.sets.row(other_id), other_db.sets.row(other_id))
    }
}

// ## Other researchers' sets

pub type Codes = store.Table<Text, Text>

// Whether these are all the codes that have been given out, apart from this set's.
pub spec fn are_other_sets_codes(codes: Codes, db: State, id: Text) -> Bool {
  every code: Text {
    codes.row(code) == if db.codes.row(code) == id { none } else { db.codes.row(code) }
  }
}

// Leaves no trace of a set in any table.
fn forget(edit db: State, id: Text, other_codes: Codes) {
  db.sets.remove(id)
  db.keys.remove(id)
  db.labeled.remove(id)
  db.access_lists.remove(id)
  db.codes = copy other_codes
}

// To a researcher, someone else's set is just like one that doesn't exist, whether they ask for it
// by its id or by one of its codes.
pub fn others_set_changes_no_answer(
  edit db: State,
  user: User,
  query: Query,
  id: Text,
  other_codes: Codes,
) -> ProofOnly<Bool> fails nothing {
  claim if are_other_sets_codes(other_codes, old db, id) { result }

  saved = db.sets.get(id) else return proof_only(true)
  if query is :sets { return proof_only(true) }

  before = outcome(() => ask(db, user, query))
  forget(edit db, id, other_codes)
  after = outcome(() => ask(db, user, query))
  prove if are_other_sets_codes(other_codes, old db, id) {
    access.may_know_of(user, saved) or identical(before, after)
  } by {
    cases query
  }

  proof_only(access.may_know_of(user, saved) or identical(before, after))
}

// The same goes if they try to change it.
pub fn others_set_changes_no_reply<T, E>(
  db: State,
  tx: Tx,
  user: User,
  id: Text,
  other_codes: Codes,
  mutate: fn(User, edit State, edit Tx) -> T fails E,
) -> ProofOnly<Bool> fails nothing {
  claim if are_other_sets_codes(other_codes, db, id) { result }

  saved = db.sets.get(id) else return proof_only(true)
  var other_db = copy db
  forget(edit other_db, id, other_codes)
  one = run(copy db, copy tx, user, mutate)
  other = run(other_db, copy tx, user, mutate)
  proof_only(access.may_know_of(user, saved) or identical(one.reply, other.reply))
}
