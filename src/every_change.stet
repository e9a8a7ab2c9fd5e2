// Holds each mutation to the proofs that it keeps secrets. Those are proved afresh for each closure
// below, which is far quicker than proving them of one function that could make any call.
//
// Placing an order isn't here, since a proof can't follow the draw through two different States.
// It has its own proof in blind.stet, and claims to open no key.
//
// Asking for a replacement is only held to the proof about keys, since the others can't follow the
// limit's walk through the sets. It claims instead just what it saves, and what a stranger is told.
import calls { Edit, Seen }
import server/backend { Tx, User }
import ../share/set_details { Reading, Reason, Stage }
import ../share/variants { Description, Kind }
import ./bench
import ./bench { BenchPart }
import ./blind
import ./catalog
import ./orders
import ./part_set { Key }
import ./privacy
import ./replacements { Request }
import ./state { State }
import ./workshop

pub type Change =
  | add_variant(Kind, Description)
  | describe(id: Text, change: Edit<Description>)
  | set_retired(id: Text, is_retired: Bool)
  | tick(code: Text, is_on_part: Bool)
  | tick_batch(id: Text, variant_id: Text)
  | deliver(id: Text)
  | deliver_replacements(id: Text, seen: Seen<List<Text>>)
  | record(code: Text, change: Edit<Reading?>)
  | lock(id: Text, seen: Seen<List<BenchPart>>)
  | replace(Request)
  | cancel(id: Text, seen: Seen<Stage>, reason: Reason)

// Who calls, what's saved, and what one set's secrets might have been instead.
pub data WhatIf {
  db: State,
  tx: Tx,
  user: User,
  id: Text,
  key: Key,
  ticks: List<Text>?,
  readings: Map<Text, Reading>,
  other_codes: privacy.Codes,
}

// Any State has such codes, so this leaves none out.
pub spec fn WhatIf.is_fair(self) -> Bool { privacy.are_other_sets_codes(@other_codes, @db, @id) }

pub fn every_change_keeps_secrets(what_if: WhatIf, call: Change) -> ProofOnly<Bool> fails nothing {
  claim if what_if.is_fair() { result }

  match call {
    :add_variant(kind, description) =>
      what_if.passes((user, db, tx) => catalog.add(user, edit db, edit tx, kind, description))
    :describe(id, change) =>
      what_if.passes((user, db, _) => catalog.describe(user, edit db, id, change))
    :set_retired(id, is_retired) =>
      what_if.passes((user, db, _) => catalog.set_retired(user, edit db, id, is_retired))
    :tick(code, is_on_part) =>
      what_if.passes((user, db, _) => workshop.tick(user, edit db, code, is_on_part))
    :tick_batch(id, variant_id) =>
      what_if.passes((user, db, _) => workshop.tick_batch(user, edit db, id, variant_id))
    :deliver(id) => what_if.passes((user, db, tx) => workshop.deliver(user, edit db, edit tx, id))
    :deliver_replacements(id, seen) => what_if.passes(
      (user, db, tx) => workshop.deliver_replacements(user, edit db, edit tx, id, seen)
    )
    :record(code, change) =>
      what_if.passes((user, db, _) => bench.record(user, edit db, code, change))
    :lock(id, seen) =>
      what_if.passes((user, db, tx) => bench.lock(user, edit db, edit tx, id, seen))
    :replace(request) => what_if.hides_key((user, db, tx) => request.save(user, edit db, edit tx))
    :cancel(id, seen, reason) =>
      what_if.passes((user, db, tx) => orders.cancel(user, edit db, edit tx, id, seen, reason))
  }
}

fn WhatIf.passes<T, E>(self, mutate: fn(User, edit State, edit Tx) -> T fails E) -> ProofOnly<Bool>
    fails nothing {
  claim if @is_fair() { result }

  hides_key = @hides_key(mutate)
  hides_readings = privacy.readings_leave_no_trace(@db, @tx, @user, @id, @readings, mutate)
  hides_set = privacy.others_set_changes_no_reply(@db, @tx, @user, @id, @other_codes, mutate)
  proof_only(hides_key and hides_readings and hides_set)
}

fn WhatIf.hides_key<T, E>(
  self,
  mutate: fn(User, edit State, edit Tx) -> T fails E,
) -> ProofOnly<Bool> fails nothing {
  claim result

  blind.key_leaves_no_trace(@db, @tx, @user, @id, @key, @ticks, mutate)
}
