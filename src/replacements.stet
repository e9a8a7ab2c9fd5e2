// Replacing a broken or lost part. Nothing here looks at the key: a replacement takes over a turn,
// and the key already says which variant that turn has.
import calls
import server/backend { After, Tx, User }
import server/private_rows
import ../share/set_details { max_replacements, Reading, ReplacementReason }
import ../share/turns
import ./access
import ./account
import ./allowance
import ./draw
import ./draw { Dice }
import ./looks { check_visible }
import ./part_set { PartSet, Replacement }
import ./state { State }

// This names a code and not a turn, so a second request for the same part can't replace the next.
export mutation ask(_user: User, code: Text, reason: ReplacementReason) -> After<Request, ()> {
  claim if succeeds { result.value.code == code and result.value.reason == reason }
  claim if succeeds {
    Random.bytes.calls.map(call => call.args.n) == [32]
      and result.value.seed == Random.bytes.calls[0].result
  }

  After(Request { code, reason, seed: Random.bytes(32) })
}

pub data Request { code: Text, reason: ReplacementReason, seed: List<u8> }

pub Request is backend.Change {
  fn save(self, user: User, edit db: State, edit tx: Tx) {
    // The set gains a replacement of just that part, with the reason that was given.
    claim if succeeds {
      (old db).codes.row(@code) is some(set_id)
        and (old db).sets.row(set_id) is some(was)
        and db.sets.row(set_id) is some(now)
        and now.replacements.last() is some(added)
        and added.old_code == @code
        and added.reason == @reason
        and now.replacements == was.replacements + [added]
        and identical(now, PartSet { ..was, replacements: now.replacements })
        and db.sets.differs_only_at((old db).sets, set_id)
        and identical(db, State { ..old db, sets: db.sets, codes: db.codes })
    }

    // Someone else's code gets the same answer as one that was never given out.
    spec is_known = (old db).codes.row(@code) is some(set_id)
      and (old db).sets.row(set_id) is some(was)
      and access.may_know_of(user, was)
    claim if not is_known {
      fails calls.CallError(refusal) and refusal == access.no_such_code()
    }

    claim never uses private_rows.read_as  // It opens no key.

    id = access.set_id_of(db, user, @code)
    var saved = access.set_for(db, user, id, :replace)
    turn = turn_to_replace(saved, @code)
    check_visible(@reason, "Say what happened to the part.", "reason")

    var dice = Dice(@seed)
    fresh = draw.fresh_codes(edit dice, 1, code => db.codes.has(code))
      else fail calls.invalid("There are no unused codes left.")
    code = fresh[0]
    saved.replacements.push(Replacement {
      turn,
      old_code: @code,
      code,
      reason: @reason,
      asked_at: tx.now,
    })

    db.codes.insert(code, id)
    db.sets.put(id, saved)
    allowance.check(db, saved.order.researcher_id, tx.now, new_parts: 1)
  }
}

fn turn_to_replace(saved: PartSet, code: Str) -> Int {
  turn =
    saved.codes_in_use().find(code) else fail calls.invalid("{code} has already been replaced.")
  if saved.is_undelivered(code) { fail calls.invalid("{code} hasn't been delivered yet.") }
  if saved.earlier_codes(turn).size >= max_replacements {
    fail calls.invalid("This turn has had {max_replacements} replacements, and can't have another.")
  }

  turn
}

// ## The record

// `place` goes through the whole testing order, and `part` through `round`. All three count from 1.
pub data ShownReplacement {
  key code: Text,
  old_code: Text,
  place: Int,
  round: Int,
  part: Int,
  reason: Text,
  asked_at: Moment,
  delivery: ShownDelivery?,
  set_aside: Reading?,  // only at its researcher's bench. After the lock, it's in the results.
}

pub data ShownDelivery { person: Text, at: Moment }

// Gives the oldest first.
pub fn shown(db: State, user: User, saved: PartSet) -> List<ShownReplacement> {
  round_size = saved.order.variants.size
  is_at_bench = access.is_at_bench(user, saved)
  saved.replacements.map(it => {
    name = turns.name_of(it.turn, round_size)
    ShownReplacement {
      code: it.code,
      old_code: it.old_code,
      place: it.turn + 1,
      round: name.round,
      part: name.part,
      reason: it.reason,
      asked_at: it.asked_at,
      delivery: it.delivery.map(made => ShownDelivery {
        person: account.name_of(db, made.user_id),
        at: made.at,
      }),
      set_aside: if is_at_bench { saved.readings.get(it.old_code) } else { none },
    }
  })
}
