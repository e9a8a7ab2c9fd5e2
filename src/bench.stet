// A researcher's work on a set: entering a reading for each code, and locking them. Nothing here
// looks at the key, so no answer or refusal can give it away.
import calls { Edit, Seen }
import server/backend { Tx, User }
import ../share/set_details { Reading }
import ./access
import ./part_set { PartSet }
import ./state { State }

pub data BenchPart { key code: Text, reading: Reading?, is_waiting: Bool }

// Whether these are the set's codes in use, in the testing order, each with its own reading.
pub spec fn follow_order(shown: [BenchPart], saved: PartSet) -> Bool {
  shown.size == saved.order.codes.size and every i, part in shown {
    part.code == saved.codes_in_use()[i] and part.reading == saved.readings.get(part.code)
  }
}

pub fn parts(saved: PartSet) -> List<BenchPart> {
  claim follow_order(result, saved)

  waiting = saved.waiting_codes()
  saved.codes_in_use().map(code => BenchPart {
    code,
    reading: saved.readings.get(code),
    is_waiting: waiting.has(code),
  })
}

// Enters, corrects or clears a reading. An Edit can't overwrite one from another device.
export mutation record(user: User, edit db: State, code: Text, change: Edit<Reading?>) -> Reading? {
  // What was typed is saved under its code, and nowhere else.
  claim if succeeds {
    db.codes.row(code) is some(set_id)
      and (old db).sets.row(set_id) is some(was)
      and result == change.over(was.readings.get(code))
  }

  claim if succeeds {
    db.codes.row(code) is some(set_id) and is_only_change(db, old db, set_id, code, result)
  }

  id = access.set_id_of(db, user, code)
  var saved = access.set_for(db, user, id, :test)
  if saved.is_replaced(code) {
    fail calls.invalid("{code} has been replaced, so it takes no reading.")
  }

  if saved.is_undelivered(code) { fail calls.invalid("{code} hasn't been delivered yet.") }
  reading = change.over(saved.readings.get(code))
  if reading is some(entered) {
    saved.readings[code] = entered
  } else {
    _ = saved.readings.swap_remove(code)
  }

  db.sets.put(id, saved)
  reading
}

spec fn is_only_change(db: State, before: State, id: Str, code: Text, reading: Reading?) -> Bool {
  identical(db, State { ..before, sets: db.sets })
    and db.sets.differs_only_at(before.sets, id)
    and db.sets.row(id) is some(now)
    and before.sets.row(id) is some(was)
    and identical(now, PartSet { ..was, readings: now.readings })
    and every other: Text {
      now.readings.get(other) == if other == code { reading } else { was.readings.get(other) }
    }
}

// There's no way back from this, so it only locks the readings that the researcher was shown.
export mutation lock(
  user: User,
  edit db: State,
  edit tx: Tx,
  id: Text,
  seen: Seen<List<BenchPart>>,
) {
  claim if succeeds {
    db.sets.row(id) is some(locked) and locked.stage is :locked and follow_order(seen.value, locked)
  }

  var saved = access.set_for(db, user, id, :test)
  if not saved.has_every_reading() {
    missing = saved.codes_in_use().count(code => not saved.readings.has(code))
    fail calls.invalid("{missing.with_noun("code still needs", "codes still need")} a reading.")
  }

  seen.check_unchanged(parts(saved), message: "A reading has changed. Check them, and lock again.")
  saved.move_to(:locked, tx.user_id, tx.now)
  db.sets.put(id, saved)
}
