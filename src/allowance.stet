// How much a researcher may order. Codes never come back, so one person mustn't use them all up.
import calls
import ./state { State }

const max_parts = 1_000

// Refuses an order or a replacement that has just been added, if it has taken its researcher over
// the limit. Nothing of it is then saved.
pub fn check(db: State, researcher_id: Str, now: Moment, new_parts: Int) {
  total = parts_counted(db, researcher_id, now)
  if total <= max_parts { return }

  // An earlier release may have let them go over already.
  left = max(0, max_parts - (total - new_parts)).with_noun("more part", "more parts")
  fail calls.invalid(
    "The limit is {max_parts.with_commas()} parts in any 24 hours, and you may order {left} now."
  )
}

// The parts that count toward this researcher's limit.
pub fn parts_counted(db: State, researcher_id: Str, now: Moment) -> Int {
  ordered = recent_sets(db, researcher_id, now).sum(id => {
    db.sets.read(id, saved => saved.order.codes.size) else panic("it has just been found")
  })

  ordered + recent_replacements(db, researcher_id, now)
}

// A replacement counts from its own request, however old its set is.
fn recent_replacements(db: State, researcher_id: Str, now: Moment) -> Int {
  db.sets.all_with_key(it => it.researcher, researcher_id).keys().sum(id => {
    db.sets.read(id, saved => saved.replacements.count(it => now - it.asked_at < 24h))
      else panic("it has just been found")
  })
}

// The ids of the sets that they ordered less than 24 hours ago, whatever has become of them.
fn recent_sets(db: State, researcher_id: Str, now: Moment) -> List<Text> {
  // The order and the rule that checks it both rest on this, so only these would notice a slip.
  claim result.all_distinct(id => id)
  claim every id: Text {
    result.has(id)
      == (db.sets.row(id) is some(saved)
        and saved.order.researcher_id == researcher_id
        and saved.history.first() is some(placed)
        and now.micros() - placed.at.micros() < 24 * 60 * 60 * 1_000_000)
  }

  own = db.sets.all_with_key(it => it.researcher, researcher_id).keys()
  own.filter(id => db.sets.read(id, saved => now - saved.history[0].at < 24h) == true)
}
