// How a saved set may change. `State.rules` holds every change to these. They're written apart from
// access.stet on purpose, so that one slip can't get past both.
import ../share/set_details { Stage }
import ./access_list { AccessList }
import ./part_set { Delivery, PartSet, Replacement }
import ./roles { Role }

pub fn starts_properly(added: PartSet, user_id: Str, role: Role) -> Bool {
  role is :researcher
    and added.order.researcher_id == user_id
    and added.stage is :ordered
    and added.readings.is_empty()
    and added.replacements.is_empty()
}

pub table is_next_stage(from: Stage, to: Stage) -> Bool {
  :ordered               | :delivered => true
  :delivered             | :locked    => true
  :ordered or :delivered | :canceled  => true
  _                      | _          => false
}

// Whether this person may bring the set to `stage`.
pub fn may_move(saved: PartSet, stage: Stage, user_id: Str, role: Role) -> Bool {
  is_own = saved.order.researcher_id == user_id
  match stage {
    :ordered => false
    :delivered => role is :technician and not is_own
    :locked => is_own
    :canceled => is_own or role is :manager or (role is :technician and saved.stage is :ordered)
  }
}

pub fn may_enter_readings(saved: PartSet, user_id: Str) -> Bool {
  saved.order.researcher_id == user_id and saved.stage is :delivered
}

// All that a replacement can gain is its delivery.
pub fn keeps_replacements(was: PartSet, now: PartSet) -> Bool {
  for i, earlier in was.replacements {
    later = now.replacements.get(i) else return false
    if earlier != later and earlier != (Replacement { ..later, delivery: none }) { return false }
  }

  true
}

// Whether `added` takes the turn of a part that's on the bench, and that turn has room for it.
pub fn takes_a_turn(was: PartSet, added: Replacement) -> Bool {
  was.codes_in_use().get(added.turn) == added.old_code
    and was.replacements.all(it => it.code != added.old_code or it.delivery is not none)
    and was.replacements.count(it => it.turn == added.turn) < 3
}

// Whether the codes that are replaced or waiting have just the readings that they had.
pub fn reads_only_parts_in_hand(was: PartSet, now: PartSet) -> Bool {
  now.replacements.all(it => {
    now.readings.get(it.old_code) == was.readings.get(it.old_code)
      and (it.delivery is not none or now.readings.get(it.code) == was.readings.get(it.code))
  })
}

// Whether each code that has gained or lost its tick is a waiting replacement's.
pub fn ticks_only_waiting(saved: PartSet, earlier: [Text], later: [Text]) -> Bool {
  earlier.all(code => later.has(code) or saved.is_undelivered(code))
    and later.all(code => earlier.has(code) or saved.is_undelivered(code))
}

pub fn delivers_any(was: PartSet, now: PartSet) -> Bool {
  was.replacements.any(it => it.delivery is none and not now.is_undelivered(it.code))
}

// Whether every replacement that was waiting is ticked, and now has this delivery.
pub fn delivers_all(was: PartSet, now: PartSet, ticks: [Text], made: Delivery) -> Bool {
  was.replacements.all(it => {
    it.delivery is not none
      or (ticks.has(it.code) and now.replacements.has(Replacement { ..it, delivery: made }))
  })
}

// All that an entry can gain is that the researcher has given it access.
pub fn keeps_all_of(earlier: AccessList, list: AccessList) -> Bool {
  list.is_since_order == earlier.is_since_order and earlier.viewers.all((user_id, was) => {
    list.viewers.get(user_id) is some(now)
      and now.name == was.name
      and now.email == was.email
      and now.began == was.began
      and (was.from_researcher is none or now.from_researcher == was.from_researcher)
  })
}
