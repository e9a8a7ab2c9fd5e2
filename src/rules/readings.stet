// The rules about entering readings, and locking them.
part of state

fn reading_rules(before: State, after: State, edit tx: saved_state.Tx) {
  own_readings = all_edited_sets(before, after, (was, now) => {
    now.readings == was.readings
      or (was.order.researcher_id == tx.user_id and was.stage is :delivered)
  })

  kept_readings = tx.keeps_rule("only its researcher enters a set's readings", own_readings)
  proved require kept_readings

  as_entered = all_edited_sets(before, after, (was, now) => {
    now.stage == was.stage or now.readings == was.readings
  })

  kept_entries = tx.keeps_rule("locking or canceling leaves the readings alone", as_entered)
  proved require kept_entries

  complete = all_edited_sets(before, after, (_, now) => {
    now.stage is not :locked or now.has_every_reading()
  })

  kept_complete = tx.keeps_rule("a locked set has a reading for every code", complete)
  proved require kept_complete

  in_hand = all_edited_sets(before, after, (was, now) => {
    now.replacements.all(it => {
      now.readings.get(it.old_code) == was.readings.get(it.old_code)
        and (it.delivery is not none or now.readings.get(it.code) == was.readings.get(it.code))
    })
  })

  kept_aside = tx.keeps_rule("a replaced or waiting code's reading never changes", in_hand)
  proved require kept_aside
}
