// The rules about giving out codes, whether for an order or for a replacement.
part of state

fn code_rules(before: State, after: State, edit tx: saved_state.Tx) {
  fresh_codes = after.codes.all_old_rows(before.codes, _ => false)
    and all_added_sets(before, after, (id, added) => {
      not draw.has_repeats(added.order.codes)
        and added.order.codes.all(
          code => not before.codes.has(code) and after.codes.get(code) == id
        )
    })
    and all_new_replacements(before, after, (id, _, added) => {
      not before.codes.has(added.code) and after.codes.get(added.code) == id
    })

  kept_codes = tx.keeps_rule("no code is ever used twice", fresh_codes)
  proved require kept_codes

  within_limit = all_added_sets(before, after, (_, added) => {
    allowance.parts_counted(after, added.order.researcher_id, tx.now) <= 1_000
  })
    and all_new_replacements(before, after, (_, was, _) => {
      allowance.parts_counted(after, was.order.researcher_id, tx.now) <= 1_000
    })

  kept_limit = tx.keeps_rule("nobody orders over 1,000 parts in 24 hours", within_limit)
  proved require kept_limit

  // The limit goes by the first event in each set's history.
  true_times = all_added_sets(before, after, (_, added) => added.history.first()?.at == tx.now)
    and all_edited_sets(before, after, (was, now) => {
      was.history.is_empty() or now.history.first() == was.history.first()
    })

  kept_times = tx.keeps_rule("a set keeps the time that it was ordered", true_times)
  proved require kept_times
}
