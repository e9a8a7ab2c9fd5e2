// The rules about asking for a replacement, and its record. ticks.stet has its delivery.
part of state

fn replacement_rules(before: State, after: State, edit tx: saved_state.Tx) {
  only_added = all_edited_sets(before, after, (was, now) => keeps_replacements(was, now))
  kept_record = tx.keeps_rule("a replacement is never removed or rewritten", only_added)
  proved require kept_record

  own_requests = all_new_replacements(before, after, (id, was, added) => {
    was.order.researcher_id == tx.user_id
      and was.stage is :delivered
      and after.sets.get(id)?.stage == :delivered
      and added.asked_at == tx.now
      and added.delivery is none
  })

  kept_requests = tx.keeps_rule("only a delivered set's researcher asks for a part", own_requests)
  proved require kept_requests

  same_turn = all_new_replacements(before, after, (_, was, added) => {
    was.codes_in_use().get(added.turn) == added.old_code
      and was.replacements.all(it => it.code != added.old_code or it.delivery is not none)
      and was.replacements.count(it => it.turn == added.turn) < 3
  })

  kept_turns =
    tx.keeps_rule("a replacement takes a delivered part's turn, up to 3 times", same_turn)
  proved require kept_turns

  visible_causes = all_new_replacements(before, after, (_, _, added) => is_visible(added.reason))
  kept_causes = tx.keeps_rule("a reason for a replacement looks like something", visible_causes)
  proved require kept_causes
}

// All that a replacement can gain is its delivery.
fn keeps_replacements(was: PartSet, now: PartSet) -> Bool {
  for i, earlier in was.replacements {
    later = now.replacements.get(i) else return false
    if earlier != later and earlier != (Replacement { ..later, delivery: none }) { return false }
  }

  true
}
