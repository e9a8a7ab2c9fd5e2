// The rules about a set's way from its order to its lock or cancellation.
part of state

fn stage_rules(before: State, after: State, edit tx: saved_state.Tx) {
  role = roles.with_rank(tx.role)

  in_order = all_edited_sets(before, after, (was, now) => {
    now.stage == was.stage or is_next_stage(was.stage, now.stage)
  })

  kept_stages = tx.keeps_rule("a set goes through its stages in order", in_order)
  proved require kept_stages

  right_people = all_edited_sets(before, after, (was, now) => {
    now.stage == was.stage or may_move(was, now.stage, tx.user_id, role)
  })

  kept_people = tx.keeps_rule("only the right person delivers, locks or cancels", right_people)
  proved require kept_people

  // What's counted as supplied goes by this.
  true_history = all_added_sets(before, after, (_, added) => not added.was_delivered())
    and all_edited_sets(before, after, (was, now) => {
      is_delivery = was.stage is :ordered and now.stage is :delivered
      now.was_delivered() == (was.was_delivered() or is_delivery)
    })

  kept_history = tx.keeps_rule("a set's history says whether it was delivered", true_history)
  proved require kept_history

  visible_reasons = all_edited_sets(before, after, (_, now) => {
    now.stage is not :canceled or (now.history.last() is some(last) and is_visible(last.note))
  })

  kept_reasons = tx.keeps_rule("a reason for canceling looks like something", visible_reasons)
  proved require kept_reasons
}

table is_next_stage(from: Stage, to: Stage) -> Bool {
  :ordered               | :delivered => true
  :delivered             | :locked    => true
  :ordered or :delivered | :canceled  => true
  _                      | _          => false
}

// Whether this person may bring the set to `stage`.
fn may_move(saved: PartSet, stage: Stage, user_id: Str, role: Role) -> Bool {
  is_own = saved.order.researcher_id == user_id
  match stage {
    :ordered => false
    :delivered => role is :technician and not is_own
    :locked => is_own
    :canceled => is_own or role is :manager or (role is :technician and saved.stage is :ordered)
  }
}
