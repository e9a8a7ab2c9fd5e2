// The rules about ticking parts as labeled, and delivering them once they are.
part of state

fn tick_rules(before: State, after: State, edit tx: saved_state.Tx) {
  role = roles.with_rank(tx.role)

  by_technician = after.labeled.all_changes(before.labeled, (_, _, _) => role is :technician)
  kept_labels = tx.keeps_rule("only a technician labels parts", by_technician)
  proved require kept_labels

  at_workshop = after.labeled.all_changes(before.labeled, (id, _, _) => {
    (some(was), some(now)) = (before.sets.get(id), after.sets.get(id)) else return false
    if now.stage != was.stage or was.order.researcher_id == tx.user_id { return false }
    match was.stage {
      :ordered => true
      :delivered => ticks_only_waiting(now, before.ticks(id), after.ticks(id))
      :locked | :canceled => false
    }
  })

  kept_ticks = tx.keeps_rule("only the workshop ticks labels, until it delivers", at_workshop)
  proved require kept_ticks

  all_ticked = after.sets.all_changes(before.sets, (id, was, now) => {
    saved = now else return true
    if was?.stage != :ordered or saved.stage is not :delivered { return true }
    ticks = after.ticks(id)
    saved.order.codes.all(code => ticks.has(code))
  })

  kept_delivery = tx.keeps_rule("a set is only delivered once every part is ticked", all_ticked)
  proved require kept_delivery

  together = after.sets.all_changes(before.sets, (id, old_row, new_row) => {
    (some(was), some(now)) = (old_row, new_row) else return true
    if not delivers_any(was, now) { return true }
    may_move(was, :delivered, tx.user_id, role)
      and now.stage is :delivered
      and delivers_all(was, now, after.ticks(id), Delivery { user_id: tx.user_id, at: tx.now })
  })

  kept_together =
    tx.keeps_rule("the workshop delivers replacements together, once ticked", together)
  proved require kept_together
}

// Whether each code that has gained or lost its tick is a waiting replacement's.
fn ticks_only_waiting(saved: PartSet, earlier: [Text], later: [Text]) -> Bool {
  earlier.all(code => later.has(code) or saved.is_undelivered(code))
    and later.all(code => earlier.has(code) or saved.is_undelivered(code))
}

fn delivers_any(was: PartSet, now: PartSet) -> Bool {
  was.replacements.any(it => it.delivery is none and not now.is_undelivered(it.code))
}

// Whether every replacement that was waiting is ticked, and now has this delivery.
fn delivers_all(was: PartSet, now: PartSet, ticks: [Text], made: Delivery) -> Bool {
  was.replacements.all(it => {
    it.delivery is not none
      or (ticks.has(it.code) and now.replacements.has(Replacement { ..it, delivery: made }))
  })
}

// Only `State.rules` may call this, as main.stet claims.
fn State.ticks(self, id: Str) -> List<Text> {
  stored = @labeled.get(id) else return []
  stored.read(private_rows.read_as(id)) else return []
}
