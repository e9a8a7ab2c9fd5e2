// The rules about people's names and the workshop's list. These are guarded, and aren't proved.
part of state

fn name_rules(before: State, after: State, edit tx: saved_state.Tx) {
  role = roles.with_rank(tx.role)

  only_own_name =
    after.names.all_changes(before.names, (member_id, _, _) => member_id == tx.user_id)
  tx.guard_rule("only a manager can set someone else's name", only_own_name or role is :manager)

  visible_names =
    after.names.all_changes(before.names, (_, _, now) => now.map(it => is_visible(it)) else true)
  tx.guard_rule("a person's new name looks like something", visible_names)

  kept_by_workshop = after.variants.all_changes(before.variants, (_, _, new_variant) => {
    role is not :researcher and new_variant is not none
  })

  tx.guard_rule("researchers can't change the list, and nobody deletes from it", kept_by_workshop)

  distinct_names = after.variants.all_changes(before.variants, (_, was, now) => {
    saved = now else return true
    if was?.kind == saved.kind and was?.description.name == saved.description.name { return true }
    is_visible(saved.description.name)
      and after.variants.count_by(it => it.name, saved.name_key()) <= 1
  })

  tx.guard_rule("a new name looks like something, and like no other", distinct_names)
}
