// The rules about the record of who could see a key.
part of state

fn key_access_rules(before: State, after: State, edit tx: saved_state.Tx) {
  role = roles.with_rank(tx.role)

  while_open = after.access_lists.all_changes(before.access_lists, (id, _, _) => {
    after.sets.get(id) is some(saved) and saved.stage.is_open()
  })

  kept_closed = tx.keeps_rule("a locked or canceled set's list never changes", while_open)
  proved require kept_closed

  only_grows = after.access_lists.all_changes(before.access_lists, (id, was, now) => {
    list = now else return false
    earlier = was else return list.is_since_order == not before.sets.has(id)
    keeps_all_of(earlier, list)
  })

  kept_lists = tx.keeps_rule("a list never loses an entry, or hides when it began", only_grows)
  proved require kept_lists

  own_grants = after.grants.all_changes(before.grants, ((_, manager_id), _, now) => {
    role is :manager and manager_id == tx.user_id and now?.manager_id == manager_id
  })

  kept_grants = tx.keeps_rule("a manager gives access in their own name, for good", own_grants)
  proved require kept_grants
}

// All that an entry can gain is that the researcher has given it access.
fn keeps_all_of(earlier: AccessList, list: AccessList) -> Bool {
  list.is_since_order == earlier.is_since_order and earlier.viewers.all((user_id, was) => {
    list.viewers.get(user_id) is some(now)
      and now.name == was.name
      and now.email == was.email
      and now.began == was.began
      and (was.from_researcher is none or now.from_researcher == was.from_researcher)
  })
}
