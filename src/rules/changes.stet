// The ways that the rules go through the sets which a change has touched.
part of state

fn all_added_sets(before: State, after: State, rule: fn(Text, PartSet) -> Bool) -> Bool {
  after.sets.all_changes(before.sets, (id, was, now) => match (was, now) {
    (none, some(added)) => rule(id, added)
    else => true
  })
}

fn all_edited_sets(before: State, after: State, rule: fn(PartSet, PartSet) -> Bool) -> Bool {
  after.sets.all_changes(before.sets, (_, was, now) => match (was, now) {
    (some(old_set), some(new_set)) => rule(old_set, new_set)
    else => true
  })
}

// `rule` is given the set's id, and the set as it was. A change may only add one to each set.
fn all_new_replacements(
  before: State,
  after: State,
  rule: fn(Text, PartSet, Replacement) -> Bool,
) -> Bool {
  after.sets.all_changes(before.sets, (id, was, now) => {
    (some(old_set), some(new_set)) = (was, now) else return true
    had = old_set.replacements.size
    added = new_set.replacements.get(had) else return true
    new_set.replacements.size == had + 1 and rule(id, old_set, added)
  })
}
