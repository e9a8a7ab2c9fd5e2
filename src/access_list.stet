// A set's list of the accounts that could see its key, as it's saved.

pub type Means = invitation | role_change | enabling

// How a manager let an account see keys, and when.
pub data Grant { manager_id: Text, means: Means, at: Moment }

// An account as it was when it was listed.
pub data Viewer {
  name: Text,
  email: Text,
  began: Grant?,            // none if it already had its access when the list was started
  from_researcher: Grant?,  // if the set's own researcher has given it access
}

pub data AccessList {
  viewers: Map<Text, Viewer>,  // by user id, in the order that they were listed
  is_since_order: Bool,        // false if the set was ordered before lists were kept
}

// Someone who is listed already keeps their entry, which can only gain `from_researcher`.
pub fn AccessList.add(edit self, user_id: Str, viewer: Viewer) {
  var entry = @viewers.get(user_id) else viewer
  if entry.from_researcher is none { entry.from_researcher = viewer.from_researcher }
  @viewers[user_id] = entry
}
