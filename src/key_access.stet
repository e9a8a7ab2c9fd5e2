// Keeps each set's list of the accounts that could see its key. An account is listed by the very
// change that lets it in, so there's no moment between the two.
import server/backend { Tx }
import server/members { Member }
import server/rules
import ./access
import ./access_list { AccessList, Grant, Means, Viewer }
import ./account
import ./state { database, State }

// Starts a set's list, with those who can see its key now.
pub fn start_list(edit db: State, tx: Tx, id: Str, researcher_id: Str, is_since_order: Bool) {
  var viewers = Map<Text, Viewer>()
  for member in tx.members.list().items {
    if access.opens_keys(member) and member.id != researcher_id {
      viewers[member.id] = viewer(db, member, researcher_id, began: none)
    }
  }

  db.access_lists.insert(id, AccessList { viewers, is_since_order })
}

pub fn has_access(tx: Tx, user_id: Str) -> Bool {
  tx.members.get(user_id) is some(member) and access.opens_keys(member)
}

// Call this once a manager has changed an account. If it's now one that can see keys, this saves
// that the manager let it in, and puts it on the open sets' lists.
pub fn record_grant(edit db: State, tx: Tx, user_id: Str, means: Means) {
  member = tx.members.get(user_id) else panic("the account has just been changed")
  if not access.opens_keys(member) { return }

  grant = Grant { manager_id: tx.user_id, means, at: tx.now }
  db.grants.put((user_id, tx.user_id), grant)
  for id in open_sets(db) {
    researcher_id = researcher_of(db, id)
    if researcher_id == user_id { continue }
    var list = db.access_lists.get(id) else panic("every open set has a list")
    list.add(user_id, viewer(db, member, researcher_id, began: grant))
    db.access_lists.put(id, list)
  }
}

fn viewer(db: State, member: Member, researcher_id: Str, began: Grant?) -> Viewer {
  Viewer {
    name: account.name_of(db, member.id),
    email: member.name,
    began,
    from_researcher: db.grants.get((member.id, researcher_id)),
  }
}

// A change can only save so much, and an earlier release may have left thousands of sets open.
const sets_in_a_change = 500

// Gives a list to each open set that an earlier release saved. This runs before anything is served.
pub fn list_earlier_sets() {
  saved = database.state()
  unlisted = open_sets(saved).filter(id => not saved.access_lists.has(id))
  for ids in unlisted.chunks(sets_in_a_change) {
    database.change(rules.no_caller(), (db, tx) => {
      for id in ids {
        start_list(edit db, tx, id, researcher_of(db, id), is_since_order: false)
      }
    })
  }
}

fn open_sets(db: State) -> List<Text> { db.sets.all_with_key(it => it.is_open, true).keys() }

// Who ordered an open set.
fn researcher_of(db: State, id: Str) -> Text {
  saved = db.sets.get(id) else panic("no set is ever deleted")
  if not saved.stage.is_open() { panic("only an open set's list is written") }
  saved.order.researcher_id
}

// ## Showing a list

pub data KeyAccess { accounts: List<ListedAccount>, is_since_order: Bool }

pub data ListedAccount {
  key id: Text,
  name: Text,
  email: Text,
  began: ShownGrant?,
  from_researcher: ShownGrant?,
}

pub data ShownGrant { manager: Text, means: Means, at: Moment }

// What a set tells everyone who may see it. It's none if the set closed before lists were kept.
pub fn shown(db: State, id: Str) -> KeyAccess? {
  list = try db.access_lists.get(id)
  accounts = list.viewers.map((user_id, it) => ListedAccount {
    id: user_id,
    name: it.name,
    email: it.email,
    began: it.began.map(grant => shown_grant(db, grant)),
    from_researcher: it.from_researcher.map(grant => shown_grant(db, grant)),
  })

  KeyAccess { accounts, is_since_order: list.is_since_order }
}

fn shown_grant(db: State, grant: Grant) -> ShownGrant {
  ShownGrant { manager: account.name_of(db, grant.manager_id), means: grant.means, at: grant.at }
}
