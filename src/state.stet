// What the server saves. Rows are held in memory, and each change is synced to a log on disk before
// the reply is sent. rules/ has the rules that every change is held to, with a file for each
// subject.
part rules/changes, rules/codes, rules/key_access, rules/names, rules/orders, rules/readings
part rules/replacements, rules/stages, rules/ticks, valid_state

import server/members
import server/private_rows { Private }
import server/saved_state
import server/store
import ../share/set_details { Stage }
import ../share/variants { Description, Kind }
import ./access_list { AccessList, Grant }
import ./allowance
import ./draw
import ./looks { is_visible, look_of }
import ./part_set { Delivery, Key, PartSet, Replacement }
import ./roles { Role }

pub type UserName = Text
  where not it.is_blank() and it.char_count() <= 100, "Enter a name of up to 100 characters."

// An entry in the workshop's list.
pub data Variant { kind: Kind, description: Description, is_retired: Bool = false }

pub fn Variant.name_key(self) -> (Text, Text) { (@kind.name, look_of(@description.name)) }

// The name isn't a unique key, since the first release let in some that look the same.
pub data VariantIndexes { name: store.Index<(Text, Text)> }

pub VariantIndexes is store.Indexes<Text, Variant> {
  fn add_keys(edit self, _id: Text, variant: Variant) { @name.add(variant.name_key()) }
}

pub data SetIndexes { researcher: store.Index<Text>, is_open: store.Index<Bool> }

pub SetIndexes is store.Indexes<Text, PartSet> {
  fn add_keys(edit self, _id: Text, saved: PartSet) {
    @researcher.add(saved.order.researcher_id)
    @is_open.add(saved.stage.is_open())
  }
}

pub type State {
  // By user id. Show these to others, and not email addresses, which only an access list has.
  pub names: store.Table<Text, UserName> = store.Table(),
  pub variants: store.Table<Text, Variant, store.InMemory, VariantIndexes> = store.Table(),
  pub sets: store.Table<Text, PartSet, store.InMemory, SetIndexes> = store.Table(),

  // Every code that has ever been given out, with the id of its set.
  pub codes: store.Table<Text, Text> = store.Table(),

  // By set id, which is also each row's owner. Only access.stet can look inside one.
  pub keys: store.Table<Text, Private<Key>> = store.Table(),

  // The codes that are on their parts, kept as the keys are. Technicians label one variant at a
  // time, so these would give a key away.
  pub labeled: store.Table<Text, Private<List<Text>>> = store.Table(),

  // By set id. A set that closed before these were kept has none.
  pub access_lists: store.Table<Text, AccessList> = store.Table(),

  // The last time that each manager let an account see keys, by its id and then the manager's. A
  // manager may order a set long afterward, as a researcher.
  pub grants: store.Table<(Text, Text), Grant> = store.Table(),
}

pub State is store.Tables

pub const database = saved_state.Database<State>.new()

// Users sign in with an email address that they've shown is theirs. Their session is in a cookie.
pub const store_options: saved_state.Options = saved_state.Options {
  members: members.Options {
    token_transport: :cookie,
    names: :confirmed_emails,
    top_role: Role.manager.rank(),  // so that a manager who leaves can be removed by another
  },
}

pub State is saved_state.Stored {
  keeps_members = true
  keeps_jobs = true
  staff_role = Role.manager.rank()  // The lowest rank for an export that takes `Staff`.

  // This runs after every change, whichever mutation or job made it. If a rule is broken, nothing
  // is saved. Each `proved require` in rules/ shows that no mutation can break the rule above it.
  //
  // The rules have their own checks and limits, apart from those of access.stet and the mutations,
  // so that one slip can't get past both.
  fn rules(before: State, after: State, edit tx: saved_state.Tx) {
    // A new table won't compile until it's listed here. Give it its rules then.
    State {
      names: _,
      variants: _,
      sets: _,
      codes: _,
      keys: _,
      labeled: _,
      access_lists: _,
      grants: _,
    } = after

    // This one covers every subject. It also has to be here, since only a function with a `proved
    // require` of its own passes on those of the functions that it calls.
    only_open_sets = after.sets.all_old_rows(before.sets, was => was.stage.is_open())
    kept_final = tx.keeps_rule("a locked or canceled set never changes", only_open_sets)
    proved require kept_final

    name_rules(before, after, edit tx)
    order_rules(before, after, edit tx)
    code_rules(before, after, edit tx)
    replacement_rules(before, after, edit tx)
    tick_rules(before, after, edit tx)
    stage_rules(before, after, edit tx)
    reading_rules(before, after, edit tx)
    key_access_rules(before, after, edit tx)
  }

  // The rules only see this release's changes. So when it first starts, which it does with an empty
  // `before`, this tests every set that was saved earlier. No change can then make one invalid.
  fn invariants(before: State, after: State, edit checks: saved_state.Checks) {
    are_sound = before.sets.size() > 0 or after.has_only_sound_sets()
    checks.guard_rule("every saved set has a key that fits, and codes of its own", are_sound)
    proved require if before.is_valid() and are_sound and checks.have_passed() { after.is_valid() }
  }
}
