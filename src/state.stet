// What the server saves, and the rules that it follows. Rows are held in memory, and each change is
// synced to a log on disk before the reply is sent.
import unicode
import server/members
import server/saved_state
import server/store
import ../share/variants { Description, Kind }
import ./roles { Role }

pub type UserName = Text
  where not it.is_blank() and it.char_count() <= 100, "Enter a name of up to 100 characters."

// An entry in the workshop's list.
pub data Variant { kind: Kind, description: Description, is_retired: Bool = false }

// Results go by a variant's name, so two of one kind can't share it.
pub fn unique_name(kind: Kind, name: Str) -> (Text, Text) { (kind.name, unicode.name_key(name)) }

pub data VariantIndexes { name: store.Index<(Text, Text)> }

pub VariantIndexes is store.Indexes<Text, Variant> {
  fn add_keys(edit self, _id: Text, variant: Variant) {
    @name.add_unique(unique_name(variant.kind, variant.description.name))
  }
}

pub type State {
  // By user id. Show these to others, and not email addresses.
  pub names: store.Table<Text, UserName> = store.Table(),
  pub variants: store.Table<Text, Variant, store.InMemory, VariantIndexes> = store.Table(),
}

pub State is store.Tables

pub const database = saved_state.Database<State>.new()

// Users sign in with an email address that they've shown is theirs. Their session is in a cookie.
pub const store_options: saved_state.Options = saved_state.Options {
  members: members.Options {
    token_transport: :cookie,
    names: :confirmed_emails,
    top_role: Role.manager.rank(),  // so that a manager who leaves can be removed by another
  },
}

pub State is saved_state.Stored {
  keeps_members = true
  keeps_jobs = true
  staff_role = Role.manager.rank()  // The lowest rank for an export that takes `Staff`.

  // This runs after every change, whichever mutation, job or sign-up made it. If a rule is broken,
  // nothing is saved. Each `proved require` shows that no mutation can break the rule above it.
  fn rules(before: State, after: State, edit tx: saved_state.Tx) {
    // A new table won't compile until it's listed here.
    State { names, variants } = after
    role = roles.with_rank(tx.role)

    only_own_name = names.all_changes(before.names, (member_id, _, _) => member_id == tx.user_id)
    tx.guard_rule("only a manager can set someone else's name", only_own_name or role is :manager)

    kept_by_workshop = variants.all_changes(before.variants, (_, _, new_variant) => {
      role is not :researcher and new_variant is not none
    })

    tx.guard_rule("researchers can't change the list, and nobody deletes from it", kept_by_workshop)
  }
}
