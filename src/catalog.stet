// The workshop's list of the springs and dampers that can be ordered.
import calls { Edit }
import server/backend { Tx, User }
import ../share/variants { Description, Kind, VariantName }
import ./access
import ./looks { check_visible, refusal_of_empty }
import ./state { State, Variant }

pub data ListedVariant { key id: Text, kind: Kind, description: Description, is_retired: Bool }

pub fn listed(id: Text, saved: Variant) -> ListedVariant {
  ListedVariant {
    id,
    kind: saved.kind,
    description: saved.description,
    is_retired: saved.is_retired,
  }
}

// Everyone may read the whole list. It's in the order that the variants were added.
export query list(_user: User, db: State) -> List<ListedVariant> {
  db.variants.all().map(row => listed(row.key(), row.value()))
}

export mutation add(user: User, edit db: State, edit tx: Tx, kind: Kind, description: Description) {
  access.permit(user, :keep_list)
  (id, variant) = (tx.new_id(), Variant { kind, description })
  check_name(db, id, variant)
  db.variants.put(id, variant)
}

export mutation describe(
  user: User,
  edit db: State,
  id: Text,
  change: Edit<Description>,
) -> Description {
  access.permit(user, :keep_list)
  saved = find(db, id)
  description = change.over(saved.description)
  variant = Variant { ..saved, description }

  // A name that the first release let in can be kept, even if it would be refused now.
  if description.name != saved.description.name { check_name(db, id, variant) }
  db.variants.put(id, variant)
  description
}

export mutation set_retired(user: User, edit db: State, id: Text, is_retired: Bool) {
  access.permit(user, :keep_list)
  db.variants.put(id, Variant { ..find(db, id), is_retired })
}

pub fn find(db: State, id: Str) -> Variant {
  db.variants.get(id) else fail calls.not_found("That variant isn't on the workshop's list.")
}

const no_name = refusal_of_empty<VariantName>()

fn check_name(db: State, id: Str, variant: Variant) {
  check_visible(variant.description.name, no_name, "name")
  if db.variants.all_with_key(it => it.name, variant.name_key()).keys().any(other => other != id) {
    fail calls.invalid("The list already has a {variant.kind.name} with that name.", field: "name")
  }
}
