// The proof that a set stays blind. Nothing calls this: `stet prove` shows that it's always true.
import server/backend { User }
import server/private_rows { Private }
import ./part_set { Key }
import ./roles { Role }
import ./sets
import ./state { State }

// Until a set is locked, swapping its key and the workshop's ticks for any others makes no
// difference to what its researcher, or anyone else but a technician, is told when they open a set.
pub fn key_makes_no_difference(
  edit db: State,
  user: User,
  asked_id: Text,
  id: Text,
  other_key: Key,
  other_ticks: List<Text>,
) -> ProofOnly<Bool> fails nothing {
  claim result

  saved = db.sets.get(id) else return proof_only(true)
  is_outsider = saved.order.researcher_id == user.id or user.role != Role.technician.rank()
  if saved.stage is :locked or not is_outsider { return proof_only(true) }

  before = outcome(() => sets.overview(user, db, asked_id))
  db.keys.put(id, Private(id, other_key))
  db.labeled.put(id, Private(id, other_ticks))
  after = outcome(() => sets.overview(user, db, asked_id))
  proof_only(identical(before, after))
}

// A refusal could give a key away too, so it's compared as a reply is.
type Outcome<T, E> = replied(T) | refused(E)

fn outcome<T, E>(ask: fn() -> T fails E) -> Outcome<T, E> {
  :replied(ask() catch failure { return :refused(failure) })
}
