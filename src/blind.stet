// The proof that a set stays blind. Nothing calls this: `stet prove` shows that it's always true.
import calls
import error
import server/backend { Tx, User }
import server/private_rows { Private }
import ./orders { NewOrder }
import ./part_set { Key }
import ./roles { Role }
import ./sets
import ./state { State }

// Had an order drawn any other key, its reply and everything else that it saves would have been the
// same. That includes its codes and their order, so those say nothing about their variants.
pub fn order_hides_its_key(
  edit db: State,
  edit tx: Tx,
  user: User,
  order: NewOrder,
  key_seed: List<u8>,
) -> ProofOnly<Bool> fails nothing {
  claim result

  var other_db = copy db, other_tx = copy tx
  reply = place(edit db, edit tx, user, order)

  // allow(lost-edit): this run is only for comparing.
  other_reply = place(edit other_db, edit other_tx, user, NewOrder { ..order, key_seed })
  proof_only(
    identical(reply, other_reply)
      and identical(db, State { ..other_db, keys: db.keys })
      and identical(tx, other_tx),
  )
}

type Placed = placed(Text) | refused(calls.CallError) | failed(error.Error)

fn place(edit db: State, edit tx: Tx, user: User, order: NewOrder) -> Placed fails nothing {
  id = order.save(user, edit db, edit tx) catch e {
    return match e {
      calls.CallError(why) => :refused(why)
      error.Error(why) => :failed(why)
    }
  }

  :placed(id)
}

// Until a set is locked, swapping its key and the workshop's ticks for any others makes no
// difference to what its researcher, or anyone else but a technician, is told when they open a set.
pub fn key_makes_no_difference(
  edit db: State,
  user: User,
  asked_id: Text,
  id: Text,
  other_key: Key,
  other_ticks: List<Text>,
) -> ProofOnly<Bool> fails nothing {
  claim result

  saved = db.sets.get(id) else return proof_only(true)
  is_outsider = saved.order.researcher_id == user.id or user.role != Role.technician.rank()
  if saved.stage is :locked or not is_outsider { return proof_only(true) }

  before = outcome(() => sets.overview(user, db, asked_id))
  db.keys.put(id, Private(id, other_key))
  db.labeled.put(id, Private(id, other_ticks))
  after = outcome(() => sets.overview(user, db, asked_id))
  proof_only(identical(before, after))
}

// A refusal could give a key away too, so it's compared as a reply is.
type Outcome<T, E> = replied(T) | refused(E)

fn outcome<T, E>(ask: fn() -> T fails E) -> Outcome<T, E> {
  :replied(ask() catch failure { return :refused(failure) })
}
