// The proofs that a set stays blind. Each makes a call twice, changing only a secret, and compares
// what comes of it. They never run: `stet prove` shows that they're always true.
import server/backend { Tx, User }
import server/private_rows { Private }
import ./any_call { ask, outcome, Query, run }
import ./orders { NewOrder }
import ./part_set { Key, PartSet }
import ./roles { Role }
import ./state { State }

// Had an order drawn any other key, its reply and everything else that it saves would have been the
// same. That includes its codes and their order, so those say nothing about their variants.
pub fn order_hides_its_key(
  db: State,
  tx: Tx,
  user: User,
  order: NewOrder,
  key_seed: List<u8>,
) -> ProofOnly<Bool> fails nothing {
  claim result

  other_order = NewOrder { ..order, key_seed }
  one = run(copy db, copy tx, user, (who, rows, change) => order.save(who, edit rows, edit change))
  other = run(
    copy db,
    copy tx,
    user,
    (who, rows, change) => other_order.save(who, edit rows, edit change),
  )
  proof_only(
    identical(one.reply, other.reply)
      and identical(one.db, State { ..other.db, keys: one.db.keys })
      and identical(one.tx, other.tx),
  )
}

// This doesn't ask access.stet, or a slip there would change the claims along with the code.
fn is_outsider(user: User, saved: PartSet) -> Bool {
  saved.order.researcher_id == user.id or user.role != Role.technician.rank()
}

// Until a set is locked, swapping its key and the workshop's ticks for any others makes no
// difference to what any query tells its researcher, or anyone else but a technician.
pub fn key_changes_no_answer(
  edit db: State,
  user: User,
  query: Query,
  id: Text,
  other_key: Key,
  other_ticks: List<Text>,
) -> ProofOnly<Bool> fails nothing {
  claim result

  saved = db.sets.get(id) else return proof_only(true)
  if saved.stage is :locked or not is_outsider(user, saved) { return proof_only(true) }

  before = outcome(() => ask(db, user, query))
  db.keys.put(id, Private(id, other_key))
  db.labeled.put(id, Private(id, other_ticks))
  after = outcome(() => ask(db, user, query))
  proof_only(identical(before, after))
}

// Nor does it make a difference to the reply to anyone's mutation, or to anything else that's
// saved. So not even a technician's work leaves a trace of them where an outsider would find it.
pub fn key_leaves_no_trace<T, E>(
  db: State,
  tx: Tx,
  user: User,
  id: Text,
  other_key: Key,
  other_ticks: List<Text>?,
  mutate: fn(User, edit State, edit Tx) -> T fails E,
) -> ProofOnly<Bool> fails nothing {
  claim result

  saved = db.sets.get(id) else return proof_only(true)
  var other_db = copy db
  other_db.keys.put(id, Private(id, other_key))
  if other_ticks is some(ticks) { other_db.labeled.put(id, Private(id, ticks)) }
  one = run(copy db, copy tx, user, mutate)
  other = run(other_db, copy tx, user, mutate)

  // The one exception is that the ticks may decide a technician's reply, as they do for a delivery.
  may_differ = other_ticks is not none and not is_outsider(user, saved)
  proof_only(
    if identical(one.reply, other.reply) {
      identical(one.db, State { ..other.db, keys: one.db.keys, labeled: one.db.labeled })
        and identical(one.tx, other.tx)
    } else {
      may_differ
    }
  )
}
