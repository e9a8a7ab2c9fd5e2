// A technician's work on a set: labeling its parts by the key, and delivering them.
import calls { Seen }
import server/backend { Tx, User }
import server/private_rows { Private }
import ../share/variants { Description }
import ./access
import ./part_set { Delivery, Key, Order, Replacement }
import ./state { State }

pub data Label { key code: Text, is_on_part: Bool }

// The parts of one variant, which a technician takes from one bin.
pub data Batch { key variant_id: Text, description: Description, labels: List<Label> }

// Whether there's a batch for each variant, with the label that the key gives it in each round.
pub spec fn follow_key(shown: [Batch], order: Order, key: Key) -> Bool {
  shown.size == order.variants.size and every i, batch in shown {
    batch.variant_id == order.variants[i].id
      and batch.description == order.variants[i].description
      and batch.labels.size == order.plan.rounds
      and every round, label in batch.labels {
        key.gives(order, batch.variant_id, round, label.code)
      }
  }
}

pub fn batches(order: Order, key: Key, labeled: [Text]) -> List<Batch> {
  claim if key.fits(order) { follow_key(result, order, key) }

  order.variants.map(variant => Batch {
    variant_id: variant.id,
    description: variant.description,
    labels: key.codes_of(order, variant.id)
      .map(code => Label { code, is_on_part: labeled.has(code) }),
  })
}

export mutation tick(user: User, edit db: State, code: Text, is_on_part: Bool) {
  access.permit(user, :label_parts)
  id = access.set_id_of(db, user, code)
  is_undelivered = access.visible_set(db, user, id).is_undelivered(code)
  _ = access.set_for(db, user, id, if is_undelivered { :label_replacement } else { :label })
  set_ticks(edit db, user, id, [code], is_on_part)
}

export mutation tick_batch(user: User, edit db: State, id: Text, variant_id: Text) {
  access.permit(user, :label_parts)
  saved = access.set_for(db, user, id, :label)
  key = access.key(db, user, id) else panic("whoever may label a set may see its key")
  set_ticks(edit db, user, id, key.codes_of(saved.order, variant_id), true)
}

fn set_ticks(edit db: State, user: User, id: Str, codes: [Text], is_on_part: Bool) {
  var labeled = access.labeled_codes(db, user, id).filter(code => not codes.has(code))
  if is_on_part { labeled.extend(codes) }
  db.labeled.put(id, Private(id, labeled))
}

export mutation deliver(user: User, edit db: State, edit tx: Tx, id: Text) {
  access.permit(user, :label_parts)
  var saved = access.set_for(db, user, id, :label)
  check_ticked(saved.order.codes, access.labeled_codes(db, user, id))
  saved.move_to(:delivered, tx.user_id, tx.now)
  db.sets.put(id, saved)
}

// These all go together, since handing over one bin's parts at a time would hint at the key. `seen`
// has their codes, oldest first, so that nobody delivers one that they weren't shown.
export mutation deliver_replacements(
  user: User,
  edit db: State,
  edit tx: Tx,
  id: Text,
  seen: Seen<List<Text>>,
) {
  access.permit(user, :label_parts)
  var saved = access.set_for(db, user, id, :label_replacement)
  waiting = saved.waiting_codes()
  if waiting.is_empty() { fail calls.invalid("No replacement is waiting.") }
  check_ticked(waiting, access.labeled_codes(db, user, id))
  seen.check_unchanged(waiting, message: "Other replacements are waiting now. Check them first.")

  made = Delivery { user_id: tx.user_id, at: tx.now }
  saved.replacements =
    saved.replacements.map(it => Replacement { ..it, delivery: it.delivery else made })
  db.sets.put(id, saved)
}

fn check_ticked(codes: [Text], labeled: [Text]) {
  left = codes.count(code => not labeled.has(code))
  if left > 0 {
    fail calls.invalid("{left.with_noun("part isn't", "parts aren't")} ticked as labeled yet.")
  }
}
