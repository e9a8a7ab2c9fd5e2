// How many parts of each variant the workshop has handed over. That's worked out from the sets each
// time, so there's no saved total to go wrong.
import server/backend { User }
import ./access
import ./part_set { PartSet }
import ./roles { Role }
import ./state { State }

// By variant id, leaving out those that were never supplied. It's none for a researcher, whom it
// would tell of other people's sets.
export query counts(user: User, db: State) -> Map<Text, Int>? {
  claim succeeds
    and (result is not none)
      == (user.role == Role.technician.rank() or user.role >= Role.manager.rank())
  claim if succeeds and db.is_valid() and result is some(totals) {
    every variant_id: Text {
      (totals.get(variant_id) else 0)
        == db.sets.entries().sum(((id, _)) => handed_over(db, user, id, variant_id))
    }
  }

  if not access.duties(user).has(:see_all_sets) { return none }
  added_up(db.sets.all().keys().map(id => shares_of(db, user, id)))
}

// How many of a set's parts count toward this variant, for a technician or a manager.
spec fn handed_over(db: State, user: User, id: Str, variant_id: Str) -> Int {
  (some(saved), some(key)) = (db.sets.row(id), db.key_of(id)) else return 0
  if not (saved.was_delivered() and saved.order.variant_ids().has(variant_id)) { return 0 }
  if not (saved.stage is :locked or access.may_know_key_early(user, saved)) {
    return saved.order.plan.rounds
  }

  saved.order.plan.rounds + saved.replacements.count(it => {
    it.delivery is not none and key.variant_at(saved.order, it.turn) == variant_id
  })
}

// What one set adds to one variant.
data Share { variant_id: Text, count: Int }

spec fn total_for(shares: [Share], variant_id: Str) -> Int {
  shares.sum(it => if it.variant_id == variant_id { it.count } else { 0 })
}

fn added_up(sets: List<List<Share>>) -> Map<Text, Int> {
  claim every variant_id: Text {
    (result.get(variant_id) else 0) == sets.sum(shares => total_for(shares, variant_id))
  }

  var totals = Map<Text, Int>()
  for i, shares in sets {
    invariant every variant_id: Text {
      (totals.get(variant_id) else 0) == sets[..i].sum(done => total_for(done, variant_id))
    }

    for j, share in shares {
      invariant every variant_id: Text {
        (totals.get(variant_id) else 0)
          == sets[..i].sum(done => total_for(done, variant_id)) + total_for(shares[..j], variant_id)
      }

      totals.get_or_insert(share.variant_id, 0) += share.count
    }
  }

  totals
}

fn shares_of(db: State, user: User, id: Str) -> List<Share> {
  claim if db.is_valid() and db.sets.row(id) is some(row) and access.may_know_of(user, row) {
    every variant_id: Text {
      total_for(result, variant_id) == handed_over(db, user, id, variant_id)
    }
  }

  saved = db.sets.get(id) else return []
  if not saved.was_delivered() { return [] }
  replaced = replacement_variants(db, user, id, saved)
  saved.order.variants.map(variant => Share {
    variant_id: variant.id,
    count: saved.order.plan.rounds + replaced.count(it => it == variant.id),
  })
}

// The variant of each replacement that has been delivered. Seeing which number rose would give that
// away, so there are none for someone who mustn't know the key.
fn replacement_variants(db: State, user: User, id: Str, saved: PartSet) -> List<Text> {
  delivered = saved.replacements.filter(it => it.delivery is not none)
  if delivered.is_empty() { return [] }
  key = access.key(db, user, id) else return []
  delivered.map(it => key.variant_at(saved.order, it.turn))
}
