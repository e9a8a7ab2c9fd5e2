// How many parts of each variant the workshop has handed over. That's worked out from the sets each
// time, so there's no saved total to go wrong.
import server/backend { User }
import ./access
import ./part_set { PartSet }
import ./state { State }

// By variant id, leaving out those that were never supplied. It's none for a researcher, whom it
// would tell of other people's sets.
export query counts(user: User, db: State) -> Map<Text, Int>? {
  if not access.duties(user).has(:see_all_sets) { return none }

  var totals = Map<Text, Int>()
  for row in db.sets.all() {
    for (variant_id, count) in from_set(db, user, row.key(), row.value()) {
      totals.get_or_insert(variant_id, 0) += count
    }
  }

  totals
}

// What one set adds to each of its variants.
fn from_set(db: State, user: User, id: Str, saved: PartSet) -> List<(Text, Int)> {
  if not saved.was_delivered() { return [] }
  replaced = replacement_variants(db, user, id, saved)
  saved.order.variants.map(variant => {
    (variant.id, saved.order.plan.rounds + replaced.count(it => it == variant.id))
  })
}

// The variant of each replacement that has been delivered. Seeing which number rose would give that
// away, so there are none for someone who mustn't know the key.
fn replacement_variants(db: State, user: User, id: Str, saved: PartSet) -> List<Text> {
  turns = saved.replacements.filter(it => it.delivery is not none).map(it => it.turn)
  if turns.is_empty() { return [] }
  key = access.key(db, user, id) else return []
  round_size = saved.order.variants.size
  turns.map(turn => key.rounds[turn / round_size][turn % round_size])
}
