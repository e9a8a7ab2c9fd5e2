// How many parts of each variant the workshop has handed over. That's worked out from the sets each
// time, so there's no saved total to go wrong.
import server/backend { User }
import ./access
import ./state { State }

// By variant id, leaving out those that were never supplied. It's none for a researcher, whom it
// would tell of other people's sets.
export query counts(user: User, db: State) -> Map<Text, Int>? {
  if not access.duties(user).has(:see_all_sets) { return none }

  var totals = Map<Text, Int>()
  for row in db.sets.all() {
    saved = row.value()
    if not saved.was_delivered() { continue }
    for variant in saved.order.variants {
      totals.get_or_insert(variant.id, 0) += saved.order.plan.rounds
    }
  }

  totals
}
