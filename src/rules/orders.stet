// The rules about what a new set has to be, and what's fixed from then on.
part of state

fn order_rules(before: State, after: State, edit tx: saved_state.Tx) {
  role = roles.with_rank(tx.role)

  proper_start = all_added_sets(before, after, (_, added) => {
    role is :researcher
      and added.order.researcher_id == tx.user_id
      and added.stage is :ordered
      and added.readings.is_empty()
      and added.replacements.is_empty()
  })

  kept_start = tx.keeps_rule("only a researcher orders a set, in their own name", proper_start)
  proved require kept_start

  full_rounds = all_added_sets(before, after, (id, added) => {
    after.keys.get(id) is some(stored)
      and stored.read(private_rows.read_as(id)) is some(key)
      and key.fits(added.order)
  })

  kept_rounds = tx.keeps_rule("each round has every ordered variant exactly once", full_rounds)
  proved require kept_rounds

  has_choice = all_added_sets(before, after, (_, added) => added.order.variants.size >= 2)
  kept_choice = tx.keeps_rule("a set hides at least two variants", has_choice)
  proved require kept_choice

  told_apart = all_added_sets(before, after, (_, added) => {
    not draw.has_repeats(added.order.variants.map(it => look_of(it.description.name)))
  })

  kept_names = tx.keeps_rule("no two names in a set look the same", told_apart)
  proved require kept_names

  visible_plans = all_added_sets(before, after, (_, added) => {
    is_visible(added.order.plan.title) and is_visible(added.order.plan.measurement)
  })

  kept_plans = tx.keeps_rule("a new title and measurement look like something", visible_plans)
  proved require kept_plans

  fixed_orders = after.keys.all_old_rows(before.keys, _ => false)
    and after.sets.all_changes(before.sets, (_, was, now) => {
      was is none or now?.order == was?.order
    })

  kept_orders = tx.keeps_rule("an order and its key never change", fixed_orders)
  proved require kept_orders
}
