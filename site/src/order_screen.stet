// Ordering a set, from nothing or like an earlier one.
import calls
import router
import ../../share/set_details { max_variants, min_variants, Plan, Rounds }
import ../../share/variants { Kind }
import ../../src/account
import ../../src/catalog { ListedVariant }
import ../../src/orders
import ../../src/sets { Overview }
import ./layout { Field, Shell }

view OrderScreen() at "/order" in Shell {
  live me = await Server.account.me()
  live variants = await Server.catalog.list()

  <title>"Order a set"</title>
  <h1>"Order a set"</h1>
  if @me.duties.has(:order_sets) {
    <OrderForm variants={@variants}/>
  } else {
    <p class="empty">"Only researchers can order a set."</p>
  }
}

view OrderAgainScreen(id: Text) at "/sets/{id}/again" in Shell {
  live earlier = await Server.sets.overview(id)
  live variants = await Server.catalog.list()

  <title>"Order again"</title>
  <hgroup>
    <h1>"Order again"</h1>
    <p>"The new set gets codes and a testing order of its own."</p>
  </hgroup>
  <OrderForm variants={@variants} earlier={@earlier}/>
}

const usual_rounds = 3

view OrderForm(variants: [ListedVariant], earlier: Overview? = none) {
  var kind = earlier?.summary.kind else Kind.spring
  var ticked: List<Text> = earlier?.variants.map(variant => variant.id) else []
  var rounds: Rounds? = earlier?.summary.plan.rounds else usual_rounds

  // A variant that's retired while it's ticked stays in sight, so the order can't shrink unnoticed.
  live offered =
    variants.filter(it => it.kind == @kind and (not it.is_retired or @ticked.has(it.id)))
  live chosen = @offered.filter(variant => @ticked.has(variant.id))
  live decision = calls.deciding_on(@chosen)

  fn tick(id: Str, is_ticked: Bool) {
    @ticked.retain(other => other != id)
    if is_ticked { @ticked.push(id) }
  }

  <form
    class="order"
    on.submit={
      id = await Server.orders.place(@decision.seen, form)
      router.push("/sets/{id}")
    }
  >
    <div class="stack">
      <div class="row">
        <h2>"What will you compare?"</h2>
        <div class="segmented end" role="group" aria-label="Kind of part">
          for choice in Kind.all {
            <button type="button" aria-pressed={@kind == choice} on.click={@kind = choice}>
              {choice.plural}
            </button>
          }
        </div>
      </div>
      if @offered.is_empty() {
        <p class="empty">
          "The workshop's list has no {@kind.name}s to order. Ask a technician to add some."
        </p>
      }
      for variant in @offered {
        <VariantChoice
          variant={variant}
          is_ticked={@ticked.has(variant.id)}
          on.tick={tick(variant.id, value)}
        />
      }
    </div>
    <div class="card stack">
      <PlanFields earlier={earlier?.summary.plan} rounds={edit @rounds}/>
      <p class="alert total" role="status">{total_text(@kind, @chosen.size, @rounds)}</p>
      <button class="primary">"Place the order"</button>
    </div>
  </form>
}

fn total_text(kind: Kind, count: Int, rounds: Int?) -> Text {
  if not (min_variants <= count <= max_variants) {
    return "Tick from {min_variants} to {max_variants} {kind.name}s."
  }

  times = rounds else return "Each round has one part of each variant."
  "{count} {kind.name}s × {times.with_noun("round", "rounds")} = {count * times} coded parts"
}

view VariantChoice(variant: ListedVariant, is_ticked: Bool, on.tick: Bool) {
  <label class="choice">
    <input
      type="checkbox"
      aria-label={variant.description.name}
      checked={is_ticked}
      on.change={on.tick(checked)}
    />
    <span>
      <strong>{variant.description.name}</strong>
      <small>{variant.description.specification}</small>
    </span>
    if variant.is_retired { <span class="badge danger">"Retired"</span> }
  </label>
}

view PlanFields(earlier: Plan?, edit rounds: Rounds?) {
  <Field label="Title" name="title" value={earlier?.title else ""} required/>
  <div class="pair">
    <Field
      label="What you'll measure"
      name="measurement"
      value={earlier?.measurement else ""}
      placeholder="Peak knee flexion"
      required
    />
    <Field label="Unit" name="unit" value={earlier?.unit else ""} placeholder="deg"/>
  </div>
  <div class="pair">
    <Field label="Needed by (optional)" name="needed_by" type="date"/>
    <Field label="Rounds" name="rounds" type="number" value={edit @rounds} required/>
  </div>
  <label>
    "Note for the workshop (optional)"
    <textarea name="instructions" value={earlier?.instructions else ""}></textarea>
  </label>
}
