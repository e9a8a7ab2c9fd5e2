// One set: how far it has got, what there is to do, and what was ordered.
import icons { Icon }
import locale
import ../../share/set_details { Stage }
import ../../src/account
import ../../src/sets { Overview, Step }
import ./layout { Shell }
import ./set_parts { measurement_text, NeededBy, size_text, StageBadge }

view SetScreen(id: Text) at "/sets/{id}" in Shell {
  live me = await Server.account.me()
  live overview = await Server.sets.overview(id)
  live summary = @overview.summary

  <title>{@summary.plan.title}</title>
  <header>
    <hgroup>
      <h1>{@summary.plan.title}</h1>
      <p class="row">
        <StageBadge stage={@summary.stage}/>
        <span>"{size_text(@summary)} · {measurement_text(@summary.plan)}"</span>
        <NeededBy summary={@summary}/>
      </p>
    </hgroup>
    if @me.duties.has(:order_sets) {
      <a class="button ghost" href="/sets/{id}/again"><Icon name={icons.repeat}/>"Order again"</a>
    }
  </header>
  <Timeline history={@overview.history} stage={@summary.stage}/>
  <OrderDetails overview={@overview}/>
}

table step_label(stage: Stage) -> Str {
  :ordered   => "Ordered"
  :delivered => "Labeled and delivered"
  :locked    => "Locked and revealed"
  :canceled  => "Canceled"
}

table stages_ahead(stage: Stage) -> List<Stage> {
  :ordered             => [:delivered, :locked]
  :delivered           => [:locked]
  :locked or :canceled => []
}

view Timeline(history: [Step], stage: Stage) {
  <ol class="timeline" aria-label="History">
    for step in history {
      <li class="done" class.stopped={step.stage is :canceled}>
        <strong>{step_label(step.stage)}</strong>
        <small>"{step.person}, {locale.date_time(step.at)}"</small>
      </li>
    }
    for ahead in stages_ahead(stage) key ahead {
      <li><strong>{step_label(ahead)}</strong><small>"Not yet"</small></li>
    }
  </ol>
}

view OrderDetails(overview: Overview) {
  <section class="order-details">
    <h2>"{overview.summary.kind.plural} in this set"</h2>
    <ul class="tiles">
      for variant in overview.variants {
        <li>
          <strong>{variant.description.name}</strong>
          <small>{variant.description.specification}</small>
        </li>
      }
    </ul>
    if not overview.summary.plan.instructions.is_blank() {
      <h3>"Note for the workshop"</h3>
      <p class="note">{overview.summary.plan.instructions}</p>
    }
  </section>
}
