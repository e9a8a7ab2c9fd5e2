// One set: how far it has got, what there is to do, and what was ordered.
import icons { Icon }
import locale
import ../../share/set_details { Stage }
import ../../src/account
import ../../src/sets { Overview, Step }
import ./cancel_set { CancelSet }
import ./key_access { BlindnessWarning, has_warning, WhoCouldSee }
import ./labeling { Labeling }
import ./layout { Shell }
import ./replacement_record { ReplacedNotice, ReplacementRecord }
import ./revealed { Revealed }
import ./run_sheet { RunSheet }
import ./set_parts { measurement_text, NeededBy, size_text, StageBadge, waiting_in }
import ./testing { Testing }
import ./waiting_parts { WaitingParts }

// `replaced` is a code that was searched for.
view SetScreen(id: Text, replaced: Text? = none) at "/sets/{id}" in Shell {
  live me = await Server.account.me()
  live overview = await Server.sets.overview(id)
  live summary = @overview.summary

  <title>{@summary.plan.title}</title>
  <header>
    <hgroup>
      <h1>{@summary.plan.title}</h1>
      <p class="row">
        <StageBadge stage={@summary.stage}/>
        <span>"{size_text(@summary)} · {measurement_text(@summary.plan)}"</span>
        <NeededBy summary={@summary}/>
      </p>
    </hgroup>
    if @me.duties.has(:order_sets) {
      <a class="button ghost" href="/sets/{id}/again"><Icon name={icons.repeat}/>"Order again"</a>
    }
    if @overview.may_cancel { <CancelSet summary={@summary}/> }
  </header>
  <Timeline history={@overview.history} stage={@summary.stage}/>
  if replaced is some(code) {
    <ReplacedNotice code={code} replacements={@overview.replacements}/>
  }
  if @overview.history.last() is some(step) and step.stage is :canceled {
    <p class="alert note">"{step.person} canceled this set: {step.note}"</p>
  }
  if not @summary.plan.instructions.is_blank() {
    <p class="alert note">
      <span><strong>"Note for the workshop: "</strong>{@summary.plan.instructions}</span>
    </p>
  }
  <BlindnessWarning key_access={@overview.key_access} researcher={@summary.researcher}/>
  match @overview.work {
    :nothing => <NothingToDo overview={@overview}/>
    :testing(parts) => {
      if @summary.stage is :delivered {
        <Testing key={id} summary={@summary} parts={parts} replacements={@overview.replacements}/>
      } else {
        <fieldset disabled><RunSheet summary={@summary} parts={parts} current={none}/></fieldset>
      }
      <OrderDetails overview={@overview}/>
    }
    :revealed(groups) => <Revealed
      plan={@summary.plan}
      groups={groups}
      has_warning={has_warning(@overview.key_access)}
    />
    :labeling(batches) => {
      if @summary.waiting_count > 0 {
        <WaitingParts summary={@summary} waiting={waiting_in(@overview)} batches={batches}/>
      }
      // It starts over at each delivery or cancellation, which covers the key.
      <Labeling
        key={(@summary.stage, @overview.replacements.count(it => it.delivery is not none))}
        summary={@summary}
        batches={batches}
        replacements={@overview.replacements}
      />
    }
  }
  if not @overview.replacements.is_empty() {
    <ReplacementRecord summary={@summary} replacements={@overview.replacements}/>
  }
  <WhoCouldSee key_access={@overview.key_access}/>
}

table step_label(stage: Stage) -> Str {
  :ordered   => "Ordered"
  :delivered => "Delivered"
  :locked    => "Locked and revealed"
  :canceled  => "Canceled"
}

table stages_ahead(stage: Stage) -> List<Stage> {
  :ordered             => [:delivered, :locked]
  :delivered           => [:locked]
  :locked or :canceled => []
}

view Timeline(history: [Step], stage: Stage) {
  <ol class="timeline" aria-label="History">
    for step in history {
      <li class="done" class.stopped={step.stage is :canceled}>
        <strong>{step_label(step.stage)}</strong>
        <small>"{step.person}, {locale.date_time(step.at)}"</small>
      </li>
    }
    for ahead in stages_ahead(stage) key ahead {
      <li><strong>{step_label(ahead)}</strong><small>"Not yet"</small></li>
    }
  </ol>
}

// For someone who has nothing to do on this set, and mustn't see its key.
view NothingToDo(overview: Overview) {
  live summary = overview.summary

  if @summary.stage.is_open() {
    <div class="card nothing-to-do">
      <Icon name={icons.eye_off}/>
      if @summary.stage is :ordered {
        <h2>"The workshop has the order"</h2>
        <p>
          "A technician will label the {@summary.part_count} parts with their codes, and deliver them."
        </p>
      } else {
        <h2>"{@summary.researcher} is testing the parts"</h2>
        <p>"The readings and the variants will be shown here once they're locked."</p>
      }
    </div>
  }
  <OrderDetails overview={overview}/>
}

// These go down the page. Side by side, they'd seem to name the run sheet's columns.
view OrderDetails(overview: Overview) {
  <section class="order-details">
    <h2>"{overview.summary.kind.plural} in this set"</h2>
    <ul>
      for variant in overview.variants {
        <li>
          <strong>{variant.description.name}</strong>
          <small>{variant.description.specification}</small>
        </li>
      }
    </ul>
  </section>
}
