// The words and small views that describe a set, wherever it's shown.
import locale
import ../../share/set_details { Plan, Stage }
import ../../share/variants { Kind }
import ../../src/replacements { ShownReplacement }
import ../../src/sets { Overview, Summary }

pub table stage_label(stage: Stage) -> Str {
  :ordered   => "With the workshop"
  :delivered => "On the bench"
  :locked    => "Revealed"
  :canceled  => "Canceled"
}

pub view StageBadge(stage: Stage) {
  <span
    class="badge"
    class.warning={stage is :ordered}
    class.primary={stage is :delivered}
    class.success={stage is :locked}
  >
    {stage_label(stage)}
  </span>
}

// The symbols that a schematic has for a spring and a damper.
pub view KindSymbol(kind: Kind) {
  <svg
    class="kind-symbol"
    viewBox="0 0 32 32"
    fill="none"
    stroke="currentColor"
    stroke-width="1.75"
    stroke-linecap="round"
    stroke-linejoin="round"
    aria-hidden="true"
  >
    match kind {
      :spring => <path d="M1 16h4l2-6 3.6 12 3.6-12 3.6 12 3.6-12 3.6 12 2-6h4"/>
      :damper => <path d="M1 16h8m14-7H9v14h14M17 12v8m0-4h14"/>
    }
  </svg>
}

// As in "3 springs × 4 rounds".
pub fn size_text(summary: Summary) -> Text {
  rounds = summary.plan.rounds
  "{summary.part_count / rounds} {summary.kind.name}s × {rounds.with_noun("round", "rounds")}"
}

// As in "Peak flexion (deg)".
pub fn measurement_text(plan: Plan) -> Text {
  if plan.unit.is_blank() { plan.measurement } else { "{plan.measurement} ({plan.unit})" }
}

// The replacements that the workshop has to deliver, oldest first.
pub fn waiting_in(overview: Overview) -> List<ShownReplacement> {
  overview.replacements.filter(it => overview.summary.stage is :delivered and it.delivery is none)
}

// The date only matters until the parts have been delivered.
pub view NeededBy(summary: Summary) {
  var today = locale.local_date(Clock.now())

  // The workshop's queue may be left open for days.
  task follow_date {
    loop {
      await sleep(1m)
      @today = locale.local_date(Clock.now())
    }
  }

  if summary.stage is :ordered and summary.plan.needed_by is some(day) {
    is_late = @today is some(today) and day < today
    <span class="needed-by" class.danger={is_late}>
      if is_late { "Overdue, needed by " } else { "Needed by " }
      {locale.date(day)}
    </span>
  }
}

pub view Progress(done: Int, total: Int, noun: Str) {
  <div class="progress">
    <progress value={done} max={total} aria-label={noun}></progress>
    <span>"{done} of {total} {noun}"</span>
  </div>
}
