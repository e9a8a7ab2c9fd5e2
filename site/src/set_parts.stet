// The words and small views that describe a set, wherever it's shown.
import locale
import ../../share/set_details { Plan, Stage }
import ../../src/sets { Summary }

pub table stage_label(stage: Stage) -> Str {
  :ordered   => "With the workshop"
  :delivered => "On the bench"
  :locked    => "Revealed"
  :canceled  => "Canceled"
}

pub view StageBadge(stage: Stage) {
  <span
    class="badge"
    class.warning={stage is :ordered}
    class.primary={stage is :delivered}
    class.success={stage is :locked}
  >
    {stage_label(stage)}
  </span>
}

// As in "3 springs × 4 rounds".
pub fn size_text(summary: Summary) -> Text {
  rounds = summary.plan.rounds
  "{summary.part_count / rounds} {summary.kind.name}s × {rounds.with_noun("round", "rounds")}"
}

// As in "Peak flexion (deg)".
pub fn measurement_text(plan: Plan) -> Text {
  if plan.unit.is_blank() { plan.measurement } else { "{plan.measurement} ({plan.unit})" }
}

// The date only matters until the parts have been delivered.
pub view NeededBy(summary: Summary) {
  var today = locale.local_date(Clock.now())

  if summary.stage is :ordered and summary.plan.needed_by is some(day) {
    is_late = @today is some(today) and day < today
    <span class="needed-by" class.danger={is_late}>
      if is_late { "Overdue, needed by " } else { "Needed by " }
      {locale.date(day)}
    </span>
  }
}

pub view Progress(done: Int, total: Int, noun: Str) {
  <div class="progress">
    <progress value={done} max={total} aria-label={noun}></progress>
    <span>"{done} of {total} {noun}"</span>
  </div>
}
