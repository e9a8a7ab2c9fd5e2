// The researcher's screen at the bench: the part that's in the machine, beside the testing order.
import calls
import icons { Icon }
import widgets/dialog
import ../../share/set_details { max_replacements }
import ../../share/turns
import ../../src/bench { BenchPart }
import ../../src/replacements { ShownReplacement }
import ../../src/sets { Summary }
import ./reading_draft
import ./reading_form { ReadingForm }
import ./replace_part { ReplacePart }
import ./run_sheet { RunSheet }
import ./set_parts { Progress }

// Returns the next code that can take its first reading, going round to any that were skipped.
fn next_after(parts: [BenchPart], code: Str?) -> Text? {
  start = parts.find_where(part => part.code == code) else 0
  onward = parts[start..] + parts[..start]
  onward.first_where(
    part => part.reading is none and not part.is_waiting and part.code != code
  )?.code
}

fn caption_of(turn: Int, summary: Summary) -> Text {
  round_size = summary.part_count / summary.plan.rounds
  turns.name_of(turn, round_size).caption_with_totals(summary.plan.rounds, round_size)
}

// The part that the researcher is asking to replace, and the code to offer afterward.
data Replacing { code: Text, next_code: Text? }

pub view Testing(summary: Summary, parts: List<BenchPart>, replacements: [ShownReplacement]) {
  // This moves only when the researcher does something here. If it followed a reading from another
  // device, what they're typing could land on the wrong code.
  var current = next_after(parts, none)
  var replacing: Replacing? = none
  live turn = parts.find_where(part => part.code == @current)

  // Nothing is waiting by the time of a lock, so the workshop's delivery needn't stop one.
  live decision = calls.deciding_on(parts.map(part => BenchPart { ..part, is_waiting: false }))
  live is_any_code_saving = not Server.bench.record.pending.is_empty()

  fn next_code() -> Text? { next_after(parts, @current) }

  // Leaving a code drops what's typed for it. What's been sent is safe, since a failure quotes it.
  action go_to(code: Text?) {
    skip if running

    if @current is some(left) and code != left and reading_draft.has_unsent_typing {
      is_sure = await dialog.confirm(
        "Discard what you typed for {left}?",
        detail: "It hasn't been saved.",
        accept: "Discard it",
        decline: "Go back to it",
        is_destructive: true,
      )

      if not is_sure { return }
    }

    @current = code
  }

  action lock() {
    skip if running

    is_sure = await dialog.confirm(
      "Lock all {summary.part_count} readings?",
      detail: "You'll then see which variant is which. Nobody can change a reading afterward.",
      accept: "Lock them",
      decline: "Keep checking",
    )

    if is_sure { await Server.bench.lock(summary.id, @decision.seen) }
  }

  <div class="bench">
    <div class="card stack panel">
      if @turn is some(turn) {
        <ReadingForm
          key={parts[turn].code}
          part={parts[turn]}
          caption={caption_of(turn, summary)}
          plan={summary.plan}
          may_replace={replacements.count(it => it.place == turn + 1) < max_replacements}
          on.saved={@current = next_code()}
          on.skip={go_to(next_code())}
          on.abandon={@current = next_code()}
          on.replace={@replacing = Replacing { code: parts[turn].code, next_code: next_code() }}
        />
      } else if next_after(parts, none) is some(code) {
        <h2>"A reading is still missing"</h2>
        <button class="primary" on.click={@current = code}>"Go to {code}"</button>
      } else if summary.waiting_count > 0 {
        <h2>"Waiting for the workshop"</h2>
        <p class="muted">
          "You can lock the set once every replacement has come and has a reading."
        </p>
      } else {
        <h2>"Every reading is in"</h2>
        <p class="muted">
          "Check them against your notes. To correct one or replace its part, choose its code."
        </p>
        <button class="primary" disabled={@is_any_code_saving} on.click={lock()}>
          <Icon name={icons.lock}/>"Lock and reveal"
        </button>
      }
      <Progress done={summary.reading_count} total={summary.part_count} noun="readings"/>
    </div>
    <RunSheet summary={summary} parts={parts} current={@current} on.choose={go_to(value)}/>
  </div>
  if @replacing is some(replacing) {
    <ReplacePart
      code={replacing.code}
      has_typing={reading_draft.has_unsent_typing}
      on.asked={
        @current = replacing.next_code
        @replacing = none
      }
      on.close={@replacing = none}
    />
  }
}
