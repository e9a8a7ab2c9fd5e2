// The testing order, round by round, with the readings so far.
import ../../src/bench { BenchPart }
import ../../src/sets { Summary }
import ./figures

pub view RunSheet(summary: Summary, parts: [BenchPart], current: Str?, on.choose: Text) {
  live round_size = summary.part_count / summary.plan.rounds
  live places = figures.places_for(parts.filter_map(part => part.reading?.value))

  <div class="run-sheet">
    for round in 0..summary.plan.rounds {
      <div>
        <h3>"Round {round + 1}"</h3>
        <ol>
          for part in parts[round * @round_size..(round + 1) * @round_size] {
            <li>
              <button
                class="plain part"
                class.read={part.reading is not none}
                disabled={part.is_waiting}
                aria-current={if part.code == current { "step" }}
                on.click={on.choose(part.code)}
              >
                <span class="code">{part.code}</span>
                if part.reading is some(reading) {
                  <span class="value">
                    {figures.with_unit(reading.value, @places, summary.plan.unit)}
                  </span>
                  if not reading.note.is_blank() { <small>{reading.note}</small> }
                } else if part.is_waiting {
                  <span class="value warning">"Waiting"</span>
                } else {
                  <span class="value muted">"No reading"</span>
                }
              </button>
            </li>
          }
        </ol>
      </div>
    }
  </div>
}
