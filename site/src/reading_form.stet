// The form for one code's reading.
//
// It never awaits a save. A form that does holds the keys that it hears meanwhile, and enters them
// afterward in whichever field has the focus, which would be the next code's.
import browser
import calls { Edit }
import editing { Draft }
import form_state
import widgets/dialog
import ../../share/set_details { max_replacements, Plan, Reading }
import ../../src/bench { BenchPart }
import ./figures
import ./layout { Field }
import ./set_parts { measurement_text }

// A code's saved reading, and then what each of this tab's unfinished saves will make it.
fn readings_ahead(part: BenchPart) -> List<Reading?> {
  saves = Server.bench.record.pending.filter(call => call.args.code == part.code)
  [part.reading] + saves.map(call => form_state.typed(call.args.change))
}

fn number_text(reading: Reading) -> Text {
  figures.written(reading.value, figures.places_for([reading.value]))
}

pub view ReadingForm(
  part: BenchPart,
  place: Str,
  plan: Plan,
  may_replace: Bool,
  on.unsent: Bool,
  on.replace,
  on.done,
  on.skip,
) {
  live ahead = readings_ahead(part)
  live is_saving = @ahead.size > 1
  live latest = @ahead[@ahead.size - 1]

  // Left to itself, the field would show a saved 61.5 as 61.500000.
  var draft = Draft.of(@latest).preset((edit shown) => {
    if @latest is some(reading) {
      editing.enter(edit shown.value, reading.value.text().without_trailing_zeros())
    }
  })

  // Text that isn't a reading has no value, but it leaves the draft on.
  live is_unsent = @draft.value() != @latest or (@draft.is_on() and @latest is none)

  task report_unsent {
    restart on @is_unsent

    on.unsent(@is_unsent)
  }

  var number_as_typed = copy @draft.value
  var has_typed_during_save = false
  var will_move_on = false

  fn hear_typing() {
    @number_as_typed = @draft.value
    @will_move_on = false
    if @is_saving { @has_typed_during_save = true }
  }

  // As a save of 16 ends, the form respells a 16 that's in the field as 16.000000. The researcher
  // may be halfway through 16.5.
  task keep_spelling {
    restart on @draft.value

    if @draft.value.value() is some(number) and @number_as_typed.value() == number {
      @draft.value = @number_as_typed
    }
  }

  // A number that was typed during a save may have been meant for the next part.
  fn may_save() -> Bool {
    (some(was), some(now)) = (@latest, @draft.value()) else return true
    if not @has_typed_during_save or was.value == now.value { return true }
    await dialog.confirm(
      "Change {part.code} from {number_text(was)} to {number_text(now)}?",
      detail: "You typed while {part.code} was being saved. Check that this isn't the next part's reading.",
      accept: "Change it",
      decline: "Go back to it",
      is_destructive: true,  // so that Enter declines
    )
  }

  fn save(change: Edit<Reading?>) {
    Server.bench.record(part.code, change)
    @has_typed_during_save = false
    @will_move_on = true
  }

  task move_on {
    run while @will_move_on and not @is_saving

    // A save that failed leaves what was typed unsent.
    if not @is_unsent { on.done() }
    @will_move_on = false
  }

  // The form takes a change that it didn't send for someone else's, and stops the next save. So
  // after one of the researcher's own, it starts again from the latest reading.
  fn start_again(keeps_typing: Bool) {
    typed = copy @draft
    await document.element("form#reading").reset()
    await next_draw()
    if keeps_typing { @draft = typed }
  }

  // The form may have started from a change that's on its way, after Clear or on coming back to a
  // code. If that fails, one of these readings is left, and that's no change of anyone else's.
  var fallbacks = @ahead.filter(reading => reading != @latest)

  task fall_back {
    run while not @is_saving and not @fallbacks.is_empty()

    if @fallbacks.has(part.reading) and @is_unsent and form_state.is_dirty("reading") {
      await start_again(keeps_typing: true)
    }

    @fallbacks = []
  }

  fn clear() {
    had_unsent = @is_unsent
    @fallbacks = @ahead.filter(reading => reading is not none)
    @will_move_on = false
    Server.bench.record(part.code, Edit.of(@latest, none))
    await start_again(keeps_typing: had_unsent)
  }

  <form
    id="reading"
    edits={edit @draft}
    key={part.code}
    on.input={hear_typing()}
    on.submit={if await may_save() { save(form) }}
  >
    <div class="in-machine">
      <p>{place}</p>
      <h2 class="code">{part.code}</h2>
    </div>
    <Field
      label={measurement_text(plan)}
      class="reading"
      value={edit @draft.value}
      autocomplete="off"
      required
      autofocus
    />
    <Field label="Note (optional)" value={edit @draft.note} autocomplete="off"/>
    <div class="row">
      <button class="primary">
        if @is_saving { <span class="spinner"></span> }
        "Save reading"
      </button>
      if part.reading is none or @latest is none {
        <button type="button" class="ghost" on.click={on.skip()}>"Skip for now"</button>
      } else {
        <button type="button" class="ghost" on.click={on.done()}>"Leave as it is"</button>
        <button type="button" class="ghost end" on.click={await clear()}>"Clear"</button>
      }
    </div>
    <p class="muted broken">
      if may_replace {
        "Broken or lost? "
        <button type="button" class="link" on.click={on.replace()}>"Replace this part"</button>
      } else {
        "This turn has had {max_replacements} replacements, and can't have another."
      }
    </p>
  </form>
}
