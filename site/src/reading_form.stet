// The form for one code's reading. reading_state.stet has the states that it can be in, and
// reading_draft.stet what it does to work around Stet's drafts.
//
// It never awaits a save. A form that does holds the keys that it hears meanwhile, and enters them
// afterward in whichever field has the focus, which would be the next code's.
import calls { Edit }
import editing { Draft }
import form_state
import widgets/dialog
import ../../share/set_details { max_replacements, Plan, Reading }
import ../../src/bench { BenchPart }
import ./figures
import ./layout { Field }
import ./reading_draft { excuse_own_changes, keep_spelling, make_known, spell_plainly }
import ./reading_state { is_unsent, Phase, Saves }
import ./set_parts { measurement_text }

fn saves_of(part: BenchPart) -> Saves {
  pending = Server.bench.record.pending.filter(call => call.args.code == part.code)
  Saves { readings: [part.reading] + pending.map(call => form_state.typed(call.args.change)) }
}

fn number_text(reading: Reading) -> Text {
  figures.written(reading.value, figures.places_for([reading.value]))
}

pub view ReadingForm(
  part: BenchPart,
  caption: Str,
  plan: Plan,
  may_replace: Bool,
  on.saved,    // All that was typed has been saved.
  on.skip,     // The code has no reading yet, and the researcher wants the next.
  on.abandon,  // They want the next, and to keep this one's reading in place of any typing.
  on.replace,
) {
  live saves = saves_of(part)
  var draft = Draft.of(@saves.latest()).preset((edit it) => spell_plainly(edit it, @saves.latest()))
  var phase = Phase.entering

  live _known = make_known(is_unsent(@draft, @saves))
  live spelling = keep_spelling(@draft.value, on.restore: @draft.value = value)
  live own_changes = excuse_own_changes(@draft, @saves, on.restore: @draft = value)

  fn hear_typing() {
    @spelling.remember(@draft.value)
    @phase = @phase.after(if @saves.are_pending() { :typed_during_save } else { :typed })
  }

  fn may_save() -> Bool {
    (some(was), some(now)) = (@saves.latest(), @draft.value()) else return true
    if @phase is not :in_doubt or was.value == now.value { return true }
    await dialog.confirm(
      "Change {part.code} from {number_text(was)} to {number_text(now)}?",
      detail: "You typed while {part.code} was being saved. Check that this isn't the next part's reading.",
      accept: "Change it",
      decline: "Go back to it",
      is_destructive: true,  // so that Enter declines
    )
  }

  fn save(change: Edit<Reading?>) {
    Server.bench.record(part.code, change)
    @phase = @phase.after(:submitted)
  }

  task move_on {
    run while @phase is :sent and not @saves.are_pending()

    // A save that failed leaves what was typed unsent.
    if not is_unsent(@draft, @saves) { on.saved() }
    @phase = @phase.after(:saves_ended)
  }

  fn clear() {
    earlier = @saves
    Server.bench.record(part.code, Edit.of(earlier.latest(), none))
    @phase = @phase.after(:cleared)
    await @own_changes.follow_clear(earlier)
  }

  <form
    id="reading"
    edits={edit @draft}
    key={part.code}
    on.input={hear_typing()}
    on.submit={if await may_save() { save(form) }}
  >
    <div class="in-machine">
      <p>{caption}</p>
      <h2 class="code">{part.code}</h2>
    </div>
    <Field
      label={measurement_text(plan)}
      class="reading"
      value={edit @draft.value}
      autocomplete="off"
      required
      autofocus
    />
    <Field label="Note (optional)" value={edit @draft.note} autocomplete="off"/>
    <div class="row">
      <button class="primary">
        if @saves.are_pending() { <span class="spinner"></span> }
        "Save reading"
      </button>
      if part.reading is none or @saves.latest() is none {
        <button type="button" class="ghost" on.click={on.skip()}>"Skip for now"</button>
      } else {
        <button type="button" class="ghost" on.click={on.abandon()}>"Leave as it is"</button>
        <button type="button" class="ghost end" on.click={await clear()}>"Clear"</button>
      }
    </div>
    <p class="muted broken">
      if may_replace {
        "Broken or lost? "
        <button type="button" class="link" on.click={on.replace()}>"Replace this part"</button>
      } else {
        "This turn has had {max_replacements} replacements, and can't have another."
      }
    </p>
  </form>
}
