// The form for one code's reading.
import calls { Edit }
import editing { Draft }
import ../../share/set_details { max_replacements, Plan }
import ../../src/bench { BenchPart }
import ./layout { Field }
import ./set_parts { measurement_text }

pub view ReadingForm(
  part: BenchPart,
  place: Str,
  plan: Plan,
  may_replace: Bool,
  on.replace,
  on.done,
  on.skip,
) {
  // Left to itself, the field would show a saved 61.5 as 61.500000.
  var draft = Draft.of(part.reading).preset((edit shown) => {
    if part.reading is some(saved) {
      editing.enter(edit shown.value, saved.value.text().without_trailing_zeros())
    }
  })

  <form
    id="reading"
    edits={edit @draft}
    key={part.code}
    on.submit={
      await Server.bench.record(part.code, form)

      // This does nothing if the researcher has chosen another code meanwhile.
      on.done()
    }
  >
    <div class="in-machine">
      <p>{place}</p>
      <h2 class="code">{part.code}</h2>
    </div>
    <Field
      label={measurement_text(plan)}
      class="reading"
      value={edit @draft.value}
      autocomplete="off"
      required
      autofocus
    />
    <Field label="Note (optional)" value={edit @draft.note} autocomplete="off"/>
    <div class="row">
      <button class="primary">"Save reading"</button>
      if part.reading is none {
        <button type="button" class="ghost" on.click={on.skip()}>"Skip for now"</button>
      } else {
        <button type="button" class="ghost" on.click={on.done()}>"Leave as it is"</button>
        <button
          type="button"
          class="ghost end"
          on.click={_ = await Server.bench.record(part.code, Edit.of(part.reading, none))}
        >
          "Clear"
        </button>
      }
    </div>
    <p class="muted broken">
      if may_replace {
        "Broken or lost? "
        <button type="button" class="link" on.click={on.replace()}>"Replace this part"</button>
      } else {
        "This turn has had {max_replacements} replacements, and can't have another."
      }
    </p>
  </form>
}
