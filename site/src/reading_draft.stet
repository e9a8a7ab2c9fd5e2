// What the reading's form has to do because of how Stet treats a draft. None of it is a rule of the
// bench. Those are in reading_form.stet.
import browser
import editing { Draft }
import form_state
import ../../share/set_details { Measured, Reading }
import ./reading_state { is_unsent, Saves }

// ## How a number is spelled

// Left to itself, the field would show a saved 61.5 as 61.500000.
pub fn spell_plainly(edit draft: Draft<Reading?>, saved: Reading?) {
  if saved is some(reading) {
    editing.enter(edit draft.value, reading.value.text().without_trailing_zeros())
  }
}

// As a save of 16 ends, the form respells a 16 that's in the field as 16.000000. The researcher may
// be halfway through 16.5, so this hands back the number as they last typed it.
pub helper keep_spelling(number: Draft<Measured>, on.restore: Draft<Measured>) {
  var as_typed = copy number

  pub fn remember(typed: Draft<Measured>) { @as_typed = typed }

  task undo_respelling {
    restart on number

    if number.value() is some(shown) and @as_typed.value() == shown { on.restore(@as_typed) }
  }
}

// ## Changes that the form didn't send

// The form takes a change that it didn't send for someone else's, and stops the next save. So after
// one of the researcher's own, this has it start again from the latest reading, and hands back any
// unsent typing. There are two such changes: a Clear, and the failure of a save that the form
// started from.
pub helper excuse_own_changes(draft: Draft<Reading?>, saves: Saves, on.restore: Draft<Reading?>) {
  // What the code may be left with if a save that the form started from fails. It starts from one
  // after Clear, or on coming back to a code. This is empty again once no save is on its way.
  var fallbacks = saves.readings.filter(reading => reading != saves.latest())

  fn start_again(keeps_typing: Bool) {
    typed = copy draft
    await document.element("form#reading").reset()
    await next_draw()
    if keeps_typing { on.restore(typed) }
  }

  // `earlier` is as it was before the Clear was sent.
  pub fn follow_clear(earlier: Saves) {
    @fallbacks = earlier.readings.filter(reading => reading is not none)
    await start_again(keeps_typing: is_unsent(draft, earlier))
  }

  task follow_failure {
    run while not saves.are_pending() and not @fallbacks.is_empty()

    if @fallbacks.has(saves.latest())
        and is_unsent(draft, saves)
        and form_state.is_dirty("reading") {
      await start_again(keeps_typing: true)
    }

    @fallbacks = []
  }
}

// ## Asking from outside the form

// Whether the form that's showing has unsent typing. Stet keeps a draft inside its form's view, so
// the rest of the bench has to ask here.
pub var has_unsent_typing = false

// That's false again once the form goes, even if another device has had its code replaced.
pub helper make_known(is_typing_unsent: Bool) {
  task hold {
    run while is_typing_unsent

    on_exit(() => { @has_unsent_typing = false })
    @has_unsent_typing = true
    await until not is_typing_unsent
  }
}
