// Ann does anything at the bench, on a connection that keeps changing.
import test_tabs { BrowserTab, css, role }
import server/scenarios
import server/scenarios { becomes_true, wait }
import ../share/set_details { Measured, Reading }
import ./main { play }
import ./helpers/lab {
  Lab, codes_in, deliver_replacements, delivered_set, open_lab, parts_for, recording, stage_of,
}
import ./helpers/screens { ask_to_replace, choose, enter, field, in_machine, note, shows_conflict }

with scenarios, test_tabs

type Turn = Int where 0 <= it < 3
type Connection = quick | late_request | late_reply | lost_reply | offline

type Step =
  | type_number
  | type_note
  | enter_number
  | save
  | clear
  | skip
  | choose(Turn)
  | replace
  | pause
  | outage

// `says_yes` is her answer, if the step brings a question.
data Move { connection: Connection, step: Step, says_yes: Bool }
type Moves = List<Move> where 8 <= it.size <= 16

// While a turn's code is showing, this is the only digit that she types.
fn digit_of(turn: Int) -> Text { "{turn + 1}" }

// What the two fields hold, or would for a saved reading.
data Entry { number: Text = "", note: Text = "" }

fn Entry.is_for(self, turn: Int) -> Bool {
  "{@number}{@note}".replace(digit_of(turn), "").replace(".", "").is_empty()
}

fn entry_of(saved: Reading?) -> Entry {
  reading = saved else return Entry {}
  Entry { number: reading.value.text().without_trailing_zeros(), note: reading.note }
}

data Session {
  lab: Lab,
  id: Text,
  tab: BrowserTab,
  sent: List<Entry>,         // what each turn should come to have
  has_unsent: Bool = false,  // whether the fields have typing that's neither saved nor on its way
}

fn Session.codes(self) -> List<Text> { @tab.texts(css(".part .code")) }

fn Session.turn(self) -> Int? { @codes().find(in_machine(@tab)) }

fn Session.offers(self, button: Str) -> Bool { @tab.is_visible(role(:button, button)) }

fn Session.typed(self) -> Entry { Entry { number: @tab.value(field), note: @tab.value(note) } }

fn Session.saved(self) -> List<Entry> { parts_for(@lab.ann, @id).map(it => entry_of(it.reading)) }

fn Session.connect(self, connection: Connection) {
  match connection {
    :quick => @tab.set_network(:ok)
    :late_request => @tab.set_network(:late_request(3s), optional: true)
    :late_reply => @tab.set_network(:late_reply(3s), optional: true)
    :lost_reply => @tab.set_network(:lost_reply(1), optional: true)
    :offline => @tab.set_network(:offline, optional: true)
  }
}

// `count` gives each move a number and a note of its own.
fn Session.make(edit self, move: Move, count: Int) {
  @connect(move.connection)
  turn = @turn() else return choose(@tab, @codes()[count % 3])
  digit = digit_of(turn)
  number = "{digit.repeat(2 + count % 4)}.{digit.repeat(1 + count / 4)}"
  match move.step {
    :type_number => @type_in(field, number)
    :type_note => @type_in(note, digit.repeat(1 + count))
    :enter_number => {
      @type_in(field, number)
      @save(turn, move.says_yes)
    }
    :save => @save(turn, move.says_yes)
    :clear => if @offers("Clear") {
      @tab.click("Clear")
      @sent[turn] = Entry {}
    }
    :skip => if @offers("Skip for now") { @leave_by("Skip for now", move.says_yes) }
    :choose(other) => if other != turn {
      @leave_by(css(".part .code", text: @codes()[other]), move.says_yes)
    }
    :replace => if @offers("Replace this part") { @replace(turn) }

    // Only an outage is long enough for the page to give up on a save.
    :pause => wait(if move.connection is :offline { 1s } else { 3s })
    :outage => {
      @connect(:offline)
      wait(35s)
      @connect(:quick)
      wait(15s)
      @sent = @saved()
      if @turn() is some(shown) and @typed() != @sent[shown] { @has_unsent = true }
    }
  }
}

fn Session.type_in(edit self, label: Str, text: Str) {
  @tab.type(label, text)
  @has_unsent = true
}

// Returns whether she was asked.
fn Session.answer(self, accept: Str, says_yes: Bool) -> Bool {
  if not @offers(accept) { return false }
  @tab.click(if says_yes { accept } else { "Go back to it" })
  true
}

fn Session.save(edit self, turn: Int, says_yes: Bool) {
  typed = @typed()
  @tab.press_in(field, "enter")
  is_declined = @answer("Change it", says_yes) and not says_yes
  if is_declined or typed.number.is_empty() { return }
  @sent[turn] = typed
  @has_unsent = false
}

fn Session.leave_by(edit self, button: Str, says_yes: Bool) {
  (code, typed) = (in_machine(@tab), @typed())
  @tab.click(button)
  was_asked = @answer("Discard it", says_yes)
  expect was_asked == @has_unsent
  if was_asked and not says_yes {
    expect in_machine(@tab) == code and @typed() == typed
  } else {
    @has_unsent = false
  }
}

// She presses a key while the request is on its way, and Tom then delivers the new part.
fn Session.replace(edit self, turn: Int) {
  ask_to_replace(@tab, "It cracked.")
  if @offers("Replace it") { @tab.press(digit_of(turn)) }
  @connect(:quick)
  expect becomes_true(1m, () => not @offers("Replace it"))

  code = codes_in(@lab, @id)[turn]
  deliver_replacements(@lab.tom, @id, [code])
  expect becomes_true(1m, () => @tab.count(css(".part:disabled")) == 0)
  wait(1s)
  @sent[turn] = Entry {}
  @has_unsent = false
}

// She enters a reading for every code, and locks them.
fn Session.finish(self) {
  for turn, code in @codes() {
    choose(@tab, code)
    _ = @answer("Discard it", true)
    enter(@tab, digit_of(turn))
    _ = @answer("Change it", true)
    wait(1s)
  }

  @tab.click("Lock and reveal")
  @tab.click("Lock them")
}

fn open_session(is_read: Bool) -> Session {
  lab = open_lab()
  id = delivered_set(lab, rounds: 1)
  for turn, code in codes_in(lab, id) {
    if is_read { _ = lab.ann.send(recording(code, none, Measured(turn + 1))) }
  }

  sent = parts_for(lab.ann, id).map(it => entry_of(it.reading))
  Session { tab: lab.ann.open_tab("/sets/{id}"), lab, id, sent }
}

test "whatever she does on any connection, her typing is kept with its code and meets no conflict" (
  moves: Moves,
  is_read: Bool,
) {
  set_time_limit(5m)
  play(() => {
    var session = open_session(is_read)
    for count, move in moves {
      (code, had_unsent) = (in_machine(session.tab), session.has_unsent)
      session.make(move, count)
      if session.turn() is some(turn) { expect session.typed().is_for(turn) }
      if had_unsent and session.has_unsent { expect in_machine(session.tab) == code }
      expect not shows_conflict(session.tab)
    }

    session.connect(:quick)
    wait(20s)
    for turn, entry in session.saved() { expect entry.is_for(turn) }
    expect session.saved() == session.sent and not shows_conflict(session.tab)

    session.finish()
    expect stage_of(session.lab, session.id) is :locked
  })
}
