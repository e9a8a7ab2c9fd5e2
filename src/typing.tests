// What becomes of Ann's typing at the bench, before it's sent and while its save is on its way.
// any_typing.tests draws more such cases.
import test_tabs { BrowserTab, css }
import server/scenarios
import server/scenarios { becomes_true, wait }
import ../share/set_details { Measured }
import ./main { play }
import ./people
import ./helpers/accounts { sign_in_by_form, signed_in }
import ./helpers/lab {
  Lab, asking, canceling, codes_in, deliver_replacements, delivered_set, open_lab, parts_for,
  record_sevens, recording, stage_of,
}
import ./helpers/screens { ask_to_replace, choose, enter, field, in_machine, note, shows_conflict }
import ./helpers/seeds { SeedQueue, Seeds }
import ./helpers/trial { play_trial }

with scenarios, test_tabs

// Ann's delivered set of three parts, open in her tab.
data Bench { lab: Lab, id: Text, tab: BrowserTab, a: Text, b: Text, c: Text }

fn play_bench(has_sevens: Bool = false, scene: fn(Bench)) {
  play(() => {
    lab = open_lab()
    id = delivered_set(lab, rounds: 1)
    [a, b, c] = codes_in(lab, id) else never
    if has_sevens { record_sevens(lab.ann, [a, b, c]) }
    scene(Bench { tab: lab.ann.open_tab("/sets/{id}"), lab, id, a, b, c })
  })
}

fn Bench.readings(self) -> List<Measured?> { parts_for(@lab.ann, @id).map(it => it.reading?.value) }

fn Bench.shows(self, code: Str, number: Str, words: Str = "") -> Bool {
  in_machine(@tab) == code and @tab.value(field) == number and @tab.value(note) == words
}

// The question that's open, or "" if there's none.
fn Bench.question(self) -> Text { @tab.texts(css("dialog h2")).join(" ") }

// ## Staying with its code

test "a reading from another device doesn't move what's being typed to the next code" {
  play(() => {
    lab = open_lab()
    id = delivered_set(lab, rounds: 1)
    (tab, codes) = (lab.ann.open_tab("/sets/{id}"), codes_in(lab, id))
    tab.type(field, "61")
    record_sevens(lab.ann, codes[..1])
    expect becomes_true(15s, () => tab.is_visible("1 of 3 readings"))
    tab.click("Save reading")
    expect in_machine(tab) == codes[0] and tab.has_text(css("form"), "while you were editing")
    expect parts_for(lab.ann, id).map(part => part.reading?.value) == [7, none, none]
  })
}

test "a slow save doesn't take the researcher away from a code that they've since chosen" {
  play(() => {
    lab = open_lab()
    id = delivered_set(lab)
    (tab, codes) = (lab.ann.open_tab("/sets/{id}"), codes_in(lab, id))
    tab.set_network(:late_request(3s))
    enter(tab, "61")
    choose(tab, codes[4])
    wait(20s)
    expect in_machine(tab) == codes[4] and tab.texts(css(".part .value"))[0] == "61 deg"
  })
}

test "a number that's retyped during a slow save stays with its code, and needs her agreement" {
  (early, late) = each(("16.5", ""), ("16", ".5"))
  play_bench(bench => {
    tab = bench.tab
    tab.set_network(each(:late_request(3s), :late_reply(3s), :lost_reply(1)))
    enter(tab, "61.5")
    tab.type(field, early)
    wait(5s)
    for key in late.chars { tab.press("{key}") }
    expect bench.shows(bench.a, "16.5") and bench.readings() == [61.5, none, none]

    tab.press("enter")
    expect bench.question() == "Change {bench.a} from 61.5 to 16.5?"
    tab.press("enter")
    expect bench.shows(bench.a, "16.5") and bench.readings() == [61.5, none, none]

    tab.click("Save reading")
    tab.click("Change it")
    expect bench.shows(bench.b, "") and bench.readings() == [16.5, none, none]
  })
}

test "a second number that's entered before the first is saved needs her agreement too" {
  play_bench(bench => {
    bench.tab.set_network(:late_request(3s))
    enter(bench.tab, "61.5")
    enter(bench.tab, "16.5")
    expect bench.question() == "Change {bench.a} from 61.5 to 16.5?"
    wait(each(0s, 5s))
    bench.tab.click("Change it")
    wait(5s)
    expect bench.shows(bench.b, "") and bench.readings() == [16.5, none, none]
  })
}

test "a second Enter during a slow save asks nothing, and saves nothing for the next code" {
  play_bench(bench => {
    bench.tab.set_network(:late_request(3s))
    enter(bench.tab, "61.5")
    bench.tab.press("enter")
    expect bench.question() == ""
    wait(10s)
    expect bench.shows(bench.b, "") and bench.readings() == [61.5, none, none]
    expect bench.question() == "" and not shows_conflict(bench.tab)
  })
}

test "the same number, retyped during a slow save, keeps the bench there and needs no agreement" {
  play_bench(bench => {
    bench.tab.set_network(:late_request(3s))
    enter(bench.tab, "61.5")
    bench.tab.type(field, "61.5")
    wait(5s)
    expect bench.shows(bench.a, "61.5")

    bench.tab.set_network(:late_request(3s))
    bench.tab.press("enter")
    expect bench.question() == ""
    wait(10s)
    expect bench.shows(bench.b, "") and bench.readings() == [61.5, none, none]
    expect bench.question() == "" and not shows_conflict(bench.tab)
  })
}

test "a note that's typed during a slow save stays with its code, and needs no agreement" {
  play_bench(bench => {
    tab = bench.tab
    tab.set_network(:late_request(3s))
    enter(tab, "61.5")
    tab.type(note, "42")
    wait(5s)
    expect bench.shows(bench.a, "61.5", words: "42")
    tab.click("Save reading")
    expect bench.question() == "" and parts_for(bench.lab.ann, bench.id)[0].reading?.note == "42"

    tab.set_network(:late_request(3s))
    enter(tab, "58")
    expect bench.shows(bench.b, "58")
    wait(5s)
    expect bench.shows(bench.c, "") and bench.readings() == [61.5, 58, none]
  })
}

test "a number that's half retyped is left as it's spelled, even if it equals the one saved" {
  (early, late) = each(("16", ".05"), ("16.", "05"), ("16.0", "5"))
  play_bench(bench => {
    bench.tab.set_network(:late_request(3s))
    enter(bench.tab, "16")
    bench.tab.type(field, early)
    wait(5s)
    for key in late.chars { bench.tab.press("{key}") }
    expect bench.shows(bench.a, "16.05")
  })
}

test "keys that she presses while a replacement is being asked for don't reach the next code" {
  play_bench(bench => {
    bench.tab.set_network(:late_request(3s))
    ask_to_replace(bench.tab, "It cracked.")
    for key in ["4", "2"] { bench.tab.press(key) }
    wait(5s)
    expect bench.shows(bench.b, "")
  })
}

test "her typing is still there when she signs in again, after her session has ended" {
  play_bench(bench => {
    (lab, tab) = (bench.lab, bench.tab)
    tab.type(field, "61.5")
    for is_disabled in [true, false] {
      lab.manager.send(Server.people.set_disabled(lab.ann_id, is_disabled))
    }

    wait(1m)
    expect tab.is_visible("Your session has ended.")
    sign_in_by_form(tab, "ann", "a-password")
    expect bench.shows(bench.a, "61.5")
    tab.click("Save reading")
    expect parts_for(signed_in("ann"), bench.id).map(it => it.reading?.value) == [61.5, none, none]
  })
}

// ## Asking before it's discarded

test "a reading that's typed and not saved isn't dropped by choosing another code" {
  play(() => {
    lab = open_lab()
    id = delivered_set(lab, rounds: 1)
    (tab, codes) = (lab.ann.open_tab("/sets/{id}"), codes_in(lab, id))
    tab.type(field, "61.75")
    choose(tab, codes[2])
    expect in_machine(tab) == codes[0]
    tab.click("Go back to it")
    expect tab.value(field) == "61.75"

    choose(tab, codes[2])
    tab.click("Discard it")
    expect in_machine(tab) == codes[2] and tab.value(field) == ""
    expect tab.is_visible("0 of 3 readings")
  })
}

test "looking through saved readings asks nothing, and nor does leaving one as it is" {
  play(() => {
    lab = open_lab()
    id = delivered_set(lab, rounds: 1)
    codes = codes_in(lab, id)
    record_sevens(lab.ann, codes)
    tab = lab.ann.open_tab("/sets/{id}")
    for code in codes { choose(tab, code) }
    expect in_machine(tab) == codes[2]
    tab.type(field, "8")
    tab.click("Leave as it is")
    expect tab.is_visible("Every reading is in")
    expect tab.texts(css(".part .value")) == ["7 deg", "7 deg", "7 deg"]
  })
}

type WayOut =
  | other_code
  | skip
  | link_and_back
  | link_and_link
  | reload
  | failed_save
  | canceled
  | replaced_elsewhere

fn leave_by(way: WayOut, lab: Lab, id: Str, tab: BrowserTab) {
  last_code = codes_in(lab, id)[2]
  match way {
    :other_code => choose(tab, last_code)
    :skip => if tab.is_visible("Skip for now") { tab.click("Skip for now") }
    :link_and_back => {
      tab.click("Sets")
      tab.back()
    }
    :link_and_link => {
      tab.click("Sets")
      tab.click("Swing trial")
    }
    :reload => tab.reload()
    :failed_save => {
      tab.set_network(:offline)
      tab.click("Save reading")
      if in_machine(tab) != last_code { choose(tab, last_code) }
      wait(1m)
    }
    :canceled => {
      lab.manager.send(canceling(id, :delivered))
      wait(15s)
    }
    :replaced_elsewhere => {
      lab.ann.send(asking(in_machine(tab)))
      wait(15s)
    }
  }
}

test "however the researcher leaves a code, their typing is kept or quoted, or they're asked first" {
  (way, is_correction) = (each(WayOut.all), each(false, true))
  (label, typed) = each((field, "61.75"), (note, "Clamp slipped"))
  play(() => {
    lab = open_lab()
    id = delivered_set(lab, rounds: 1)
    codes = codes_in(lab, id)
    record_sevens(lab.ann, codes[..1])
    tab = lab.ann.open_tab("/sets/{id}")
    if is_correction { choose(tab, codes[0]) }
    code = in_machine(tab)
    tab.type(label, typed)
    leave_by(way, lab, id, tab)
    if tab.is_visible("Go back to it") { tab.click("Go back to it") }
    is_kept = in_machine(tab) == code and tab.value(label) == typed
    expect is_kept or tab.screen().contains(typed)
  })
}

fn Bench.leave_for(self, code: Str, by_skipping: Bool) {
  if by_skipping { @tab.click("Skip for now") } else { choose(@tab, code) }
}

test "she's asked before her typing is discarded, while an earlier save of that code is waiting" {
  (by_skipping, discards) = (each(false, true), each(false, true))
  play_bench(bench => {
    tab = bench.tab
    tab.set_network(:offline)
    enter(tab, "61.5")
    bench.leave_for(bench.b, by_skipping)
    expect bench.shows(bench.b, "") and bench.question() == ""

    choose(tab, bench.a)
    tab.type(field, "16.5")
    bench.leave_for(bench.b, by_skipping)
    expect bench.question() == "Discard what you typed for {bench.a}?"
    tab.click(if discards { "Discard it" } else { "Go back to it" })
    tab.set_network(:ok)
    wait(20s)
    expect bench.readings() == [61.5, none, none]
    if discards { return }

    expect bench.shows(bench.a, "16.5")
    tab.click("Save reading")
    expect bench.question() == "Change {bench.a} from 61.5 to 16.5?"
    tab.click("Change it")
    expect bench.shows(bench.b, "") and bench.readings() == [16.5, none, none]
  })
}

test "she's asked before what she typed after a slow Clear is discarded" {
  (by_skipping, typed) = (each(false, true), each("16.5", "7", "about 60"))
  play_bench(has_sevens: true, bench => {
    choose(bench.tab, bench.a)
    bench.tab.set_network(:late_request(3s))
    bench.tab.click("Clear")
    bench.tab.type(field, typed)
    bench.leave_for(bench.c, by_skipping)
    expect bench.question() == "Discard what you typed for {bench.a}?"
    bench.tab.click("Go back to it")
    wait(5s)
    expect bench.shows(bench.a, typed) and bench.readings() == [none, 7, 7]
  })
}

test "typing that has gone with its form isn't asked about, once another device replaces its code" {
  play_bench(bench => {
    bench.tab.type(field, "61.5")
    bench.lab.ann.send(asking(bench.a))
    expect becomes_true(15s, () => in_machine(bench.tab) == "")
    choose(bench.tab, bench.c)
    expect bench.shows(bench.c, "") and bench.question() == ""
  })
}

test "a researcher is told before a replacement discards what she typed" with Seeds = SeedQueue {} {
  play_trial(trial => {
    tab = trial.lab.ann.open_tab("/sets/{trial.id}")
    warning = "What you typed for {trial.first[0]} isn't saved, and will be discarded."
    for typed in ["", "61.75"] {
      tab.type(field, typed)
      tab.click("Replace this part")
      expect tab.is_visible(warning) == (typed != "")
      tab.click("Keep it")
    }

    expect tab.value(field) == "61.75"
    ask_to_replace(tab, "It cracked.")
    expect in_machine(tab) == trial.first[1] and tab.value(field) == ""
    tab.click("Replace this part")
    expect tab.value("Reason") == ""
  })
}

test "a replacement warns of typing that's unsent, and not of what's being saved" {
  play_bench(bench => {
    warning = "What you typed for {bench.a} isn't saved, and will be discarded."
    bench.tab.set_network(:offline)
    enter(bench.tab, "61.5")
    for (typed, is_unsent) in [("16.5", true), ("61.5", false)] {
      bench.tab.type(field, typed)
      bench.tab.click("Replace this part")
      expect bench.tab.is_visible(warning) == is_unsent
      bench.tab.click("Keep it")
    }
  })
}

// ## Her own changes and other devices'

fn Bench.is_locked(self) -> Bool { stage_of(@lab, @id) is :locked }

fn Bench.change_elsewhere(self, code: Str, from: Measured?, to: Measured?) {
  _ = @lab.ann.send(recording(code, from, to))
}

// She has B replaced, and comes to its new code once Tom has delivered that.
fn Bench.resupply_b(self) {
  choose(@tab, @b)
  ask_to_replace(@tab, "It cracked.")
  code = codes_in(@lab, @id)[1]
  deliver_replacements(@lab.tom, @id, [code])
  expect becomes_true(15s, () => @tab.is_visible("Go to {code}"))
  wait(1s)
  @tab.click("Go to {code}")
}

test "what she typed before Clear is saved with no conflict" {
  play_bench(has_sevens: true, bench => {
    choose(bench.tab, bench.b)
    bench.tab.type(field, "9")
    bench.tab.set_network(each(:ok, :late_request(3s), :late_reply(3s)))
    bench.tab.click("Clear")
    bench.tab.click("Save reading")
    wait(5s)
    expect bench.readings() == [7, 9, 7] and not shows_conflict(bench.tab)
  })
}

test "a Clear that follows her own slow save is no conflict" {
  play_bench(has_sevens: true, bench => {
    choose(bench.tab, bench.b)
    bench.tab.set_network(:late_request(3s))
    enter(bench.tab, "8")
    bench.tab.click("Clear")
    wait(5s)
    expect bench.readings() == [7, none, 7] and not shows_conflict(bench.tab)
    expect bench.shows(bench.b, "")
  })
}

// She sends 8 for A or clears it, and types 9 while that's on its way.
fn Bench.type_after_change(self, clears: Bool) {
  choose(@tab, @a)
  if clears {
    @tab.click("Clear")
  } else {
    enter(@tab, "8")
    choose(@tab, @b)
    choose(@tab, @a)
  }

  @tab.type(field, "9")
}

test "a change of hers that fails in an outage doesn't stop her next save" {
  play_bench(has_sevens: true, bench => {
    bench.tab.set_network(:offline)
    bench.type_after_change(clears: each(false, true))
    wait(1m)
    bench.tab.set_network(:ok)
    wait(20s)
    bench.tab.click("Save reading")
    expect bench.question() == "Change {bench.a} from 7 to 9?"
    bench.tab.click("Change it")
    expect bench.readings() == [9, 7, 7] and not shows_conflict(bench.tab)
  })
}

// A save names the reading that it replaces, and this one's never arrived.
test "a save that waited behind one that failed is refused, and goes through at the next try" {
  play_bench(bench => {
    bench.tab.set_network(:offline)
    enter(bench.tab, "61.5")
    wait(25s)
    enter(bench.tab, "16.5")
    bench.tab.click("Change it")
    wait(10s)
    bench.tab.set_network(:ok)
    wait(20s)
    expect bench.shows(bench.a, "16.5") and bench.readings() == [none, none, none]
    expect shows_conflict(bench.tab)
    bench.tab.click("Save reading")
    expect bench.shows(bench.b, "") and bench.readings() == [16.5, none, none]
  })
}

test "another device's change still stops a save, when it overtakes a change of hers" {
  play_bench(has_sevens: true, bench => {
    bench.tab.set_network(:late_request(3s))
    bench.type_after_change(clears: each(false, true))
    bench.change_elsewhere(bench.a, 7, 6)
    wait(5s)
    bench.tab.click("Save reading")
    bench.tab.click("Change it")
    expect bench.readings() == [6, 7, 7] and bench.shows(bench.a, "9")
    expect bench.tab.is_visible("Keep mine")
  })
}

test "she locks at the first try, after a replacement that came while her page was open" {
  play_bench(has_sevens: true, bench => {
    bench.resupply_b()
    enter(bench.tab, "8")
    expect bench.readings() == [7, 8, 7]
    bench.tab.click("Lock and reveal")
    bench.tab.click("Lock them")
    expect bench.is_locked() and not shows_conflict(bench.tab)
  })
}

test "another device's change still stops the lock that follows a replacement" {
  is_while_asked = each(false, true)
  play_bench(has_sevens: true, bench => {
    bench.resupply_b()
    if not is_while_asked {
      bench.change_elsewhere(bench.a, 7, 6)
      wait(15s)
    }

    enter(bench.tab, "8")
    bench.tab.click("Lock and reveal")
    if is_while_asked { bench.change_elsewhere(bench.a, 7, 6) }
    wait(each(0s, 15s))
    bench.tab.click("Lock them")
    expect not bench.is_locked() and bench.tab.screen().contains("changed")
  })
}

test "the lock waits for a correction that's on its way" {
  play_bench(has_sevens: true, bench => {
    choose(bench.tab, bench.a)
    bench.tab.set_network(:late_request(3s))
    enter(bench.tab, "8")
    bench.tab.click("Leave as it is")
    expect bench.tab.is_disabled("Lock and reveal")
    wait(5s)
    bench.tab.click("Lock and reveal")
    bench.tab.click("Lock them")
    expect bench.is_locked()
  })
}
