// What becomes of Ann's typing while a save is on its way. any_typing.tests draws more such cases.
import test_tabs { BrowserTab, css }
import server/scenarios
import server/scenarios { wait }
import ../share/set_details { Measured }
import ./bench {
  ask_to_replace, choose, codes_in, enter, field, in_machine, note, parts_for, record_sevens,
}
import ./main { play }
import ./orders { Lab, open_lab }
import ./workshop { delivered_set }

with scenarios, test_tabs

// Ann's delivered set of three parts, open in her tab.
data Bench { lab: Lab, id: Text, tab: BrowserTab, a: Text, b: Text, c: Text }

fn play_bench(has_sevens: Bool = false, scene: fn(Bench)) {
  play(() => {
    lab = open_lab()
    id = delivered_set(lab, rounds: 1)
    [a, b, c] = codes_in(lab, id) else never
    if has_sevens { record_sevens(lab, [a, b, c]) }
    scene(Bench { tab: lab.ann.open_tab("/sets/{id}"), lab, id, a, b, c })
  })
}

fn Bench.readings(self) -> List<Measured?> { parts_for(@lab.ann, @id).map(it => it.reading?.value) }

fn Bench.shows(self, code: Str, number: Str, words: Str = "") -> Bool {
  in_machine(@tab) == code and @tab.value(field) == number and @tab.value(note) == words
}

// The question that's open, or "" if there's none.
fn Bench.question(self) -> Text { @tab.texts(css("dialog h2")).join(" ") }

// ## Staying with its code

test "a number that's retyped during a slow save stays with its code, and needs her agreement" {
  (early, late) = each(("16.5", ""), ("16", ".5"))
  play_bench(bench => {
    tab = bench.tab
    tab.set_network(each(:late_request(3s), :late_reply(3s), :lost_reply(1)))
    enter(tab, "61.5")
    tab.type(field, early)
    wait(5s)
    for key in late.chars { tab.press("{key}") }
    expect bench.shows(bench.a, "16.5") and bench.readings() == [61.5, none, none]

    tab.press("enter")
    expect bench.question() == "Change {bench.a} from 61.5 to 16.5?"
    tab.press("enter")
    expect bench.shows(bench.a, "16.5") and bench.readings() == [61.5, none, none]

    tab.click("Save reading")
    tab.click("Change it")
    expect bench.shows(bench.b, "") and bench.readings() == [16.5, none, none]
  })
}

test "a second number that's entered before the first is saved needs her agreement too" {
  play_bench(bench => {
    bench.tab.set_network(:late_request(3s))
    enter(bench.tab, "61.5")
    enter(bench.tab, "16.5")
    expect bench.question() == "Change {bench.a} from 61.5 to 16.5?"
    wait(each(0s, 5s))
    bench.tab.click("Change it")
    wait(5s)
    expect bench.shows(bench.b, "") and bench.readings() == [16.5, none, none]
  })
}

test "a note that's typed during a slow save stays with its code, and needs no agreement" {
  play_bench(bench => {
    tab = bench.tab
    tab.set_network(:late_request(3s))
    enter(tab, "61.5")
    tab.type(note, "42")
    wait(5s)
    expect bench.shows(bench.a, "61.5", words: "42")
    tab.click("Save reading")
    expect bench.question() == "" and parts_for(bench.lab.ann, bench.id)[0].reading?.note == "42"

    tab.set_network(:late_request(3s))
    enter(tab, "58")
    expect bench.shows(bench.b, "58")
    wait(5s)
    expect bench.shows(bench.c, "") and bench.readings() == [61.5, 58, none]
  })
}

test "a number that's half retyped is left as it's spelled, even if it equals the one saved" {
  (early, late) = each(("16", ".05"), ("16.", "05"), ("16.0", "5"))
  play_bench(bench => {
    bench.tab.set_network(:late_request(3s))
    enter(bench.tab, "16")
    bench.tab.type(field, early)
    wait(5s)
    for key in late.chars { bench.tab.press("{key}") }
    expect bench.shows(bench.a, "16.05")
  })
}

test "keys that she presses while a replacement is being asked for don't reach the next code" {
  play_bench(bench => {
    bench.tab.set_network(:late_request(3s))
    ask_to_replace(bench.tab, "It cracked.")
    for key in ["4", "2"] { bench.tab.press(key) }
    wait(5s)
    expect bench.shows(bench.b, "")
  })
}

// ## Asking before it's discarded

fn Bench.leave_for(self, code: Str, by_skipping: Bool) {
  if by_skipping { @tab.click("Skip for now") } else { choose(@tab, code) }
}

test "she's asked before her typing is discarded, while an earlier save of that code is waiting" {
  (by_skipping, discards) = (each(false, true), each(false, true))
  play_bench(bench => {
    tab = bench.tab
    tab.set_network(:offline)
    enter(tab, "61.5")
    bench.leave_for(bench.b, by_skipping)
    expect bench.shows(bench.b, "") and bench.question() == ""

    choose(tab, bench.a)
    tab.type(field, "16.5")
    bench.leave_for(bench.b, by_skipping)
    expect bench.question() == "Discard what you typed for {bench.a}?"
    tab.click(if discards { "Discard it" } else { "Go back to it" })
    tab.set_network(:ok)
    wait(20s)
    expect bench.readings() == [61.5, none, none]
    if discards { return }

    expect bench.shows(bench.a, "16.5")
    tab.click("Save reading")
    expect bench.question() == "Change {bench.a} from 61.5 to 16.5?"
    tab.click("Change it")
    expect bench.shows(bench.b, "") and bench.readings() == [16.5, none, none]
  })
}

test "she's asked before what she typed after a slow Clear is discarded" {
  (by_skipping, typed) = (each(false, true), each("16.5", "7", "about 60"))
  play_bench(has_sevens: true, bench => {
    choose(bench.tab, bench.a)
    bench.tab.set_network(:late_request(3s))
    bench.tab.click("Clear")
    bench.tab.type(field, typed)
    bench.leave_for(bench.c, by_skipping)
    expect bench.question() == "Discard what you typed for {bench.a}?"
    bench.tab.click("Go back to it")
    wait(5s)
    expect bench.shows(bench.a, typed) and bench.readings() == [none, 7, 7]
  })
}

test "a replacement warns of typing that's unsent, and not of what's being saved" {
  play_bench(bench => {
    warning = "What you typed for {bench.a} isn't saved, and will be discarded."
    bench.tab.set_network(:offline)
    enter(bench.tab, "61.5")
    for (typed, is_unsent) in [("16.5", true), ("61.5", false)] {
      bench.tab.type(field, typed)
      bench.tab.click("Replace this part")
      expect bench.tab.is_visible(warning) == is_unsent
      bench.tab.click("Keep it")
    }
  })
}
