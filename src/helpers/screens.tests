// Using the page's screens, and reading back what they show.
import csv
import test_tabs { BrowserTab, css }
import server/scenarios { TestClient }

// A table's column as it's shown, from top to bottom.
pub fn column_on(tab: BrowserTab, title: Str, within: Str = "main") -> List<Text> {
  at = tab.texts(css("{within} thead th")).find(title) else panic("there's no such column")
  tab.texts(css("{within} tbody td:nth-child({at + 1})"))
}

// ## The order form

pub fn fill_in_order(tab: BrowserTab, variants: [Str]) {
  for name in variants { tab.click(name) }
  tab.type("Title", "Stair descent")
  tab.type("What you'll measure", "Peak moment")
  tab.type("Unit", "N·m")
  tab.type("Rounds", "5")
}

// ## The bench

pub const field = "Peak flexion (deg)"
pub const note = "Note (optional)"

pub fn enter(tab: BrowserTab, typed: Str) {
  tab.type(field, typed)
  tab.press_in(field, "enter")
}

pub fn in_machine(tab: BrowserTab) -> Text { tab.texts(css(".in-machine .code")).join(" ") }

pub fn choose(tab: BrowserTab, code: Str) { tab.click(css(".part .code", text: code)) }

pub fn ask_to_replace(tab: BrowserTab, reason: Str) {
  tab.click("Replace this part")
  tab.type("Reason", reason)
  tab.click("Replace it")
}

pub fn shows_conflict(tab: BrowserTab) -> Bool { tab.screen().contains("has changed since") }

// ## The results

pub fn downloaded(tab: BrowserTab) -> List<List<Text>> {
  tab.click("Download CSV")
  csv.rows((tab.downloads().last() else panic("there's no file")).text(), ',')
}

// The rows under the header, with commas between their cells.
pub fn downloaded_rows(tab: BrowserTab) -> List<Text> {
  downloaded(tab)[1..].map(row => row.join(","))
}

// ## The workshop's list

pub fn supplied_on(tab: BrowserTab) -> List<Text> { column_on(tab, "Supplied") }

// What this person's list shows, as in "3, 0, 3".
pub fn supplied_for(person: TestClient) -> Text {
  tab = person.open_tab("/workshop-list")
  shown = supplied_on(tab).join(", ")
  tab.close()
  shown
}
