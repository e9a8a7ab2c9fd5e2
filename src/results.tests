import calls
import csv
import random
import test_tabs { BrowserTab, css }
import server/scenarios
import server/scenarios { TestClient }
import ../share/set_details { Figure, Measured, Plan }
import ./bench
import ./main { play }
import ./people
import ./sets
import ./helpers/accounts { invited }
import ./helpers/lab {
  Lab, batches_for, codes_in, deliver_set, delivered_set, locking, open_lab, ordering, plan_for,
  read_and_lock, recording, stock,
}
import ./helpers/screens { column_on, downloaded, downloaded_rows, enter, note }
import ./helpers/seeds { SeedQueue, Seeds }
import ./helpers/trial { play_trial }

with scenarios

fn groups_for(person: TestClient, id: Str) -> List<Group> {
  if person.send(Server.sets.overview(id)).work is :revealed(shown) { shown } else { [] }
}

// What the machine reads for Soft, Medium and Firm, in each of three rounds.
const true_values: List<List<Measured>> = [[61.5, 69.5, 65.5], [50, 50, 59], [-4, 41.5, 42]]

// Returns the id of a set whose readings go by the labels that Tom put on the parts.
fn tested_set(lab: Lab, rounds: Int = 3, values: [List<Measured>] = true_values) -> Text {
  id = delivered_set(lab, rounds: rounds)
  for variant, batch in batches_for(lab.tom, id) {
    for round, label in batch.labels {
      _ = lab.ann.send(recording(label.code, none, values[variant][round]))
    }
  }

  id
}

fn locked_set(lab: Lab, rounds: Int = 3, values: [List<Measured>] = true_values) -> Text {
  id = tested_set(lab, rounds: rounds, values: values)
  lab.ann.send(locking(lab.ann, id))
  id
}

test "locking reveals each variant with the readings of the parts that were labeled as it" {
  play(() => {
    (lab, (bo, _)) = (open_lab(), invited("bo"))
    id = tested_set(lab)
    everyone = [copy lab.ann, copy lab.tom, copy lab.manager]
    for person in everyone { expect groups_for(person, id).is_empty() }

    lab.ann.send(locking(lab.ann, id))
    for person in everyone {
      shown = groups_for(person, id)
      expect shown.map(group => group.description.name) == ["Soft", "Medium", "Firm"]
      expect shown.map(group => group.parts.map(part => part.reading.value)) == true_values
    }

    expect bo.send(Server.sets.overview(id)) fails e and e.kind is :not_found
  })
}

test "each variant had one part in each round that the researcher was shown" {
  play(() => {
    lab = open_lab()
    id = locked_set(lab)
    (rounds, codes) = (lab.ann.send(Server.sets.overview(id)).rounds, codes_in(lab, id))
    for group in groups_for(lab.ann, id) {
      expect group.parts.map(part => part.round) == [1, 2, 3]
      for i, part in group.parts {
        expect rounds[i].has(part.code) and codes[part.place - 1] == part.code
      }
    }
  })
}

// ## Through the page

test "the results have each variant's figures, and its readings together" with test_tabs {
  play(() => {
    lab = open_lab()
    id = tested_set(lab)
    (tab, labeled) = (lab.ann.open_tab("/sets/{id}"), batches_for(lab.tom, id))
    tab.click("Lock and reveal")
    tab.click("Lock them")

    // Worked out by hand. The deviations are the square roots of 32 / 2, 54 / 2 and 1395.5 / 2.
    expect tab.texts(css(".comparison tbody td")) == [
      "Soft", "", "65.50", "4.00", "61.5", "69.5", "0",
      "Medium", "", "53.00", "5.20", "50.0", "59.0", "0",
      "Firm", "", "26.50", "26.41", "-4.0", "42.0", "0",
    ]
    expect tab.texts(css(".group h3")) == ["Soft", "Medium", "Firm"]
    expect tab.texts(css(".group:last-child .muted")) == ["Round 1", "Round 2", "Round 3"]
    expect tab.texts(css(".group .value")).map(text => text.replace(" deg", ""))
      == ["61.5", "69.5", "65.5", "50.0", "50.0", "59.0", "-4.0", "41.5", "42.0"]
    expect tab.texts(css(".group .code"))
      == labeled.flat_map(batch => batch.labels.map(it => it.code))

    tab.click("In testing order")
    expect tab.texts(css(".readings .code")) == codes_in(lab, id)
    at = codes_in(lab, id).find(labeled[2].labels[1].code) else never
    expect tab.texts(css(".readings tbody tr:nth-child({at + 1}) td"))[1..5]
      == ["Firm", "{at + 1}", "2", "41.5"]
  })
}

test "a measurement with no unit is shown with none, from the bench to the download"
    with test_tabs {
  play(() => {
    lab = open_lab()
    plan = Plan { ..plan_for(1), measurement: "Clicks heard", unit: "" }
    id = lab.ann.send(ordering([lab.springs[0], lab.springs[2]], plan))
    deliver_set(lab.tom, id)
    tab = lab.ann.open_tab("/sets/{id}")
    for typed in ["7", "8.5"] {
      tab.type("Clicks heard", typed)
      tab.press("enter")
    }

    expect tab.texts(css(".part .value")) == ["7.0", "8.5"]
    tab.click("Lock and reveal")
    tab.click("Lock them")
    tab.click("In testing order")
    expect column_on(tab, "Reading", within: ".readings") == ["7.0", "8.5"]
    expect downloaded(tab).map(row => row[4]) == ["Clicks heard", "7", "8.5"]
  })
}

test "one round has no deviation" with test_tabs {
  play(() => {
    lab = open_lab()
    tab = lab.manager.open_tab("/sets/{locked_set(lab, rounds: 1)}")
    expect tab.texts(css(".comparison tbody td"))[..6] == ["Soft", "", "61.50", "–", "61.5", "61.5"]
  })
}

// The means are 8.175, 1.075 and -8.175.
test "a mean that's halfway between two figures is rounded away from zero" with test_tabs {
  play(() => {
    lab = open_lab()
    values: List<List<Measured>> = [
      [8.1, 8.2, 8.2, 8.2],
      [1.0, 1.1, 1.1, 1.1],
      [-8.1, -8.2, -8.2, -8.2],
    ]
    tab = lab.ann.open_tab("/sets/{locked_set(lab, rounds: 4, values: values)}")
    expect tab.texts(css(".comparison tbody strong")) == ["8.18", "1.08", "-8.18"]
  })
}

test "the variants sort by the size of their means" with test_tabs {
  play(() => {
    lab = open_lab()
    tab = lab.ann.open_tab("/sets/{locked_set(lab, rounds: 1, values: [[10], [-4], [9]])}")
    tab.click("Mean")
    expect tab.texts(css(".comparison tbody strong")) == ["-4.0", "9.0", "10.0"]
  })
}

// Reads a figure as a whole number of its last decimal place, so "1,200.25" is 120,025.
fn digits_of(shown: Str) -> i128 {
  shown.replace(",", "").replace(".", "").to_int() else panic("that isn't a figure")
}

// Checks the figures by multiplying out, so that nothing here is rounded. The readings count in
// their last decimal place, and the figures in tenths of that.
fn expect_nearest(readings: [Int], mean: i128, deviation: i128) {
  (count, total) = (i128(readings.size), i128(readings.sum()) * 10)
  excess = 2 * (mean.abs() * count - total.abs())
  expect -count < excess <= count and mean.sign() * total.sign() >= 0

  // The variance is half the mean squared gap between two different readings.
  gaps = readings.sum(a => readings.sum(b => i128(a - b) * (a - b) * 100))
  (pairs, below, above) = (count * (count - 1), max(2 * deviation - 1, 0), 2 * deviation + 1)
  expect below * below * pairs <= 2 * gaps < above * above * pairs
}

test "each mean and deviation is the nearest figure to the true one, for readings of any size"
    with test_tabs {
  (rounds, places) = (each(3, 4, 20), each(0, 1, 3, 6))
  var rng = random.new(u64(rounds * 10 + places))
  limit = 1_000_000_000 * 10.pow(places) - 1
  starts = [limit - 9, -limit, -5, rng.below(1_000), -rng.below(1_000), rng.below(limit - 9)]
  drawn = List.filled_by(3, variant => {
    start = starts[rng.below(2) * 3 + variant]
    List.filled_by(rounds, round => start + if round == 0 { 0 } else { rng.below(10) })
  })

  play(() => {
    lab = open_lab()
    values = drawn.map(row => row.map(it => Measured(Figure.units(it * 10.pow(6 - places)))))
    tab = lab.ann.open_tab("/sets/{locked_set(lab, rounds: rounds, values: values)}")
    for variant, cells in tab.texts(css(".comparison tbody td")).chunks(7) {
      readings = drawn[variant]
      expect_nearest(readings, digits_of(cells[2]), digits_of(cells[3]))
      expect cells[4..6].map(digits_of)
        == [readings.min(), readings.max()].map(it => i128(it else never))
    }
  })
}

// How far along the scale a mark is drawn, as a percentage.
fn position(tab: BrowserTab, selector: Str) -> Text {
  style = tab.attribute(css(selector), "style") else panic("it has no style")
  left = (style.cut_text("left:").1 else panic("it has no position")).cut('%').0
  (left.trim().to_float() else panic("that isn't a number")).to_fixed(1)
}

test "the plot puts each reading and each mean where it belongs on the scale" with test_tabs {
  play(() => {
    lab = open_lab()
    tab = lab.ann.open_tab("/sets/{locked_set(lab)}")
    expect tab.texts(css(".plot .name")) == ["Soft", "Medium", "Firm"]
    expect tab.texts(css(".ticks span")) == ["-20", "0", "20", "40", "60", "80"]

    // On that scale, each mark is at its value plus 20. A track has its mean and then its dots.
    marks = [2, 4, 6].map(track => {
      [1, 2, 3, 4]
        .map(mark => position(tab, ".track:nth-child({track}) > :nth-child({mark})"))
        .join(" ")
    })

    expect marks == ["85.5 81.5 89.5 85.5", "73.0 70.0 70.0 79.0", "46.5 16.0 61.5 62.0"]
  })
}

test "the download has every reading in the testing order, and no note that could run"
    with test_tabs {
  play(() => {
    lab = open_lab()
    id = tested_set(lab, rounds: 1)
    (codes, firm) = (codes_in(lab, id), batches_for(lab.tom, id)[2].labels[0].code)
    noted =
      calls.Edit.of(some(Reading { value: -4 }), some(Reading { value: -4, note: "=1+1, twice" }))
    _ = lab.ann.send(Server.bench.record(firm, noted))
    lab.ann.send(locking(lab.ann, id))
    tab = lab.ann.open_tab("/sets/{id}")
    tab.click("Download CSV")

    file = tab.downloads()[0]
    rows = csv.rows(file.text(), ',')
    at = (codes.find(firm) else never) + 1
    expect file.name == "Swing trial.csv" and rows[1..].map(row => row[2]) == codes
    expect rows[0]
      == ["Order", "Round", "Code", "Variant", "Peak flexion (deg)", "Note", "Replaces", "Warning"]
    expect rows[at] == ["{at}", "1", firm, "Firm", "-4", "'=1+1, twice", "", ""]
  })
}

// Unmarked, a spreadsheet would read 3-4 as a date, and make one variant of 2.1 and 2.10.
test "the download keeps a name or a note that looks like a number as it was written"
    with test_tabs {
  play(() => {
    plain = open_lab()
    lab = Lab { ..plain, springs: stock(plain.tom, :spring, ["3-4", "2.1", "2.10"]) }
    id = tested_set(lab, rounds: 1)
    code = batches_for(lab.tom, id)[2].labels[0].code
    noted = calls.Edit.of(some(Reading { value: -4 }), some(Reading { value: -4, note: "1/2" }))
    _ = lab.ann.send(Server.bench.record(code, noted))
    lab.ann.send(locking(lab.ann, id))
    tab = lab.ann.open_tab("/sets/{id}")
    tab.click("Download CSV")
    expect csv.rows(tab.downloads()[0].text(), ',')[1..].map(row => row[3..6].join(" ")).sorted()
      == ["'2.1 50 ", "'2.10 -4 '1/2", "'3-4 61.5 "]
  })
}

test "the download leaves a date or a time that has words in it as it was typed" with test_tabs {
  play(() => {
    lab = open_lab()
    id = delivered_set(lab, rounds: 1)
    tab = lab.ann.open_tab("/sets/{id}")
    for typed in ["Mar 3", "5 pm", "10:30"] {
      tab.type(note, typed)
      enter(tab, "7")
    }

    tab.click("Lock and reveal")
    tab.click("Lock them")
    expect downloaded(tab)[1..].map(row => row[5]) == ["Mar 3", "5 pm", "'10:30"]
  })
}

test "the download ends with the set's warning in every row, or with an empty column"
    with test_tabs {
  (invites, warning) = each((true, "May not have been blind"), (false, ""))
  play(() => {
    lab = open_lab()
    id = delivered_set(lab, rounds: 1)
    lab.manager.send(Server.people.set_role(lab.ann_id, :manager))
    if invites {
      lab.ann.send(Server.people.invite("Tia", "tia@example.com", :technician))
    }

    read_and_lock(lab.ann, id)
    for person in [copy lab.ann, copy lab.tom] {
      rows = downloaded(person.open_tab("/sets/{id}"))
      expect rows.map(row => row[6..].join(","))
        == ["Replaces,Warning", ",{warning}", ",{warning}", ",{warning}"]
    }
  })
}

// ## With replacements

test "a replacement's reading counts for its turn, and the old one is shown apart"
    with test_tabs, Seeds = SeedQueue {} {
  // The more exact one is shown in full, and gives the other figures no more places.
  (set_aside, shown) = each((Measured(99), "99 deg"), (Measured(99.125), "99.125 deg"))
  play_trial(trial => {
    [a, b, c, d, e, f] = trial.first else never
    trial.enter(c, set_aside, note: "clicked")
    g = trial.resupply(c)
    for (code, value) in [(a, 10), (b, 20), (d, 12), (e, 14), (f, 24), (g, 22)] {
      trial.enter(code, Measured(value))
    }

    trial.lab.ann.send(locking(trial.lab.ann, trial.id))
    tab = trial.lab.manager.open_tab("/sets/{trial.id}")
    expect tab.texts(css(".comparison tbody td")) == [
      "Soft", "", "12.0", "2.0", "10", "14", "0",
      "Firm", "", "22.0", "2.0", "20", "24", "1",
    ]
    expect tab.texts(css(".ticks span")).last() == "25" and tab.count(css(".dot")) == 6
    expect tab.attribute(css(".dot.replacement"), "data-tip") == "{g}, round 2: 22 deg"
    expect tab.texts(css(".readings .group .code")) == [a, d, e, b, g, f]
    expect tab.texts(css(".group:last-child li:nth-child(2) .replaces")) == ["Replaces {c}"]
    expect tab.count(css(".replaces")) == 1
    expect tab.texts(css(".set-aside h3")) == ["Firm"]
    expect tab.texts(css(".set-aside ol li > *")) == ["Round 2", c, shown, "clicked"]

    tab.click("In testing order")
    expect tab.texts(css(".readings tbody td:last-child")) == ["", "", c, "", "", ""]
    expect downloaded_rows(tab) == [
      "1,1,{a},Soft,10,,,", "2,1,{b},Firm,20,,,", "3,2,{g},Firm,22,,{c},",
      "4,2,{d},Soft,12,,,", "5,3,{e},Soft,14,,,", "6,3,{f},Firm,24,,,",
    ]
  })
}

test "a turn's earlier codes are given oldest first, and each counts as a replacement"
    with test_tabs, Seeds = SeedQueue {} {
  play_trial(trial => {
    c = trial.first[2]
    g = trial.resupply(c)
    h = trial.resupply(g)
    j = trial.resupply(h)
    read_and_lock(trial.lab.ann, trial.id)
    tab = trial.lab.ann.open_tab("/sets/{trial.id}")
    expect tab.texts(css(".comparison tbody td:last-child")) == ["0", "3"]
    expect tab.count(css(".set-aside")) == 0
    expect downloaded_rows(tab)[2] == "3,2,{j},Firm,7,,{c} {g} {h},"
  })
}
