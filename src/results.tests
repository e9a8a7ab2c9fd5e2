import test_tabs { css }
import server/scenarios
import server/scenarios { TestClient, becomes_true }
import ../share/set_details { Measured }
import ./bench { codes_in, locking, recording }
import ./main { play }
import ./orders { Lab, open_lab }
import ./people { invited }
import ./sets
import ./workshop { batches_for, delivered_set }

with scenarios

fn groups_for(person: TestClient, id: Str) -> List<Group> {
  if person.send(Server.sets.overview(id)).work is :revealed(shown) { shown } else { [] }
}

// What the machine reads for Soft, Medium and Firm, in each of three rounds.
const true_values: List<List<Measured>> = [[61.5, 69.5, 65.5], [50, 50, 59], [-4, 41.5, 42]]

// Returns the id of a set whose readings go by the labels that Tom put on the parts.
fn tested_set(lab: Lab, rounds: Int = 3) -> Text {
  id = delivered_set(lab, rounds: rounds)
  for variant, batch in batches_for(lab.tom, id) {
    for round, label in batch.labels {
      _ = lab.ann.send(recording(label.code, none, true_values[variant][round]))
    }
  }

  id
}

fn locked_set(lab: Lab, rounds: Int = 3) -> Text {
  id = tested_set(lab, rounds: rounds)
  lab.ann.send(locking(lab, id))
  id
}

test "locking reveals each variant with the readings of the parts that were labeled as it" {
  play(() => {
    (lab, (bo, _)) = (open_lab(), invited("bo"))
    id = tested_set(lab)
    everyone = [copy lab.ann, copy lab.tom, copy lab.manager]
    for person in everyone { expect groups_for(person, id).is_empty() }

    lab.ann.send(locking(lab, id))
    for person in everyone {
      shown = groups_for(person, id)
      expect shown.map(group => group.description.name) == ["Soft", "Medium", "Firm"]
      expect shown.map(group => group.parts.map(part => part.reading.value)) == true_values
    }

    expect bo.send(Server.sets.overview(id)) fails e and e.kind is :not_found
  })
}

test "each variant had one part in each round that the researcher was shown" {
  play(() => {
    lab = open_lab()
    id = locked_set(lab)
    (rounds, codes) = (lab.ann.send(Server.sets.overview(id)).rounds, codes_in(lab, id))
    for group in groups_for(lab.ann, id) {
      expect group.parts.map(part => part.round) == [1, 2, 3]
      for i, part in group.parts {
        expect rounds[i].has(part.code) and codes[part.place - 1] == part.code
      }
    }
  })
}

// ## Through the page

test "the results have each variant's figures, and its readings together" with test_tabs {
  play(() => {
    lab = open_lab()
    id = tested_set(lab)
    (tab, labeled) = (lab.ann.open_tab("/sets/{id}"), batches_for(lab.tom, id))
    tab.click("Lock and reveal")
    tab.click("Lock them")

    // Worked out by hand. The deviations are the square roots of 32 / 2, 54 / 2 and 1395.5 / 2.
    expect tab.texts(css(".comparison tbody td")) == [
      "Soft", "", "65.50", "4.00", "61.5", "69.5",
      "Medium", "", "53.00", "5.20", "50.0", "59.0",
      "Firm", "", "26.50", "26.41", "-4.0", "42.0",
    ]
    expect tab.texts(css(".group h3")) == ["Soft", "Medium", "Firm"]
    expect tab.texts(css(".group .value")).map(text => text.replace(" deg", ""))
      == ["61.5", "69.5", "65.5", "50.0", "50.0", "59.0", "-4.0", "41.5", "42.0"]
    expect tab.texts(css(".group .code"))
      == labeled.flat_map(batch => batch.labels.map(it => it.code))

    tab.click("In testing order")
    expect tab.texts(css(".readings .code")) == codes_in(lab, id)
    at = codes_in(lab, id).find(labeled[2].labels[1].code) else never
    expect tab.texts(css(".readings tbody tr:nth-child({at + 1}) td"))[1..5]
      == ["Firm", "{at + 1}", "2", "41.5"]
  })
}

test "one round has no deviation" with test_tabs {
  play(() => {
    lab = open_lab()
    tab = lab.manager.open_tab("/sets/{locked_set(lab, rounds: 1)}")
    expect tab.texts(css(".comparison tbody td"))[..6] == ["Soft", "", "61.50", "–", "61.5", "61.5"]
  })
}
