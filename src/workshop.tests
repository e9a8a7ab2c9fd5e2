import tasks
import test_tabs { css }
import server/scenarios
import server/scenarios { TestClient, becomes_true, wait }
import ./main { play }
import ./orders { Lab, open_lab }
import ./people { invited }
import ./sets

with scenarios

// The key as this person is shown it, or nothing if they aren't.
pub fn batches_for(person: TestClient, id: Str) -> List<Batch> {
  if person.send(Server.sets.overview(id)).work is :labeling(shown) { shown } else { [] }
}

pub fn label_all(technician: TestClient, id: Str) {
  for batch in batches_for(technician, id) {
    technician.send(Server.workshop.tick_batch(id, batch.variant_id))
  }
}

// Has Ann order a set and Tom deliver it, and returns its id.
pub fn delivered_set(lab: Lab, rounds: Int = 2) -> Text {
  id = lab.order(rounds: rounds)
  label_all(lab.tom, id)
  lab.tom.send(Server.workshop.deliver(id))
  id
}

fn ticks(batches: [Batch]) -> List<List<Bool>> {
  batches.map(batch => batch.labels.map(label => label.is_on_part))
}

test "a technician sees the key, and the researcher and the manager don't" {
  play(() => {
    lab = open_lab()
    id = if each(false, true) { delivered_set(lab, rounds: 4) } else { lab.order(rounds: 4) }
    shown = batches_for(lab.tom, id)
    expect shown.map(batch => batch.description.name) == ["Soft", "Medium", "Firm"]
    expect shown.all(batch => batch.labels.size == 4)
    expect Set.of(shown.flat_map(batch => batch.labels.map(label => label.code))).size == 12
    expect batches_for(lab.ann, id).is_empty() and batches_for(lab.manager, id).is_empty()
  })
}

test "a researcher who becomes a technician still can't see or label their own set" {
  play(() => {
    lab = open_lab()
    id = lab.order()
    batch = batches_for(lab.tom, id)[0]
    lab.manager.send(Server.people.set_role(lab.ann_id, :technician))
    expect batches_for(lab.ann, id).is_empty()
    for call in labeling_calls(id, batch) {
      expect lab.ann.send(call) fails e and e.message.contains("another technician has to label it")
    }
  })
}

fn labeling_calls(id: Str, batch: Batch) -> List<calls.ExportCall<()>> {
  [
    Server.workshop.tick(batch.labels[0].code, true),
    Server.workshop.tick_batch(id, batch.variant_id),
    Server.workshop.deliver(id),
  ]
}

test "only a technician labels and delivers, and only once" {
  play(() => {
    lab = open_lab()
    id = lab.order()
    attempts = labeling_calls(id, batches_for(lab.tom, id)[0])
    for call in attempts {
      expect lab.ann.send(call) fails e and e.kind is :forbidden
      expect lab.manager.send(call) fails e and e.kind is :forbidden
    }

    label_all(lab.tom, id)
    lab.tom.send(Server.workshop.deliver(id))
    for call in attempts {
      expect lab.tom.send(call) fails e and e.message == "This set has already been delivered."
    }
  })
}

test "a set isn't delivered while a part isn't ticked" {
  play(() => {
    lab = open_lab()
    id = lab.order()
    expect lab.tom.send(Server.workshop.deliver(id)) fails e
      and e.message == "6 parts aren't ticked as labeled yet."
    label_all(lab.tom, id)
    lab.tom.send(Server.workshop.tick(batches_for(lab.tom, id)[1].labels[0].code, false))
    expect ticks(batches_for(lab.tom, id)) == [[true, true], [false, true], [true, true]]
    expect lab.tom.send(Server.workshop.deliver(id)) fails e
      and e.message == "1 part isn't ticked as labeled yet."
  })
}

test "two technicians tick at once and lose nothing, and only one of them delivers" {
  play(() => {
    simulate(only: [], () => {
      lab = open_lab()
      (id, team) = (lab.order(), [copy lab.tom, invited("tia", :technician).0])
      labels = batches_for(lab.tom, id).flat_map(batch => batch.labels)
      _ = tasks.map_index(6, i => team[i % 2].post_call(Server.workshop.tick(labels[i].code, true)))
      replies = tasks.map_index(2, i => team[i].post_call(Server.workshop.deliver(id)))
      expect replies.count(reply => reply.status() == 200) == 1
      expect lab.ann.send(Server.sets.overview(id)).history.size == 2
    })
  })
}

// ## Through the page

test "a technician labels a set by the key and delivers it, while its researcher waits"
    with test_tabs {
  play(() => {
    lab = open_lab()
    id = lab.order()
    batches = batches_for(lab.tom, id)
    (workshop, office) = (lab.tom.open_tab("/sets/{id}"), lab.ann.open_tab("/sets/{id}"))
    expect office.is_visible("The workshop has the order") and office.count(css(".batch")) == 0
    expect workshop.texts(css(".batch h3")) == ["Soft", "Medium", "Firm"]
    for i, batch in batches {
      expect workshop.texts(css(".batch:nth-child({i + 1}) .code"))
        == batch.labels.map(it => it.code)
    }

    expect workshop.texts(css(".batch:last-child small")) == ["Round 1", "Round 2"]
    expect workshop.is_visible("Keep this screen away from ann.")
    workshop.click("Tick all of Soft")
    workshop.click("Tick all of Firm")
    workshop.click(batches[1].labels[0].code)
    expect workshop.is_visible("5 of 6 parts labeled") and workshop.is_disabled("Mark delivered")
    workshop.click(batches[1].labels[1].code)
    workshop.click("Mark delivered")
    workshop.click("Yes, delivered")
    expect becomes_true(15s, () => office.is_visible("On the bench"))
    expect office.texts(css(".timeline small"))
      == ["ann, Mar 1, 2027, 9:00 AM", "tom, Mar 1, 2027, 9:00 AM", "Not yet"]

    workshop.reload()
    expect workshop.count(css(".code")) == 0
    workshop.click("Show the key")
    expect workshop.count(css(".code")) == 6 and workshop.count(css("input[type=checkbox]")) == 0
  })
}

test "the key is covered as soon as the set is delivered" with test_tabs {
  play(() => {
    lab = open_lab()
    id = lab.order()
    label_all(lab.tom, id)
    tab = lab.tom.open_tab("/sets/{id}")
    tab.click("Mark delivered")
    tab.click("Yes, delivered")
    expect tab.is_visible("On the bench") and tab.count(css(".code")) == 0
    expect tab.is_visible("Delivered. ann can start testing.")
  })
}

test "a tick shows at once, and goes back if it can't be saved" with test_tabs {
  play(() => {
    lab = open_lab()
    id = lab.order()
    (tab, code) = (lab.tom.open_tab("/sets/{id}"), batches_for(lab.tom, id)[0].labels[0].code)
    tab.set_network(:offline)
    tab.click(code)
    expect tab.is_checked(code)
    wait(1m)
    expect not tab.is_checked(code)
  })
}

test "labels print in the testing order, and name no variant" with test_tabs {
  play(() => {
    lab = open_lab()
    id = lab.order()
    tab = lab.tom.open_tab("/sets/{id}")
    tab.click("Labels to print")
    rounds = lab.ann.send(Server.sets.overview(id)).rounds
    expect rounds.size == 2 and tab.texts(css(".labels .code")) == rounds[0] + rounds[1]
    expect tab.texts(css(".labels small"))[3] == "Round 2, part 1"
    expect not tab.screen().contains("Soft")
  })
}
