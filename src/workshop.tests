import tasks
import test_tabs { css }
import server/scenarios
import server/scenarios { becomes_true, wait }
import ./main { play }
import ./people
import ./sets
import ./helpers/accounts { invited }
import ./helpers/lab { batches_for, deliver_set, delivered_set, label_all, open_lab }
import ./helpers/seeds { SeedQueue, Seeds }
import ./helpers/trial { play_trial }

with scenarios

fn ticks(batches: [Batch]) -> List<List<Bool>> {
  batches.map(batch => batch.labels.map(label => label.is_on_part))
}

test "a technician sees the key, and the researcher and the manager don't" {
  play(() => {
    lab = open_lab()
    id = if each(false, true) { delivered_set(lab, rounds: 4) } else { lab.order(rounds: 4) }
    shown = batches_for(lab.tom, id)
    expect shown.map(batch => batch.description.name) == ["Soft", "Medium", "Firm"]
    expect shown.all(batch => batch.labels.size == 4)
    expect Set.of(shown.flat_map(batch => batch.labels.map(label => label.code))).size == 12
    expect batches_for(lab.ann, id).is_empty() and batches_for(lab.manager, id).is_empty()
  })
}

test "a researcher who becomes a technician still can't see or label their own set" {
  play(() => {
    lab = open_lab()
    id = lab.order()
    batch = batches_for(lab.tom, id)[0]
    lab.manager.send(Server.people.set_role(lab.ann_id, :technician))
    expect batches_for(lab.ann, id).is_empty()
    for call in labeling_calls(id, batch) {
      expect lab.ann.send(call) fails e and e.message.contains("another technician has to label it")
    }
  })
}

fn labeling_calls(id: Str, batch: Batch) -> List<calls.ExportCall<()>> {
  [
    Server.workshop.tick(batch.labels[0].code, true),
    Server.workshop.tick_batch(id, batch.variant_id),
    Server.workshop.deliver(id),
  ]
}

test "only a technician labels and delivers, and only once" {
  play(() => {
    lab = open_lab()
    id = lab.order()
    attempts = labeling_calls(id, batches_for(lab.tom, id)[0])
    for call in attempts {
      expect lab.ann.send(call) fails e and e.kind is :forbidden
      expect lab.manager.send(call) fails e and e.kind is :forbidden
    }

    deliver_set(lab.tom, id)
    for call in attempts {
      expect lab.tom.send(call) fails e and e.message == "This set has already been delivered."
    }
  })
}

test "a set isn't delivered while a part isn't ticked" {
  play(() => {
    lab = open_lab()
    id = lab.order()
    expect lab.tom.send(Server.workshop.deliver(id)) fails e
      and e.message == "6 parts aren't ticked as labeled yet."
    label_all(lab.tom, id)
    lab.tom.send(Server.workshop.tick(batches_for(lab.tom, id)[1].labels[0].code, false))
    expect ticks(batches_for(lab.tom, id)) == [[true, true], [false, true], [true, true]]
    expect lab.tom.send(Server.workshop.deliver(id)) fails e
      and e.message == "1 part isn't ticked as labeled yet."
  })
}

test "two technicians tick at once and lose nothing, and only one of them delivers" {
  play(() => {
    simulate(only: [], () => {
      lab = open_lab()
      (id, team) = (lab.order(), [copy lab.tom, invited("tia", :technician).0])
      labels = batches_for(lab.tom, id).flat_map(batch => batch.labels)
      _ = tasks.map_index(6, i => team[i % 2].post_call(Server.workshop.tick(labels[i].code, true)))
      replies = tasks.map_index(2, i => team[i].post_call(Server.workshop.deliver(id)))
      expect replies.count(reply => reply.status() == 200) == 1
      expect lab.ann.send(Server.sets.overview(id)).history.size == 2
    })
  })
}

// ## Through the page

test "a technician labels a set by the key and delivers it, while its researcher waits"
    with test_tabs {
  play(() => {
    lab = open_lab()
    id = lab.order()
    batches = batches_for(lab.tom, id)
    (workshop, office) = (lab.tom.open_tab("/sets/{id}"), lab.ann.open_tab("/sets/{id}"))
    expect office.is_visible("The workshop has the order") and office.count(css(".batch")) == 0
    expect workshop.texts(css(".batch h3")) == ["Soft", "Medium", "Firm"]
    for i, batch in batches {
      expect workshop.texts(css(".batch:nth-child({i + 1}) .code"))
        == batch.labels.map(it => it.code)
    }

    expect workshop.texts(css(".batch:last-child small")) == ["Round 1", "Round 2"]
    expect workshop.is_visible("Keep this screen away from ann.")
    workshop.click("Tick all of Soft")
    workshop.click("Tick all of Firm")
    workshop.click(batches[1].labels[0].code)
    expect workshop.is_visible("5 of 6 parts labeled") and workshop.is_disabled("Mark delivered")
    workshop.click(batches[1].labels[1].code)
    workshop.click("Mark delivered")
    workshop.click("Yes, delivered")
    expect becomes_true(15s, () => office.is_visible("On the bench"))
    expect office.texts(css(".timeline small"))
      == ["ann, Mar 1, 2027, 9:00 AM", "tom, Mar 1, 2027, 9:00 AM", "Not yet"]

    workshop.reload()
    expect workshop.count(css(".code")) == 0
    workshop.click("Show the key")
    expect workshop.count(css(".code")) == 6 and workshop.count(css("input[type=checkbox]")) == 0
  })
}

test "the key is covered as soon as the set is delivered" with test_tabs {
  play(() => {
    lab = open_lab()
    id = lab.order()
    label_all(lab.tom, id)
    tab = lab.tom.open_tab("/sets/{id}")
    tab.click("Mark delivered")
    tab.click("Yes, delivered")
    expect tab.is_visible("On the bench") and tab.count(css(".code")) == 0
    expect tab.is_visible("Delivered. ann can start testing.")
  })
}

test "a tick shows at once, and goes back if it can't be saved" with test_tabs {
  play(() => {
    lab = open_lab()
    id = lab.order()
    (tab, code) = (lab.tom.open_tab("/sets/{id}"), batches_for(lab.tom, id)[0].labels[0].code)
    tab.set_network(:offline)
    tab.click(code)
    expect tab.is_checked(code)
    wait(1m)
    expect not tab.is_checked(code)
  })
}

test "labels print in the testing order, and name no variant" with test_tabs {
  play(() => {
    lab = open_lab()
    id = lab.order()
    tab = lab.tom.open_tab("/sets/{id}")
    tab.click("Labels to print")
    rounds = lab.ann.send(Server.sets.overview(id)).rounds
    expect rounds.size == 2 and tab.texts(css(".labels .code")) == rounds[0] + rounds[1]
    expect tab.texts(css(".labels small"))[3] == "Round 2, part 1"
    expect not tab.screen().contains("Soft")
  })
}

// ## Replacements

test "a technician finds a replacement among his work, labels it and delivers it"
    with test_tabs, Seeds = SeedQueue {} {
  play_trial(trial => {
    [a, b, c, d, e, f] = trial.first else never
    (tab, g) = (trial.lab.tom.open_tab("/"), trial.replace(c))
    expect becomes_true(
      15s,
      () => tab.texts(css(".sets-ordered .badge")) == ["1 replacement waiting"],
    )
    expect tab.texts(css(".sets-delivered h3")) == ["Swing trial"]

    tab.click(css(".sets-ordered a"))
    expect tab.texts(css(".waiting-parts li .code, .waiting-parts li strong, .turn"))
      == [g, "Firm", "Round 2, part 1"]
    expect tab.is_visible("The rest of the key is covered.") and not tab.screen().contains("Soft")
    expect tab.is_disabled("Mark delivered") and not tab.is_visible("Cancel set")
    tab.click("Cover their variants")
    expect not tab.screen().contains("Firm")

    tab.click("Labels to print")
    expect tab.texts(css(".labels li > *")) == [g, "Round 2, part 1"]
    expect not tab.screen().contains("Firm")
    tab.click("Back to the set")
    tab.click("Reprint all the labels")
    expect tab.texts(css(".labels .code")) == [a, b, g, d, e, f]

    tab.click("Back to the set")
    tab.click(g)
    tab.click("Show the key")
    expect tab.texts(css(".batch:last-child .code")) == [b, g, f]
    expect tab.texts(css(".replaces")) == ["Replaces {c}"]
    tab.click("Mark delivered")
    tab.click("Yes, delivered")
    expect tab.is_visible("Delivered. ann can test the replacements.")
    expect tab.is_visible("The key is covered.") and not tab.screen().contains("Firm")
    tab.click("Sets")
    expect tab.is_visible("Nothing is waiting to be labeled.")
  })
}

test "waiting labels are in the testing order, and one that's asked for late stops the delivery"
    with test_tabs, Seeds = SeedQueue {} {
  play_trial(trial => {
    (for_b, for_a) = (trial.replace(trial.first[1]), trial.replace(trial.first[0]))
    tab = trial.lab.tom.open_tab("/sets/{trial.id}/labels/waiting")
    expect tab.texts(css(".labels .code")) == [for_a, for_b]
    tab.click("Back to the set")
    expect tab.texts(css(".waiting-parts .code, .waiting-parts strong"))
      == [for_a, "Soft", for_b, "Firm"]
    tab.click(for_b)
    expect tab.is_visible("1 of 2 replacements labeled") and tab.is_disabled("Mark delivered")
    tab.click(for_a)
    tab.click("Mark delivered")

    // Someone else may even have ticked it, but Tom hasn't got that part in his hands.
    (for_d, is_ticked) = (trial.replace(trial.first[3]), each(false, true))
    if is_ticked {
      invited("tia", :technician).0.send(Server.workshop.tick(for_d, true))
    }

    wait(each(0s, 15s))
    tab.click("Yes, delivered")
    expect tab.screen()
      .contains(if is_ticked { "Other replacements" } else { "1 part isn't ticked" })
    expect trial.record().all(it => it.delivery is none)

    wait(15s)
    if not is_ticked { tab.click(for_d) }
    tab.click("Mark delivered")
    tab.click("Yes, delivered")
    expect trial.record().count(it => it.delivery is not none) == 3
  })
}

test "a canceled set leaves the technicians' work, and its waiting variants are covered"
    with test_tabs, Seeds = SeedQueue {} {
  play_trial(trial => {
    _ = trial.replace(trial.first[0])
    [list, set, sheet] = ["/", "/sets/{trial.id}", "/sets/{trial.id}/labels/waiting"].map(
      address => trial.lab.tom.open_tab(address)
    ) else never
    trial.cancel()
    wait(15s)
    expect list.is_visible("Nothing is waiting to be labeled.")
    expect not set.screen().contains("Soft") and not set.is_visible("Mark delivered")
    expect sheet.count(css(".labels li")) == 0 and sheet.is_visible("No replacement is waiting.")
  })
}
