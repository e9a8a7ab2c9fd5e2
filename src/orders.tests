import test_tabs { css }
import server/scenarios
import server/scenarios { anonymous, becomes_true, kill, start, stored_rows, wait }
import ./main { play }
import ./sets
import ./helpers/accounts { invited }
import ./helpers/lab {
  batches_for, canceling, codes_in, delivered_set, described, locking, open_lab, ordering, plan_for,
  read_and_lock, record_sevens, recording, refusal, stock,
}
import ./helpers/screens { fill_in_order }

with scenarios

test "a set has a part for each variant in each round" {
  play(() => {
    lab = open_lab()
    overview = lab.ann.send(Server.sets.overview(lab.order(rounds: 4)))
    expect overview.summary.part_count == 12 and overview.summary.stage is :ordered
    expect overview.variants.map(it => it.description.name) == ["Soft", "Medium", "Firm"]
  })
}

test "a set is seen by its researcher, technicians and managers, and by nobody else" {
  play(() => {
    (lab, (bo, _)) = (open_lab(), invited("bo"))
    id = lab.order()
    for person in [copy lab.ann, copy lab.tom, copy lab.manager] {
      expect person.send(Server.sets.list()).map(it => it.id) == [id]
    }

    expect bo.send(Server.sets.list()).is_empty()
    expect bo.send(Server.sets.overview(id)) fails e and e.kind is :not_found
    expect anonymous().send(Server.sets.overview(id)) fails e and e.kind is :signed_out
  })
}

test "only a researcher can order" {
  play(() => {
    lab = open_lab()
    for person in [copy lab.tom, copy lab.manager] {
      expect person.send(ordering(lab.springs)) fails e
        and e.message == "Only researchers can order a set."
    }
  })
}

test "a set needs from 2 to 12 different variants of one kind" {
  play(() => {
    lab = open_lab()
    soft = lab.springs[0]
    dampers = stock(lab.tom, :damper, List.filled_by(13, i => "Oil {i}"))
    expect refusal(lab.ann, ordering([])) == "Choose from 2 to 12 variants to compare."
    expect refusal(lab.ann, ordering([soft])) == "Choose from 2 to 12 variants to compare."
    expect refusal(lab.ann, ordering(dampers)) == "Choose from 2 to 12 variants to compare."
    expect refusal(lab.ann, ordering([soft, soft])) == "Choose each variant only once."
    expect refusal(lab.ann, ordering([soft, dampers[0]]))
      .starts_with("A set has to be all springs or all dampers")
    expect refusal(lab.ann, ordering([soft, ListedVariant { ..soft, id: "x" }]))
      .contains("isn't on the workshop's")
    expect lab.ann.send(Server.sets.list()).is_empty()
    expect refusal(lab.ann, ordering(dampers[..12], plan_for(20))) == ""
  })
}

test "a variant that has since been retired or rewritten isn't ordered, and older sets keep it" {
  play(() => {
    lab = open_lab()
    (id, soft) = (lab.order(), lab.springs[0])
    renaming = calls.Edit.of(soft.description, described("Stiff"))
    _ = lab.tom.send(Server.catalog.describe(soft.id, renaming))
    expect refusal(lab.ann, ordering(lab.springs)).contains("changed since you saw it")
    lab.tom.send(Server.catalog.set_retired(lab.springs[2].id, true))
    expect refusal(lab.ann, ordering(lab.springs[1..]))
      == "The workshop has retired Firm. Choose another."
    expect lab.ann.send(Server.sets.overview(id)).variants[0].description.name == "Soft"
  })
}

test "a date is refused once it has passed everywhere" {
  play(() => {
    // It's 09:00 UTC on March 1, so it's still February 28 in the middle of the Pacific.
    lab = open_lab()
    (day, message) = each(("2027-02-27", "That date has passed."), ("2027-02-28", ""))
    plan = Plan { ..plan_for(2), needed_by: time.Date.parse(day) }
    expect refusal(lab.ann, ordering(lab.springs, plan)) == message
  })
}

test "a title or a measurement that looks like nothing is refused as empty, and uses no codes" {
  play(() => {
    lab = open_lab()
    expect refusal(lab.ann, ordering(lab.springs, plan_for(1, title: "\u{200b}")))
      == "Enter a title of up to 100 characters."
    unmeasured = Plan { ..plan_for(1), measurement: "\u{200b} \u{feff}" }
    expect refusal(lab.ann, ordering(lab.springs, unmeasured))
      == "Say what you'll measure, in up to 60 characters."

    expect stored_rows("codes").is_empty()

    expect refusal(lab.ann, ordering(lab.springs, plan_for(1, title: "Swing\u{200b}"))) == ""
    expect lab.ann.send(Server.sets.list()).map(it => it.plan.title) == ["Swing\u{200b}"]
    expect stored_rows("codes").size == 3
  })
}

test "an order is placed once, even if it's sent again after the server is killed" {
  play(() => {
    lab = open_lab()
    same_call = lab.ann.with_header("idempotency-key", "first-order")
    order = ordering(lab.springs)
    id = same_call.send(order)
    kill()
    start([])
    expect same_call.send(order) == id and lab.ann.send(Server.sets.list()).size == 1
  })
}

// ## Canceling

test "the page offers Cancel to just the people whom the server lets" {
  play(() => {
    lab = open_lab()
    for (stage, person, is_allowed) in [
      (Stage.ordered, copy lab.ann, true),
      (Stage.ordered, copy lab.tom, true),
      (Stage.ordered, copy lab.manager, true),
      (Stage.delivered, copy lab.ann, true),
      (Stage.delivered, copy lab.tom, false),
      (Stage.delivered, copy lab.manager, true),
    ] {
      id = if stage is :ordered { lab.order() } else { delivered_set(lab) }
      expect person.send(Server.sets.overview(id)).may_cancel == is_allowed
      expect (person.post_call(canceling(id, stage)).status() == 200) == is_allowed
    }

    expect invited("bo").0.send(canceling(lab.order(), :ordered)) fails e and e.kind is :not_found
  })
}

test "a canceled set is never revealed or locked, even with every reading in" {
  play(() => {
    lab = open_lab()
    id = delivered_set(lab)
    record_sevens(lab.ann, codes_in(lab, id))
    expect lab.ann.send(canceling(id, :ordered)) fails e and e.message.contains("been delivered")
    lab.ann.send(canceling(id, :delivered))
    expect lab.ann.send(Server.sets.overview(id)).work is :testing(_)
    expect lab.ann.send(locking(lab.ann, id)) fails e and e.message == "This set has been canceled."
    expect lab.ann.send(recording(codes_in(lab, id)[0], 7, 8)) fails e and e.kind is :forbidden
    expect batches_for(lab.tom, id).size == 3  // so that the parts can go back in their bins
  })
}

test "a locked set can't be canceled" {
  play(() => {
    lab = open_lab()
    id = delivered_set(lab)
    read_and_lock(lab.ann, id)
    for person in [copy lab.ann, copy lab.manager] {
      expect person.send(canceling(id, :locked)) fails e and e.message.contains("is locked")
    }
  })
}

// ## Through the page

test "a researcher orders a set, and only the kind that's in sight" with test_tabs {
  play(() => {
    lab = open_lab()
    _ = stock(lab.tom, :damper, ["Light", "Middling", "Heavy"])
    tab = lab.ann.open_tab("/")
    tab.click("Order a set")
    tab.click("Soft")
    tab.click("Dampers")
    fill_in_order(tab, ["Heavy"])
    tab.click("Place the order")
    expect tab.is_visible("Choose from 2 to 12 variants to compare.")

    tab.click("Light")
    expect tab.is_visible("2 dampers × 5 rounds = 10 coded parts")
    tab.click("Place the order")
    expect tab.is_visible("2 dampers × 5 rounds · Peak moment (N·m)")
    expect tab.texts(css(".order-details strong")) == ["Light", "Heavy"]
  })
}

test "a mistake in an order is explained, and what was typed stays" with test_tabs {
  play(() => {
    tab = open_lab().ann.open_tab("/order")
    fill_in_order(tab, ["Soft", "Firm"])
    tab.type("Rounds", "21")
    tab.click("Place the order")
    expect tab.is_visible("Choose from 1 to 20 rounds.")
    tab.type("Rounds", "20")
    tab.type("Needed by (optional)", "2027-01-31")
    tab.click("Place the order")
    expect tab.is_visible("That date has passed.") and tab.value("Title") == "Stair descent"
  })
}

test "an order's field that looks like nothing is marked as a blank one is" with test_tabs {
  (label, message) = each(
    ("Title", "Enter a title of up to 100 characters."),
    ("What you'll measure", "Say what you'll measure, in up to 60 characters."),
  )

  play(() => {
    tab = open_lab().ann.open_tab("/order")
    fill_in_order(tab, ["Soft", "Firm"])
    tab.type(label, each(" ", "\u{200b}"))
    tab.click("Place the order")
    expect tab.texts(css(".field-error")) == [message] and tab.is_focused(label)
  })
}

test "a variant that's retired while it's ticked isn't dropped from the order" with test_tabs {
  play(() => {
    lab = open_lab()
    tab = lab.ann.open_tab("/order")
    fill_in_order(tab, ["Soft", "Medium", "Firm"])
    lab.tom.send(Server.catalog.set_retired(lab.springs[1].id, true))
    expect becomes_true(15s, () => tab.is_visible("Retired"))
    for _ in 0..2 { tab.click("Place the order") }
    expect tab.is_visible("The workshop has retired Medium. Choose another.")
    tab.click("Medium")
    expect tab.texts(css(".choice strong")) == ["Soft", "Firm"]
    tab.click("Place the order")
    expect tab.texts(css(".order-details strong")) == ["Soft", "Firm"]
  })
}

test "an order is placed once, whatever the network does" with test_tabs {
  play(() => {
    lab = open_lab()
    tab = lab.ann.open_tab("/order")
    fill_in_order(tab, ["Soft", "Firm"])
    tab.set_network(each(:lost_request(1), :lost_reply(1), :repeat(5s)))
    tab.click("Place the order")
    wait(45s)
    [only] = lab.ann.send(Server.sets.list()) else panic("there isn't exactly one set")
    expect tab.address() == "/sets/{only.id}"
  })
}

test "ordering again starts from the earlier order" with test_tabs {
  play(() => {
    lab = open_lab()
    tab = lab.ann.open_tab("/sets/{lab.order(rounds: 4)}")
    tab.click("Order again")
    expect tab.is_visible("3 springs × 4 rounds = 12 coded parts")
    tab.click("Place the order")
    expect lab.ann.send(Server.sets.list()).map(it => it.plan) == [plan_for(4), plan_for(4)]
  })
}

test "ordering again keeps the note and a variant that's been retired, but not the date"
    with test_tabs {
  play(() => {
    (lab, day) = (open_lab(), time.Date.parse("2027-04-02"))
    plan = Plan { ..plan_for(1, title: "Stairs"), needed_by: day, instructions: "No rush." }
    id = lab.ann.send(ordering([lab.springs[0], lab.springs[2]], plan))
    expect lab.tom.open_tab("/sets/{id}").is_visible("Note for the workshop: No rush.")

    lab.tom.send(Server.catalog.set_retired(lab.springs[2].id, true))
    tab = lab.ann.open_tab("/sets/{id}")
    tab.click("Order again")
    expect tab.value("Title") == "Stairs" and tab.value("Needed by (optional)") == ""
    expect tab.value("Note for the workshop (optional)") == "No rush."
    expect ["Soft", "Medium", "Firm"].map(name => tab.is_checked(name)) == [true, false, true]
    expect tab.texts(css(".choice strong, .choice .badge")) == ["Soft", "Medium", "Firm", "Retired"]
  })
}

test "a researcher cancels a set, keeps its readings, and finds it among the finished"
    with test_tabs {
  play(() => {
    lab = open_lab()
    id = delivered_set(lab, rounds: 1)
    record_sevens(lab.ann, codes_in(lab, id)[..1])
    tab = lab.ann.open_tab("/sets/{id}")
    tab.click("Cancel set")
    for blank in [" ", "\u{200b}"] {
      tab.type("Reason", blank)
      tab.click("Cancel it")
      expect lab.ann.send(Server.sets.overview(id)).summary.stage is :delivered
      expect tab.texts(css("dialog .field-error")) == ["Say why it's being canceled."]
    }

    tab.type("Reason", "A spring snapped.")
    tab.click("Cancel it")
    expect tab.is_visible("ann canceled this set: A spring snapped.")
    expect tab.texts(css(".part .value")) == ["7 deg", "No reading", "No reading"]
    expect not tab.is_visible("Save reading") and not tab.is_visible("Cancel set")

    tab.click("Sets")
    expect tab.texts(css("tbody td"))
      == ["Swing trial", "3 springs × 1 round", "Mar 1, 2027", "Canceled"]
  })
}

test "a technician who is still labeling sees that the set has been canceled" with test_tabs {
  play(() => {
    lab = open_lab()
    id = lab.order()
    tab = lab.tom.open_tab("/sets/{id}")
    tab.set_network(:late_request(2s))
    tab.click("Tick all of Soft")
    lab.ann.send(canceling(id, :ordered))
    expect becomes_true(15s, () => tab.is_visible("This set has been canceled."))
    expect becomes_true(15s, () => not tab.is_visible("Mark delivered"))
  })
}
