import test_tabs { BrowserTab, css }
import time
import server/scenarios
import server/scenarios { TestClient, wait }
import ./main { play }
import ./helpers/accounts { invited }
import ./helpers/lab {
  canceling, codes_in, delivered_set, label_all, open_lab, ordering, plan_for, read_and_lock,
  record_sevens,
}
import ./helpers/screens { column_on }

with scenarios

test "each person's first screen starts with their own work" with test_tabs {
  play(() => {
    lab = open_lab()
    (_, _) = (lab.order(), delivered_set(lab))
    lab.ann.send(canceling(lab.order(), :ordered))

    own = lab.ann.open_tab("/")
    expect own.texts(css("h1, .columns h2")) == ["Your sets", "On the bench1", "With the workshop1"]
    expect own.texts(css("thead th")) == ["Set", "Parts", "Ordered", "Outcome"]
    for person in [copy lab.tom, copy lab.manager] {
      tab = person.open_tab("/")
      expect tab.texts(css("h1, .columns h2"))
        == ["The lab's sets", "With the workshop1", "On the bench1"]
      expect column_on(tab, "Researcher") == ["ann"]
    }

    expect lab.tom.open_tab("/order").is_visible("Only researchers can order a set.")
  })
}

test "the workshop's queue has the soonest date first, and says what's overdue" with test_tabs {
  play(() => {
    lab = open_lab()
    for (title, day) in [
      ("Old", ""), ("April", "2027-04-02"), ("New", ""), ("Soon", "2027-03-02"),
    ] {
      plan = Plan { ..plan_for(4, title: title), needed_by: time.Date.parse(day) }
      _ = lab.ann.send(ordering(lab.springs[..2], plan))
      wait(1m)
    }

    wait(24h)
    tab = lab.tom.open_tab("/")
    expect tab.texts(css(".sets-ordered h3")) == ["Soon", "April", "Old", "New"]
    expect tab.texts(css(".needed-by")) == ["Needed by Mar 2, 2027", "Needed by Apr 2, 2027"]
    expect tab.count(css("p", text: "2 springs × 4 rounds")) == 4
    expect tab.is_visible("Nothing is waiting to be tested.")

    tab.close()
    wait(24h)
    expect lab.tom.open_tab("/").texts(css(".needed-by"))[0] == "Overdue, needed by Mar 2, 2027"
  })
}

test "a queue that's left open says when a set has become overdue" with test_tabs {
  play(() => {
    lab = open_lab()
    plan = Plan { ..plan_for(1), needed_by: time.Date.parse("2027-03-01") }
    _ = lab.ann.send(ordering(lab.springs, plan))
    wait(14h + 50m)
    tab = lab.tom.open_tab("/")
    expect tab.texts(css(".needed-by")) == ["Needed by Mar 1, 2027"]
    wait(15m)
    expect tab.texts(css(".needed-by")) == ["Overdue, needed by Mar 1, 2027"]
  })
}

fn expect_up_to_date(person: TestClient, left_open: BrowserTab) {
  wait(15s)
  fresh = person.open_tab(left_open.address())
  expect left_open.screen() == fresh.screen()
  fresh.close()
}

test "a screen that's left open shows what a fresh one would, all through a set's life"
    with test_tabs {
  // A set that doesn't get as far as the lock is canceled.
  furthest = each(Stage.ordered, Stage.delivered, Stage.locked)
  (who, is_list) = (each(0..3), each(false, true))
  play(() => {
    lab = open_lab()
    plan = Plan { ..plan_for(1), needed_by: time.Date.parse("2027-03-01") }
    id = lab.ann.send(ordering(lab.springs, plan))
    wait(14h + 55m)
    person = [copy lab.ann, copy lab.tom, copy lab.manager][who]
    tab = person.open_tab(if is_list { "/" } else { "/sets/{id}" })
    wait(10m)  // It's now past midnight.
    label_all(lab.tom, id)
    expect_up_to_date(person, tab)

    if furthest is not :ordered {
      lab.tom.send(Server.workshop.deliver(id))
      expect_up_to_date(person, tab)
    }

    if furthest is :locked {
      read_and_lock(lab.ann, id)
    } else {
      lab.ann.send(canceling(id, furthest))
    }

    expect_up_to_date(person, tab)
  })
}

test "a set's screen says what was ordered, and is closed to other researchers" with test_tabs {
  play(() => {
    (lab, (bo, _)) = (open_lab(), invited("bo"))
    id = lab.order(rounds: 1)
    tab = lab.ann.open_tab("/")
    tab.click("Swing trial")
    expect tab.is_visible("3 springs × 1 round · Peak flexion (deg)")
    expect tab.texts(css(".order-details strong")) == ["Soft", "Medium", "Firm"]
    expect tab.texts(css(".timeline .done strong")) == ["Ordered"]

    other = bo.open_tab("/")
    expect other.is_visible("There are no sets yet. This is how one goes.")
    other.visit("/sets/{id}")
    expect other.is_visible("There's no such set, or it isn't yours.")
  })
}

test "a stray part's code leads to its set, but not for another researcher" with test_tabs {
  play(() => {
    (lab, (bo, _)) = (open_lab(), invited("bo"))
    (id, _) = (delivered_set(lab), lab.order())
    codes = codes_in(lab, id)
    record_sevens(lab.ann, codes[..2])
    tab = lab.tom.open_tab("/")
    expect tab.texts(css(".sets-delivered .progress")) == ["2 of 6 readings"]
    tab.type("A part's code", "AAA-AAA")
    tab.click("Find its set")
    expect tab.is_visible("No set that you can see has that code.")
    tab.type("A part's code", codes[4].lower_ascii())
    tab.click("Find its set")
    expect tab.address() == "/sets/{id}"
    expect bo.send(Server.sets.with_code(codes[4])) fails e and e.kind is :not_found
  })
}
