// The first scenes start on first_release/, a data folder that the first release saved on the
// morning that every scene begins. That release kept no lists of who could see a key, and let in
// names that look the same.
//
// Ann is a researcher, Tom is a technician, and Tia is a disabled one. The springs are "Soft 1",
// the same with two spaces, "Firm", and one whose name is a zero-width space. Ann has three sets of
// the first two in 2 rounds, whose titles are "Locked", "Delivered" and "Canceled".
import calls { Edit }
import test_tabs { css }
import server/scenarios
import server/scenarios { TestClient, kill, start, wait }
import ./catalog
import ./main { play_on }
import ./people
import ./sets
import ./helpers/accounts { invitation_for, signed_in }
import ./helpers/lab {
  accounts_on, asking, canceling, deliver_set, described, emails_on, empty, only_left, ordering,
  parts_for, plan_for, recording, refusal, renaming, taken,
}
import ./helpers/screens { downloaded_rows, supplied_for }

with scenarios

const first_release = embed "first_release/"

// Every scene sends the same idempotency keys, so this waits for the folder's to expire.
fn play_upgraded(saved: [(Str, [u8])], scene: fn()) {
  play_on(saved, () => {
    wait(26h)
    scene()
  })
}

fn set_titled(person: TestClient, title: Str) -> Text {
  listed = person.send(Server.sets.list())
  copy (listed.first_where(it => it.plan.title == title) else panic("there's no such set")).id
}

test "the first release's list and sets open as they were saved" {
  play_upgraded(first_release, () => {
    ann = signed_in("ann")
    expect ann.send(Server.catalog.list()).map(it => it.description.name)
      == ["Soft 1", "Soft  1", "Firm", "\u{200b}"]
    expect ann.send(Server.sets.list()).map(it => it.stage) == [:canceled, :delivered, :locked]
    :revealed(groups) =
      ann.send(Server.sets.overview(set_titled(ann, "Locked"))).work else panic("it isn't revealed")
    expect groups.map(it => (it.description.name, it.parts.size)) == [("Soft 1", 2), ("Soft  1", 2)]
  })
}

test "the first release's sets count as supplied, even under names that look the same"
    with test_tabs {
  play_upgraded(first_release, () => {
    tom = signed_in("tom")
    expect tom.send(Server.sets.overview(set_titled(tom, "Canceled"))).history.map(it => it.stage)
      == [:ordered, :delivered, :canceled]
    expect supplied_for(tom) == "6, 6, 0, 0"
  })
}

test "an earlier set that's still open is listed from the first start, and a closed one never is" {
  play_upgraded(first_release, () => {
    ann = signed_in("ann")
    id = set_titled(ann, "Delivered")
    expect accounts_on(ann, id).map(it => (it.name, it.began)) == [("tom", none)]

    _ = invitation_for("ted", :technician)
    signed_in("admin").send(Server.people.set_disabled(accounts_on(ann, id)[0].id, true))
    kill()
    start([])
    expect emails_on(ann, id) == ["tom@example.com", "ted@example.com"]
    expect ann.send(Server.sets.overview(id)).key_access?.is_since_order == false
    for title in ["Locked", "Canceled"] {
      expect ann.send(Server.sets.overview(set_titled(ann, title))).key_access is none
    }
  })
}

test "an earlier set's screen says what wasn't recorded" with test_tabs {
  closed = "This wasn't recorded. The set was closed before the app kept these lists."
  open = "Earlier access wasn't recorded. This set was ordered before the app kept these lists."
  play_upgraded(first_release, () => {
    ann = signed_in("ann")
    for (title, notice, count) in [
      ("Locked", closed, 0),
      ("Canceled", closed, 0),
      ("Delivered", open, 1),
    ] {
      tab = ann.open_tab("/sets/{set_titled(ann, title)}")
      expect tab.texts(css(".key-access .alert")) == [notice]
      expect tab.count(css(".key-access .email")) == count
    }
  })
}

test "the parts that were ordered before the upgrade count toward the limit" {
  play_on(first_release, () => {
    (ann, tom) = (signed_in("ann"), signed_in("tom"))
    for i in 0..12 {
      adding = Server.catalog.add(:damper, described("Oil {i}"))
      tom.with_header("idempotency-key", "damper-{i}").send(adding)
    }

    dampers = ann.send(Server.catalog.list()).filter(it => it.kind is :damper)
    order = ordering(dampers, plan_for(20))
    for i in 0..4 {
      _ = ann.with_header("idempotency-key", "order-{i}").send(order)
    }

    expect ann.with_header("idempotency-key", "order-4").send(order) fails e
      and e.message == only_left("28 more parts")
  })
}

test "two earlier names that look the same can't be in one set, until one is renamed" {
  play_upgraded(first_release, () => {
    (ann, tom) = (signed_in("ann"), signed_in("tom"))
    springs = ann.send(Server.catalog.list())
    expect ann.send(ordering(springs, plan_for(1))) fails e
      and e.message.ends_with("look the same. The workshop has to rename one.")
    _ = ann.send(ordering(springs.filter(it => it != springs[0]), plan_for(1)))

    _ = tom.send(renaming(springs[1], "Soft 2"))
    _ = ann.send(ordering(ann.send(Server.catalog.list()), plan_for(1)))
    expect ann.send(Server.sets.overview(set_titled(ann, "Delivered"))).variants
        .map(it => it.description.name)
      == ["Soft 1", "Soft  1"]
  })
}

test "an earlier name can be kept through a new specification or a retirement, but not disguised" {
  play_upgraded(first_release, () => {
    tom = signed_in("tom")
    springs = tom.send(Server.catalog.list())
    for spring in springs[..2] {
      expect refusal(tom, renaming(spring, "SOFT 1"), at: "name") == taken
    }

    expect refusal(tom, renaming(springs[3], "\u{2060}"), at: "name") == empty

    for spring in springs {
      change =
        Edit.of(spring.description, described(spring.description.name, specification: "4 N/mm"))
      expect tom.send(Server.catalog.describe(spring.id, change)).specification == "4 N/mm"
      for is_retired in [true, false] {
        tom.send(Server.catalog.set_retired(spring.id, is_retired))
      }
    }

    expect refusal(tom, Server.catalog.add(:spring, described("Soft 1")), at: "name") == taken
    expect refusal(tom, renaming(tom.send(Server.catalog.list())[3], "Hard"), at: "name") == ""
  })
}

test "the list's screen edits an earlier name's specification, and refuses an unseen name"
    with test_tabs {
  play_upgraded(first_release, () => {
    tom = signed_in("tom")
    tab = tom.open_tab("/workshop-list")
    tab.click(css("tbody tr:nth-child(2) button", text: "Edit"))
    tab.type("Specification", "4 N/mm")
    tab.click("Save")
    expect tom.send(Server.catalog.list())[1].description
      == described("Soft  1", specification: "4 N/mm")

    tab.click("Edit Firm")
    tab.type("Name", "\u{200b}")
    tab.click("Save")
    expect tab.has_text(css("dialog"), empty)
  })
}

// ## The second release

// It had no replacements. Ann has two sets of Soft and Firm in 3 rounds, whose titles are "Locked"
// and "Delivered". Each one's turns are Soft, Firm, Firm, Soft, Soft and Firm.
const second_release = embed "second_release/"

test "the second release's locked set has the results that it had" with test_tabs {
  play_upgraded(second_release, () => {
    ann = signed_in("ann")
    tab = ann.open_tab("/sets/{set_titled(ann, "Locked")}")
    expect tab.texts(css(".comparison tbody td"))
      == ["Soft", "", "12.0", "2.0", "10", "14", "0", "Firm", "", "22.0", "2.0", "20", "24", "0"]
    expect downloaded_rows(tab).map(row => row.split(',').list()[3..].join(","))
      == ["Soft,10,,,", "Firm,20,,,", "Firm,22,,,", "Soft,12,,,", "Soft,14,,,", "Firm,24,,,"]
  })
}

test "the second release's delivered set gets a replacement, described as it was ordered"
    with test_tabs {
  play_upgraded(second_release, () => {
    (ann, tom) = (signed_in("ann"), signed_in("tom"))
    (id, firm) = (set_titled(ann, "Delivered"), tom.send(Server.catalog.list())[1])
    _ = tom.send(renaming(firm, "Hard"))
    tom.send(Server.catalog.set_retired(firm.id, true))
    ann.send(asking(parts_for(ann, id)[1].code))
    kill()
    start([])

    (tab, code) = (tom.open_tab("/sets/{id}"), parts_for(ann, id)[1].code)
    expect tab.texts(css(".waiting-parts .code, .waiting-parts strong")) == [code, "Firm"]
    tab.click(code)
    tab.click("Mark delivered")
    tab.click("Yes, delivered")
    expect ann.send(recording(code, none, 20))?.value == 20
  })
}

// ## The third release

// It didn't count what was supplied. Ann has a set of Soft and Firm in 3 rounds, one of Soft and
// Medium in 2, and one of Medium and Firm in 4, whose titles are "Locked", "Delivered" and
// "Ordered".
const third_release = embed "third_release/"

test "the third release's sets open as they were saved" {
  play_upgraded(third_release, () => {
    expect signed_in("ann").send(Server.sets.list()).map(it => (it.stage, it.part_count))
      == [(:ordered, 8), (:delivered, 4), (:locked, 6)]
  })
}

test "the third release's sets count as supplied, once they've been delivered" with test_tabs {
  play_upgraded(third_release, () => {
    (tom, manager) = (signed_in("tom"), signed_in("admin"))
    expect supplied_for(tom) == "5, 2, 3" and supplied_for(manager) == "5, 2, 3"
    id = set_titled(tom, "Ordered")
    deliver_set(tom, id)
    expect supplied_for(tom) == "5, 6, 7" and supplied_for(manager) == "5, 6, 7"
  })
}

// ## The fourth release

// It let in text that looks like nothing. Ann has two sets of three springs in 1 round. One is
// delivered, and its title and measurement are each only U+200B. The other is titled "Canceled",
// and that was its whole reason.
const fourth_release = embed "fourth_release/"

test "the fourth release's set with no visible title can be finished, or canceled" with test_tabs {
  play_upgraded(fourth_release, () => {
    ann = signed_in("ann")
    (id, tab) = (set_titled(ann, "\u{200b}"), ann.open_tab("/"))
    tab.click(css(".set-card a"))
    if each(true, false) {
      for typed in ["10", "20", "30"] {
        tab.type(css(".reading"), typed)
        tab.press("enter")
      }

      tab.click("Lock and reveal")
      tab.click("Lock them")
      expect downloaded_rows(tab).map(row => Text(row.split(',').list()[4])) == ["10", "20", "30"]
    } else {
      ann.send(canceling(id, :delivered))
      expect ann.send(Server.sets.overview(id)).summary.stage is :canceled
    }
  })
}

test "the fourth release's set that was canceled with no visible reason opens" with test_tabs {
  play_upgraded(fourth_release, () => {
    ann = signed_in("ann")
    id = set_titled(ann, "Canceled")
    expect ann.send(Server.sets.overview(id)).history.last()?.note == "\u{200b}"
    expect ann.open_tab("/sets/{id}").screen().contains("ann canceled this set:")
  })
}
