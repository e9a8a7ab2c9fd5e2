import calls { Seen }
import test_tabs { BrowserTab, css }
import server/scenarios
import server/scenarios { TestClient, becomes_true, kill, start, wait }
import ../share/set_details { Stage }
import ./bench { codes_in, locking, record_sevens }
import ./catalog { renaming, stock }
import ./main { play }
import ./orders { Lab, open_lab, plan_for }
import ./people { invited }
import ./replacements { play_trial, Trial }
import ./roles { Role }
import ./seeds { SeedQueue, Seeds }
import ./workshop { label_all }

with scenarios, test_tabs, Seeds = SeedQueue {}

// The column as it's shown, from top to bottom.
pub fn supplied_on(tab: BrowserTab) -> List<Text> { column_on(tab, "Supplied") }

fn column_on(tab: BrowserTab, title: Str) -> List<Text> {
  at = tab.texts(css("thead th")).find(title) else panic("there's no such column")
  tab.texts(css("tbody td:nth-child({at + 1})"))
}

// What this person's list shows, as in "3, 0, 3".
pub fn supplied_for(person: TestClient) -> Text {
  tab = person.open_tab("/workshop-list")
  shown = supplied_on(tab).join(", ")
  tab.close()
  shown
}

fn expect_supplied(lab: Lab, numbers: Str) {
  expect supplied_for(lab.tom) == numbers and supplied_for(lab.manager) == numbers
}

// Has a researcher order the named springs and Tom tick every part, and returns the set's id.
fn ticked_set(lab: Lab, researcher: TestClient, names: [Text], rounds: Int) -> Text {
  chosen = lab.springs.filter(it => names.has(it.description.name))
  id = researcher.send(Server.orders.place(Seen.of(chosen), plan_for(rounds)))
  label_all(lab.tom, id)
  id
}

test "a set counts from its delivery, even on a list that's already open" {
  play(() => {
    lab = open_lab()
    tab = lab.manager.open_tab("/workshop-list")
    expect_supplied(lab, "0, 0, 0")
    id = ticked_set(lab, lab.ann, ["Soft", "Firm"], 3)
    expect_supplied(lab, "0, 0, 0")
    lab.tom.send(Server.workshop.deliver(id))
    expect becomes_true(10s, () => supplied_on(tab) == ["3", "0", "3"])
    expect_supplied(lab, "3, 0, 3")

    expect lab.ann.open_tab("/workshop-list").texts(css("thead th"))
      == ["Variant", "Kind", "Specification", "Status"]
    expect not lab.ann.open_tab("/workshop-list").screen().contains("Supplied")
    expect lab.ann.send(Server.supply.counts()) is none
  })
}

test "every researcher's sets count once, and the column sorts by number" {
  play_trial(trial => {
    (lab, (bo, _)) = (trial.lab, invited("bo"))
    workshop = lab.tom.open_tab("/sets/{ticked_set(lab, bo, ["Soft", "Medium"], 9)}")
    workshop.click("Mark delivered")
    workshop.set_network(:lost_reply(1))
    workshop.click("Yes, delivered")
    wait(1m)
    expect_supplied(lab, "12, 9, 3")

    tab = lab.manager.open_tab("/workshop-list")
    tab.click(css("th button", text: "Supplied"))
    expect column_on(tab, "Variant") == ["Firm", "Medium", "Soft"]

    record_sevens(lab, trial.first)
    lab.ann.send(locking(lab, trial.id))
    expect_supplied(lab, "12, 9, 3")
  })
}

test "a canceled set only counts if it had been delivered" {
  play(() => {
    lab = open_lab()
    first = ticked_set(lab, lab.ann, ["Soft", "Firm"], 3)
    lab.ann.send(Server.orders.cancel(first, Seen.of(Stage.ordered), "No time."))
    expect_supplied(lab, "0, 0, 0")

    second = ticked_set(lab, lab.ann, ["Medium", "Firm"], 2)
    lab.tom.send(Server.workshop.deliver(second))
    lab.ann.send(Server.orders.cancel(second, Seen.of(Stage.delivered), "No time."))
    expect_supplied(lab, "0, 2, 2")
  })
}

test "the column leaves the screen of someone who becomes a researcher" {
  play_trial(trial => {
    (tia, tia_id) = invited("tia", :technician)
    tab = tia.open_tab("/workshop-list")
    expect supplied_on(tab) == ["3", "0", "3"]
    trial.lab.manager.send(Server.people.set_role(tia_id, :researcher))
    expect becomes_true(1m, () => tab.texts(css("thead th")).size == 4)
  })
}

test "a search for a number finds variants by their descriptions, and not by what was supplied" {
  play_trial(trial => {
    _ = stock(trial.lab.tom, :damper, ["Oil 3"])
    tab = trial.lab.tom.open_tab("/workshop-list")
    tab.type(css("input[type=search]"), "3")
    wait(1s)
    expect column_on(tab, "Variant") == ["Oil 3"]
  })
}

// ## Replacements

// Has a Soft turn replaced once, and a Firm one twice.
fn replace_three(trial: Trial) {
  _ = trial.resupply(trial.first[3])
  _ = trial.resupply(trial.resupply(trial.first[2]))
}

fn read_and_lock(trial: Trial) {
  record_sevens(trial.lab, codes_in(trial.lab, trial.id))
  trial.lab.ann.send(locking(trial.lab, trial.id))
}

test "a locked set's replacements count, and the numbers outlast edits and a restart" {
  play_trial(trial => {
    (lab, firm) = (trial.lab, trial.lab.springs[2])
    replace_three(trial)
    read_and_lock(trial)
    expect_supplied(lab, "4, 0, 5")

    _ = lab.tom.send(renaming(firm, "Hard"))
    lab.tom.send(Server.catalog.set_retired(firm.id, true))
    _ = stock(lab.tom, :spring, ["Firm"])
    _ = stock(lab.tom, :damper, ["Soft"])
    expect column_on(lab.tom.open_tab("/workshop-list"), "Variant")
      == ["Soft", "Medium", "Hard", "Firm", "Soft"]
    expect_supplied(lab, "4, 0, 5, 0, 0")
    lab.tom.send(Server.catalog.set_retired(firm.id, false))
    expect_supplied(lab, "4, 0, 5, 0, 0")
    kill()
    start([])
    expect_supplied(lab, "4, 0, 5, 0, 0")
  })
}

test "a replacement that was never delivered doesn't count, even if it was ticked" {
  play_trial(trial => {
    trial.lab.tom.send(Server.workshop.tick(trial.replace(trial.first[0]), true))
    expect_supplied(trial.lab, "3, 0, 3")
    trial.cancel()
    expect_supplied(trial.lab, "3, 0, 3")
  })
}

test "a replacement only counts for those who may see its set's key, as the list says" {
  (is_locked, role) = (each(false, true), each(Role.technician, Role.manager))
  play_trial(trial => {
    lab = trial.lab
    lab.manager.send(Server.people.set_role(lab.ann_id, role))
    tabs = [copy lab.tom, copy lab.manager, copy lab.ann].map(it => it.open_tab("/workshop-list"))
    expect tabs.all(
      tab => tab.screen().contains("a replacement only counts once its set is locked")
    )
    replace_three(trial)
    wait(10s)
    expect tabs.map(tab => supplied_on(tab).join(", ")) == ["4, 0, 5", "3, 0, 3", "3, 0, 3"]

    if is_locked { read_and_lock(trial) } else { trial.cancel() }
    wait(10s)
    others = if is_locked { "4, 0, 5" } else { "3, 0, 3" }
    expect tabs.map(tab => supplied_on(tab).join(", ")) == ["4, 0, 5", others, others]
  })
}
