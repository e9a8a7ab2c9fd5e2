import tasks
import test_tabs { css }
import server/scenarios
import server/scenarios { TestClient, becomes_true, kill, start, wait }
import ./catalog
import ./main { play }
import ./people
import ./roles { Role }
import ./workshop
import ./helpers/accounts { invited }
import ./helpers/lab {
  Lab, canceling, codes_in, delivering, label_all, open_lab, ordering, plan_for, read_and_lock,
  refusal, renaming, stock,
}
import ./helpers/screens { column_on, supplied_for, supplied_on }
import ./helpers/seeds { SeedQueue, Seeds }
import ./helpers/trial { Trial, play_trial }

with scenarios, test_tabs, Seeds = SeedQueue {}

fn expect_supplied(lab: Lab, numbers: Str) {
  expect supplied_for(lab.tom) == numbers and supplied_for(lab.manager) == numbers
}

// The springs' numbers as this person is sent them.
fn counts_for(lab: Lab, person: TestClient) -> List<Int> {
  sent = person.send(Server.supply.counts()) else panic("they're sent none")
  lab.springs.map(it => sent.get(it.id) else 0)
}

// Has a researcher order the named springs and Tom tick every part, and returns the set's id.
fn ticked_set(lab: Lab, researcher: TestClient, names: [Text], rounds: Int) -> Text {
  chosen = lab.springs.filter(it => names.has(it.description.name))
  id = researcher.send(ordering(chosen, plan_for(rounds)))
  label_all(lab.tom, id)
  id
}

test "a set counts from its delivery, even on a list that's already open" {
  play(() => {
    lab = open_lab()
    tab = lab.manager.open_tab("/workshop-list")
    expect_supplied(lab, "0, 0, 0")
    id = ticked_set(lab, lab.ann, ["Soft", "Firm"], 3)
    expect_supplied(lab, "0, 0, 0")
    lab.tom.send(Server.workshop.deliver(id))
    expect becomes_true(10s, () => supplied_on(tab) == ["3", "0", "3"])
    expect_supplied(lab, "3, 0, 3")

    expect lab.ann.open_tab("/workshop-list").texts(css("thead th"))
      == ["Variant", "Kind", "Specification", "Status"]
    expect not lab.ann.open_tab("/workshop-list").screen().contains("Supplied")
    expect lab.ann.send(Server.supply.counts()) is none
  })
}

test "every researcher's sets count once, and the column sorts by number" {
  play_trial(trial => {
    (lab, (bo, _)) = (trial.lab, invited("bo"))
    workshop = lab.tom.open_tab("/sets/{ticked_set(lab, bo, ["Soft", "Medium"], 9)}")
    workshop.click("Mark delivered")
    workshop.set_network(:lost_reply(1))
    workshop.click("Yes, delivered")
    wait(1m)
    expect_supplied(lab, "12, 9, 3")

    tab = lab.manager.open_tab("/workshop-list")
    tab.click(css("th button", text: "Supplied"))
    expect column_on(tab, "Variant") == ["Firm", "Medium", "Soft"]

    read_and_lock(lab.ann, trial.id)
    expect_supplied(lab, "12, 9, 3")
  })
}

test "a canceled set only counts if it had been delivered" {
  play(() => {
    lab = open_lab()
    first = ticked_set(lab, lab.ann, ["Soft", "Firm"], 3)
    lab.ann.send(canceling(first, :ordered))
    expect_supplied(lab, "0, 0, 0")

    second = ticked_set(lab, lab.ann, ["Medium", "Firm"], 2)
    lab.tom.send(Server.workshop.deliver(second))
    lab.ann.send(canceling(second, :delivered))
    expect_supplied(lab, "0, 2, 2")
  })
}

test "a set counts once if two deliveries race a cancellation, or not at all if both lose" {
  play(() => {
    (lab, (tia, _)) = (open_lab(), invited("tia", :technician))
    id = ticked_set(lab, lab.ann, ["Soft", "Firm"], 3)
    delivery = Server.workshop.deliver(id)
    cancellation = canceling(id, :ordered)
    attempts = [(copy lab.tom, delivery), (tia, delivery), (copy lab.ann, cancellation)]
    simulate(only: [], () => {
      went = tasks.map_index(3, i => refusal(attempts[i].0, attempts[i].1) == "")
      expect went.count(it => it) == 1
      expect counts_for(lab, lab.manager) == if went[2] { [0, 0, 0] } else { [3, 0, 3] }
    })
  })
}

test "the column leaves the screen of someone who becomes a researcher" {
  play_trial(trial => {
    (tia, tia_id) = invited("tia", :technician)
    tab = tia.open_tab("/workshop-list")
    expect supplied_on(tab) == ["3", "0", "3"]
    trial.lab.manager.send(Server.people.set_role(tia_id, :researcher))
    expect becomes_true(1m, () => tab.texts(css("thead th")).size == 4)
  })
}

test "a search for a number finds variants by their descriptions, and not by what was supplied" {
  play_trial(trial => {
    _ = stock(trial.lab.tom, :damper, ["Oil 3"])
    tab = trial.lab.tom.open_tab("/workshop-list")
    tab.type(css("input[type=search]"), "3")
    wait(1s)
    expect column_on(tab, "Variant") == ["Oil 3"]
  })
}

// ## Replacements

// Has a Soft turn replaced once, and a Firm one twice.
fn replace_three(trial: Trial) {
  _ = trial.resupply(trial.first[3])
  _ = trial.resupply(trial.resupply(trial.first[2]))
}

test "a locked set's replacements count, and the numbers outlast edits and a restart" {
  play_trial(trial => {
    (lab, firm) = (trial.lab, trial.lab.springs[2])
    replace_three(trial)
    read_and_lock(lab.ann, trial.id)
    expect_supplied(lab, "4, 0, 5")

    _ = lab.tom.send(renaming(firm, "Hard"))
    lab.tom.send(Server.catalog.set_retired(firm.id, true))
    _ = stock(lab.tom, :spring, ["Firm"])
    _ = stock(lab.tom, :damper, ["Soft"])
    expect column_on(lab.tom.open_tab("/workshop-list"), "Variant")
      == ["Soft", "Medium", "Hard", "Firm", "Soft"]
    expect_supplied(lab, "4, 0, 5, 0, 0")
    lab.tom.send(Server.catalog.set_retired(firm.id, false))
    expect_supplied(lab, "4, 0, 5, 0, 0")
    kill()
    start([])
    expect_supplied(lab, "4, 0, 5, 0, 0")
  })
}

test "a replacement that was never delivered doesn't count, even if it was ticked" {
  play_trial(trial => {
    trial.lab.tom.send(Server.workshop.tick(trial.replace(trial.first[0]), true))
    expect_supplied(trial.lab, "3, 0, 3")
    trial.cancel()
    expect_supplied(trial.lab, "3, 0, 3")
  })
}

test "a replacement only counts for those who may see its set's key, as the list says" {
  (is_locked, role) = (each(false, true), each(Role.technician, Role.manager))
  play_trial(trial => {
    lab = trial.lab
    lab.manager.send(Server.people.set_role(lab.ann_id, role))
    tabs = [copy lab.tom, copy lab.manager, copy lab.ann].map(it => it.open_tab("/workshop-list"))
    expect tabs.all(
      tab => tab.screen().contains("a replacement only counts once its set is locked")
    )
    replace_three(trial)
    wait(10s)
    expect tabs.map(tab => supplied_on(tab).join(", ")) == ["4, 0, 5", "3, 0, 3", "3, 0, 3"]

    if is_locked { read_and_lock(lab.ann, trial.id) } else { trial.cancel() }
    wait(10s)
    others = if is_locked { "4, 0, 5" } else { "3, 0, 3" }
    expect tabs.map(tab => supplied_on(tab).join(", ")) == ["4, 0, 5", others, others]
  })
}

// ## Against a plain model

// A set has every spring but this one. 3 leaves none out.
type LeftOut = Int where 0 <= it <= 3
type FewRounds = Int where 1 <= it <= 4
type Turn = Int where 0 <= it < 12
type Ending = stays_open | locks | cancels

// One set's life. Each of `replaced` is a turn that's replaced after the one before was delivered.
data Story {
  left_out: LeftOut,
  rounds: FewRounds,
  is_delivered: Bool,
  replaced: List<Turn>,
  waiting: Turn?,
  ending: Ending,
} where replaced.size <= 3

type Stories = List<Story> where it.size <= 4

// Has Ann ask for a part, and Tom tick it. Returns its code.
fn ticked_replacement(trial: Trial, turn: Turn) -> Text {
  codes = codes_in(trial.lab, trial.id)
  code = trial.replace(codes[turn % codes.size])
  trial.lab.tom.send(Server.workshop.tick(code, true))
  code
}

// The model is the workshop's own tally: a name for each part, read off its label as it goes out.
type Tally { lab: Lab, workshop: List<Text> = [], manager: List<Text> = [] }

fn Tally.expect_same(self) {
  for (person, names) in [(@lab.tom, @workshop), (@lab.manager, @manager)] {
    expect counts_for(@lab, person)
      == @lab.springs.map(spring => names.count(name => name == spring.description.name))
  }
}

fn Tally.follow(edit self, story: Story) {
  lab = copy @lab
  var names = lab.springs.map(it => Text(it.description.name))
  if story.left_out < 3 { _ = names.remove(story.left_out) }
  id = ticked_set(lab, lab.ann, names, story.rounds)
  trial = Trial { lab, id, first: codes_in(lab, id) }
  @expect_same()
  if not story.is_delivered {
    if story.ending is :cancels { lab.tom.send(canceling(id, :ordered)) }

    return
  }

  lab.tom.send(Server.workshop.deliver(id))
  parts = trial.first.map(code => trial.variant_of(code) else never)
  @workshop.extend(parts)
  @manager.extend(parts)

  var spares = List<Text>()
  for turn in story.replaced {
    code = ticked_replacement(trial, turn)
    @expect_same()
    lab.tom.send(delivering(id, [code]))
    name = trial.variant_of(code) else never
    @workshop.push(name)
    spares.push(name)
  }

  if story.ending is :locks {
    @expect_same()
    read_and_lock(lab.ann, trial.id)
    @manager.extend(spares)
    return
  }

  if story.waiting is some(turn) and story.replaced.size < 3 { _ = ticked_replacement(trial, turn) }
  if story.ending is :cancels { trial.cancel() }
}

test "the numbers agree with a tally of the parts as they go out" (stories: Stories) {
  set_time_limit(5m)
  play(() => {
    var tally = Tally { lab: open_lab() }
    for story in stories {
      tally.follow(story)
      tally.expect_same()
    }

    kill()
    start([])
    tally.expect_same()
  })
}
