import tasks
import test_tabs { BrowserTab, css }
import server/scenarios
import server/scenarios { TestClient, kill, start, wait }
import ../share/set_details { Measured, Stage }
import ./people
import ./sets
import ./workshop
import ./helpers/accounts { invited }
import ./helpers/lab {
  asking, batches_for, canceling, codes_in, deliver_replacements, delivering, locking, parts_for,
  read_and_lock, record_sevens, recording, refusal,
}
import ./helpers/seeds { SeedQueue, Seeds }
import ./helpers/trial { Trial, code_seed, delivered_trial, play_trial }

with scenarios, Seeds = SeedQueue {}

test "a new code takes a part's turn and variant, and neither code takes a reading" {
  play_trial(trial => {
    lab = trial.lab
    [a, b, c, d, e, f] = trial.first else never
    trial.enter(a, 10)
    trial.enter(b, 20)
    trial.enter(c, 99, note: "clicked")
    g = trial.replace(c)
    expect not trial.first.has(g) and trial.variant_of(g) == "Firm"
    expect parts_for(lab.ann, trial.id).map(it => (it.code, it.is_waiting))
      == [a, b, g, d, e, f].map(code => (code, code == g))

    for call in [recording(c, 99, 21), recording(c, 99, none)] {
      expect refusal(lab.ann, call) == "{c} has been replaced, so it takes no reading."
    }

    expect refusal(lab.ann, recording(g, none, 21)) == "{g} hasn't been delivered yet."
    for person in [copy lab.ann, copy lab.tom, copy lab.manager] {
      overview = trial.seen_by(person)
      expect overview.summary.reading_count == 2 and overview.summary.part_count == 6
      expect overview.rounds == [[a, b], [g, d], [e, f]]
      expect overview.replacements.map(it => (it.round, it.part, it.old_code, it.code, it.reason))
        == [(2, 1, c, g, "It cracked.")]
    }

    expect trial.seen_by(lab.manager).work is :nothing
    for person in [copy lab.tom, copy lab.manager] {
      reply = person.post_call(Server.sets.overview(trial.id))
      expect not reply.contains("clicked") and not reply.contains("99.0")
    }

    record_sevens(lab.ann, [d, e, f])
    expect refusal(lab.ann, locking(lab.ann, trial.id)) == "1 code still needs a reading."
  })
}

test "a replacement gets an unused code, even if it draws the ones that its set has" {
  play_trial(trial => {
    fresh = trial.first.map(code => {
      Seeds.add(code_seed)
      trial.replace(code)
    })

    expect Set.of(trial.first + fresh).size == 12
  })
}

test "a reason has to look like something, and be at most 500 characters" {
  play_trial(trial => {
    ann = trial.lab.ann
    for reason in ["", "   ", "\u{200b}", " \u{ad}\u{2060}\n\u{feff}\u{a0}"] {
      expect refusal(ann, Server.replacements.ask(trial.first[0], reason))
        == "Say what happened to the part."
    }

    too_long = `{"code":"` + trial.first[0] + `","reason":"` + "é".repeat(501) + `"}`
    expect ann.post("/_calls/replacements/ask", too_long).contains("Keep the reason to 500")
    expect trial.record().is_empty() and scenarios.stored_rows("codes").size == 6
    expect refusal(ann, Server.replacements.ask(trial.first[0], "é".repeat(500))) == ""
  })
}

test "only its own researcher has a part replaced, whatever her role becomes" {
  play_trial(trial => {
    (lab, (bo, _), a) = (trial.lab, invited("bo"), trial.first[0])
    for person in [copy lab.tom, copy lab.manager] {
      expect refusal(person, asking(a))
        == "Only the researcher who ordered this set can have a part replaced."
    }

    expect bo.send(asking(a)) fails e and e.kind is :not_found
    expect refusal(bo, asking(a)) == refusal(bo, asking("AAA-AAA"))

    lab.manager.send(Server.people.set_role(lab.ann_id, :technician))
    _ = trial.replace(a)
    expect trial.seen_by(lab.ann).work is :testing(_)
  })
}

test "no part is replaced before the delivery, or after the lock or a cancellation" {
  play_trial(trial => {
    (lab, other) = (trial.lab, delivered_trial(trial.lab))
    expect refusal(lab.ann, asking(codes_in(lab, lab.order())[0]))
      == "The workshop hasn't delivered this set yet."
    read_and_lock(lab.ann, trial.id)
    expect refusal(lab.ann, asking(trial.first[0]))
      == "This set is locked, so nothing about it can change."
    other.cancel()
    expect refusal(lab.ann, asking(other.first[0])) == "This set has been canceled."
  })
}

test "of a lock and a request that are sent at once, exactly one goes through" {
  play_trial(trial => {
    lab = trial.lab
    record_sevens(lab.ann, trial.first)
    both = [locking(lab.ann, trial.id), asking(trial.first[0])]
    simulate(only: [], () => {
      went = tasks.map_index(2, i => refusal(lab.ann, both[i]) == "")
      expect went[0] != went[1]
      kill()
      start([])
      expect (trial.seen_by(lab.ann).summary.stage is :locked) == went[0]
      expect trial.record().size == if went[1] { 1 } else { 0 }
    })
  })
}

test "two requests at once for one part give it one replacement" {
  play_trial(trial => {
    a = trial.first[0]
    simulate(only: [], () => {
      refusals = tasks.map_index(2, _ => refusal(trial.lab.ann, asking(a)))
      expect refusals.sorted() == ["", "{a} has already been replaced."]
      kill()
      start([])
      expect trial.record().map(it => it.old_code) == [a]
    })
  })
}

test "a request is saved once, even if the server crashes or its disk fails" {
  play_trial(trial => {
    same_call = trial.lab.ann.with_header("idempotency-key", "first-request")
    _ = simulate(() => same_call.post_call(asking(trial.first[0])))
    same_call.send(asking(trial.first[0]))
    expect trial.record().size == 1 and scenarios.stored_rows("codes").size == 7
  })
}

// ## In the workshop

test "a replacement is delivered once it's ticked, and then needs its own reading" {
  play_trial(trial => {
    lab = trial.lab
    record_sevens(lab.ann, trial.first)
    g = trial.replace(trial.first[2])
    expect lab.tom.send(Server.sets.list()).map(it => (it.stage, it.waiting_count))
      == [(:delivered, 1)]
    expect refusal(lab.tom, delivering(trial.id, [g])) == "1 part isn't ticked as labeled yet."

    wait(1h)
    deliver_replacements(trial.lab.tom, trial.id, [g])
    made = trial.record()[0].delivery else panic("it has no delivery")
    expect made.person == "tom" and 1h <= made.at - trial.record()[0].asked_at < 1h + 1s
    expect trial.seen_by(lab.tom).summary.waiting_count == 0
    expect refusal(lab.tom, delivering(trial.id, [g])) == "No replacement is waiting."
    expect refusal(lab.ann, locking(lab.ann, trial.id)) == "1 code still needs a reading."
    trial.enter(g, 22)
    expect refusal(lab.ann, locking(lab.ann, trial.id)) == ""
  })
}

test "a turn is replaced up to 3 times, each after the one before was delivered" {
  play_trial(trial => {
    (ann, c) = (trial.lab.ann, trial.first[2])
    g = trial.replace(c)
    expect refusal(ann, asking(g)) == "{g} hasn't been delivered yet."
    deliver_replacements(trial.lab.tom, trial.id, [g])
    h = trial.resupply(g)
    j = trial.resupply(h)
    expect refusal(ann, asking(c)) == "{c} has already been replaced."
    expect refusal(ann, asking(j)) == "This turn has had 3 replacements, and can't have another."
    expect trial.record().map(it => (it.place, it.old_code, it.code))
      == [(3, c, g), (3, g, h), (3, h, j)]
    expect trial.variant_of(j) == "Firm" and refusal(ann, asking(trial.first[3])) == ""
  })
}

test "all the waiting replacements are delivered together, and their ticks are then fixed" {
  play_trial(trial => {
    (lab, tom) = (trial.lab, trial.lab.tom)
    var waiting: List<Text> = [trial.replace(trial.first[1]), trial.replace(trial.first[0])]
    outsiders = [copy lab.ann, copy lab.manager]
    sent = outsiders.map(person => trial.seen_by(person))
    tom.send(Server.workshop.tick(waiting[0], true))
    expect outsiders.map(person => trial.seen_by(person)) == sent
    expect refusal(tom, delivering(trial.id, waiting)) == "1 part isn't ticked as labeled yet."
    expect refusal(tom, delivering(trial.id, waiting[..1])) == "1 part isn't ticked as labeled yet."

    tom.send(Server.workshop.tick(waiting[1], true))
    late = delivering(trial.id, waiting)
    waiting.push(trial.replace(trial.first[3]))
    expect refusal(tom, late) == "1 part isn't ticked as labeled yet."
    invited("tia", :technician).0.send(Server.workshop.tick(waiting[2], true))
    expect refusal(tom, late) == "Other replacements are waiting now. Check them first."
    expect trial.record().all(it => it.delivery is none)

    cancellation = canceling(trial.id, :delivered)
    expect tom.send(cancellation) fails e and e.kind is :forbidden
    for code in trial.first {
      expect refusal(tom, Server.workshop.tick(code, false))
        == "This set has already been delivered."
    }

    tom.send(delivering(trial.id, waiting))
    expect trial.record()
      .all(it => it.delivery is not none and it.delivery == trial.record()[0].delivery)
    expect tom.send(cancellation) fails e and e.kind is :forbidden
    for code in trial.first + waiting {
      expect refusal(tom, Server.workshop.tick(code, false))
        == "This set has already been delivered."
    }
  })
}

test "only a technician who didn't order the set ticks and delivers its replacements" {
  play_trial(trial => {
    (lab, g) = (trial.lab, trial.replace(trial.first[0]))
    lab.tom.send(Server.workshop.tick(g, true))
    attempts = [Server.workshop.tick(g, false), delivering(trial.id, [g])]
    for call in attempts {
      for person in [copy lab.ann, copy lab.manager] {
        expect refusal(person, call) == "Only technicians can label and deliver a set."
      }
    }

    lab.manager.send(Server.people.set_role(lab.ann_id, :technician))
    expect batches_for(lab.ann, trial.id).is_empty()
    for call in attempts {
      expect refusal(lab.ann, call)
        == "You ordered this set, so another technician has to label it."
    }
  })
}

test "canceling a set ends the wait, even after a restart" {
  play_trial(trial => {
    (lab, g) = (trial.lab, trial.replace(trial.first[0]))
    lab.tom.send(Server.workshop.tick(g, true))
    trial.cancel()
    if each(false, true) {
      kill()
      start([])
    }

    expect lab.tom.send(Server.sets.list()).map(it => it.waiting_count) == [0]
    for call in [Server.workshop.tick(g, false), delivering(trial.id, [g])] {
      expect refusal(lab.tom, call) == "This set has been canceled."
    }

    expect trial.record().map(it => it.delivery) == [none]
    expect trial.seen_by(lab.ann).work is :nothing
  })
}

test "a delivery that races a request or a cancellation delivers just what was ticked, or nothing" {
  is_request = each(false, true)
  play_trial(trial => {
    (lab, g) = (trial.lab, trial.replace(trial.first[0]))
    lab.tom.send(Server.workshop.tick(g, true))
    simulate(only: [], () => {
      went = tasks.map_index(2, i => {
        if i == 0 { return refusal(lab.tom, delivering(trial.id, [g])) == "" }
        if is_request { _ = trial.replace(trial.first[1]) } else { trial.cancel() }
        true
      })

      expect trial.record().filter(it => it.delivery is not none).map(it => it.code).join(" ")
        == if went[0] { g } else { "" }
    })
  })
}

// ## The record

fn record_on(tab: BrowserTab) -> List<Text> {
  cells = tab.texts(css(".replacements tbody td"))
  cells.chunks(tab.count(css(".replacements th"))).map(row => row.join(" | "))
}

test "everyone sees the record at every stage, and only the researcher a reading that's set aside"
    with test_tabs {
  (stage, undelivered) =
    each((Stage.delivered, "Waiting"), (Stage.canceled, "Never delivered"), (Stage.locked, ""))
  play_trial(trial => {
    (lab, a, c) = (trial.lab, trial.first[0], trial.first[2])
    expect lab.ann.open_tab("/sets/{trial.id}").count(css(".replacements")) == 0
    trial.enter(c, 99.25, note: "clicked")
    g = trial.replace(c)
    wait(1h)
    deliver_replacements(trial.lab.tom, trial.id, [g])
    h = trial.replace(a)
    if stage is :canceled { trial.cancel() }
    if stage is :locked {
      deliver_replacements(trial.lab.tom, trial.id, [h])
      read_and_lock(lab.ann, trial.id)
    }

    (nine, ten) = ("Mar 1, 2027, 9:00 AM", "Mar 1, 2027, 10:00 AM")
    last = if stage is :locked { "tom, {ten}" } else { undelivered }
    rows = [
      "Round 2, part 1 | {c} | {g} | It cracked. | {nine} | tom, {ten}",
      "Round 1, part 1 | {a} | {h} | It cracked. | {ten} | {last}",
    ]

    for person in [copy lab.tom, copy lab.manager] {
      tab = person.open_tab("/sets/{trial.id}")
      expect record_on(tab) == rows
      expect tab.received_text().contains("clicked") == (stage is :locked)
    }

    own = lab.ann.open_tab("/sets/{trial.id}")
    if stage is :locked {
      expect record_on(own) == rows
    } else {
      expect record_on(own) == ["{rows[0]} | 99.25 deg (clicked)", "{rows[1]} | "]
    }
  })
}

test "a search for a replaced code says which has its turn, but not to another researcher"
    with test_tabs {
  play_trial(trial => {
    (c, (bo, _)) = (trial.first[2], invited("bo"))
    g = trial.resupply(c)
    j = trial.resupply(trial.resupply(g))
    _ = trial.replace(trial.first[0])
    for code in [c, g, j] {
      tab = trial.lab.ann.open_tab("/")
      tab.type("A part's code", code.lower_ascii())
      tab.click("Find its set")
      expect tab.address().starts_with("/sets/{trial.id}")
      expect tab.texts(css(".replaced")).join("")
        == if code == j { "" } else { "{code} was replaced. {j} now has its turn." }
      expect bo.post_call(Server.sets.with_code(code)).body
        == bo.post_call(Server.sets.with_code("AAA-AAA")).body
    }
  })
}

// ## Against a plain model

type Turn = Int where 0 <= it < 6
type Age = Int where 0 <= it <= 1  // 0 is a turn's last part, and 1 is the one before it.

type Step =
  | ask(Turn, Age)
  | read(Turn, Age)
  | tick(Turn, is_on_part: Bool)
  | deliver
  | resupply(Turn)
  | lock
  | restart

type Steps = List<Step> where it.size <= 24

data ModelPart {
  code: Text,
  value: Measured? = none,
  is_ticked: Bool = false,
  is_waiting: Bool = true,
}

// Each turn has its parts, newest first.
type Model {
  trial: Trial,
  turns: List<List<ModelPart>>,
  asked: List<Text> = [],
  is_locked: Bool = false,
}

fn Model.goes_through<T: Owned>(
  self,
  person: TestClient,
  call: calls.ExportCall<T>,
  is_allowed: Bool,
) -> Bool {
  should = is_allowed and not @is_locked
  status = person.post_call(call).status()
  expect if should { status == 200 } else { status is 400 | 403 }
  should
}

fn Model.take_step(edit self, step: Step, value: Measured) {
  (ann, tom) = (copy @trial.lab.ann, copy @trial.lab.tom)
  match step {
    :ask(turn, age) => {
      part = copy @turns[turn].get(age) else return
      may = age == 0 and not part.is_waiting and @turns[turn].size <= 3
      if not @goes_through(ann, asking(part.code), may) { return }
      code = copy codes_in(@trial.lab, @trial.id)[turn]
      expect not @trial.first.has(code) and not @asked.has(code)
      @turns[turn].insert(0, ModelPart { code })
      @asked.push(code)
    }
    :read(turn, age) => {
      part = copy @turns[turn].get(age) else return
      if @goes_through(
        ann,
        recording(part.code, part.value, value),
        age == 0 and not part.is_waiting,
      ) {
        @turns[turn][age].value = value
      }
    }
    :tick(turn, is_on_part) => {
      part = copy @turns[turn][0]
      if @goes_through(tom, Server.workshop.tick(part.code, is_on_part), part.is_waiting) {
        @turns[turn][0].is_ticked = is_on_part
      }
    }
    :deliver => {
      waiting = @turns.map(parts => parts[0]).filter(it => it.is_waiting)
      codes = @asked.filter(code => waiting.any(it => it.code == code))
      may = not waiting.is_empty() and waiting.all(it => it.is_ticked)
      if @goes_through(tom, delivering(@trial.id, codes), may) {
        for edit parts in @turns { parts[0].is_waiting = false }
      }
    }
    :resupply(turn) => for each_step in [Step.ask(turn, 0), :tick(turn, true), :deliver] {
      @take_step(each_step, value)
    }
    :lock => if @goes_through(
      ann,
      locking(@trial.lab.ann, @trial.id),
      @turns.all(it => it[0].value is not none),
    ) {
      @is_locked = true
    }
    :restart => {
      kill()
      start([])
    }
  }
}

const variants: List<Text> = ["Soft", "Firm", "Firm", "Soft", "Soft", "Firm"]

fn Model.expect_same(self) {
  (overview, last) = (@trial.seen_by(@trial.lab.ann), @turns.map(parts => parts[0]))
  expect overview.replacements.map(it => it.code) == @asked
  expect overview.summary.reading_count == last.count(it => it.value is not none)
  expect overview.summary.waiting_count == last.count(it => it.is_waiting)
  if overview.work is :testing(parts) {
    expect parts.map(it => (it.code, it.reading?.value, it.is_waiting))
      == last.map(it => (it.code, it.value, it.is_waiting))
    expect last.map(it => @trial.variant_of(it.code) else "") == variants
    return
  }

  :revealed(groups) = overview.work else panic("its researcher is shown neither")
  expect @is_locked and groups.sum(group => group.parts.size) == 6
  for group in groups {
    for part in group.parts {
      expect group.description.name == variants[part.place - 1]
      expect [(part.code, some(part.reading.value))]
          + part.replaces.reversed().map(it => (it.code, it.reading?.value))
        == @turns[part.place - 1].map(it => (it.code, it.value))
    }
  }
}

test "a set's replacements, readings and results agree with a plain model" (steps: Steps) {
  set_time_limit(5m)
  play_trial(trial => {
    turns = trial.first.map(code => List.filled(1, ModelPart { code, is_waiting: false }))
    var model = Model { trial, turns }
    ending = List.filled_by(6, turn => Step.tick(turn, true))
      + [Step.deliver]
      + List.filled_by(6, turn => Step.read(turn, 0))
      + [Step.lock]
    for i, step in steps + ending {
      model.take_step(step, Measured(i))
      model.expect_same()
    }

    expect model.is_locked
  })
}
