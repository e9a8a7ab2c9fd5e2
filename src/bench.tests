// Entering and locking readings. typing.tests has what becomes of typing that isn't saved yet.
import tasks
import test_tabs { css }
import server/scenarios
import server/scenarios { becomes_true, kill, start, wait }
import ./main { play }
import ./helpers/accounts { invited }
import ./helpers/lab {
  codes_in, deliver_replacements, delivered_set, locking, open_lab, parts_for, record_sevens,
  recording, stage_of,
}
import ./helpers/screens { ask_to_replace, choose, enter, field, in_machine, note }
import ./helpers/seeds { SeedQueue, Seeds }
import ./helpers/trial { play_trial }

with scenarios

test "readings wait for the delivery" {
  play(() => {
    lab = open_lab()
    id = lab.order()
    refusal = "The workshop hasn't delivered this set yet."
    expect lab.ann.send(recording(codes_in(lab, id)[0], none, 7)) fails e and e.message == refusal
    expect lab.ann.send(locking(lab.ann, id)) fails e and e.message == refusal
  })
}

test "only its researcher sees, enters or locks a set's readings" {
  play(() => {
    (lab, (bo, _)) = (open_lab(), invited("bo"))
    id = delivered_set(lab)
    codes = codes_in(lab, id)
    record_sevens(lab.ann, codes)
    for person in [copy lab.tom, copy lab.manager] {
      expect parts_for(person, id).is_empty()
      expect person.send(recording(codes[0], 7, 8)) fails e and e.kind is :forbidden
      expect person.send(locking(lab.ann, id)) fails e and e.kind is :forbidden
    }

    expect bo.send(recording(codes[0], 7, 8)) fails e and e.kind is :not_found
    expect bo.send(locking(lab.ann, id)) fails e and e.kind is :not_found
    expect lab.ann.send(recording("AAA-AAA", none, 8)) fails e and e.kind is :not_found
  })
}

test "a set isn't locked while a reading is missing, or has been cleared" {
  play(() => {
    lab = open_lab()
    id = delivered_set(lab)
    codes = codes_in(lab, id)
    record_sevens(lab.ann, codes[..4])
    expect lab.ann.send(locking(lab.ann, id)) fails e
      and e.message == "2 codes still need a reading."
    record_sevens(lab.ann, codes[4..])
    _ = lab.ann.send(recording(codes[1], 7, none))
    expect lab.ann.send(locking(lab.ann, id)) fails e
      and e.message == "1 code still needs a reading."
  })
}

test "a screen that's behind can't overwrite a reading, or lock one that it hasn't shown" {
  play(() => {
    lab = open_lab()
    id = delivered_set(lab)
    codes = codes_in(lab, id)
    record_sevens(lab.ann, codes)
    late_lock = locking(lab.ann, id)
    _ = lab.ann.send(recording(codes[0], 7, 8))
    expect lab.ann.send(recording(codes[0], 7, 9)) fails e and e.code == "changed_elsewhere"
    expect lab.ann.send(late_lock) fails e and e.message.starts_with("A reading has changed.")
  })
}

test "locked readings can't be changed or cleared, even after a restart" {
  play(() => {
    lab = open_lab()
    id = delivered_set(lab)
    codes = codes_in(lab, id)
    record_sevens(lab.ann, codes)
    lab.ann.send(locking(lab.ann, id))
    kill()
    start([])
    for call in [recording(codes[0], 7, 8), recording(codes[0], 7, none)] {
      expect lab.ann.send(call) fails e
        and e.message == "This set is locked, so nothing about it can change."
    }
  })
}

test "of a correction and a lock that are sent at once, only one gets through" {
  play(() => {
    simulate(only: [], () => {
      lab = open_lab()
      id = delivered_set(lab, rounds: 1)
      codes = codes_in(lab, id)
      record_sevens(lab.ann, codes)
      (correction, lock) = (recording(codes[0], 7, 8), locking(lab.ann, id))
      replies = tasks.map_index(2, i => {
        if i == 0 { lab.ann.post_call(correction) } else { lab.ann.post_call(lock) }
      })

      expect replies.count(reply => reply.status() == 200) == 1
      expect (stage_of(lab, id) is :locked) == (replies[1].status() == 200)
    })
  })
}

test "a reading is saved once, even if the server crashes or its disk fails" {
  play(() => {
    lab = open_lab()
    id = delivered_set(lab, rounds: 1)
    call = recording(codes_in(lab, id)[1], none, 7)
    same_call = lab.ann.with_header("idempotency-key", "first-reading")
    _ = simulate(() => same_call.post_call(call))
    _ = same_call.send(call)
    expect parts_for(lab.ann, id).map(part => part.reading?.value) == [none, 7, none]
  })
}

// ## Through the page

test "a researcher works through the order, skips a part, corrects one and locks" with test_tabs {
  play(() => {
    lab = open_lab()
    id = delivered_set(lab)
    (tab, codes) = (lab.ann.open_tab("/sets/{id}"), codes_in(lab, id))
    expect tab.texts(css(".part .code")) == codes and in_machine(tab) == codes[0]
    expect tab.texts(css(".run-sheet h3")) == ["Round 1", "Round 2"]
    expect tab.texts(css(".run-sheet > :last-child .code")) == codes[3..]
    enter(tab, "61.5")
    expect tab.is_focused(field) and tab.value(field) == ""
    tab.click("Skip for now")
    enter(tab, "-3")
    expect in_machine(tab) == codes[3] and tab.is_visible("Round 2 of 2, part 1 of 3")
    for typed in ["0", "1200.25", "58"] { enter(tab, typed) }
    expect in_machine(tab) == codes[1] and tab.is_visible("5 of 6 readings")
    expect not tab.is_visible("Lock and reveal")

    tab.type(note, "Clamp slipped")
    enter(tab, "60")
    choose(tab, codes[0])
    expect tab.value(field) == "61.5"
    enter(tab, "16.5")
    expect tab.texts(css(".part .value"))
      == ["16.50 deg", "60.00 deg", "-3.00 deg", "0.00 deg", "1,200.25 deg", "58.00 deg"]
    expect tab.texts(css(".part small")) == ["Clamp slipped"]

    tab.click("Lock and reveal")
    tab.click("Keep checking")
    expect stage_of(lab, id) is :delivered
    tab.click("Lock and reveal")
    tab.click("Lock them")
    expect stage_of(lab, id) is :locked
  })
}

test "a reading that isn't a number in range is refused, and never rounded" with test_tabs {
  play(() => {
    lab = open_lab()
    id = delivered_set(lab, rounds: 1)
    tab = lab.ann.open_tab("/sets/{id}")
    for typed in ["", "about 60", "0.1234567", "2000000000"] {
      enter(tab, typed)
      expect tab.count(css(".field-error")) == 1 and tab.is_visible("0 of 3 readings")
    }

    enter(tab, "1.250")
    expect parts_for(lab.ann, id)[0].reading?.value == 1.25
  })
}

test "a cleared reading has to be entered again" with test_tabs {
  play(() => {
    lab = open_lab()
    id = delivered_set(lab, rounds: 1)
    codes = codes_in(lab, id)
    record_sevens(lab.ann, codes)
    tab = lab.ann.open_tab("/sets/{id}")
    choose(tab, codes[1])
    tab.click("Clear")
    expect tab.texts(css(".part .value")) == ["7 deg", "No reading", "7 deg"]
    tab.click("Skip for now")
    tab.click("Go to {codes[1]}")
    enter(tab, "8")
    expect tab.texts(css(".part .value")) == ["7 deg", "8 deg", "7 deg"]
  })
}

test "a reading that changes while the researcher is being asked isn't locked" with test_tabs {
  play(() => {
    lab = open_lab()
    id = delivered_set(lab, rounds: 1)
    codes = codes_in(lab, id)
    record_sevens(lab.ann, codes)
    tab = lab.ann.open_tab("/sets/{id}")
    tab.click("Lock and reveal")
    _ = lab.ann.send(recording(codes[0], 7, 8))
    wait(each(0s, 15s))
    tab.click("Lock them")
    expect stage_of(lab, id) is :delivered and tab.screen().contains("changed")
  })
}

test "a reading whose reply is lost is saved once, and the bench moves on" with test_tabs {
  play(() => {
    lab = open_lab()
    id = delivered_set(lab, rounds: 1)
    tab = lab.ann.open_tab("/sets/{id}")
    tab.set_network(:lost_reply(1))
    enter(tab, "61")
    wait(45s)
    expect tab.texts(css(".part .value")) == ["61 deg", "No reading", "No reading"]
    expect in_machine(tab) == codes_in(lab, id)[1]
  })
}

// ## Replacing a part

test "a researcher has a part replaced, carries on without it, and reads it when it comes"
    with test_tabs, Seeds = SeedQueue {} {
  play_trial(trial => {
    [a, b, c, d, e, f] = trial.first else never
    tab = trial.lab.ann.open_tab("/sets/{trial.id}")
    for typed in ["10", "20", "99"] { enter(tab, typed) }
    choose(tab, c)
    tab.click("Replace this part")
    tab.click("Keep it")
    ask_to_replace(tab, "\u{200b}")
    expect tab.has_text(css("dialog"), "Say what happened to the part.")
      and trial.record().is_empty()

    tab.type("Reason", "It cracked.")
    tab.click("Replace it")
    g = trial.record()[0].code
    expect tab.texts(css(".part .code")) == [a, b, g, d, e, f]
    expect tab.texts(css(".part .value"))[..4] == ["10 deg", "20 deg", "Waiting", "No reading"]
    expect tab.texts(css(".part:disabled .code")) == [g] and tab.count(css("dialog")) == 0
    expect tab.is_visible("2 of 6 readings") and in_machine(tab) == d

    for typed in ["12", "14", "24"] { enter(tab, typed) }
    expect tab.is_visible("Waiting for the workshop") and not tab.is_visible("Lock and reveal")
    deliver_replacements(trial.lab.tom, trial.id, [g])
    expect becomes_true(15s, () => tab.is_visible("Go to {g}"))
    tab.click("Go to {g}")
    enter(tab, "22")
    tab.click("Lock and reveal")
    tab.click("Lock them")
    expect stage_of(trial.lab, trial.id) is :locked
  })
}

test "the bench passes over a waiting code, and moves on from a replaced part's turn"
    with test_tabs, Seeds = SeedQueue {} {
  play_trial(trial => {
    _ = trial.replace(trial.first[0])
    _ = trial.replace(trial.first[2])
    tab = trial.lab.ann.open_tab("/sets/{trial.id}")
    expect in_machine(tab) == trial.first[1]
    tab.click("Skip for now")
    expect in_machine(tab) == trial.first[3]

    tab.set_network(each(:ok, :lost_reply(1), :repeat(5s)))
    ask_to_replace(tab, "It's lost.")
    wait(45s)
    expect in_machine(tab) == trial.first[4] and trial.record().size == 3
    expect tab.count(css("dialog")) == 0
  })
}

test "the bench offers no fourth replacement" with test_tabs, Seeds = SeedQueue {} {
  play_trial(trial => {
    second = trial.resupply(trial.resupply(trial.first[0]))
    expect trial.lab.ann.open_tab("/sets/{trial.id}").is_visible("Replace this part")
    third = trial.resupply(second)
    tab = trial.lab.ann.open_tab("/sets/{trial.id}")
    expect in_machine(tab) == third and not tab.is_visible("Replace this part")
    expect tab.is_visible("This turn has had 3 replacements, and can't have another.")
  })
}
