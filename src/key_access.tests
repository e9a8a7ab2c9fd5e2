import tasks
import test_tabs { css }
import server/scenarios
import server/scenarios { checkpoint, kill, start, wait }
import ./main { play }
import ./people
import ./roles { Role }
import ./sets
import ./helpers/accounts { account_id_of, invitation_for, invited }
import ./helpers/lab {
  accounts_on, batches_for, canceling, deliver_set, emails_on, open_lab, ordering, plan_for,
  read_and_lock,
}

with scenarios

test "a technician is listed once, from the moment that she's enabled" {
  play(() => {
    (lab, (_, tia_id)) = (open_lab(), invited("tia", :technician))
    lab.manager.send(Server.people.set_disabled(tia_id, true))
    id = lab.order()
    expect accounts_on(lab.ann, id).map(it => (it.name, it.email)) == [("tom", "tom@example.com")]

    wait(1h)
    earliest = checkpoint().at
    lab.manager.send(Server.people.set_disabled(tia_id, false))
    latest = checkpoint().at
    wait(1h)
    for role in [Role.researcher, :technician] {
      lab.manager.send(Server.people.set_role(tia_id, role))
    }

    [tom, tia] = accounts_on(lab.ann, id) else panic("there aren't two entries")
    expect tom.began is none and tia.email == "tia@example.com"
    expect tia.began is some(grant)
      and (grant.manager, grant.means) == ("Lab manager", :enabling)
      and earliest <= grant.at.ms() <= latest
    expect tom.from_researcher is none and tia.from_researcher is none
  })
}

test "a locked or canceled set's list stays as it was, also after a restart" {
  play(() => {
    lab = open_lab()
    id = lab.order()
    lab.manager.send(Server.people.set_role(lab.ann_id, :manager))
    lab.ann.send(Server.people.invite("tom", "ann2@example.com", :technician))
    if each(true, false) {
      deliver_set(lab.tom, id)
      read_and_lock(lab.ann, id)
    } else {
      lab.ann.send(canceling(id, :ordered))
    }

    closed = lab.ann.send(Server.sets.overview(id))
    expect emails_on(lab.ann, id) == ["tom@example.com", "ann2@example.com"]
    _ = invitation_for("tia", :technician)
    lab.manager.send(Server.people.withdraw(account_id_of(lab.manager, "ann2")))
    for is_disabled in [true, false, true] {
      lab.ann.send(Server.people.set_disabled(account_id_of(lab.ann, "tom"), is_disabled))
    }

    kill()
    start([])
    expect lab.ann.send(Server.sets.overview(id)) == closed
  })
}

test "a researcher who is made a technician is listed on another's set, and not on her own" {
  play(() => {
    (lab, (bo, _)) = (open_lab(), invited("bo"))
    (anns, bos) = (lab.order(), bo.send(ordering(lab.springs, plan_for(1))))
    lab.manager.send(Server.people.set_role(lab.ann_id, :technician))
    expect emails_on(lab.ann, anns) == ["tom@example.com"]
    expect emails_on(bo, bos) == ["tom@example.com", "ann@example.com"]
  })
}

test "a technician who is made as a set is ordered is on its list, whichever comes first" {
  play(() => {
    (lab, (bo, bo_id)) = (open_lab(), invited("bo"))
    simulate(only: [], () => {
      _ = tasks.map_index(2, i => {
        if i == 0 {
          _ = lab.order()
        } else {
          lab.manager.send(Server.people.set_role(bo_id, :technician))
        }
      })

      id = lab.ann.send(Server.sets.list())[0].id
      expect emails_on(lab.ann, id) == ["tom@example.com", "bo@example.com"]
      expect batches_for(bo, id).size == 3
    })
  })
}

test "a technician who is made as a set is canceled is listed only if that came first" {
  play(() => {
    (lab, (_, bo_id)) = (open_lab(), invited("bo"))
    id = lab.order()
    simulate(only: [], () => {
      lists = tasks.map_index(2, i => {
        if i == 0 {
          lab.ann.send(canceling(id, :ordered))
        } else {
          lab.manager.send(Server.people.set_role(bo_id, :technician))
        }

        emails_on(lab.ann, id)
      })

      expect lists == List.filled(2, emails_on(lab.ann, id))
    })
  })
}

// Otherwise he could hold a request open, and finish it once a set has been ordered without him.
test "a request that's begun as a technician isn't answered once he has stopped being one" {
  play(() => {
    lab = open_lab()
    (id, tom_id) = (lab.order(), account_id_of(lab.manager, "tom"))
    replies = tasks.map_index(2, i => {
      if i == 0 {
        return lab.tom.with_slow_body(4s).post_call(Server.sets.overview(id))
      }

      wait(1s)
      lab.manager.post_call(Server.people.set_role(tom_id, :researcher))
    })

    expect replies.map(it => it.status()) == [503, 200]  // A page would send it again.
  })
}

// ## Through the page

test "a researcher who invited a second address of her own is shown up above the results"
    with test_tabs {
  play(() => {
    lab = open_lab()
    id = lab.order()
    lab.manager.send(Server.people.set_role(lab.ann_id, :manager))
    wait(1h)
    lab.ann.send(Server.people.invite("tom", "ann2@example.com", :technician))
    lab.ann.send(Server.people.set_role(account_id_of(lab.ann, "ann2"), :researcher))
    deliver_set(lab.tom, id)
    read_and_lock(lab.ann, id)

    for person in [copy lab.ann, copy lab.tom, copy lab.manager] {
      tab = person.open_tab("/sets/{id}")
      expect tab.is_visible("Who could see the key")
      expect tab.texts(css(".key-access .name")) == ["tom", "tom"]
      expect tab.texts(css(".key-access .email")) == ["tom@example.com", "ann2@example.com"]
      expect tab.texts(css(".key-access .began")) == ["Invited by ann, Mar 1, 2027, 10:00 AM"]
      expect tab.texts(css(".key-access .danger"))
        == ["ann, who ordered this set, gave this account its access."]

      warning = "This set may not have been blind."
      (above, some(below)) = tab.screen().cut_text("Download CSV") else panic("it has no results")
      expect above.contains(warning) and not below.contains(warning)
    }
  })
}

test "an open screen shows each new entry, with no warning unless the researcher let it in"
    with test_tabs {
  play(() => {
    (lab, (_, bo_id), (_, tia_id)) = (open_lab(), invited("bo"), invited("tia", :technician))
    lab.manager.send(Server.people.set_disabled(tia_id, true))
    id = lab.order()
    wait(1h)
    tab = [copy lab.ann, copy lab.tom, copy lab.manager][each(0..3)].open_tab("/sets/{id}")
    expect tab.texts(css(".key-access .email")) == ["tom@example.com"]

    lab.manager.send(Server.people.set_disabled(tia_id, false))
    wait(1m)
    lab.manager.send(Server.people.set_role(bo_id, :technician))
    wait(15s)
    expect tab.texts(css(".key-access .name")) == ["tom", "tia", "bo"]
    expect tab.texts(css(".key-access .began")) == [
      "Enabled by Lab manager, Mar 1, 2027, 10:00 AM",
      "Made a technician by Lab manager, Mar 1, 2027, 10:01 AM",
    ]

    expect tab.count(css(".key-access .danger")) == 0
    expect not tab.screen().contains("blind.") and not tab.screen().contains("wasn't recorded")
  })
}

test "a set warns of access that its researcher gave before she ordered it" with test_tabs {
  play(() => {
    (lab, (bo, _)) = (open_lab(), invited("bo"))
    lab.manager.send(Server.people.set_role(lab.ann_id, :manager))
    lab.ann.send(Server.people.invite("Tia", "tia@example.com", :technician))
    lab.manager.send(Server.people.set_role(lab.ann_id, :researcher))
    wait(48h)
    tab = lab.ann.open_tab("/sets/{lab.order()}")
    expect tab.screen().contains("This set may not have been blind.")
    expect tab.texts(css(".key-access .access p"))
      == ["ann, who ordered this set, gave this account its access."]
    expect tab.texts(css(".key-access .access small")) == ["Invited by ann, Mar 1, 2027, 9:00 AM"]

    bos = bo.send(ordering(lab.springs, plan_for(1)))
    expect not bo.open_tab("/sets/{bos}").screen().contains("may not have been blind")
  })
}

test "a set says so if there's no technician" with test_tabs {
  play(() => {
    lab = open_lab()
    lab.manager.send(Server.people.set_disabled(account_id_of(lab.manager, "tom"), true))
    expect lab.ann.open_tab("/sets/{lab.order()}").is_visible("No account is listed.")
  })
}
