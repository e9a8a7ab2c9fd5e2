import calls
import tasks
import test_tabs { css }
import server/scenarios { anonymous, checkpoint, stored_rows }
import ./main { play }
import ./people
import ./reset
import ./helpers/accounts { account_id_of, invitation_for, invited, mailed_code, signed_in }

test "a manager invites another, demotes them, and disables them" with scenarios, test_tabs {
  play(() => {
    (office, since) = (signed_in("admin").open_tab("/account"), checkpoint())
    office.click("People")
    office.click("Invite someone")
    office.type("Their name", "ann")
    office.type("Their email", "ann@example.com")
    office.type("Their role", "manager")
    office.click("Invite")
    anonymous().send(Server.reset.set_password(mailed_code("ann", since), "a-password"))

    ann = signed_in("ann")
    expect ann.send(Server.people.list()).size == 2
    office.click("Change ann@example.com")
    office.click("Make researcher")
    office.click("Change the role")
    expect ann.send(Server.people.list()) fails e and e.kind is :forbidden
    office.click("Change ann@example.com")
    office.click("Disable")
    expect office.texts(css("tbody td"))[..4]
      == ["ann", "ann@example.com", "Researcher", "Disabled"]
    expect ann.send(Server.people.list()) fails e and e.kind is :signed_out
  })
}

test "researchers and technicians can't invite anyone, give a role or disable an account"
    with scenarios {
  play(() => {
    ((ann, ann_id), (_, bo_id)) = (invited("ann", each(:researcher, :technician)), invited("bo"))
    inviting = Server.people.invite("cy", "cy@example.com", :researcher)
    expect ann.send(inviting) fails e and e.kind is :forbidden
    for id in [ann_id, bo_id] {
      expect ann.send(Server.people.set_role(id, :technician)) fails e and e.kind is :forbidden
      expect ann.send(Server.people.set_disabled(id, true)) fails e and e.kind is :forbidden
    }
  })
}

test "a manager can disable another, even the first, but can't change their own account"
    with scenarios {
  play(() => {
    ((ann, ann_id), first) = (invited("ann", :manager), signed_in("admin"))
    ann.send(Server.people.set_disabled(account_id_of(ann, "admin"), true))
    expect first.send(Server.people.list()) fails e and e.kind is :signed_out
    expect ann.send(Server.people.set_disabled(ann_id, true)) fails e and e.kind is :forbidden
    expect ann.send(Server.people.set_role(ann_id, :technician)) fails e and e.kind is :forbidden
  })
}

test "two managers who remove each other at once leave one in charge" with scenarios {
  is_disabling = each(false, true)
  play(() => {
    simulate(only: [], () => {
      ((ann, ann_id), first) = (invited("ann", :manager), signed_in("admin"))
      (targets, managers) = ([account_id_of(ann, "admin"), ann_id], [ann, first])
      _ = tasks.map_index(
        2,
        i => managers[i].post_call(
          if is_disabling {
            Server.people.set_disabled(targets[i], true)
          } else {
            Server.people.set_role(targets[i], :researcher)
          }
        ),
      )

      expect managers.count(it => it.post_call(Server.people.list()).status() == 200) == 1
    })
  })
}

// ## Withdrawing an invitation

fn names_listed() -> List<Text> {
  signed_in("admin").send(Server.people.list()).map(it => it.name).sorted()
}

fn can_sign_in(name: Str) -> Bool {
  anonymous().post_call(Server.account.sign_in("{name}@example.com", "a-password")).status() < 300
}

test "a withdrawn invitation's link is dead, its name is gone, and nobody else's is touched"
    with scenarios, test_tabs {
  play(() => {
    (anns, bos) = (invitation_for("ann", :technician), invitation_for("bo", :researcher))
    office = signed_in("admin").open_tab("/people")
    office.click("Change ann@example.com")
    office.click("Withdraw the invitation")
    expect not office.is_visible("ann@example.com") and office.is_visible("bo@example.com")
    expect names_listed() == ["Lab manager", "bo"] and stored_rows("names").size == 2

    expect anonymous().send(anns.accepting()) fails _
    anonymous().send(bos.accepting())
    expect not can_sign_in("ann") and can_sign_in("bo")
  })
}

test "a withdrawn address can be invited again, without its old link or role" with scenarios {
  play(() => {
    first = invitation_for("ann", :technician)
    signed_in("admin").send(Server.people.withdraw(first.id))
    second = invitation_for("ann", :researcher)
    expect anonymous().send(first.accepting()) fails _
    anonymous().send(second.accepting())
    expect signed_in("ann").send(Server.account.me()).role is :researcher
  })
}

test "only a manager withdraws an invitation, and not once it's accepted" with scenarios {
  play(() => {
    ((ann, ann_id), bos) =
      (invited("ann", each(:researcher, :technician)), invitation_for("bo", :researcher))
    expect ann.send(Server.people.withdraw(bos.id)) fails e and e.kind is :forbidden
    expect signed_in("admin").send(Server.people.withdraw(ann_id)) fails e and e.code == "in_use"
    expect names_listed() == ["Lab manager", "ann", "bo"] and can_sign_in("ann")
  })
}

test "of a withdrawal and an acceptance that are sent at once, only one gets through"
    with scenarios {
  play(() => {
    simulate(only: [], () => {
      (admin, anns) = (signed_in("admin"), invitation_for("ann", :technician))
      replies = tasks.map_index(2, i => {
        if i == 0 {
          anonymous().post_call(anns.accepting())
        } else {
          admin.post_call(Server.people.withdraw(anns.id))
        }
      })

      (has_joined, is_withdrawn) = (replies[0].status() < 300, replies[1].status() < 300)
      expect has_joined != is_withdrawn
      expect can_sign_in("ann") == has_joined and names_listed().has("ann") == has_joined
    })
  })
}

// Inviting also sets a name and a role, so it would be a way to change them unasked.
test "inviting a member's address is refused, and changes nothing" with scenarios {
  play(() => {
    (ann, _) = invited("ann")
    inviting = Server.people.invite("Amy", "ann@example.com", :technician)
    expect signed_in("admin").send(inviting) fails e and e.code == "taken"
    me = ann.send(Server.account.me())
    expect me.name == "ann" and me.role is :researcher
  })
}

test "nobody is invited under a name that looks like nothing" with scenarios {
  play(() => {
    admin = signed_in("admin")
    for name in ["\u{ad}", "\u{200b} \u{ad}"] {
      expect admin.send(Server.people.invite(name, "tia@example.com", :technician)) fails e
        and (e.message, e.field) == ("Enter a name of up to 100 characters.", some("name"))
    }

    expect admin.send(Server.people.list()).size == 1
  })
}
