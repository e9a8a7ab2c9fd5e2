import time
import server/access_test { Customer }
import server/request_search
import server/scenarios { TestClient, anonymous }
import server/two_worlds
import ../share/set_details { Plan }
import ./main { play }
import ./people
import ./sets
import ./workshop
import ./helpers/accounts { invitation_for, invited, signed_in }
import ./helpers/lab {
  asking, delivering, label_all, ordering, parts_for, plan_for, read_and_lock, record_sevens,
  recording, stock,
}

// This fails if a user can see or change what's another's, or use what isn't for their role. It
// finds each export by itself. What the app is meant to share is listed here.
test "each route keeps users apart" with scenarios {
  set_time_limit(5m)
  access_test.run(play, set_up_users, [
    :shared("/_calls/account/join"),
    :shared("/_calls/reset/*"),
    :shared_reply("/_calls/catalog/list"),
  ])
}

// This sends generated requests as everyone, and fails on a broken rule, a panic or a 500.
test "no request breaks a rule" (seed: request_search.Seed) with scenarios {
  set_time_limit(5m)
  request_search.run(play, seed, set_up_users)
}

// This plays a scene twice, changing only a secret, and fails if any route then sends an outsider
// something different.
test "only managers can tell what a researcher's email address is" with scenarios {
  set_time_limit(5m)
  two_worlds.run(play, worlds => {
    (admin, (bo, _)) = (signed_in("admin"), invited("bo"))
    springs = stock(admin, :spring, ["Soft", "Firm"])
    _ = worlds.secretly_either(
      owner: admin,
      outsiders: [bo, anonymous()],
      () => admin.post_call(Server.people.invite("Ann", "ann@example.com", :researcher)),
      () => admin.post_call(Server.people.invite("Ann", "amy@example.com", :researcher)),
    )
    _ = bo.send(ordering(springs, plan_for(1)))
  })
}

// This is called for each of two users, on one server. If the test can't make an export work, it
// prints a line to add here, and a release waits for that.
fn set_up_users(name: Str) -> Customer {
  (user, signed_out, admin) = (invited(name).0, invited("old-{name}").0, signed_in("admin"))
  expect signed_out.post("/_calls/sign_out", "").status() == 204

  // Every set lists every technician, so they're the whole lab's, and aren't named after a user.
  ((technician, _), (leaver, leaver_id)) =
    (invited("tech-{name.size}", :technician), invited("left-{name.size}", :technician))
  change_accounts(name, admin)
  add_sets(name, user, technician)
  researchers_only = "/_calls/orders/place /_calls/bench/* /_calls/replacements/*"
  Customer {
    people: [user],
    staff: [copy admin, copy technician],  // They may see every user's data.
    staff_only: [
      "/_calls/people/*", "/_calls/workshop/*", "/_calls/catalog/add", "/_calls/catalog/describe",
      "/_calls/catalog/set_retired",
    ],
    refused: [
      (signed_out, "/_calls/account/me"),
      (technician, "/_calls/people/* {researchers_only}"),
      (copy admin, "/_calls/workshop/* {researchers_only}"),
    ],
    leavers: [(leaver, admin.new_call(Server.people.set_disabled(leaver_id, true)))],
  }
}

// Gives the researcher a set that's ready to deliver, one that's ready to lock, a locked one, and
// one with no readings yet and a second replacement that's ready to deliver.
fn add_sets(name: Str, researcher: TestClient, technician: TestClient) {
  springs = stock(technician, :spring, ["Soft {name.size}", "Firm {name.size}"])
  plan = Plan { ..plan_for(1, title: "{name}'s trial"), needed_by: time.Date.parse("2027-06-01") }
  ids = List.filled_by(4, _ => researcher.send(ordering(springs, plan)))
  for id in ids { label_all(technician, id) }
  for id in ids[1..] { technician.send(Server.workshop.deliver(id)) }

  // The test can send this one again, since it leaves the code blank.
  _ = researcher.send(recording(parts_for(researcher, ids[3])[0].code, none, none))
  for is_delivered in [true, false] {
    researcher.send(asking(parts_for(researcher, ids[3])[1].code))
    waiting = parts_for(researcher, ids[3])[1].code
    technician.send(Server.workshop.tick(waiting, true))
    if is_delivered { technician.send(delivering(ids[3], [waiting])) }
  }

  record_sevens(researcher, parts_for(researcher, ids[1]).map(part => part.code))
  _ = researcher.send(Server.sets.with_code(parts_for(researcher, ids[1])[0].code))
  read_and_lock(researcher, ids[2])
}

// The search starts from calls that worked. The last invitation is left open, for it to withdraw.
fn change_accounts(name: Str, admin: TestClient) {
  admin.send(Server.people.withdraw(invitation_for("gone-{name}", :researcher).id))
  id = invitation_for("new-{name.size}", :researcher).id
  admin.send(Server.people.set_role(id, :technician))
  for is_disabled in [true, false] { admin.send(Server.people.set_disabled(id, is_disabled)) }
}
