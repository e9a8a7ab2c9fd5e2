import server/scenarios
import server/scenarios { TestClient, anonymous, kill, start }
import ./account { signed_in }
import ./catalog { described, stock }
import ./main { play }
import ./people { invited }
import ./sets

with scenarios

// Ann is a researcher, Tom is a technician, and the list has three springs.
pub data Lab {
  ann: TestClient,
  ann_id: Text,
  tom: TestClient,
  manager: TestClient,
  springs: List<ListedVariant>,
}

pub fn open_lab() -> Lab {
  ((ann, ann_id), (tom, _)) = (invited("ann"), invited("tom", :technician))
  springs = stock(tom, :spring, ["Soft", "Medium", "Firm"])
  Lab { ann, ann_id, tom, manager: signed_in("admin"), springs }
}

pub fn plan_for(rounds: Int, title: Str = "Swing trial") -> Plan {
  Plan { title, measurement: "Peak flexion", unit: "deg", rounds }
}

// Has Ann order all three springs, and returns the set's id.
pub fn Lab.order(self, rounds: Int = 2) -> Text {
  @ann.send(Server.orders.place(Seen.of(@springs), plan_for(rounds)))
}

// Returns what Ann is told if her order is refused.
fn Lab.refusal(self, chosen: List<ListedVariant>, plan: Plan = plan_for(2)) -> Text {
  _ = @ann.send(Server.orders.place(Seen.of(chosen), plan)) catch e { return e.message }
  ""
}

test "a set has a part for each variant in each round" {
  play(() => {
    lab = open_lab()
    overview = lab.ann.send(Server.sets.overview(lab.order(rounds: 4)))
    expect overview.summary.part_count == 12 and overview.summary.stage is :ordered
    expect overview.variants.map(it => it.description.name) == ["Soft", "Medium", "Firm"]
  })
}

test "a set is seen by its researcher, technicians and managers, and by nobody else" {
  play(() => {
    (lab, (bo, _)) = (open_lab(), invited("bo"))
    id = lab.order()
    for person in [copy lab.ann, copy lab.tom, copy lab.manager] {
      expect person.send(Server.sets.list()).map(it => it.id) == [id]
    }

    expect bo.send(Server.sets.list()).is_empty()
    expect bo.send(Server.sets.overview(id)) fails e and e.kind is :not_found
    expect anonymous().send(Server.sets.overview(id)) fails e and e.kind is :signed_out
  })
}

test "only a researcher can order" {
  play(() => {
    lab = open_lab()
    for person in [copy lab.tom, copy lab.manager] {
      expect person.send(Server.orders.place(Seen.of(lab.springs), plan_for(2))) fails e
        and e.message == "Only researchers can order a set."
    }
  })
}

test "a set needs from 2 to 12 different variants of one kind" {
  play(() => {
    lab = open_lab()
    soft = lab.springs[0]
    dampers = stock(lab.tom, :damper, List.filled_by(13, i => "Oil {i}"))
    expect lab.refusal([]) == "Choose from 2 to 12 variants to compare."
    expect lab.refusal([soft]) == "Choose from 2 to 12 variants to compare."
    expect lab.refusal(dampers) == "Choose from 2 to 12 variants to compare."
    expect lab.refusal([soft, soft]) == "Choose each variant only once."
    expect lab.refusal([soft, dampers[0]]).starts_with("A set has to be all springs or all dampers")
    expect lab.refusal([soft, ListedVariant { ..soft, id: "x" }])
      .contains("isn't on the workshop's")
    expect lab.ann.send(Server.sets.list()).is_empty()
    expect lab.refusal(dampers[..12], plan: plan_for(20)) == ""
  })
}

test "a variant that has since been retired or rewritten isn't ordered, and older sets keep it" {
  play(() => {
    lab = open_lab()
    (id, soft) = (lab.order(), lab.springs[0])
    renaming = calls.Edit.of(soft.description, described("Stiff"))
    _ = lab.tom.send(Server.catalog.describe(soft.id, renaming))
    expect lab.refusal(lab.springs).contains("changed since you saw it")
    lab.tom.send(Server.catalog.set_retired(lab.springs[2].id, true))
    expect lab.refusal(lab.springs[1..]) == "The workshop has retired Firm. Choose another."
    expect lab.ann.send(Server.sets.overview(id)).variants[0].description.name == "Soft"
  })
}

test "a date is refused once it has passed everywhere" {
  play(() => {
    // It's 09:00 UTC on March 1, so it's still February 28 in the middle of the Pacific.
    lab = open_lab()
    (day, refusal) = each(("2027-02-27", "That date has passed."), ("2027-02-28", ""))
    expect lab.refusal(lab.springs, plan: Plan { ..plan_for(2), needed_by: time.Date.parse(day) })
      == refusal
  })
}

test "an order is placed once, even if it's sent again after the server is killed" {
  play(() => {
    lab = open_lab()
    same_call = lab.ann.with_header("idempotency-key", "first-order")
    ordering = Server.orders.place(Seen.of(lab.springs), plan_for(2))
    id = same_call.send(ordering)
    kill()
    start([])
    expect same_call.send(ordering) == id and lab.ann.send(Server.sets.list()).size == 1
  })
}
