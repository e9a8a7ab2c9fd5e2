// A lab to play a scene in, and the calls that take a set through it.
import calls { Edit, Seen }
import server/scenarios { TestClient }
import ../../share/set_details { Measured, Plan, Reading, Stage }
import ../../share/variants { Description, Kind }
import ../bench { BenchPart }
import ../catalog { ListedVariant }
import ../key_access { ListedAccount }
import ../orders
import ../replacements
import ../sets
import ../workshop { Batch }
import ./accounts { invited, signed_in }

// Ann is a researcher, Tom is a technician, and the list has three springs.
pub data Lab {
  ann: TestClient,
  ann_id: Text,
  tom: TestClient,
  manager: TestClient,
  springs: List<ListedVariant>,
}

pub fn open_lab() -> Lab {
  ((ann, ann_id), (tom, _)) = (invited("ann"), invited("tom", :technician))
  springs = stock(tom, :spring, ["Soft", "Medium", "Firm"])
  Lab { ann, ann_id, tom, manager: signed_in("admin"), springs }
}

// Returns "" if the call goes through. With `at`, any refusal has to be shown at that field.
pub fn refusal<T: Owned>(person: TestClient, call: calls.ExportCall<T>, at: Str? = none) -> Text {
  _ = person.send(call) catch e {
    if at is some(wanted) {
      expect e.field is some(shown_at) and shown_at.ends_with(wanted)
    }

    return e.message
  }

  ""
}

// ## The workshop's list

pub fn described(name: Str, specification: Str = "") -> Description {
  Description { name, specification }
}

// Adds variants to the list, and returns them as it shows them.
pub fn stock(keeper: TestClient, kind: Kind, names: [Text]) -> List<ListedVariant> {
  for name in names { keeper.send(Server.catalog.add(kind, described(name))) }
  keeper.send(Server.catalog.list())
    .filter(it => it.kind == kind and names.has(it.description.name))
}

pub fn renaming(variant: ListedVariant, name: Str) -> calls.ExportCall<Description> {
  Server.catalog.describe(variant.id, Edit.of(variant.description, described(name)))
}

pub const taken = "The list already has a spring with that name."
pub const empty = "Enter a name of up to 60 characters."

// ## Ordering and canceling

pub fn plan_for(rounds: Int, title: Str = "Swing trial") -> Plan {
  Plan { title, measurement: "Peak flexion", unit: "deg", rounds }
}

pub fn ordering(chosen: List<ListedVariant>, plan: Plan = plan_for(2)) -> calls.ExportCall<Text> {
  Server.orders.place(Seen.of(chosen), plan)
}

// Has Ann order all three springs, and returns the set's id.
pub fn Lab.order(self, rounds: Int = 2) -> Text { @ann.send(ordering(@springs, plan_for(rounds))) }

pub fn only_left(parts: Str) -> Text {
  "The limit is 1,000 parts in any 24 hours, and you may order {parts} now."
}

// `seen` is the stage that the person was shown.
pub fn canceling(id: Str, seen: Stage) -> calls.ExportCall<()> {
  Server.orders.cancel(id, Seen.of(seen), "No time.")
}

// ## In the workshop

// The key as this person is shown it, or nothing if they aren't.
pub fn batches_for(person: TestClient, id: Str) -> List<Batch> {
  if person.send(Server.sets.overview(id)).work is :labeling(shown) { shown } else { [] }
}

pub fn label_all(technician: TestClient, id: Str) {
  for batch in batches_for(technician, id) {
    technician.send(Server.workshop.tick_batch(id, batch.variant_id))
  }
}

pub fn deliver_set(technician: TestClient, id: Str) {
  label_all(technician, id)
  technician.send(Server.workshop.deliver(id))
}

// Has Ann order a set and Tom deliver it, and returns its id.
pub fn delivered_set(lab: Lab, rounds: Int = 2) -> Text {
  id = lab.order(rounds: rounds)
  deliver_set(lab.tom, id)
  id
}

pub fn delivering(id: Str, codes: List<Text>) -> calls.ExportCall<()> {
  Server.workshop.deliver_replacements(id, Seen.of(codes))
}

// Ticks and delivers these, which have to be all that are waiting, oldest first.
pub fn deliver_replacements(technician: TestClient, id: Str, codes: List<Text>) {
  for code in codes { technician.send(Server.workshop.tick(code, true)) }
  technician.send(delivering(id, codes))
}

// ## At the bench

// The readings as this person is shown them at the bench, or nothing if they aren't.
pub fn parts_for(person: TestClient, id: Str) -> List<BenchPart> {
  if person.send(Server.sets.overview(id)).work is :testing(shown) { shown } else { [] }
}

pub fn codes_in(lab: Lab, id: Str) -> List<Text> {
  lab.ann.send(Server.sets.overview(id)).rounds.flat_map(round => round)
}

// The call that changes a code's reading from one value to another.
pub fn recording(code: Str, from: Measured?, to: Measured?) -> calls.ExportCall<Reading?> {
  (was, now) = (from.map(value => Reading { value }), to.map(value => Reading { value }))
  Server.bench.record(code, Edit.of(was, now))
}

pub fn record_sevens(researcher: TestClient, codes: [Text]) {
  for code in codes { _ = researcher.send(recording(code, none, 7)) }
}

// The call that locks the readings as their researcher sees them now.
pub fn locking(researcher: TestClient, id: Str) -> calls.ExportCall<()> {
  Server.bench.lock(id, Seen.of(parts_for(researcher, id)))
}

// Enters 7 for every code in use, and locks the set.
pub fn read_and_lock(researcher: TestClient, id: Str) {
  record_sevens(researcher, parts_for(researcher, id).map(part => part.code))
  researcher.send(locking(researcher, id))
}

pub fn stage_of(lab: Lab, id: Str) -> Stage { lab.ann.send(Server.sets.overview(id)).summary.stage }

pub fn asking(code: Str) -> calls.ExportCall<()> { Server.replacements.ask(code, "It cracked.") }

// ## Who could see the key

pub fn accounts_on(person: TestClient, id: Str) -> List<ListedAccount> {
  (person.send(Server.sets.overview(id)).key_access else panic("it wasn't recorded")).accounts
}

pub fn emails_on(person: TestClient, id: Str) -> List<Text> {
  accounts_on(person, id).map(it => it.email)
}
