// Who may see and do what. Queries and mutations ask these functions, and don't test the user
// themselves.
import calls
import server/backend { User }
import server/members { Member }
import server/private_rows
import ../share/set_details { Stage }
import ./part_set { Key, PartSet }
import ./roles
import ./roles { Role }
import ./state { State }

// ## Roles

// What a role lets someone do, whichever set it's about.
pub type Duty = order_sets | label_parts | see_all_sets | keep_list | manage_people

table has_duty(role: Role, duty: Duty) -> Bool {
  :researcher             | :order_sets                 => true
  :technician             | :label_parts                => true
  :technician or :manager | :see_all_sets or :keep_list => true
  :manager                | :manage_people              => true
  _                       | _                           => false
}

table Duty.refusal(self) -> Str {
  :order_sets    => "Only researchers can order a set."
  :label_parts   => "Only technicians can label and deliver a set."
  :see_all_sets  => "Only technicians and managers can see everyone's sets."
  :keep_list     => "Only technicians and managers can change the workshop's list."
  :manage_people => "Only managers can change people's accounts."
}

fn role_of(user: User) -> Role { roles.with_rank(user.role) }

pub fn duties(user: User) -> List<Duty> { Duty.all.filter(duty => has_duty(role_of(user), duty)) }

pub fn permit(user: User, duty: Duty) {
  if not has_duty(role_of(user), duty) { fail calls.forbidden(duty.refusal()) }
}

// ## Sets

pub fn is_own(user: User, saved: PartSet) -> Bool { saved.order.researcher_id == user.id }

// These two say who's who for the claims. They go by the saved rank, so that a slip in the tables
// above can't change a claim along with the code.
pub spec fn may_know_of(user: User, saved: PartSet) -> Bool {
  saved.order.researcher_id == user.id
    or user.role == Role.technician.rank()
    or user.role >= Role.manager.rank()
}

pub spec fn may_know_key_early(user: User, saved: PartSet) -> Bool {
  user.role == Role.technician.rank() and saved.order.researcher_id != user.id
}

fn may_see(user: User, saved: PartSet) -> Bool {
  is_own(user, saved) or has_duty(role_of(user), :see_all_sets)
}

// Gives each set with its id, oldest first.
pub fn visible_sets(db: State, user: User) -> List<(Text, PartSet)> {
  if has_duty(role_of(user), :see_all_sets) { return db.sets.all().to_list() }
  db.sets.all_with_key(it => it.researcher, user.id).to_list()
}

// Another researcher's set gets the same answer as one that doesn't exist.
pub fn visible_set(db: State, user: User, id: Str) -> PartSet {
  claim if succeeds and role_of(user) is :researcher { result.order.researcher_id == user.id }

  if db.sets.get(id) is some(saved) and may_see(user, saved) { return saved }
  fail calls.not_found("There's no such set, or it isn't yours.")
}

// A code from another researcher's set gets the same answer as one that was never given out.
pub fn set_id_of(db: State, user: User, code: Str) -> Text {
  if db.codes.get(code) is some(id) and db.sets.get(id) is some(saved) and may_see(user, saved) {
    return id
  }

  fail no_such_code()
}

pub fn no_such_code() -> calls.CallError {
  calls.not_found("No set that you can see has that code.")
}

// Readings that haven't been locked are only shown to their researcher, who keeps them if the set
// is canceled.
pub fn is_at_bench(user: User, saved: PartSet) -> Bool {
  is_own(user, saved)
    and (saved.stage is :delivered or (saved.stage is :canceled and not saved.readings.is_empty()))
}

// ## Changing a set

pub type Action = label | label_replacement | test | replace | cancel

// Returns why `user` may not do `action` to this set, or none if they may. Screens ask this too, so
// the page offers only what the server would allow.
pub fn refusal(user: User, saved: PartSet, action: Action) -> Str? {
  set_refusal(action, saved.stage, role_of(user), is_own: is_own(user, saved))
}

// The first row that matches wins.
table set_refusal(action: Action, stage: Stage, role: Role, is_own: Bool) -> Str? {
  _                                       | :locked    | _                       | _     => "This set is locked, so nothing about it can change."
  _                                       | :canceled  | _                       | _     => "This set has been canceled."
  :label or :label_replacement            | _          | :researcher or :manager | _     => "Only technicians can label and deliver a set."
  :label or :label_replacement            | _          | _                       | true  => "You ordered this set, so another technician has to label it."
  :label                                  | :delivered | _                       | _     => "This set has already been delivered."
  :test                                   | _          | _                       | false => "Only the researcher who ordered this set can enter and lock its readings."
  :replace                                | _          | _                       | false => "Only the researcher who ordered this set can have a part replaced."
  :test or :replace or :label_replacement | :ordered   | _                       | _     => "The workshop hasn't delivered this set yet."
  :cancel                                 | _          | :researcher             | false => "Only its own researcher can cancel a set."
  :cancel                                 | :delivered | :technician             | false => "Once a set is delivered, only its researcher or a manager can cancel it."
  _                                       | _          | _                       | _     => none
}

// Returns the set if `user` may do `action` to it. Otherwise the page shows why they may not.
pub fn set_for(db: State, user: User, id: Str, action: Action) -> PartSet {
  saved = visible_set(db, user, id)
  if refusal(user, saved, action) is some(reason) { fail calls.forbidden(reason) }
  saved
}

// ## Keys

// Whether an account can see the keys of other people's sets, or could by accepting an invitation.
pub fn opens_keys(member: Member) -> Bool {
  has_duty(roles.with_rank(member.role), :label_parts) and not member.disabled
}

// A technician who ordered a set, back when they were a researcher, stays blind to it.
fn is_in_workshop_for(db: State, user: User, id: Str, saved: PartSet) -> Bool {
  if not has_duty(role_of(user), :label_parts) or is_own(user, saved) { return false }
  if saved.stage.is_open() and db.access_lists.read(id, it => it.viewers.has(user.id)) != true {
    panic("every technician is on an open set's list")
  }

  true
}

// Whether this person's access would show on the set. A closed set's list has ended.
spec fn leaves_a_trace(db: State, user: User, id: Str) -> Bool {
  db.sets.row(id) is some(row)
    and if row.stage is :ordered | :delivered {
      db.access_lists.row(id) is some(list) and list.viewers.has(user.id)
    }
}

// Returns none while `user` mustn't know which variant has which code.
pub fn key(db: State, user: User, id: Str) -> Key? {
  claim if result is not none {
    db.sets.row(id) is some(row)
      and ((row.stage is :locked and may_know_of(user, row)) or may_know_key_early(user, row))
  }

  claim if result is not none { leaves_a_trace(db, user, id) }

  saved = try db.sets.get(id)
  is_revealed = saved.stage is :locked and may_see(user, saved)
  if not (is_revealed or is_in_workshop_for(db, user, id, saved)) { return none }
  stored = db.keys.get(id) else panic("every set has a key")
  stored.read(private_rows.read_as(id)) else panic("a key is owned by its set")
}

// The codes that have been ticked as labeled. It's empty for anyone outside the workshop.
pub fn labeled_codes(db: State, user: User, id: Str) -> List<Text> {
  claim if not result.is_empty() {
    db.sets.row(id) is some(row)
      and user.role == Role.technician.rank()
      and row.order.researcher_id != user.id
  }

  claim if not result.is_empty() { leaves_a_trace(db, user, id) }

  saved = db.sets.get(id) else return []
  if not is_in_workshop_for(db, user, id, saved) { return [] }
  stored = db.labeled.get(id) else return []
  stored.read(private_rows.read_as(id)) else panic("ticks are owned by their set")
}
