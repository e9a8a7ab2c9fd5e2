// Who may see and do what. Queries and mutations ask these functions, and don't test the user
// themselves.
import calls
import server/backend { User }
import ./part_set { PartSet }
import ./roles
import ./roles { Role }
import ./state { State }

// ## Roles

// What a role lets someone do, whichever set it's about.
pub type Duty = order_sets | see_all_sets | keep_list | manage_people

table has_duty(role: Role, duty: Duty) -> Bool {
  :researcher             | :order_sets                 => true
  :technician or :manager | :see_all_sets or :keep_list => true
  :manager                | :manage_people              => true
  _                       | _                           => false
}

table Duty.refusal(self) -> Str {
  :order_sets    => "Only researchers can order a set."
  :see_all_sets  => "Only technicians and managers can see everyone's sets."
  :keep_list     => "Only technicians and managers can change the workshop's list."
  :manage_people => "Only managers can change people's accounts."
}

fn role_of(user: User) -> Role { roles.with_rank(user.role) }

pub fn duties(user: User) -> List<Duty> { Duty.all.filter(duty => has_duty(role_of(user), duty)) }

pub fn permit(user: User, duty: Duty) {
  if not has_duty(role_of(user), duty) { fail calls.forbidden(duty.refusal()) }
}

// ## Sets

pub fn is_own(user: User, saved: PartSet) -> Bool { saved.order.researcher_id == user.id }

// Gives each set with its id, oldest first.
pub fn visible_sets(db: State, user: User) -> List<(Text, PartSet)> {
  if has_duty(role_of(user), :see_all_sets) { return db.sets.all().to_list() }
  db.sets.all_with_key(it => it.researcher, user.id).to_list()
}

// Another researcher's set gets the same answer as one that doesn't exist.
pub fn visible_set(db: State, user: User, id: Str) -> PartSet {
  claim if succeeds and role_of(user) is :researcher { result.order.researcher_id == user.id }

  if db.sets.get(id) is some(saved)
      and (is_own(user, saved) or has_duty(role_of(user), :see_all_sets)) {
    return saved
  }

  fail calls.not_found("There's no such set, or it isn't yours.")
}
