// Who may see and do what. Queries and mutations ask these functions, and don't test the user
// themselves.
import calls
import server/backend { User }
import ./roles
import ./roles { Role }

// What a role lets someone do, whichever set it's about.
pub type Duty = keep_list | manage_people

table has_duty(role: Role, duty: Duty) -> Bool {
  :technician or :manager | :keep_list     => true
  :manager                | :manage_people => true
  _                       | _              => false
}

table Duty.refusal(self) -> Str {
  :keep_list     => "Only technicians and managers can change the workshop's list."
  :manage_people => "Only managers can change people's accounts."
}

pub fn duties(user: User) -> List<Duty> {
  Duty.all.filter(duty => has_duty(roles.with_rank(user.role), duty))
}

pub fn permit(user: User, duty: Duty) {
  if not has_duty(roles.with_rank(user.role), duty) { fail calls.forbidden(duty.refusal()) }
}
