// Each account has one role, which is saved as its rank (`user.role`). A higher role doesn't
// include a lower one, so access.stet lists what each may do. An export that takes `Staff` in place
// of `User` is only for managers.

pub type Role = researcher | technician | manager

// The gap is for roles that are added later, since a saved rank can't change its meaning.
pub table Role.rank(self) -> Int {
  :researcher => 0
  :technician => 1
  :manager    => 5
}

pub fn with_rank(rank: Int) -> Role {
  claim every role: Role {
    if rank == role.rank() { result == role }
  }

  if rank >= Role.manager.rank() { return :manager }
  if rank == Role.technician.rank() { :technician } else { :researcher }
}
