// Each account has one role, which is saved as its rank (`user.role`). An export that takes `Staff`
// in place of `User` is only for administrators. Being a manager isn't a role, but a place on the
// chart.

pub type Role = employee | admin

// The gap is for roles that are added later, since a saved rank can't change its meaning.
pub table Role.rank(self) -> Int {
  :employee => 0
  :admin    => 5
}

pub fn with_rank(rank: Int) -> Role {
  if rank >= Role.admin.rank() { :admin } else { :employee }
}
