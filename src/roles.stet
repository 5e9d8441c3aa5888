// Each account has one role, which is saved as its rank (`user.role`). An export that takes `Staff`
// in place of `User` refuses anyone whose rank is below a supervisor's.

pub type Role = player | supervisor | admin

// Accounts are saved with these numbers, so they can't change.
pub table Role.rank(self) -> Int {
  :player     => 0
  :supervisor => 1
  :admin      => 5
}

claim Role.player.rank() < Role.supervisor.rank() < Role.admin.rank()

pub fn with_rank(rank: Int) -> Role {
  Role.all.filter(role => role.rank() <= rank).max_by(role => role.rank()) else :player
}
