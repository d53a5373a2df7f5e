// Each account has one role, which is saved as its rank (`user.role`). A higher role doesn't
// include a lower one: src/state/access.stet says what each may do.

// Whoever joins starts at rank 0. The gaps are for later roles, since a saved rank can't change its
// meaning.
pub table Role | rank: Int | label: Str {
  waiting      | 0         | "Waiting to be let in"
  worker       | 10        | "Worker"
  leader       | 20        | "Crew leader"
  officer      | 30        | "Safety officer"
  manager      | 50        | "Site manager"
}

// A rank that no role has gives no rights.
pub table with_rank(rank: Int) -> Role {
  10   => :worker
  20   => :leader
  30   => :officer
  50   => :manager
  else => :waiting
}

claim every role: Role { with_rank(role.rank) == role }
