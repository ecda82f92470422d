// Each account has one role, which is saved as its rank (`user.role`). Whoever joins starts out
// waiting. An export that takes `Staff` in place of `User` is only for a collector.

pub type Role = waiting | friend | family | collector

// The gaps are for roles that are added later, since a saved rank can't change its meaning.
pub table Role.rank(self) -> Int {
  :waiting   => 0
  :friend    => 10
  :family    => 20
  :collector => 30
}

pub fn with_rank(rank: Int) -> Role {
  // The rules and the code both call this, so only these claims would notice a mistake in it.
  claim result is :waiting or result.rank() <= rank
  claim every role: Role { role.rank() > rank or role.rank() <= result.rank() }

  if rank >= Role.collector.rank() { return :collector }
  if rank >= Role.family.rank() { return :family }
  if rank >= Role.friend.rank() { :friend } else { :waiting }
}

expect Role.all.all(role => with_rank(role.rank()) == role)
