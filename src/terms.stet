// The words that the claims use, written from SPEC.md and NOTES.md. None of this is built, and it
// calls none of the code that it's used to judge.
part of state

// ## People

pub spec fn is_collector(user: User) -> Bool { user.role >= Role.collector.rank() }

// The collector is one of the family.
pub spec fn is_of_family(user: User) -> Bool { user.role >= Role.family.rank() }

pub spec fn is_friend(user: User) -> Bool { Role.friend.rank() <= user.role < Role.family.rank() }
