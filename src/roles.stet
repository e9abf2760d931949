// Each account has one role, which is saved as its rank (`user.role`). A role may do all that the
// lower ones may. An export that takes `Staff` in place of `User` is only for supervisors.

// Everyone who joins waits for a supervisor to give them one of the other roles.
pub type Role = waiting | crew | dispatcher | supervisor

// The gaps are for roles that are added later, since a saved rank can't change its meaning.
pub table Role.rank(self) -> Int {
  :waiting    => 0
  :crew       => 10
  :dispatcher => 20
  :supervisor => 30
}

// Every claim about who may do what compares these ranks, so none of them could notice a slip here.
// Someone who joins is given 0.
claim Role.waiting.rank() == 0
claim Role.waiting.rank() < Role.crew.rank() < Role.dispatcher.rank() < Role.supervisor.rank()

pub fn with_rank(rank: Int) -> Role {
  Role.all.filter(role => role.rank() <= rank).max_by(role => role.rank()) else :waiting
}
