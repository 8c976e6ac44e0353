// Each account has one role, which is saved as its rank (`user.role`). An export that takes `Staff`
// in place of `User` is for mediators and coordinators.

pub type Role = resident | mediator | coordinator

// The gap is for roles that you add later, since a saved rank can't change its meaning.
pub table Role.rank(self) -> Int {
  :resident    => 0
  :mediator    => 1
  :coordinator => 5
}

// Whether a saved rank is a mediator's or a coordinator's. Claims and rules spell this out for
// themselves, so that a slip here can't change them too.
pub fn is_staff(rank: Int) -> Bool { rank >= Role.mediator.rank() }

// This is the role that was saved. For whether someone has a coordinator's powers, ask
// `powers.role_of`.
pub fn with_rank(rank: Int) -> Role {
  Role.all.filter(role => role.rank() <= rank).max_by(role => role.rank()) else :resident
}
