// Each account has one role, which is saved as its rank (`user.role`). It says who looks after the
// accounts, and is apart from a person's part in the family, since the learner may well be the one
// who sets the server up. An export that takes `Staff` refuses anyone but an organizer.

pub type Role = member | organizer

// The gap is for roles that are added later, since a saved rank can't change its meaning.
pub table Role.rank(self) -> Int {
  :member    => 0
  :organizer => 5
}

pub fn is_organizer(rank: Int) -> Bool { rank >= Role.organizer.rank() }
