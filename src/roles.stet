// Each account has one role, which is saved as its rank (`user.role`). An export that takes `Staff`
// in place of `User` refuses anyone who is below a senior.

pub type Role = crew | apprentice | senior | admin

// The gaps are for roles that are added later, since a saved rank can't change its meaning.
pub table Role.rank(self) -> Int {
  :crew       => 0
  :apprentice => 1
  :senior     => 3
  :admin      => 5
}

pub fn with_rank(rank: Int) -> Role {
  Role.all.filter(role => role.rank() <= rank).max_by(role => role.rank()) else :crew
}

// An admin can do all that a senior can.
pub fn is_senior(rank: Int) -> Bool { rank >= Role.senior.rank() }

claim every role: Role { is_senior(role.rank()) == (role is :senior | :admin) }

// The roles that someone of this rank may give to others.
pub fn given_by(rank: Int) -> List<Role> {
  match with_rank(rank) {
    :admin => [:crew, :apprentice, :senior, :admin]
    :senior => [:crew, :apprentice]
    :crew | :apprentice => []
  }
}
