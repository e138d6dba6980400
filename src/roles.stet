// Each account has one role, which is saved as its rank (`user.role`).

pub type Role = staff | buyer

// The gap is for roles that are added later, since a saved rank can't change its meaning.
pub table Role.rank(self) -> Int {
  :staff => 0
  :buyer => 5
}

pub fn is_buyer(rank: Int) -> Bool { rank >= Role.buyer.rank() }

pub fn with_rank(rank: Int) -> Role {
  if is_buyer(rank) { :buyer } else { :staff }
}
