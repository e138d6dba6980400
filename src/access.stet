// Who may see and do what. Queries and mutations get their rows from these functions, and don't
// test the user themselves. Every account belongs to the shop, so a `User` is at least staff.
import calls
import server/backend { User }
import ./roles
import ./state { Sample, State }

// Only `as_buyer` can make one of these, so a function that takes one can't be called for staff.
pub check Buyer {}

pub fn as_buyer(user: User) -> Buyer {
  claim succeeds == (user.role >= roles.Role.buyer.rank())

  if not roles.is_buyer(user.role) { fail calls.forbidden("That's only for the shop's buyer.") }
  Buyer {}
}

// ## Samples

// Gives each sample with its id, newest first.
pub fn samples(db: State, _user: User) -> List<(Text, Sample)> {
  db.samples.all().reversed().map(row => (row.key(), row.value()))
}
