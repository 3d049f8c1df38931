// Who may see and do what. Claims are private rows, and only this file can look inside one, so
// queries and mutations get them from here.
import time { Date }
import server/backend { User }
import server/private_rows { Private }
import ./roles { Role }
import ./state { Claim, State }

const days_to_claim = 30

// Returns none if the row is someone else's.
pub fn own<T>(user: User, stored: Private<T>) -> read T? {
  from stored

  claim if result is not none { stored.owner == user.id }

  stored.read(private_rows.read_as(user.id))
}

// The user's claims for a day, by number.
pub fn own_claims(db: State, user: User, date: Date) -> Map<Int, Claim> {
  var found = Map<Int, Claim>()
  for row in db.claims.all().under((date, user.id)) {
    if own(user, row.value()) is some(saved) { found[row.key().2] = saved }
  }

  found
}

// Returns why someone of this rank can't hand in or change claims for `date`, or none if they can.
// The page is told this too, so it offers only what the server would allow.
pub fn claiming_refusal(rank: Int, date: Date, today: Date) -> Text? {
  if rank != Role.agent.rank() { return "Only agents hand in claims." }
  if date > today { return "This day hasn't begun yet." }
  if time.days_between(date, today) > days_to_claim {
    return "This day is more than {days_to_claim} days ago, which is too late to claim for."
  }

  none
}
