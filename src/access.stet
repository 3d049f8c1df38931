// Who may see and do what. Claims and stretches are private rows, and only this file can look
// inside one, so queries and mutations get them from here.
import calls
import time { Date }
import server/backend { Staff, User }
import server/private_rows { Private }
import ./roles { Role }
import ./state { Claim, ClosedDay, State, Stretch, StretchKey }

const days_to_claim = 30

// ## Agents

// Returns none if the row is someone else's.
pub fn own<T>(user: User, stored: Private<T>) -> read T? {
  from stored

  claim if result is not none { stored.owner == user.id }

  stored.read(private_rows.read_as(user.id))
}

// The user's claims for a day, by number.
pub fn own_claims(db: State, user: User, date: Date) -> Map<Int, Claim> {
  var found = Map<Int, Claim>()
  for row in db.claims.all().under((date, user.id)) {
    if own(user, row.value()) is some(saved) { found[row.key().2] = saved }
  }

  found
}

pub fn own_stretch(db: State, user: User, key: StretchKey) -> Stretch? {
  stored = try db.stretches.get(key)
  copy try own(user, stored)
}

pub fn own_stretches(db: State, user: User, date: Date) -> List<(StretchKey, Stretch)> {
  var found = List<(StretchKey, Stretch)>()
  for row in db.stretches.all().under((date, user.id)) {
    if own(user, row.value()) is some(stretch) { found.push((row.key(), stretch)) }
  }

  found
}

// Returns why someone of this rank can't hand in or change claims for `date`, or none if they can.
// The page is told this too, so it offers only what the server would allow.
pub fn claiming_refusal(db: State, rank: Int, date: Date, today: Date) -> Text? {
  // The rules would all hold if every claim were refused, so this says exactly when one isn't.
  claim (result is none)
    == (rank == 0
      and not db.closed_days.has(date)
      and date <= today
      and time.days_between(date, today) <= 30)

  if db.closed_days.has(date) {
    return "This day has been closed for review, so its claims can't change."
  }

  if rank != Role.agent.rank() { return "Only agents hand in claims." }
  if date > today { return "This day hasn't begun yet." }
  if time.days_between(date, today) > days_to_claim {
    return "This day is more than {days_to_claim} days ago, which is too late to claim for."
  }

  none
}

// ## Reviewers

pub fn closed_day(db: State, date: Date) -> ClosedDay {
  db.closed_days.get(date)
    else fail calls.invalid("This day is still open. Close it before you review it.")
}

// Only the server library can make a `Staff`. Even they can't read a row while its day is open, so
// nobody can tell an agent which minutes to claim.
pub fn for_review<T: Copy + Owned>(db: State, _: Staff, date: Date, stored: Private<T>) -> T {
  claim if succeeds { db.closed_days.has(date) }

  _ = closed_day(db, date)
  stored.read(private_rows.read_as(stored.owner)) else panic("its owner can read it")
}

pub data AgentClaim { agent_id: Text, value: Claim }

pub fn claims_to_review(db: State, staff: Staff, date: Date) -> List<AgentClaim> {
  db.claims.all().under(date).to_list().map(((key, stored)) => AgentClaim {
    agent_id: key.1,
    value: for_review(db, staff, key.0, stored),
  })
}

pub fn stretches_to_review(db: State, staff: Staff, date: Date) -> List<(StretchKey, Stretch)> {
  claim if db.closed_days.has(date) { succeeds }
  claim if succeeds {
    every (key, stretch) in result { key.0 == date and db.stretch_at(key) == stretch }
  }

  claim if succeeds {
    every key: StretchKey {
      if key.0 == date and db.stretch_at(key) is not none {
        any found in result { found.0 == key }
      }
    }
  }

  db.stretches.all()
    .under(date)
    .to_list()
    .map(((key, stored)) => (copy key, for_review(db, staff, key.0, stored)))
}

// Returns why this reviewer can't decide that agent's remainders, or none if they can.
pub fn deciding_refusal(day: ClosedDay, reviewer_id: Str, agent_id: Str) -> Str? {
  if day.support is :waiting { return "Accept the supported minutes first." }
  if reviewer_id == agent_id { "Another reviewer has to decide your own time." } else { none }
}
