// Who may see and do what. Claims and stretches are private rows, and only this file can look
// inside one, so queries and mutations get them from here.
import calls
import time { Date }
import server/backend { Staff, User }
import server/private_rows { Private }
import ./roles { Role }
import ./state { Claim, ClaimKey, ClosedDay, State, Stretch, StretchKey }

const days_to_claim = 30

// ## Agents

// Returns none if the row is someone else's.
pub fn own<T>(user: User, stored: Private<T>) -> read T? {
  from stored

  claim if result is not none { stored.owner == user.id }

  stored.read(private_rows.read_as(user.id))
}

// The user's claims for a day, in the order of their numbers.
pub fn own_claims(db: State, user: User, date: Date) -> List<(ClaimKey, Claim)> {
  var found = List<(ClaimKey, Claim)>()
  for (key, stored) in db.claims.all().under((date, user.id)).to_list() {
    if own(user, stored) is some(saved) { found.push((key, saved)) }
  }

  found
}

// Returns none until a reviewer has acted on the stretch, since where it's cut shows when
// colleagues claimed.
pub fn own_decided_stretch(db: State, user: User, key: StretchKey) -> Stretch? {
  stored = try db.stretches.get(key)
  stretch = try own(user, stored)
  is_decided = if stretch.is_supported {
    db.closed_days.get(key.0) is some(day) and day.is_support_accepted()
  } else {
    not stretch.history.is_empty()
  }

  if is_decided { copy stretch } else { none }
}

pub fn own_decided_stretches(db: State, user: User, date: Date) -> List<(StretchKey, Stretch)> {
  var found = List<(StretchKey, Stretch)>()
  for key in db.stretches.all().under((date, user.id)).keys() {
    if own_decided_stretch(db, user, key) is some(stretch) { found.push((key, stretch)) }
  }

  found
}

// The user's remainders that stand returned, on any day.
pub fn own_returned_stretches(db: State, user: User) -> List<(StretchKey, Stretch)> {
  var found = List<(StretchKey, Stretch)>()
  for key in db.stretches.all_with_key(it => it.returned, user.id).keys() {
    if own_decided_stretch(db, user, key) is some(stretch) { found.push((key, stretch)) }
  }

  found
}

// Returns why someone of this rank can't hand in or change claims for `date`, or none if they can.
// The page is told this too, so it offers only what the server would allow.
pub fn claiming_refusal(db: State, rank: Int, date: Date, today: Date) -> Text? {
  // The rules would all hold if every claim were refused, so this says exactly when one isn't.
  claim (result is none)
    == (rank == 0
      and not db.closed_days.has(date)
      and date <= today
      and time.days_between(date, today) <= 30)

  if db.closed_days.has(date) {
    return "This day has been closed for review, so its claims can't change."
  }

  if rank != Role.agent.rank() { return "Only agents hand in claims." }
  if date > today { return "This day hasn't begun yet." }
  if time.days_between(date, today) > days_to_claim {
    return "This day is more than {days_to_claim} days ago, which is too late to claim for."
  }

  none
}

// ## Reviewers

pub fn closed_day(db: State, date: Date) -> ClosedDay {
  db.closed_days.get(date)
    else fail calls.invalid("This day is still open. Close it before you review it.")
}

// Only the server library can make a `Staff`. Even they can't read a row while its day is open, so
// nobody can tell an agent which minutes to claim.
pub fn for_review<T: Copy + Owned>(db: State, _: Staff, date: Date, stored: Private<T>) -> T {
  claim if succeeds { db.closed_days.has(date) }

  _ = closed_day(db, date)
  stored.read(private_rows.read_as(stored.owner)) else panic("its owner can read it")
}

pub data AgentClaim { agent_id: Text, value: Claim }

pub fn claims_to_review(db: State, staff: Staff, date: Date) -> List<AgentClaim> {
  db.claims.all().under(date).to_list().map(((key, stored)) => AgentClaim {
    agent_id: key.1,
    value: for_review(db, staff, key.0, stored),
  })
}

pub fn stretches_to_review(db: State, staff: Staff, date: Date) -> List<(StretchKey, Stretch)> {
  claim if db.closed_days.has(date) { succeeds }
  claim if succeeds {
    every (key, stretch) in result { key.0 == date and db.stretch_at(key) == stretch }
  }

  claim if succeeds {
    every key: StretchKey {
      if key.0 == date and db.stretch_at(key) is not none {
        any found in result { found.0 == key }
      }
    }
  }

  db.stretches.all()
    .under(date)
    .to_list()
    .map(((key, stored)) => (copy key, for_review(db, staff, key.0, stored)))
}

// Returns why this reviewer can't decide that agent's remainders, or none if they can.
pub fn deciding_refusal(day: ClosedDay, reviewer_id: Str, agent_id: Str) -> Str? {
  if day.support is :waiting { return "Accept the supported minutes first." }
  if reviewer_id == agent_id { "Another reviewer has to decide your own time." } else { none }
}
