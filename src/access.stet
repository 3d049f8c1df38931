// Who may see and do what. Claims and stretches are private rows, and only this file can look
// inside one, so queries and mutations get them from here.
import calls
import time { Date }
import server/backend { Staff, User }
import server/private_rows { Private }
import ./roles { Role }
import ./rulings
import ./rulings { Ruling }
import ./support { ClaimedTime }
import ./state { Claim, ClaimKey, ClosedDay, State, Stretch, StretchKey }

const days_to_claim = 30

// ## Agents
// The claims on these lists say exactly what's in each, for the proofs in privacy.stet.

// Returns none if the row is someone else's.
pub fn own<T>(user: User, stored: Private<T>) -> read T? {
  from stored

  claim if result is not none { stored.owner == user.id }

  stored.read(private_rows.read_as(user.id))
}

pub fn own_claim(db: State, user: User, key: ClaimKey) -> Claim? {
  stored = try db.claims.get(key)
  copy try own(user, stored)
}

// The user's claims for a day, in the order of their numbers.
pub fn own_claims(db: State, user: User, date: Date) -> List<(ClaimKey, Claim)> {
  claim are_in_order(result)
  claim every (key, saved) in result {
    key.0 == date and key.1 == user.id and identical(own_claim(db, user, key), some(saved))
  }

  claim every key: ClaimKey {
    if key.0 == date and key.1 == user.id and own_claim(db, user, key) is not none {
      any found in result { found.0 == key }
    }
  }

  rows_at(db.claims.all().under((date, user.id)).keys(), key => own_claim(db, user, key))
}

// Returns none until a reviewer has acted on the stretch, since where it's cut shows when
// colleagues claimed.
pub fn own_decided_stretch(db: State, user: User, key: StretchKey) -> Stretch? {
  stored = try db.stretches.get(key)
  stretch = try own(user, stored)
  is_decided = if stretch.is_supported {
    db.closed_days.get(key.0) is some(day) and day.is_support_accepted()
  } else {
    not stretch.history.is_empty()
  }

  if is_decided { copy stretch } else { none }
}

pub fn own_decided_stretches(db: State, user: User, date: Date) -> List<(StretchKey, Stretch)> {
  claim are_in_order(result)
  claim every (key, stretch) in result {
    key.0 == date
      and key.1 == user.id
      and identical(own_decided_stretch(db, user, key), some(stretch))
  }

  claim every key: StretchKey {
    if key.0 == date and key.1 == user.id and own_decided_stretch(db, user, key) is not none {
      any found in result { found.0 == key }
    }
  }

  rows_at(
    db.stretches.all().under((date, user.id)).keys(),
    key => own_decided_stretch(db, user, key),
  )
}

// All that an agent is told about a claim of theirs that's set aside. The ruling's revision would
// count those on their colleagues' claims.
pub data SetAside { reviewer_id: Text, reason: Text }

// Returns none until the day's supported minutes are accepted, and for a claim that stands.
pub fn own_set_aside(db: State, user: User, key: ClaimKey) -> SetAside? {
  claim if result is not none {
    db.rulings.row(key)?.owner == user.id
      and db.closed_days.row(key.0)?.support is some(:accepted(_))
  }

  stored = try db.rulings.get(key)
  ruling = try (try own(user, stored)).last()
  :set_aside(reason) = ruling.verdict else return none
  if not (try db.closed_days.get(key.0)).is_support_accepted() { return none }
  SetAside { reviewer_id: ruling.signed.user_id, reason }
}

// The user's remainders that stand returned, on any day.
pub fn own_returned_stretches(db: State, user: User) -> List<(StretchKey, Stretch)> {
  claim are_in_order(result)
  claim every (key, stretch) in result {
    key.1 == user.id
      and identical(own_decided_stretch(db, user, key), some(stretch))
      and stretch.is_returned()
  }

  claim every key: StretchKey {
    if key.1 == user.id
        and own_decided_stretch(db, user, key) is some(stretch)
        and stretch.is_returned() {
      any found in result { found.0 == key }
    }
  }

  rows_at(
    db.stretches.all_with_key(it => it.returned, user.id).keys(),
    key => own_decided_stretch(db, user, key),
  )
}

pub spec fn are_in_order<K: Ordered + Exact, V: Exact>(rows: [(K, V)]) -> Bool {
  rows.strictly_sorted((a, b) => a.0 < b.0)
}

// Leaves out the keys for which `find` gives nothing.
fn rows_at<K: Ordered + Equal + Copy + Owned, V: Owned>(
  keys: [K],
  find: pure fn(K) -> V?,
) -> List<(K, V)> {
  proved require keys.strictly_sorted((a, b) => a < b)
  claim are_in_order(result)
  claim every (key, value) in result { keys.has(key) and identical(find(key), some(value)) }
  claim every key in keys {
    find(key) is none or any found in result { found.0 == key }
  }

  var rows = List<(K, V)>()
  for done, key in keys {
    invariant are_in_order(rows) and every row in rows { keys[..done].has(row.0) }

    if find(key) is some(value) { rows.push((key, value)) }
  }

  rows
}

// Returns why someone of this rank can't hand in or change claims for `date`, or none if they can.
// The page is told this too, so it offers only what the server would allow.
pub fn claiming_refusal(db: State, rank: Int, date: Date, today: Date) -> Text? {
  // The rules would all hold if every claim were refused, so this says exactly when one isn't.
  claim (result is none)
    == (rank == 0
      and not db.closed_days.has(date)
      and date <= today
      and time.days_between(date, today) <= 30)

  if db.closed_days.has(date) {
    return "This day has been closed for review, so its claims can't change."
  }

  if rank != Role.agent.rank() { return "Only agents hand in claims." }
  if date > today { return "This day hasn't begun yet." }
  if time.days_between(date, today) > days_to_claim {
    return "This day is more than {days_to_claim} days ago, which is too late to claim for."
  }

  none
}

// ## Reviewers

pub fn closed_day(db: State, date: Date) -> ClosedDay {
  db.closed_days.get(date)
    else fail calls.invalid("This day is still open. Close it before you review it.")
}

// Only the server library can make a `Staff`. Even they can't read a row while its day is open, so
// nobody can tell an agent which minutes to claim. This can't tell which day a row is from, so it's
// private, and each caller takes the date from the row's key.
fn for_review<T: Copy + Owned>(db: State, _: Staff, date: Date, stored: Private<T>) -> T {
  claim if succeeds { db.closed_days.has(date) }

  _ = closed_day(db, date)
  stored.read(private_rows.read_as(stored.owner)) else panic("its owner can read it")
}

pub fn stretch_to_review(db: State, staff: Staff, key: StretchKey) -> Stretch {
  claim if succeeds { db.closed_days.has(key.0) }

  for_review(db, staff, key.0, db.stretches.get(key) else fail calls.not_found())
}

pub fn claim_to_review(db: State, staff: Staff, key: ClaimKey) -> Claim {
  claim if succeeds { db.claim_at(key) == result }

  for_review(db, staff, key.0, db.claims.get(key) else fail calls.not_found())
}

pub fn rulings_to_review(db: State, staff: Staff, key: ClaimKey) -> List<Ruling> {
  for_review(db, staff, key.0, db.rulings.get(key) else return [])
}

pub data AgentClaim { agent_id: Text, number: Int, value: Claim, rulings: List<Ruling> }

pub fn AgentClaim.claimed_time(self) -> ClaimedTime {
  @value.claimed_time(@agent_id, rulings.stands(@rulings))
}

pub fn claims_to_review(db: State, staff: Staff, date: Date) -> List<AgentClaim> {
  db.claims.all().under(date).to_list().map(((key, stored)) => AgentClaim {
    agent_id: key.1,
    number: key.2,
    value: for_review(db, staff, key.0, stored),
    rulings: rulings_to_review(db, staff, key),
  })
}

pub fn stretches_to_review(db: State, staff: Staff, date: Date) -> List<(StretchKey, Stretch)> {
  claim if db.closed_days.has(date) { succeeds }
  claim if succeeds {
    every (key, stretch) in result { key.0 == date and db.stretch_at(key) == stretch }
  }

  claim if succeeds {
    every key: StretchKey {
      if key.0 == date and db.stretch_at(key) is not none {
        any found in result { found.0 == key }
      }
    }
  }

  db.stretches.all()
    .under(date)
    .to_list()
    .map(((key, stored)) => (copy key, for_review(db, staff, key.0, stored)))
}

// Returns why this reviewer can't accept a closed day's supported minutes, or none if they can.
pub fn accepting_refusal(db: State, staff: Staff, reviewer_id: Str, date: Date) -> Text? {
  rows = db.stretches.all().under((date, reviewer_id)).to_list()
  if rows.any(((key, stored)) => for_review(db, staff, key.0, stored).is_supported) {
    return "Some of these minutes are your own, so another reviewer has to accept them."
  }

  none
}

// Returns why this reviewer can't set aside or restore a closed day's claims for this system, or
// none if they can.
pub fn ruling_refusal(
  db: State,
  staff: Staff,
  reviewer_id: Str,
  date: Date,
  system_id: Str,
) -> Text? {
  spec is_own_system = any key: ClaimKey {
    key.0 == date and key.1 == reviewer_id and db.claim_at(key)?.system_id == system_id
  }

  claim succeeds == db.closed_days.has(date)
  claim if succeeds {
    (result is none) == (db.closed_days.row(date)?.support is some(:waiting) and not is_own_system)
  }

  if closed_day(db, date).support is not :waiting {
    return "Claims can only be set aside or restored while supported minutes wait to be accepted."
  }

  rows = db.claims.all().under((date, reviewer_id)).to_list()
  if rows.any(((key, stored)) => for_review(db, staff, key.0, stored).system_id == system_id) {
    return "You claimed this system too, so it's up to another reviewer."
  }

  none
}

// Returns why this reviewer can't decide that agent's remainders, or none if they can.
pub fn deciding_refusal(day: ClosedDay, reviewer_id: Str, agent_id: Str) -> Str? {
  if day.support is :waiting { return "Accept the supported minutes first." }
  if reviewer_id == agent_id { "Another reviewer has to decide your own time." } else { none }
}
