// A reviewer closes a day, sets aside any claim that they don't believe, and then accepts its
// supported minutes.
import calls { Seen }
import time { Date }
import server/backend { Staff, Tx }
import server/private_rows { Private }
import ./access
import ./clock
import ./history { Message }
import ./rulings
import ./rulings { Ruling, Verdict }
import ./state { ClosedDay, State, StretchKey, signature }
import ./stretch_rows
import ./support
import ./support { Cut }

// What a reviewer agrees to when they close a day.
pub data Closing { date: Date, required: Int }

export mutation close(staff: Staff, edit db: State, edit tx: Tx, seen: Seen<Closing>) {
  (date, required) = (seen.value.date, db.settings.required)
  if db.closed_days.has(date) { fail calls.invalid("This day has already been closed.") }
  if date > clock.local(db.settings.time_zone, tx.now).date {
    fail calls.invalid("This day hasn't begun yet.")
  }

  seen.check_unchanged(
    Closing { date, required },
    message: "An admin has changed the required number of agents. Look at it, and close the day again.",
  )

  if db.stretches.count_under(date) > 0 { panic("stretches are only made as their day closes") }
  day = ClosedDay { required, closed: signature(tx), support: :none_found }
  db.closed_days.insert(date, day)
  cuts = cut_up(db, staff, date, required)
  stretch_rows.add_day(edit db.stretches, date, cuts)
  if cuts.any(cut => cut.is_supported) {
    db.closed_days.put(date, ClosedDay { ..day, support: :waiting })
  }
}

// A claim as a reviewer saw it. Its rulings only grow, so their number shows any change.
pub data ClaimRef { date: Date, agent_id: Text, number: Int, rulings: Int }

export mutation set_aside(
  staff: Staff,
  edit db: State,
  edit tx: Tx,
  seen: Seen<ClaimRef>,
  reason: Message,
) {
  rule_on(staff, edit db, tx, seen, :set_aside(reason))
}

export mutation restore(staff: Staff, edit db: State, edit tx: Tx, seen: Seen<ClaimRef>) {
  rule_on(staff, edit db, tx, seen, :restored)
}

// The supported minutes that a reviewer saw. They only change along with the day's revision.
pub data Accepting { date: Date, revision: Int }

// If two reviewers press at once, the first one's name stands.
export mutation accept_supported(staff: Staff, edit db: State, edit tx: Tx, seen: Seen<Accepting>) {
  // The rules would all hold if this did nothing, or accepted minutes that nobody had seen.
  spec is_current = (old db).closed_days.row(seen.value.date)?.revision == seen.value.revision
  spec has_own = any key: StretchKey {
    key.0 == seen.value.date
      and key.1 == (old tx).user_id
      and (old db).stretch_at(key)?.is_supported == true
  }

  claim succeeds == (is_current and not has_own)
  claim if succeeds {
    db.closed_days.row(seen.value.date) is some(saved)
      and saved.revision == seen.value.revision
      and saved.support is not :waiting
  }

  date = seen.value.date
  day = access.closed_day(db, date)
  seen.check_unchanged(
    Accepting { date, revision: day.revision },
    message: "Someone has just set a claim aside or restored one. Look at the supported minutes again.",
  )

  if access.accepting_refusal(db, staff, tx.user_id, date) is some(reason) {
    fail calls.forbidden(reason)
  }

  if day.support is :waiting {
    db.closed_days.put(date, ClosedDay { ..day, support: :accepted(signature(tx)) })
  }
}

// Records the ruling, and cuts up the day afresh with the claims that now stand.
fn rule_on(staff: Staff, edit db: State, tx: Tx, seen: Seen<ClaimRef>, verdict: Verdict) {
  date = seen.value.date
  key = (date, copy seen.value.agent_id, seen.value.number)
  day = access.closed_day(db, date)
  system_id = access.claim_to_review(db, staff, key).system_id
  if access.ruling_refusal(db, staff, tx.user_id, date, system_id) is some(reason) {
    fail calls.forbidden(reason)
  }

  var made = access.rulings_to_review(db, staff, key)
  if rulings.refusal(made, verdict) is some(reason) { fail calls.invalid(reason) }
  seen.check_unchanged(
    ClaimRef { ..seen.value, rulings: made.size },
    message: "Someone else has just acted on this claim. Look at it again.",
  )

  if access.stretches_to_review(db, staff, date)
      .any(((_, stretch)) => not stretch.history.is_empty()) {
    panic("no remainder is decided while the supported minutes wait")
  }

  prove every other: StretchKey {
    if other.0 == date and db.stretch_at(other) is some(stretch) { stretch.history.is_empty() }
  }

  revision = day.revision + 1
  made.push(Ruling { verdict, signed: signature(tx), revision })
  db.rulings.put(key, Private(key.1, made))
  db.closed_days.put(date, ClosedDay { ..day, revision })
  cuts = cut_up(db, staff, date, day.required)
  stretch_rows.replace_day(edit db.stretches, date, cuts)

  // For the proof of the rules: the day had no decisions to lose, and it has none now.
  prove every other: StretchKey {
    if other.0 == date and db.stretch_at(other) is some(stretch) { stretch.history.is_empty() }
  }
}

fn cut_up(db: State, staff: Staff, date: Date, required: Int) -> List<Cut> {
  claims = access.claims_to_review(db, staff, date).map(row => row.claimed_time())
  prove identical(claims, db.claimed_on(date))  // which is what the rules cut up
  support.split(claims, required)
}
