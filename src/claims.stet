// An agent hands in, corrects and withdraws their claims.
import calls { Edit, Seen }
import time { Date, TimeOfDay }
import server/backend { Tx, User }
import server/private_rows { Private }
import ../share/minutes { Span, clock_text, minute_of, time_at }
import ./access
import ./clock
import ./state { Claim, Note, State }
import ./systems

// This is far more than a bad day takes, and keeps one agent from filling the server.
const max_claims_a_day = 50

// What an agent fills in.
pub data Details { system_id: Text, start: TimeOfDay, end: TimeOfDay, note: Note = "" }

pub data OwnClaim { date: Date, key number: Int, details: Details }

pub fn shown(date: Date, number: Int, saved: Claim) -> OwnClaim {
  OwnClaim { date, number, details: details_of(saved) }
}

fn details_of(saved: Claim) -> Details {
  (start, end) = (time_at(saved.span.start), time_at(saved.span.end))
  Details { system_id: saved.system_id, start, end, note: saved.note }
}

export mutation hand_in(user: User, edit db: State, edit tx: Tx, date: Date, details: Details) {
  check_may_claim(db, tx, date)
  check_in_use(db, details.system_id)
  numbers = access.own_claims(db, user, date).map(((key, _)) => key.2)
  if numbers.size >= max_claims_a_day {
    fail calls.invalid("You can have up to {max_claims_a_day} claims in a day. Extend one instead.")
  }

  number = (numbers.max() else 0) + 1
  db.claims.insert((date, user.id, number), Private(user.id, checked(db, tx.now, date, details)))
}

export mutation correct(
  user: User,
  edit db: State,
  edit tx: Tx,
  date: Date,
  number: Int,
  change: Edit<Details>,
) -> Details {
  check_may_claim(db, tx, date)
  saved = access.own_claim(db, user, (date, user.id, number))
    else fail calls.not_found("That claim has been withdrawn.")
  details = change.over(details_of(saved))
  if details.system_id != saved.system_id { check_in_use(db, details.system_id) }
  corrected = checked(db, tx.now, date, details)
  db.claims.put((date, user.id, number), Private(user.id, corrected))
  details_of(corrected)
}

export mutation withdraw(user: User, edit db: State, edit tx: Tx, seen: Seen<OwnClaim>) {
  (date, number) = (seen.value.date, seen.value.number)
  check_may_claim(db, tx, date)
  saved = access.own_claim(db, user, (date, user.id, number)) else return
  seen.check_unchanged(shown(date, number, saved))
  db.claims.remove((date, user.id, number))
}

fn check_may_claim(db: State, tx: Tx, date: Date) {
  today = clock.local(db.settings.time_zone, tx.now).date
  if access.claiming_refusal(db, tx.role, date, today) is some(reason) {
    fail calls.forbidden(reason)
  }
}

fn check_in_use(db: State, system_id: Str) {
  system = systems.find(db, system_id)
  if system.is_retired {
    fail calls.invalid("{system.name} has been retired. Choose another system.")
  }
}

// Turns what was typed into a claim, or says what's wrong with its times.
fn checked(db: State, now: Moment, date: Date, details: Details) -> Claim {
  span = Span.between(details.start, details.end) else fail calls.invalid(
    "The end has to be after the start. If it ran past midnight, end at 00:00 and claim the rest on the next day."
  )

  local = clock.local(db.settings.time_zone, now)
  if not clock.has_passed(date, span, local) {
    fail calls.invalid(
      "It's only {clock_text(minute_of(local.time))} at the center. Claim the time once it has passed."
    )
  }

  if clock.has_skipped_minute(db.settings.time_zone, date, span) {
    fail calls.invalid("The clocks went forward then. Claim the time before and after separately.")
  }

  Claim { system_id: details.system_id, span, note: details.note, saved_at: now }
}
