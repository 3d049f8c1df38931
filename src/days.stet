// A reviewer closes a day, and then accepts its supported minutes.
import calls { Seen }
import time { Date }
import server/backend { Staff, Tx }
import server/private_rows { Private }
import ./access
import ./clock
import ./state { ClosedDay, State, Stretch, StretchKey, signature }
import ./support

// What a reviewer agrees to when they close a day.
pub data Closing { date: Date, required: Int }

// The stretches are worked out here, once, since the claims can't change afterwards.
export mutation close(staff: Staff, edit db: State, edit tx: Tx, seen: Seen<Closing>) {
  (date, required) = (seen.value.date, db.settings.required)
  if db.closed_days.has(date) { fail calls.invalid("This day has already been closed.") }
  if date > clock.local(db.settings.time_zone, tx.now).date {
    fail calls.invalid("This day hasn't begun yet.")
  }

  seen.check_unchanged(
    Closing { date, required },
    message: "An admin has changed the required number of agents. Look at it, and close the day again.",
  )

  day = ClosedDay { required, closed: signature(tx), support: :none_found }
  db.closed_days.insert(date, day)
  claims = access.claims_to_review(db, staff, date)
  cuts = support.split(claims.map(row => row.value.lost_by(row.agent_id)), required)
  for cut in cuts {
    // For the proof of the rules: the loop only adds rows to this day, each owned by its agent.
    invariant every key: StretchKey {
      identical(db.stretches.row(key), (old db).stretches.row(key))
        or (key.0 == date
          and (old db).stretches.row(key) is none
          and db.stretches.row(key)?.owner == key.1
          and db.stretch_at(key)?.history == [])
    }

    stretch = Stretch { span: cut.span, is_supported: cut.is_supported }
    db.stretches.insert(
      (date, cut.agent_id, cut.system_id, cut.span.start),
      Private(cut.agent_id, stretch),
    )
  }

  if cuts.any(cut => cut.is_supported) {
    db.closed_days.put(date, ClosedDay { ..day, support: :waiting })
  }
}

// This takes no `Seen`, since a closed day's supported minutes never change. If two reviewers press
// at once, the first one's name stands.
export mutation accept_supported(_: Staff, edit db: State, edit tx: Tx, date: Date) {
  day = access.closed_day(db, date)
  if day.support is :waiting {
    db.closed_days.put(date, ClosedDay { ..day, support: :accepted(signature(tx)) })
  }
}
