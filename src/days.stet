// A reviewer closes a day, and then accepts its supported minutes.
import calls { Seen }
import time { Date }
import server/backend { Staff, Tx }
import server/private_rows { Private }
import server/store
import ./access
import ./clock
import ./state { ClosedDay, State, Stretch, StretchIndexes, StretchKey, signature }
import ./support
import ./support { Cut }

// What a reviewer agrees to when they close a day.
pub data Closing { date: Date, required: Int }

// The stretches are worked out here, once, since the claims can't change afterwards.
export mutation close(staff: Staff, edit db: State, edit tx: Tx, seen: Seen<Closing>) {
  (date, required) = (seen.value.date, db.settings.required)
  if db.closed_days.has(date) { fail calls.invalid("This day has already been closed.") }
  if date > clock.local(db.settings.time_zone, tx.now).date {
    fail calls.invalid("This day hasn't begun yet.")
  }

  seen.check_unchanged(
    Closing { date, required },
    message: "An admin has changed the required number of agents. Look at it, and close the day again.",
  )

  if db.stretches.count_under(date) > 0 { panic("stretches are only made as their day closes") }
  day = ClosedDay { required, closed: signature(tx), support: :none_found }
  db.closed_days.insert(date, day)
  claims = access.claims_to_review(db, staff, date)
  cuts = support.split(claims.map(row => row.lost()), required)
  save_stretches(edit db.stretches, date, cuts)
  if cuts.any(cut => cut.is_supported) {
    db.closed_days.put(date, ClosedDay { ..day, support: :waiting })
  }
}

type Stretches = store.Table<StretchKey, Private<Stretch>, store.InMemory, StretchIndexes>

fn save_stretches(edit stretches: Stretches, date: Date, cuts: [Cut]) {
  // For the proof of the rules: this adds a row for each cut, and changes no other.
  claim stretches.count_in(:under(date)) == (old stretches).count_in(:under(date)) + cuts.size
  claim every cut in cuts { stretches.row(key_for(date, cut)) == row_for(cut) }
  claim every key: StretchKey {
    identical(stretches.row(key), (old stretches).row(key))
      or ((old stretches).row(key) is none and any cut in cuts {
        key == key_for(date, cut) and identical(stretches.row(key), some(row_for(cut)))
      })
  }

  for done, cut in cuts {
    invariant stretches.count_in(:under(date)) == (old stretches).count_in(:under(date)) + done

    stretches.insert(key_for(date, cut), row_for(cut))
  }
}

fn key_for(date: Date, cut: Cut) -> StretchKey {
  (date, cut.agent_id, cut.system_id, cut.span.start)
}

fn row_for(cut: Cut) -> Private<Stretch> {
  Private(cut.agent_id, Stretch { span: cut.span, is_supported: cut.is_supported })
}

// The supported minutes that a reviewer saw. They only change along with the day's revision.
pub data Accepting { date: Date, revision: Int }

// If two reviewers press at once, the first one's name stands.
export mutation accept_supported(staff: Staff, edit db: State, edit tx: Tx, seen: Seen<Accepting>) {
  // The rules would all hold if this did nothing, or accepted minutes that nobody had seen.
  spec is_current = (old db).closed_days.row(seen.value.date)?.revision == seen.value.revision
  spec has_own = any key: StretchKey {
    key.0 == seen.value.date
      and key.1 == (old tx).user_id
      and (old db).stretch_at(key)?.is_supported == true
  }

  claim succeeds == (is_current and not has_own)
  claim if succeeds {
    db.closed_days.row(seen.value.date) is some(saved)
      and saved.revision == seen.value.revision
      and saved.support is not :waiting
  }

  date = seen.value.date
  day = access.closed_day(db, date)
  seen.check_unchanged(
    Accepting { date, revision: day.revision },
    message: "Someone has just set a claim aside or restored one. Look at the supported minutes again.",
  )

  if access.accepting_refusal(db, staff, tx.user_id, date) is some(reason) {
    fail calls.forbidden(reason)
  }

  if day.support is :waiting {
    db.closed_days.put(date, ClosedDay { ..day, support: :accepted(signature(tx)) })
  }
}
