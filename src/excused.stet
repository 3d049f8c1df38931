// The spreadsheet's rows. An agent's performance is corrected by these, so the claims tie them to
// what's saved.
import time { Date }
import server/backend { Staff }
import ../share/minutes { Span, minutes_per_day }
import ./access
import ./state { State, StretchKey }
import ./turns { ExcusedTime, one_system_at_a_time }

pub data Row { date: Date, agent_id: Text, system_id: Text, span: Span }

// Whether the stretch that's saved under this key has the minute, and has been accepted.
pub spec fn excuses(db: State, key: StretchKey, minute: Int) -> Bool {
  stretch = db.stretch_at(key) else return false
  day = db.closed_days.row(key.0) else return false
  is_accepted = if stretch.is_supported {
    day.support is :accepted(_)
  } else {
    stretch.history.last()?.act is some(:accepted)
  }

  is_accepted and stretch.span.start <= minute < stretch.span.end
}

spec fn is_accepted(db: State, row: Row) -> Bool {
  every minute in row.span.start..row.span.end {
    any key: StretchKey {
      key.0 == row.date
        and key.1 == row.agent_id
        and key.2 == row.system_id
        and excuses(db, key, minute)
    }
  }
}

// Whether the minute is supported, and has been accepted too.
spec fn excuses_as_supported(db: State, key: StretchKey, minute: Int) -> Bool {
  excuses(db, key, minute) and db.stretch_at(key)?.is_supported == true
}

// Whether colleagues backed this minute of the row's agent's, but not for the row's system.
spec fn belongs_elsewhere(db: State, row: Row, minute: Int) -> Bool {
  (any key: StretchKey {
    key.0 == row.date and key.1 == row.agent_id and excuses_as_supported(db, key, minute)
  })
    and every key: StretchKey {
      key.0 != row.date
        or key.1 != row.agent_id
        or key.2 != row.system_id
        or not excuses_as_supported(db, key, minute)
    }
}

spec fn blames_rightly(db: State, row: Row) -> Bool {
  every minute in row.span.start..row.span.end { not belongs_elsewhere(db, row, minute) }
}

// The minute after the row's last wasn't accepted for its system, or has to go under another.
spec fn runs_to_its_end(db: State, row: Row) -> Bool {
  belongs_elsewhere(db, row, row.span.end) or every key: StretchKey {
    key.0 != row.date
      or key.1 != row.agent_id
      or key.2 != row.system_id
      or not excuses(db, key, row.span.end)
  }
}

spec fn is_listed(rows: [Row], db: State, key: StretchKey) -> Bool {
  every minute in 0..minutes_per_day {
    if excuses(db, key, minute) {
      any row in rows {
        row.date == key.0 and row.agent_id == key.1 and row.span.has(minute)
      }
    }
  }
}

// An agent's rows for a day go by their start, and never overlap, whatever their systems.
spec fn are_apart(rows: [Row]) -> Bool {
  every later in 0..rows.size {
    every earlier in 0..later {
      rows[earlier].date != rows[later].date
        or rows[earlier].agent_id != rows[later].agent_id
        or rows[earlier].span.end <= rows[later].span.start
    }
  }
}

pub fn rows(db: State, staff: Staff, first: Date, last: Date) -> List<Row> {
  // The rows have only minutes that were accepted for their system, every accepted minute, and each
  // once.
  claim succeeds and every row in result { first <= row.date <= last and is_accepted(db, row) }
  claim succeeds
    and every key: StretchKey { not (first <= key.0 <= last) or is_listed(result, db, key) }
  claim succeeds and are_apart(result)

  // Whatever remainders are accepted, a supported minute is under a system that colleagues backed.
  claim succeeds and every row in result { blames_rightly(db, row) }

  // Time that runs on with the same system is only cut where another's supported minutes come in.
  claim succeeds and every row in result { runs_to_its_end(db, row) }

  dates = first.through(last)
  var found = List<Row>()
  for done, date in dates {
    invariant every key: StretchKey { not dates[..done].has(key.0) or is_listed(found, db, key) }
    invariant are_apart(found) and every row in found { dates[..done].has(row.date) }

    found.append(rows_on(db, staff, date))
  }

  found
}

fn rows_on(db: State, staff: Staff, date: Date) -> List<Row> {
  claim succeeds and every row in result { row.date == date and is_accepted(db, row) }
  claim succeeds and every key: StretchKey { key.0 != date or is_listed(result, db, key) }
  claim succeeds and are_apart(result)
  claim succeeds and every row in result { blames_rightly(db, row) }
  claim succeeds and every row in result { runs_to_its_end(db, row) }

  by_agent = excused_by_agent(db, staff, date)
  var found = List<Row>()
  for agent_id, periods in by_agent {
    invariant every key: StretchKey {
      key.0 != date or _rest.has(key.1) or is_listed(found, db, key)
    }

    invariant are_apart(found) and every row in found { not _rest.has(row.agent_id) }

    found.append(one_system_at_a_time(periods)
      .map(turn => Row { date, agent_id, system_id: turn.system_id, span: turn.span }))
  }

  found
}

spec fn is_saved_at(db: State, key: StretchKey, period: ExcusedTime) -> Bool {
  db.stretch_at(key) is some(stretch)
    and period.system_id == key.2
    and period.span == stretch.span
    and period.is_supported == stretch.is_supported
}

// Each agent's accepted stretches, in the order of the agents' ids. It's empty while the day is
// open.
fn excused_by_agent(db: State, staff: Staff, date: Date) -> Map<Text, List<ExcusedTime>> {
  claim succeeds and every agent_id, periods in result {
    every period in periods {
      every minute in period.span.start..period.span.end {
        any key: StretchKey {
          key.0 == date
            and key.1 == agent_id
            and excuses(db, key, minute)
            and is_saved_at(db, key, period)
        }
      }
    }
  }

  claim succeeds and every key: StretchKey {
    every minute in 0..minutes_per_day {
      if key.0 == date and excuses(db, key, minute) {
        result.get(key.1) is some(periods)
          and any period in periods { is_saved_at(db, key, period) }
      }
    }
  }

  day = db.closed_days.get(date) else return Map()
  stretches = access.stretches_to_review(db, staff, date)
  var by_agent = Map<Text, List<ExcusedTime>>()
  for done, (key, stretch) in stretches {
    invariant every (seen, saved) in stretches[..done] {
      if saved.piece(day.is_support_accepted()).outcome.is_excused {
        by_agent.get(seen.1) is some(periods) and periods.has(ExcusedTime {
          system_id: seen.2,
          span: saved.span,
          is_supported: saved.is_supported,
        })
      }
    }

    if stretch.piece(day.is_support_accepted()).outcome.is_excused {
      by_agent.get_or_insert(key.1, []).push(ExcusedTime {
        system_id: key.2,
        span: stretch.span,
        is_supported: stretch.is_supported,
      })
    }
  }

  by_agent
}
