// How far each day has got. These counts are all that a reviewer may know of a day that's open.
import time { Date, YearMonth }
import server/backend { Now, Staff }
import ./clock
import ./state { State }

pub type Stage = open | supported_waiting | remainders_waiting | finished

pub data Summary {
  key date: Date,
  stage: Stage,
  required: Int,
  claims: Int,
  agents: Int,
  remainders_waiting: Int,
}

export query summary(_: Staff, db: State, date: Date) -> Summary { summarize(db, date) }

// The days that have claims and aren't finished, oldest first.
export query to_do(_: Staff, db: State) -> List<Summary> {
  days_with_claims(db)
    .filter(date => stage_of(db, date) is not :finished)
    .map(date => summarize(db, date))
}

// `days` has each day of the month.
pub data Overview { month: YearMonth, today: Date, days: List<Summary> }

// With no month, it's this one.
export query overview(_: Staff, now: Now, db: State, chosen: YearMonth?) -> Overview {
  today = clock.local(db.settings.time_zone, now).date
  month = chosen else today.year_month()
  days = month.first_day().through(month.last_day()).map(date => summarize(db, date))
  Overview { month, today, days }
}

// This jumps from each day's first claim to the next day's, so it doesn't read years of claims.
fn days_with_claims(db: State) -> List<Date> {
  var days = List<Date>(), next = db.claims.all().limit(1).keys()
  while next.pop() is some(key) {
    days.push(key.0)
    following = key.0.plus_days(1) else break
    next = db.claims.all().from(following).limit(1).keys()
  }

  days
}

fn summarize(db: State, date: Date) -> Summary {
  keys = db.claims.all().under(date).keys()
  Summary {
    date,
    stage: stage_of(db, date),
    required: db.closed_days.get(date)?.required else db.settings.required,
    claims: keys.size,
    agents: Set.of(keys.map(key => key.1)).size,
    remainders_waiting: db.stretches.count_by(it => it.waiting, date),
  }
}

fn stage_of(db: State, date: Date) -> Stage {
  day = db.closed_days.get(date) else return :open
  if day.support is :waiting { return :supported_waiting }
  if db.stretches.count_by(it => it.waiting, date) > 0 { :remainders_waiting } else { :finished }
}
