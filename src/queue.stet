// How far each day has got. These counts are all that a reviewer may know of a day that's open.
import time { Date }
import server/backend { Staff }
import ./state { State }

pub type Stage = open | supported_waiting | remainders_waiting | finished

pub data Summary {
  key date: Date,
  stage: Stage,
  required: Int,
  claims: Int,
  agents: Int,
  remainders_waiting: Int,
}

export query summary(_: Staff, db: State, date: Date) -> Summary { summarize(db, date) }

fn summarize(db: State, date: Date) -> Summary {
  keys = db.claims.all().under(date).keys()
  Summary {
    date,
    stage: stage_of(db, date),
    required: db.closed_days.get(date)?.required else db.settings.required,
    claims: keys.size,
    agents: Set.of(keys.map(key => key.1)).size,
    remainders_waiting: db.stretches.count_by(it => it.waiting, date),
  }
}

fn stage_of(db: State, date: Date) -> Stage {
  day = db.closed_days.get(date) else return :open
  if day.support is :waiting { return :supported_waiting }
  if db.stretches.count_by(it => it.waiting, date) > 0 { :remainders_waiting } else { :finished }
}
