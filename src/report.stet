// A month's closed days: how much time each agent has excused, and when each system was down.
import fields
import time { Date, YearMonth }
import server/backend { Staff }
import ../share/outcomes { Totals }
import ./access
import ./account
import ./rulings
import ./runs
import ./sheet
import ./state { State }
import ./systems
import ./tally
import ./tally { Piece }

// `excused` repeats part of the totals, so that the table can sort by it. `set_aside` counts
// claims.
pub data AgentRow {
  key id: Text,
  name: Text,
  days: Int,
  excused: Int,
  totals: Totals,
  set_aside: Int,
}

pub AgentRow is fields.Fields

// An unbroken span of supported minutes. `agents` counts those who claimed any of it.
pub data Fault { date: Date, system: Text, times: Text, minutes: Int, agents: Int }

pub Fault is fields.Fields

// `open_days` have claims that aren't counted yet.
pub data Report { agents: List<AgentRow>, faults: List<Fault>, open_days: Int }

export query get(staff: Staff, db: State, month: YearMonth) -> Report {
  dates = month.first_day().through(month.last_day())
  var by_agent = Map<Text, List<Totals>>(), set_aside = Map<Text, Int>()
  for date in dates {
    for agent_id, pieces in reviewed_pieces(db, staff, date) {
      by_agent.get_or_insert(agent_id, []).push(tally.totals(pieces))
    }

    for key in db.rulings.all().under(date).keys() {
      if not rulings.stands(access.rulings_to_review(db, staff, key)) {
        set_aside.get_or_insert(key.1, 0) += 1
      }
    }
  }

  Report {
    agents: by_agent.map((id, days) => agent_row(db, id, days, set_aside.get(id) else 0)),
    faults: dates.flat_map(date => faults_on(db, staff, date)),
    open_days: dates.count(
      date => not db.closed_days.has(date) and db.claims.count_under(date) > 0
    ),
  }
}

// What has become of each agent's time, by their id. It's empty while the day is open.
fn reviewed_pieces(db: State, staff: Staff, date: Date) -> Map<Text, List<Piece>> {
  day = db.closed_days.get(date) else return Map()
  sheet.pieces_by_agent(access.stretches_to_review(db, staff, date), day.is_support_accepted())
}

fn agent_row(db: State, id: Str, days: [Totals], set_aside: Int) -> AgentRow {
  totals = outcomes.add_up(days)
  AgentRow {
    id,
    name: account.name_of(db, id),
    days: days.size,
    excused: totals.excused(),
    totals,
    set_aside,
  }
}

fn faults_on(db: State, staff: Staff, date: Date) -> List<Fault> {
  supported =
    access.stretches_to_review(db, staff, date).filter(((_, stretch)) => stretch.is_supported)
  system_ids = Set.of(supported.map(((key, _)) => key.2))
  var faults = List<Fault>()
  for system_id in system_ids {
    here = supported.filter(((key, _)) => key.2 == system_id)
    for span in runs.spans_where(minute => here.any(((_, stretch)) => stretch.span.has(minute))) {
      agent_ids =
        here.filter(((_, stretch)) => stretch.span.overlaps(span)).map(((key, _)) => key.1)
      faults.push(Fault {
        date,
        system: systems.name_of(db, system_id),
        times: span.text(),
        minutes: span.length(),
        agents: Set.of(agent_ids).size,
      })
    }
  }

  faults.sorted_by(fault => fault.times)
}
