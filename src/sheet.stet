// A closed day's claims, laid together system by system.
import time { Date }
import unicode
import server/backend { Staff }
import ../share/minutes { Span }
import ../share/outcomes { Totals }
import ./access
import ./account
import ./runs
import ./signatures
import ./state { State, Stretch, StretchKey }
import ./support
import ./support { ClaimedTime }
import ./systems
import ./tally
import ./tally { Piece }

// A span over which this many different agents claimed the system, in claims that stand.
pub data Headcount { span: Span, agents: Int }

// `set_aside` has the span of each claim that's set aside. Its minutes are among the pieces too.
pub data Lane { key agent_id: Text, agent: Text, pieces: List<Piece>, set_aside: List<Span> }

// `faults` are the supported spans.
pub data SystemSheet {
  key id: Text,
  name: Text,
  faults: List<Span>,
  headcounts: List<Headcount>,
  lanes: List<Lane>,
}

// - `revision` is sent with the minutes that it stands for, so that it's those that are accepted.
// - `accepting_refusal` says why this reviewer can't accept the supported minutes, if they can't.
// - `ruling_refusals` says why they can't set aside or restore a system's claims, by its id.
// - `totals` counts supported minutes as backed, even before they've been accepted.
pub data Sheet {
  revision: Int,
  closed_by: Text,
  accepted_by: Text?,
  accepting_refusal: Text?,
  ruling_refusals: Map<Text, Text>,
  systems: List<SystemSheet>,
  totals: Totals,
  backed_agents: Int,
}

// Gives none while the day is open.
export query get(staff: Staff, db: State, date: Date) -> Sheet? {
  day = try db.closed_days.get(date)
  claims = access.claims_to_review(db, staff, date).map(row => row.claimed_time())
  stretches = access.stretches_to_review(db, staff, date)
  set_aside = claims.filter(claimed => not claimed.stands).sorted_by(claimed => claimed.span.start)
  system_sheets = Set.of(claims.map(claimed => claimed.system_id)).map(id => {
    lay_together(db, id, support.headcounts(claims, id), day.required, stretches, set_aside)
  })

  var ruling_refusals = Map<Text, Text>()
  for system in system_sheets {
    if access.ruling_refusal(db, staff, staff.id, date, system.id) is some(reason) {
      ruling_refusals[system.id] = reason
    }
  }

  totals = as_if_accepted(stretches).map((_, pieces) => tally.totals(pieces))
  Sheet {
    revision: day.revision,
    closed_by: signatures.shown(db, day.closed).text(),
    accepted_by: if day.support is :accepted(signed) {
      signatures.shown(db, signed).text()
    } else {
      none
    },
    accepting_refusal: access.accepting_refusal(db, staff, staff.id, date),
    ruling_refusals,
    systems: system_sheets.sorted_by(it => (it.faults.is_empty(), unicode.name_key(it.name))),
    totals: outcomes.add_up(totals),
    backed_agents: totals.count(it => it.backed > 0),
  }
}

fn lay_together(
  db: State,
  system_id: Str,
  counts: [Int],
  required: Int,
  stretches: [(StretchKey, Stretch)],
  set_aside: [ClaimedTime],
) -> SystemSheet {
  set_aside_here = set_aside.filter(claimed => claimed.system_id == system_id)
  lanes = as_if_accepted(stretches.filter(((key, _)) => key.2 == system_id))
    .map((agent_id, pieces) => Lane {
      agent_id,
      agent: account.name_of(db, agent_id),
      pieces,
      set_aside: set_aside_here
        .filter(claimed => claimed.agent_id == agent_id)
        .map(claimed => claimed.span),
    })

  SystemSheet {
    id: system_id,
    name: systems.name_of(db, system_id),
    faults: runs.spans_where(minute => counts[minute] >= required),
    headcounts: runs.of(counts.map(count => if count > 0 { some(count) } else { none }))
      .map(run => Headcount { span: run.span, agents: run.value }),
    lanes: lanes.sorted_by(lane => (lane.pieces[0].span.start, unicode.name_key(lane.agent))),
  }
}

// A review shows supported minutes as backed even while they wait, so that the reviewer sees what
// accepting them would excuse.
fn as_if_accepted(stretches: [(StretchKey, Stretch)]) -> Map<Text, List<Piece>> {
  pieces_by_agent(stretches, is_support_accepted: true)
}

pub fn pieces_by_agent(
  stretches: [(StretchKey, Stretch)],
  is_support_accepted: Bool,
) -> Map<Text, List<Piece>> {
  claim every (key, stretch) in stretches {
    result.get(key.1) is some(own) and own.has(stretch.piece(is_support_accepted))
  }

  claim every agent_id, own in result {
    every piece in own {
      any (key, stretch) in stretches {
        key.1 == agent_id and piece == stretch.piece(is_support_accepted)
      }
    }
  }

  var pieces = Map<Text, List<Piece>>()
  for (key, stretch) in stretches {
    pieces.get_or_insert(key.1, []).push(stretch.piece(is_support_accepted))
  }

  pieces
}
