// What a reviewer reads to decide a closed day's remainders.
import fields
import time { Date }
import unicode
import server/backend { Staff }
import ../share/minutes { Span }
import ../share/outcomes { Outcome }
import ./access
import ./access { AgentClaim }
import ./account
import ./clock
import ./history
import ./remainders
import ./remainders { RemainderRef, ShownStep }
import ./rulings
import ./rulings { Verdict }
import ./signatures
import ./state { State, Stretch, StretchKey }
import ./support
import ./systems
import ./tally

// - `notes` are from the claims that it came from.
// - `reasons_set_aside` are for those of them that are set aside, with the latest first. There are
//   none if all of its minutes are in claims that stand.
// - `most_agents` is the most who claim any one of its minutes, in claims that stand.
// - `borders_fault` says that it runs into supported minutes, or out of them.
// - `excused_elsewhere` counts its minutes that are already excused for another system.
// - `refusal` says why this reviewer can't decide it, if they can't.
pub data Remainder {
  ref: RemainderRef,
  agent: Text,
  system: Text,
  span: Span,
  outcome: Outcome,
  notes: List<Text>,
  reasons_set_aside: List<Text>,
  most_agents: Int,
  borders_fault: Bool,
  excused_elsewhere: Int,
  history: List<ShownStep>,
  refusal: Text?,
}

// Each agent's come together. There are none while the day is open.
export query for_remainders(staff: Staff, db: State, date: Date) -> List<Remainder> {
  day = db.closed_days.get(date) else return []
  claims = access.claims_to_review(db, staff, date)
  stretches = access.stretches_to_review(db, staff, date)
  claimed = claims.map(row => row.claimed_time())
  system_ids = Set.of(claimed.map(it => it.system_id)).keys()
  headcounts = Map.of(system_ids, id => (copy id, support.headcounts(claimed, id)))

  // Each remainder looks through its own agent's rows, and not the whole day's.
  claims_by_agent = grouped(claims, row => row.agent_id)
  stretches_by_agent = grouped(stretches, ((key, _)) => key.1)

  var found = List<Remainder>()
  for (key, stretch) in stretches {
    if stretch.is_supported { continue }
    (agent_id, system_id, span) = (key.1, key.2, stretch.span)
    counts = headcounts.get(system_id) else panic("a stretch comes from a claim")
    own_claims = claims_by_agent.get(agent_id) else panic("a stretch comes from a claim")
    own_stretches = stretches_by_agent.get(agent_id) else panic("this one is among them")
    sources =
      own_claims.filter(row => row.value.system_id == system_id and row.value.span.overlaps(span))
    found.push(Remainder {
      ref: remainders.shown(key, stretch),
      agent: account.name_of(db, agent_id),
      system: systems.name_of(db, system_id),
      span,
      outcome: history.outcome(stretch.history),
      notes: Set.of(sources.map(row => row.value.note)).keys().filter(note => not note.is_blank()),
      reasons_set_aside: reasons_set_aside(sources, span),
      most_agents: counts[span.start..span.end].max() else panic("a span isn't empty"),
      borders_fault: [span.start - 1, span.end].any(
        minute => (counts.get(minute) else 0) >= day.required
      ),
      excused_elsewhere: excused_elsewhere(own_stretches, system_id, span),
      history: remainders.shown_steps(db, stretch),
      refusal: access.deciding_refusal(day, staff.id, agent_id).map(reason => Text(reason)),
    })
  }

  found.sorted_by(it => (unicode.name_key(it.agent), copy it.ref.agent_id, it.span.start))
}

fn grouped<T: Copy + Owned>(rows: [T], agent_of: fn(T) -> Text) -> Map<Text, List<T>> {
  var groups = Map<Text, List<T>>()
  for row in rows { groups.get_or_insert(agent_of(row), []).push(row) }
  groups
}

// This looks at every minute, since a remainder that an earlier release saved may have both kinds.
fn reasons_set_aside(claims: [AgentClaim], span: Span) -> List<Text> {
  standing = claims.filter(row => rulings.stands(row.rulings)).map(row => row.value.span)
  if every minute in span.start..span.end { standing.any(it => it.has(minute)) } { return [] }

  latest_first =
    claims.filter_map(row => copy row.rulings.last()).sorted_by(ruling => -ruling.revision)
  Set.of(latest_first.filter_map(ruling => if ruling.verdict is :set_aside(reason) {
    Text(reason)
  } else {
    none
  })).keys()
}

// Supported minutes count even while they wait, since no remainder can be decided until they've
// been accepted.
fn excused_elsewhere(own: [(StretchKey, Stretch)], system_id: Str, span: Span) -> Int {
  others = own.filter(((key, stretch)) => key.2 != system_id and stretch.span.overlaps(span))
  tally.excused_within(others.map(((_, stretch)) => stretch.piece(is_support_accepted: true)), span)
}

pub data ShownRuling { verdict: Verdict, by: Text, at: Text }

pub table Standing | label: Str {
  stands           | "Stands"
  set_aside        | "Set aside"
}

pub data ClaimRow {
  key id: Text,
  agent_id: Text,
  number: Int,
  agent: Text,
  system_id: Text,
  system: Text,
  times: Text,
  minutes: Int,
  note: Text,
  handed_in: Text,
  standing: Standing,
  rulings: List<ShownRuling>,
}

pub ClaimRow is fields.Fields

// The claims as they were handed in, with any rulings on them. There are none while the day is
// open.
export query all_claims(staff: Staff, db: State, date: Date) -> List<ClaimRow> {
  if not db.closed_days.has(date) { return [] }
  var rows = List<ClaimRow>()
  for i, row in access.claims_to_review(db, staff, date) {
    rows.push(ClaimRow {
      id: "{i}",
      agent_id: row.agent_id,
      number: row.number,
      agent: account.name_of(db, row.agent_id),
      system_id: row.value.system_id,
      system: systems.name_of(db, row.value.system_id),
      times: row.value.span.text(),
      minutes: row.value.span.length(),
      note: row.value.note,
      handed_in: clock.text(db.settings.time_zone, row.value.saved_at),
      standing: if rulings.stands(row.rulings) { :stands } else { :set_aside },
      rulings: row.rulings.map(ruling => {
        signed = signatures.shown(db, ruling.signed)
        ShownRuling { verdict: ruling.verdict, by: signed.by, at: signed.at }
      }),
    })
  }

  rows
}
