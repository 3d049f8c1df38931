// What an agent sees of their own time. Until the supported minutes have been accepted, nothing
// here depends on anyone else's claims.
import time { Date }
import server/backend { Now, User }
import ../share/minutes { Span }
import ../share/outcomes { Outcome, Totals }
import ./access
import ./claims
import ./claims { OwnClaim }
import ./clock
import ./history
import ./remainders
import ./remainders { RemainderRef, ShownStep }
import ./state { State }
import ./systems
import ./tally
import ./tally { Piece }

pub data ListedClaim { own: OwnClaim, system: Text, span: Span }

pub data SystemLane { key id: Text, system: Text, pieces: List<Piece> }

// A stretch that a reviewer has acted on.
pub data Decision {
  ref: RemainderRef,
  system: Text,
  span: Span,
  outcome: Outcome,
  history: List<ShownStep>,
  may_reply: Bool,
}

// `refusal` says why claims can't be handed in or changed, if they can't.
pub data MyDay {
  date: Date,
  today: Date,
  time_zone: Text,
  refusal: Text?,
  claims: List<ListedClaim>,
  lanes: List<SystemLane>,
  totals: Totals,
  decisions: List<Decision>,
}

// With no date, it's today.
export query get(user: User, now: Now, db: State, chosen: Date?) -> MyDay {
  today = clock.local(db.settings.time_zone, now).date
  date = chosen else today
  lanes = lanes_of(db, user, date)
  MyDay {
    date,
    today,
    time_zone: db.settings.time_zone,
    refusal: access.claiming_refusal(db, user.role, date, today),
    claims: listed_claims(db, user, date),
    totals: totals_of(lanes),
    lanes,
    decisions: decisions(db, user, date, now),
  }
}

// The totals for each day of the month that the date is in.
export query month(user: User, now: Now, db: State, chosen: Date?) -> List<Totals> {
  month = (chosen else clock.local(db.settings.time_zone, now).date).year_month()
  month.first_day().through(month.last_day()).map(date => totals_of(lanes_of(db, user, date)))
}

// The days on which something was returned that the user can still reply to.
export query days_to_reply_on(user: User, now: Now, db: State) -> List<Date> {
  keys = db.stretches.all_with_key(it => it.returned, user.id).keys().filter(key => {
    access.own_stretch(db, user, key) is some(stretch)
      and history.reply_refusal(stretch.history, now) is none
  })

  Set.of(keys.map(key => key.0)).keys()
}

fn listed_claims(db: State, user: User, date: Date) -> List<ListedClaim> {
  listed = access.own_claims(db, user, date).map((number, saved) => ListedClaim {
    own: claims.shown(date, number, saved),
    system: systems.name_of(db, saved.system_id),
    span: saved.span,
  })

  listed.sorted_by(it => it.span.start)
}

fn lanes_of(db: State, user: User, date: Date) -> List<SystemLane> {
  var by_system = Map<Text, List<Piece>>()
  if db.closed_days.get(date) is some(day) {
    for (key, stretch) in access.own_stretches(db, user, date) {
      by_system.get_or_insert(key.2, []).push(stretch.piece(day.is_support_accepted()))
    }
  } else {
    for _, saved in access.own_claims(db, user, date) {
      by_system.get_or_insert(saved.system_id, [])
        .push(Piece { span: saved.span, outcome: :waiting })
    }
  }

  // Merging hides the cuts between stretches that are waiting, which show when others claimed.
  lanes = by_system.map((id, pieces) => SystemLane {
    id,
    system: systems.name_of(db, id),
    pieces: tally.merged(pieces),
  })

  lanes.sorted_by(lane => lane.pieces[0].span.start)
}

fn totals_of(lanes: [SystemLane]) -> Totals { tally.totals(lanes.flat_map(lane => lane.pieces)) }

fn decisions(db: State, user: User, date: Date, now: Moment) -> List<Decision> {
  day = db.closed_days.get(date) else return []
  var found = List<Decision>()
  for (key, stretch) in access.own_stretches(db, user, date) {
    outcome = stretch.piece(day.is_support_accepted()).outcome
    if outcome is :waiting and stretch.history.is_empty() { continue }
    found.push(Decision {
      ref: remainders.shown(key, stretch),
      system: systems.name_of(db, key.2),
      span: stretch.span,
      outcome,
      history: remainders.shown_steps(db, stretch),
      may_reply: history.reply_refusal(stretch.history, now) is none,
    })
  }

  found.sorted_by(it => it.span.start)
}
