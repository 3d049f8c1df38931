// What an agent sees of their own time. It's all worked out from their own claims, and from what
// reviewers have decided about those.
import time { Date }
import server/backend { Now, User }
import ../share/minutes { Span }
import ../share/outcomes { Outcome, Totals }
import ./access
import ./account
import ./claims
import ./claims { OwnClaim }
import ./clock
import ./history
import ./remainders
import ./remainders { RemainderRef, ShownStep }
import ./state { Claim, ClaimKey, State, Stretch, StretchKey }
import ./systems
import ./tally
import ./tally { Piece }

pub data ShownSetAside { by: Text, reason: Text }

pub data ListedClaim { own: OwnClaim, system: Text, span: Span, set_aside: ShownSetAside? }

pub data SystemLane { key id: Text, system: Text, pieces: List<Piece> }

// A stretch that a reviewer has acted on.
pub data Decision {
  ref: RemainderRef,
  system: Text,
  span: Span,
  outcome: Outcome,
  history: List<ShownStep>,
  may_reply: Bool,
}

// `refusal` says why claims can't be handed in or changed, if they can't.
pub data MyDay {
  date: Date,
  today: Date,
  time_zone: Text,
  refusal: Text?,
  claims: List<ListedClaim>,
  lanes: List<SystemLane>,
  totals: Totals,
  decisions: List<Decision>,
}

// With no date, it's today.
export query get(user: User, now: Now, db: State, chosen: Date?) -> MyDay {
  today = clock.local(db.settings.time_zone, now).date
  date = chosen else today
  lanes = lanes_of(db, user, date)
  MyDay {
    date,
    today,
    time_zone: db.settings.time_zone,
    refusal: access.claiming_refusal(db, user.role, date, today),
    claims: listed_claims(db, user, date),
    totals: totals_of(lanes),
    lanes,
    decisions: decisions_of(db, user, date, now),
  }
}

// The totals for each day of the month that the date is in.
export query month(user: User, now: Now, db: State, chosen: Date?) -> List<Totals> {
  month = (chosen else clock.local(db.settings.time_zone, now).date).year_month()
  month.first_day().through(month.last_day()).map(date => totals_of(lanes_of(db, user, date)))
}

// The days on which something was returned that the user can still reply to.
export query days_to_reply_on(user: User, now: Now, db: State) -> List<Date> {
  open = access.own_returned_stretches(db, user)
    .filter(((_, stretch)) => history.reply_refusal(stretch.history, now) is none)
  Set.of(open.map(((key, _)) => key.0)).keys()
}

fn listed_claims(db: State, user: User, date: Date) -> List<ListedClaim> {
  listed = access.own_claims(db, user, date).map(((key, saved)) => ListedClaim {
    own: claims.shown(date, key.2, saved),
    system: systems.name_of(db, saved.system_id),
    span: saved.span,
    set_aside: shown_set_aside(db, user, key),
  })

  listed.sorted_by(it => it.span.start)
}

fn shown_set_aside(db: State, user: User, key: ClaimKey) -> ShownSetAside? {
  told = try access.own_set_aside(db, user, key)
  ShownSetAside { by: account.name_of(db, told.reviewer_id), reason: told.reason }
}

fn lanes_of(db: State, user: User, date: Date) -> List<SystemLane> {
  by_system = pieces_by_system(
    access.own_claims(db, user, date),
    access.own_decided_stretches(db, user, date),
  )
  lanes =
    by_system.map(((id, pieces)) => SystemLane { id, system: systems.name_of(db, id), pieces })
  lanes.sorted_by(lane => lane.pieces[0].span.start)
}

// Whatever was claimed and hasn't been decided is waiting. A supported stretch is only among those
// that are decided once it has been accepted.
fn pieces_by_system(
  claimed: [(ClaimKey, Claim)],
  decided: [(StretchKey, Stretch)],
) -> List<(Text, List<Piece>)> {
  Set.of(claimed.map(((_, saved)) => saved.system_id)).map(id => {
    waiting = claimed
      .filter(((_, saved)) => saved.system_id == id)
      .map(((_, saved)) => Piece { span: saved.span, outcome: :waiting })
    decisions = decided
      .filter(((key, _)) => key.2 == id)
      .map(((_, stretch)) => stretch.piece(is_support_accepted: true))
    (copy id, tally.merged(waiting, decisions))
  })
}

fn totals_of(lanes: [SystemLane]) -> Totals { tally.totals(lanes.flat_map(lane => lane.pieces)) }

fn decisions_of(db: State, user: User, date: Date, now: Moment) -> List<Decision> {
  found = access.own_decided_stretches(db, user, date).map(((key, stretch)) => Decision {
    ref: remainders.shown(key, stretch),
    system: systems.name_of(db, key.2),
    span: stretch.span,
    outcome: stretch.piece(is_support_accepted: true).outcome,
    history: remainders.shown_steps(db, stretch),
    may_reply: history.reply_refusal(stretch.history, now) is none,
  })

  found.sorted_by(it => it.span.start)
}
