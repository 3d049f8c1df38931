// What an agent sees of one day. Nothing here depends on anyone else's claims.
import time { Date }
import server/backend { Now, User }
import ../share/minutes { Span }
import ./access
import ./claims
import ./claims { OwnClaim }
import ./clock
import ./state { State }
import ./systems

pub data ListedClaim { own: OwnClaim, system: Text, span: Span }

// `refusal` says why claims can't be handed in or changed, if they can't.
pub data MyDay { date: Date, today: Date, refusal: Text?, claims: List<ListedClaim> }

// With no date, it's today.
export query get(user: User, now: Now, db: State, chosen: Date?) -> MyDay {
  today = clock.local(db.settings.time_zone, now).date
  date = chosen else today
  listed = access.own_claims(db, user, date).map((number, saved) => ListedClaim {
    own: claims.shown(date, number, saved),
    system: systems.name_of(db, saved.system_id),
    span: saved.span,
  })

  MyDay {
    date,
    today,
    refusal: access.claiming_refusal(db, user.role, date, today),
    claims: listed.sorted_by(it => it.span.start),
  }
}
