// Who acted and when, as people read it.
import ./account
import ./clock
import ./history { Signature }
import ./state { State }

// `by` is a name with no address, and `at` is on the center's clock.
pub data ShownSignature { by: Text, at: Text }

pub fn shown(db: State, signed: Signature) -> ShownSignature {
  ShownSignature {
    by: account.name_of(db, signed.user_id),
    at: clock.text(db.settings.time_zone, signed.at),
  }
}

pub fn ShownSignature.text(self) -> Text { "{@by}, {@at}" }
