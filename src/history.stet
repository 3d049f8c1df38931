// What has been done to a remainder. Steps are only ever added, and the last one says how it
// stands.
import ../share/outcomes { Outcome }

const time_to_reply = 168h

pub type Message = Text
  where not it.is_blank() and it.char_count() <= 300, "Write a few words, up to 300 characters."

pub data Signature { user_id: Text, at: Moment }

// A reply is the agent's step, and the others are a reviewer's.
pub type Act = accepted | returned(Message) | undone | replied(Message)

pub data Step { act: Act, signed: Signature }

pub fn outcome(steps: [Step]) -> Outcome {
  // A remainder is never excused unless a reviewer's last word was to accept it.
  claim (result is :granted | :backed)
    == (steps.size > 0 and steps[steps.size - 1].act is :accepted)
  claim (result is :returned) == (steps.size > 0 and steps[steps.size - 1].act is :returned(_))
  claim result is not :backed

  last = steps.last() else return :waiting
  match last.act {
    :accepted => :granted
    :returned(_) => :returned
    :undone | :replied(_) => :waiting
  }
}

spec fn may_reply(steps: [Step], now: Moment) -> Bool {
  steps.last() is some(last)
    and last.act is :returned(_)
    and now <= last.signed.at + 7 * 24h
    and every step in steps { step.act is not :replied(_) }
}

// Returns why the agent can't reply, or none if they can.
pub fn reply_refusal(steps: [Step], now: Moment) -> Str? {
  claim (result is none) == may_reply(steps, now)

  if steps.last() is some(last) and last.act is :returned(_) {
    if steps.any(step => step.act is :replied(_)) { return "You've already replied to this once." }
    if now > last.signed.at + time_to_reply { return "The seven days to reply have passed." }
    return none
  }

  "Only time that has been returned can be replied to."
}

// Returns why `act` can't come next, or none if it can.
pub fn refusal(steps: [Step], act: Act, now: Moment) -> Str? {
  // The rules ask this function too, so only this claim would notice a mistake in it.
  spec ends_in_decision = steps.last()?.act is some(:accepted | :returned(_))
  claim (result is none) == match act {
    :accepted | :returned(_) => not ends_in_decision
    :undone => ends_in_decision
    :replied(_) => may_reply(steps, now)
  }

  is_decided = outcome(steps) is not :waiting
  match act {
    :accepted | :returned(_) if is_decided => "This has already been decided."
    :undone if not is_decided => "There's no decision to undo."
    :replied(_) => reply_refusal(steps, now)
    else => none
  }
}
