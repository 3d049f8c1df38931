// What reviewers have done to a claim. Rulings are only ever added, and the last one says whether
// it stands.
import ./history { Message, Signature }

pub type Verdict = set_aside(Message) | restored

// `revision` is the one that this gave its day, which puts all of a day's rulings in order.
pub data Ruling { verdict: Verdict, signed: Signature, revision: Int }

pub fn stands(rulings: [Ruling]) -> Bool {
  // The rules ask this function too, so only this claim would notice a mistake in it.
  claim result == (rulings.size == 0 or rulings[rulings.size - 1].verdict is :restored)

  rulings.last()?.verdict is not some(:set_aside(_))
}

// Returns why `verdict` can't come next, or none if it can.
pub fn refusal(rulings: [Ruling], verdict: Verdict) -> Str? {
  claim (result is none) == (stands(rulings) == (verdict is :set_aside(_)))

  match verdict {
    :set_aside(_) if not stands(rulings) => "This claim has already been set aside."
    :restored if stands(rulings) => "This claim isn't set aside."
    else => none
  }
}
