// Adds up one agent's day. Their claims may overlap, on one system or on several, but they can only
// lose each minute once.
import ../share/minutes { Span, minutes_per_day }
import ../share/outcomes { Outcome, Totals }
import ./runs

pub data Piece { span: Span, outcome: Outcome }

spec fn is_claimed(pieces: [Piece], minute: Int) -> Bool {
  any piece in pieces { piece.span.start <= minute < piece.span.end }
}

pub spec fn is_excused(pieces: [Piece], minute: Int) -> Bool {
  any piece in pieces {
    piece.span.start <= minute < piece.span.end and piece.outcome is :backed | :granted
  }
}

spec fn has_outcome(pieces: [Piece], minute: Int, outcome: Outcome) -> Bool {
  any piece in pieces {
    piece.span.start <= minute < piece.span.end and piece.outcome == outcome
  }
}

// This spells out which outcome wins, so that it doesn't depend on the order of Outcome's rows.
spec fn best_outcome(pieces: [Piece], minute: Int) -> Outcome? {
  if has_outcome(pieces, minute, :backed) { return :backed }
  if has_outcome(pieces, minute, :granted) { return :granted }
  if has_outcome(pieces, minute, :waiting) { return :waiting }
  if has_outcome(pieces, minute, :returned) { :returned } else { none }
}

spec fn minutes_with(pieces: [Piece], outcome: Outcome) -> Int {
  range_list(0, minutes_per_day).count(minute => best_outcome(pieces, minute) == outcome)
}

// A minute has the best outcome of the pieces that include it, or none if it wasn't claimed.
fn outcome_at(pieces: [Piece], minute: Int) -> Outcome? {
  claim result == best_outcome(pieces, minute)
  claim (result is not none) == is_claimed(pieces, minute)
  claim (result is some(:backed | :granted)) == is_excused(pieces, minute)

  var best: Outcome? = none
  for piece in pieces {
    is_better = if best is some(so_far) { Int(piece.outcome) > Int(so_far) } else { true }
    if is_better and piece.span.has(minute) { best = piece.outcome }
  }

  best
}

pub fn totals(pieces: [Piece]) -> Totals {
  claim result.backed == minutes_with(pieces, :backed)
  claim result.granted == minutes_with(pieces, :granted)
  claim result.waiting == minutes_with(pieces, :waiting)
  claim result.returned == minutes_with(pieces, :returned)

  // Whichever outcome wins, no minute is lost or counted twice.
  claim result.backed + result.granted
    == range_list(0, minutes_per_day).count(minute => is_excused(pieces, minute))
  claim result.backed + result.granted + result.waiting + result.returned
    == range_list(0, minutes_per_day).count(minute => is_claimed(pieces, minute))

  var counted = Totals {}
  for minute in 0..minutes_per_day {
    match outcome_at(pieces, minute) {
      some(:backed) => counted.backed += 1
      some(:granted) => counted.granted += 1
      some(:waiting) => counted.waiting += 1
      some(:returned) => counted.returned += 1
      none => {}
    }
  }

  counted
}

spec fn shown_outcome(claimed: [Piece], decided: [Piece], minute: Int) -> Outcome? {
  if is_claimed(decided, minute) {
    best_outcome(decided, minute)
  } else {
    best_outcome(claimed, minute)
  }
}

// The same minutes, in pieces that don't overlap and are as long as they can be. What's decided is
// laid over what's claimed.
pub fn merged(claimed: [Piece], decided: [Piece]) -> List<Piece> {
  claim every minute in 0..minutes_per_day {
    best_outcome(result, minute) == shown_outcome(claimed, decided, minute)
  }

  claim every later in 0..result.size {
    every earlier in 0..later { result[earlier].span.end <= result[later].span.start }
  }

  claim every piece in result {
    shown_outcome(claimed, decided, piece.span.start - 1) != piece.outcome
      and shown_outcome(claimed, decided, piece.span.end) != piece.outcome
  }

  shown = List.filled_by(minutes_per_day, minute => {
    if outcome_at(decided, minute) is some(outcome) { outcome } else { outcome_at(claimed, minute) }
  })

  runs.of(shown).map(run => Piece { span: run.span, outcome: run.value })
}

// Merging leaves no trace of where the pieces were cut.
pub proof fn merging_hides_cuts(
  claimed: [Piece],
  decided: [Piece],
  reclaimed: [Piece],
  recut: [Piece],
) {
  require every minute in 0..minutes_per_day {
    shown_outcome(claimed, decided, minute) == shown_outcome(reclaimed, recut, minute)
  }

  claim merged(claimed, decided) == merged(reclaimed, recut)
}

// How many of the span's minutes are excused.
pub fn excused_within(pieces: [Piece], span: Span) -> Int {
  claim result == range_list(span.start, span.end).count(minute => is_excused(pieces, minute))

  var count = 0
  for minute in span.start..span.end {
    if outcome_at(pieces, minute)?.is_excused == true { count += 1 }
  }

  count
}
