import ../share/minutes { span }

fn piece(times: Str, outcome: Outcome) -> Piece { Piece { span: span(times), outcome } }

test "a minute that's claimed twice counts once, under its better outcome" {
  pieces = [
    piece("09:00-10:00", :returned),
    piece("09:10-09:50", :waiting),
    piece("09:15-09:40", :granted),
    piece("09:20-09:27", :backed),
  ]

  expected = Totals { backed: 7, granted: 18, waiting: 15, returned: 20 }
  expect totals(pieces) == expected and totals(pieces.reversed()) == expected
  expect ["09:00-09:15", "09:15-09:40", "09:39-10:00"].map(
    times => excused_within(pieces, span(times))
  ) == [0, 25, 1]
}

test "merging joins the pieces that touch or overlap, and leaves the gaps" {
  pieces = [
    piece("09:30-10:00", :waiting),
    piece("09:00-09:30", :waiting),
    piece("09:50-10:20", :returned),
    piece("10:21-10:30", :returned),
  ]

  expect merged(pieces, []) == [
    piece("09:00-10:00", :waiting),
    piece("10:00-10:20", :returned),
    piece("10:21-10:30", :returned),
  ]
}

test "a decision is laid over its claim, even if it's worse than waiting" {
  expect merged([piece("09:00-10:00", :waiting)], [piece("09:20-09:30", :returned)]) == [
    piece("09:00-09:20", :waiting),
    piece("09:20-09:30", :returned),
    piece("09:30-10:00", :waiting),
  ]
}

expect totals([]) == Totals {}

test "the whole day's excused minutes are the excused total" (pieces: List<Piece>) {
  expect excused_within(pieces, Span { start: 0, end: minutes_per_day }) == totals(pieces).excused()
}

test "merging changes no total" (pieces: List<Piece>) {
  expect totals(merged(pieces, [])) == totals(pieces)
  expect totals(merged([], pieces)) == totals(pieces)
}
