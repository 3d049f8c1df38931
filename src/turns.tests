import ../share/minutes { span }
import ./tally { Piece, totals }

// Each period is written as "a 09:00-09:30", where "a" is the system's id, and then "supported" if
// it is.
fn turns_of(lines: [Str]) -> List<Text> {
  periods = lines.map(line => {
    [system_id, times, ..] = line.words().list() else panic("that isn't a period")
    ExcusedTime { system_id, span: span(times), is_supported: line.ends_with("supported") }
  })

  turns = one_system_at_a_time(periods)
  expect one_system_at_a_time(periods.reversed()) == turns
  turns.map(turn => "{turn.system_id} {turn.span.text()}")
}

test "periods that touch are joined if they're on the same system, and a gap keeps them apart" {
  expect turns_of([]).is_empty()
  expect turns_of(["a 09:30-10:00", "b 10:00-00:00", "a 00:00-09:30"])
    == ["a 00:00–10:00", "b 10:00–24:00"]
  expect turns_of(["a 09:00-09:30", "a 09:31-09:32"]) == ["a 09:00–09:30", "a 09:31–09:32"]
}

test "a minute that's lost to two systems stays with the one whose turn it is" {
  expect turns_of(["a 09:00-09:30", "b 09:20-10:00"]) == ["a 09:00–09:30", "b 09:30–10:00"]
  expect turns_of(["b 09:00-09:30", "a 09:20-10:00"]) == ["b 09:00–09:30", "a 09:30–10:00"]
  expect turns_of(["b 09:00-09:30", "b 09:30-10:00", "a 09:30-09:40"]) == ["b 09:00–10:00"]
}

test "a turn that two systems could take goes to the lesser id" {
  expect turns_of(["b 09:00-09:30", "a 09:00-09:30"]) == ["a 09:00–09:30"]
  expect turns_of(["b 09:00-09:40", "a 09:00-09:30"]) == ["a 09:00–09:30", "b 09:30–09:40"]
  expect turns_of(["c 09:00-09:30", "b 09:10-10:00", "a 09:20-09:40"])
    == ["c 09:00–09:30", "a 09:30–09:40", "b 09:40–10:00"]
}

test "a remainder gives way to supported time, and runs on with its own system's" {
  expect turns_of(["a 09:00-09:30", "b 09:00-09:30 supported"]) == ["b 09:00–09:30"]
  expect turns_of(["a 00:00-23:59", "b 23:58-00:00 supported"])
    == ["a 00:00–23:58", "b 23:58–24:00"]
  expect turns_of(["b 09:00-09:10", "b 09:10-09:30 supported", "a 09:10-09:40 supported"])
    == ["b 09:00–09:30", "a 09:30–09:40"]
  expect turns_of(["a 09:00-10:00", "b 09:10-09:30 supported", "b 09:30-09:40"])
    == ["a 09:00–09:10", "b 09:10–09:40", "a 09:40–10:00"]
}

test "the systems' turns add up to the excused total" (periods: List<ExcusedTime>) {
  pieces = periods.map(period => Piece { span: period.span, outcome: :granted })
  expect one_system_at_a_time(periods).sum(turn => turn.span.length()) == totals(pieces).excused()
}
