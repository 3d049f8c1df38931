import ../share/minutes { span }

// Each claim is written as "ann phones 09:00-09:30", and then "aside" if it's set aside.
fn split_texts(required: Int, lines: [Str]) -> List<Text> {
  claims = lines.map(line => {
    [agent_id, system_id, times, ..] = line.words().list() else panic("that isn't a claim")
    ClaimedTime { agent_id, system_id, span: span(times), stands: not line.ends_with("aside") }
  })

  split(claims, required).map(cut => {
    kind = if cut.is_supported { "supported" } else { "remainder" }
    "{cut.agent_id} {cut.system_id} {cut.span.text()} {kind}"
  })
}

test "only the minutes that three agents share are supported" {
  expect split_texts(3, ["ann crm 09:00-10:00", "bo crm 09:20-09:40", "cy crm 09:30-11:00"]) == [
    "ann crm 09:00–09:30 remainder",
    "ann crm 09:30–09:40 supported",
    "ann crm 09:40–10:00 remainder",
    "bo crm 09:20–09:30 remainder",
    "bo crm 09:30–09:40 supported",
    "cy crm 09:30–09:40 supported",
    "cy crm 09:40–11:00 remainder",
  ]
}

test "one agent's overlapping claims count once, and make one remainder" {
  expect split_texts(2, ["ann crm 09:15-10:00", "ann crm 09:00-09:30", "ann crm 09:00-09:30"])
    == ["ann crm 09:00–10:00 remainder"]
}

test "claims that only touch, or name different systems, don't support each other" {
  cuts = split_texts(2, ["ann crm 09:00-09:30", "bo crm 09:30-10:00", "cy phones 09:00-10:00"])
  expect cuts.size == 3 and cuts.all(cut => cut.ends_with("remainder"))
}

test "the day's first and last minutes can be supported" {
  times = each("00:00-00:01", "23:59-00:00")
  expect split_texts(2, ["ann crm {times}", "bo crm {times}"])
      .count(cut => cut.ends_with("supported"))
    == 2
}

test "a claim that's set aside backs nobody" {
  expect split_texts(2, ["ann crm 09:00-10:00 aside", "bo crm 09:20-09:40"])
    == ["ann crm 09:00–10:00 remainder", "bo crm 09:20–09:40 remainder"]
}

test "a claim that's set aside is one remainder, even where enough others were down" {
  expect split_texts(2, ["ann crm 09:00-10:00 aside", "bo crm 09:20-09:40", "cy crm 09:20-09:40"])
    == [
      "ann crm 09:00–10:00 remainder",
      "bo crm 09:20–09:40 supported",
      "cy crm 09:20–09:40 supported",
    ]
}

test "an agent's other claims still count, and their remainder is apart from what's set aside" {
  claims: [Str] = [
    "ann crm 09:00-09:40",
    "ann crm 09:20-10:30 aside",
    "ann crm 10:30-11:00",
    "bo crm 09:00-10:00",
  ]
  expect split_texts(2, claims) == [
    "ann crm 09:00–09:40 supported",
    "ann crm 09:40–10:30 remainder",
    "ann crm 10:30–11:00 remainder",
    "bo crm 09:00–09:40 supported",
    "bo crm 09:40–10:00 remainder",
  ]
}

expect split([], 3).is_empty()

// Few agents, systems and minutes, so that the claims often overlap.
type Few = Int where 0 <= it <= 3
type Early = Int where 0 <= it <= 11
data Drawn { agent: Few, is_crm: Bool, start: Early, extra: Early, is_set_aside: Bool }

test "matches a plain count of heads at each minute" (drawn: List<Drawn>, beyond_two: Few) {
  claims = drawn.map(it => ClaimedTime {
    agent_id: "{it.agent}",
    system_id: "{it.is_crm}",
    span: Span { start: it.start, end: it.start + it.extra + 1 },
    stands: not it.is_set_aside,
  })

  cuts = split(claims, 2 + beyond_two)
  for is_crm in [true, false] {
    for minute in 0..24 {
      covering =
        drawn.filter(it => it.is_crm == is_crm and it.start <= minute <= it.start + it.extra)
      claiming = Set.of(covering.map(it => "{it.agent}"))
      down = Set.of(covering.filter(it => not it.is_set_aside).map(it => "{it.agent}"))

      here = cuts.filter(cut => cut.system_id == "{is_crm}" and cut.span.has(minute))
      expect here.map(cut => cut.agent_id).sorted() == claiming.keys().sorted()
      expect here.all(
        cut => cut.is_supported == (down.has(cut.agent_id) and down.size >= 2 + beyond_two)
      )
    }
  }

  // No stretch has two kinds of minute, and two of one kind never touch, since they'd be one.
  for cut in cuts {
    standing = claims.filter(
      it => it.stands and (it.agent_id, it.system_id) == (cut.agent_id, cut.system_id)
    )
    stands = List.filled_by(25, minute => standing.any(it => it.span.has(minute)))
    expect Set.of(stands[cut.span.start..cut.span.end]).size == 1
    expect stands[cut.span.end] != stands[cut.span.start] or not cuts.any(next => {
      (next.agent_id, next.system_id, next.is_supported, next.span.start)
        == (cut.agent_id, cut.system_id, cut.is_supported, cut.span.end)
    })
  }
}
