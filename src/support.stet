// Lays one day's claims together, and finds the minutes that enough different agents agree on.
import ../share/minutes { Span, minutes_per_day }
import ./runs

// All that matters about a claim here. It stands unless a reviewer has set it aside.
pub data ClaimedTime { agent_id: Text, system_id: Text, span: Span, stands: Bool }

// An unbroken part of what one agent claimed for one system. If it isn't supported, it's a
// remainder.
pub data Cut { agent_id: Text, system_id: Text, span: Span, is_supported: Bool }

spec fn has_claimed(claims: [ClaimedTime], agent_id: Str, system_id: Str, minute: Int) -> Bool {
  any claimed in claims {
    claimed.agent_id == agent_id
      and claimed.system_id == system_id
      and claimed.span.start <= minute < claimed.span.end
  }
}

// Only a claim that stands is evidence.
spec fn is_down(claims: [ClaimedTime], agent_id: Str, system_id: Str, minute: Int) -> Bool {
  any claimed in claims {
    claimed.stands
      and claimed.agent_id == agent_id
      and claimed.system_id == system_id
      and claimed.span.start <= minute < claimed.span.end
  }
}

// A set has each agent once, however many of their claims overlap.
spec fn agents_down(claims: [ClaimedTime], system_id: Str, minute: Int) -> SpecSet<Text> {
  opaque

  // The claims below count this set, so only this one would notice a mistake in it.
  claim every agent_id: Text {
    result.has(agent_id) == is_down(claims, agent_id, system_id, minute)
  }

  SpecSet.of(
    claims
      .filter(claimed => {
        claimed.stands
          and claimed.system_id == system_id
          and claimed.span.start <= minute < claimed.span.end
      })
      .map(claimed => claimed.agent_id)
  )
}

proof fn same_size(these: [Text], those: [Text]) {
  require these.all_distinct(id => id), those.all_distinct(id => id)
  require every id: Text { these.has(id) == those.has(id) }
  claim these.size == those.size

  pigeonhole(these, id => id, those)
  pigeonhole(those, id => id, these)
}

fn headcount(claims: [ClaimedTime], system_id: Str, minute: Int) -> Int {
  claim result == agents_down(claims, system_id, minute).size()

  var agents = Set<Text>()
  for done, claimed in claims {
    invariant every agent_id: Text {
      agents.has(agent_id) == is_down(claims[..done], agent_id, system_id, minute)
    }

    if claimed.span.has(minute) and claimed.stands and claimed.system_id == system_id {
      agents.add(claimed.agent_id)
    }
  }

  proof same_size(agents.keys(), agents_down(claims, system_id, minute).keys())
  agents.size
}

// The work for each minute and each agent starts from these, so that it doesn't scan the whole
// day's claims again for every system.
fn claims_for(claims: [ClaimedTime], system_id: Str) -> List<ClaimedTime> {
  claim every agent_id: Text {
    every minute: Int {
      has_claimed(result, agent_id, system_id, minute)
          == has_claimed(claims, agent_id, system_id, minute)
        and is_down(result, agent_id, system_id, minute)
          == is_down(claims, agent_id, system_id, minute)
    }
  }

  claim every minute: Int {
    agents_down(result, system_id, minute).size() == agents_down(claims, system_id, minute).size()
  } by {
    same_size(
      agents_down(result, system_id, minute).keys(),
      agents_down(claims, system_id, minute).keys(),
    )
  }

  claims.filter(claimed => claimed.system_id == system_id)
}

// How many different agents claim each minute of the day for this system, in claims that stand.
pub fn headcounts(claims: [ClaimedTime], system_id: Str) -> List<Int> {
  claim result.size == minutes_per_day
  claim every minute in 0..minutes_per_day {
    result[minute] == agents_down(claims, system_id, minute).size()
  }

  here = claims_for(claims, system_id)
  List.filled_by(minutes_per_day, minute => headcount(here, system_id, minute))
}

// This goes by the claims alone, whether or not a reviewer has accepted anything.
spec fn is_supported_at(
  claims: [ClaimedTime],
  required: Int,
  agent_id: Str,
  system_id: Str,
  minute: Int,
) -> Bool {
  is_down(claims, agent_id, system_id, minute)
    and agents_down(claims, system_id, minute).size() >= required
}

spec fn is_right(cut: Cut, claims: [ClaimedTime], required: Int) -> Bool {
  every minute in cut.span.start..cut.span.end {
    has_claimed(claims, cut.agent_id, cut.system_id, minute)
      and cut.is_supported == is_supported_at(claims, required, cut.agent_id, cut.system_id, minute)
  }
}

// Either all of its minutes are in claims that stand, or none is.
spec fn is_unmixed(cut: Cut, claims: [ClaimedTime]) -> Bool {
  every minute in cut.span.start..cut.span.end {
    is_down(claims, cut.agent_id, cut.system_id, minute)
      == is_down(claims, cut.agent_id, cut.system_id, cut.span.start)
  }
}

// Whether the agent claimed this minute too, and it's like the stretch in whether it's supported
// and whether it stands.
spec fn could_join(cut: Cut, claims: [ClaimedTime], required: Int, minute: Int) -> Bool {
  has_claimed(claims, cut.agent_id, cut.system_id, minute)
    and cut.is_supported == is_supported_at(claims, required, cut.agent_id, cut.system_id, minute)
    and is_down(claims, cut.agent_id, cut.system_id, minute)
      == is_down(claims, cut.agent_id, cut.system_id, cut.span.start)
}

spec fn is_longest(cut: Cut, claims: [ClaimedTime], required: Int) -> Bool {
  not could_join(cut, claims, required, cut.span.start - 1)
    and not could_join(cut, claims, required, cut.span.end)
}

spec fn is_covered(cuts: [Cut], claimed: ClaimedTime) -> Bool {
  every minute in claimed.span.start..claimed.span.end {
    any cut in cuts {
      cut.agent_id == claimed.agent_id
        and cut.system_id == claimed.system_id
        and cut.span.has(minute)
    }
  }
}

spec fn are_apart(cuts: [Cut]) -> Bool {
  every later in 0..cuts.size {
    every earlier in 0..later {
      cuts[earlier].agent_id != cuts[later].agent_id
        or cuts[earlier].system_id != cuts[later].system_id
        or cuts[earlier].span.end <= cuts[later].span.start
    }
  }
}

// Cuts a day's claims into supported stretches and remainders.
pub fn split(claims: [ClaimedTime], required: Int) -> List<Cut> {
  // A stretch has only minutes that its agent claimed, and is supported just when enough agents,
  // its own among them, have a claim that stands for each of them.
  claim every cut in result { is_right(cut, claims, required) }

  // No claimed minute is lost, or comes twice.
  claim every claimed in claims { is_covered(result, claimed) }
  claim are_apart(result)

  // A reviewer never has to decide minutes that stand along with minutes that don't.
  claim every cut in result { is_unmixed(cut, claims) }

  // Otherwise no stretch could be longer, so a reviewer never decides in parts what's really one
  // remainder.
  claim every cut in result { is_longest(cut, claims, required) }

  system_ids = Set.of(claims.map(claimed => claimed.system_id))
  var cuts = List<Cut>()
  for system_id in system_ids {
    invariant every claimed in claims { _rest.has(claimed.system_id) or is_covered(cuts, claimed) }
    invariant are_apart(cuts) and every cut in cuts { not _rest.has(cut.system_id) }

    cuts.append(split_system(claims_for(claims, system_id), system_id, required))
  }

  cuts
}

fn split_system(claims: [ClaimedTime], system_id: Str, required: Int) -> List<Cut> {
  claim every cut in result {
    cut.system_id == system_id and is_right(cut, claims, required)
  }

  claim every claimed in claims {
    claimed.system_id != system_id or is_covered(result, claimed)
  }

  claim are_apart(result)
  claim every cut in result {
    is_unmixed(cut, claims) and is_longest(cut, claims, required)
  }

  counts = headcounts(claims, system_id)
  agent_ids = Set.of(
    claims.filter(claimed => claimed.system_id == system_id).map(claimed => claimed.agent_id)
  )
  var cuts = List<Cut>()
  for agent_id in agent_ids {
    invariant every claimed in claims {
      claimed.system_id != system_id or _rest.has(claimed.agent_id) or is_covered(cuts, claimed)
    }

    invariant are_apart(cuts) and every cut in cuts { not _rest.has(cut.agent_id) }

    cuts.append(split_agent(claims, agent_id, system_id, counts, required))
  }

  cuts
}

// A stretch has minutes of just one kind. One is `set_aside` if it's in no claim that stands.
type Kind = supported | unsupported | set_aside

fn split_agent(
  claims: [ClaimedTime],
  agent_id: Str,
  system_id: Str,
  counts: [Int],
  required: Int,
) -> List<Cut> {
  proved require counts.size == minutes_per_day
  proved require every minute in 0..minutes_per_day {
    counts[minute] == agents_down(claims, system_id, minute).size()
  }

  claim every cut in result {
    cut.agent_id == agent_id and cut.system_id == system_id and is_right(cut, claims, required)
  }

  claim every claimed in claims {
    claimed.agent_id != agent_id or claimed.system_id != system_id or is_covered(result, claimed)
  }

  claim are_apart(result)
  claim every cut in result {
    is_unmixed(cut, claims) and is_longest(cut, claims, required)
  }

  own = claims.filter(claimed => claimed.agent_id == agent_id and claimed.system_id == system_id)
  kinds = List.filled_by(minutes_per_day, minute => {
    if not own.any(claimed => claimed.span.has(minute)) { return none }
    if not own.any(claimed => claimed.stands and claimed.span.has(minute)) {
      return some(Kind.set_aside)
    }

    some(if counts[minute] >= required { Kind.supported } else { Kind.unsupported })
  })

  runs.of(kinds)
    .map(run => Cut { agent_id, system_id, span: run.span, is_supported: run.value is :supported })
}

// However an agent repeats or slices their claims, a supported minute has a colleague behind it.
pub proof fn nobody_backs_themselves(claims: [ClaimedTime], required: Int, cut: Cut, minute: Int) {
  require required >= 2, is_right(cut, claims, required), cut.is_supported, cut.span.has(minute)
  claim any claimed in claims {
    claimed.stands
      and claimed.agent_id != cut.agent_id
      and claimed.system_id == cut.system_id
      and claimed.span.has(minute)
  }

  // At least two different agents were counted, and they can't both be this one.
  agents = agents_down(claims, cut.system_id, minute)
  prove agents.keys()[0] != agents.keys()[1]
}

spec fn supports(cuts: [Cut], agent_id: Str, system_id: Str, minute: Int) -> Bool {
  any cut in cuts {
    cut.is_supported
      and cut.agent_id == agent_id
      and cut.system_id == system_id
      and cut.span.has(minute)
  }
}

// The supported minutes are those that there would be if only the claims that stand had been handed
// in.
pub proof fn as_if_never_handed_in(
  claims: [ClaimedTime],
  handed_in: [ClaimedTime],
  required: Int,
  agent_id: Str,
  system_id: Str,
  minute: Int,
) {
  require every claimed: ClaimedTime {
    handed_in.has(claimed) == (claims.has(claimed) and claimed.stands)
  }

  claim supports(split(claims, required), agent_id, system_id, minute)
    == supports(split(handed_in, required), agent_id, system_id, minute)

  same_size(
    agents_down(claims, system_id, minute).keys(),
    agents_down(handed_in, system_id, minute).keys(),
  )
}

// Setting claims aside never gains anyone a minute. Nor can it cost one on another system, so staff
// who keep off their own systems can't move their own minutes either way.
pub proof fn setting_aside_only_takes_away(
  was: [ClaimedTime],
  now: [ClaimedTime],
  doubted_system: Str,
  required: Int,
  agent_id: Str,
  system_id: Str,
  minute: Int,
) {
  require now.size == was.size
  require every i in 0..was.size {
    now[i] == was[i]
      or (was[i].system_id == doubted_system and now[i] == ClaimedTime { ..was[i], stands: false })
  }

  spec was_supported = supports(split(was, required), agent_id, system_id, minute)
  spec is_supported = supports(split(now, required), agent_id, system_id, minute)
  claim was_supported or not is_supported
  claim system_id == doubted_system or is_supported == was_supported

  (before, after) =
    (agents_down(was, system_id, minute).keys(), agents_down(now, system_id, minute).keys())
  pigeonhole(after, id => id, before)
  if system_id != doubted_system { same_size(before, after) }
}
