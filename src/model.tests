// Plays generated days through the server and through a plain model. That covers what the proofs
// leave out: gathering the pieces for an agent's day, the report's sums, and the spreadsheet's
// text.
import calls { Seen }
import server/scenarios { TestClient }
import ../share/minutes { clock_text }
import ../share/outcomes { Outcome, Totals }
import ./days { ClaimRef }
import ./evidence
import ./main { play }
import ./my_day
import ./remainders
import ./report
import ./helpers/accounts { invited_agent, promote, signed_in }
import ./helpers/actions { as_seen, claim_of, close_day, lose, remainder, set_settings, yesterday }
import ./helpers/answers { rows_of, summary_of }

// The model's day has eight minutes, so that claims often overlap.
const day_length = 8

type Agent = ann | bo | cy
type System = phones | crm
type Small = Int where 0 <= it <= 3
data Lost { agent: Agent, system: System, start: Small, extra: Small }
type Claims = List<Lost> where 1 <= it.size <= 7

type Act = accept | send_back | undo | reply
type Steps = List<(Act, u8)> where it.size <= 10

data Remainder { agent: Agent, system: System, start: Int, acts: List<Act> = [] }

// Each picks a claim to set aside, or to restore if it's set aside already.
type Doubts = List<u8> where it.size <= 4

// `ruled_on` has a claim's position once for each time that it has been set aside or restored.
data Model {
  claims: List<Lost>,
  ruled_on: List<Int> = [],
  is_accepted: Bool = false,
  remainders: List<Remainder> = [],
}

fn Model.rulings(self, position: Int) -> Int { @ruled_on.count(it => it == position) }

fn Model.claims_where(self, is_set_aside: Bool) -> List<Lost> {
  var found = List<Lost>()
  for position, lost in @claims {
    if (@rulings(position) % 2 == 1) == is_set_aside { found.push(lost) }
  }

  found
}

fn covers(claims: [Lost], agent: Agent, system: System, minute: Int) -> Bool {
  claims.any(it => {
    it.agent == agent and it.system == system and it.start <= minute <= it.start + it.extra
  })
}

fn Model.has_claimed(self, agent: Agent, system: System, minute: Int) -> Bool {
  covers(@claims, agent, system, minute)
}

fn Model.stands(self, agent: Agent, system: System, minute: Int) -> Bool {
  covers(@claims_where(is_set_aside: false), agent, system, minute)
}

// It's as if the claims that are set aside had never been handed in.
fn Model.is_supported(self, agent: Agent, system: System, minute: Int) -> Bool {
  handed_in = @claims_where(is_set_aside: false)
  down = Agent.all.filter(it => covers(handed_in, it, system, minute))
  down.has(agent) and down.size >= 2
}

fn Model.is_left(self, agent: Agent, system: System, minute: Int) -> Bool {
  @has_claimed(agent, system, minute) and not @is_supported(agent, system, minute)
}

fn Model.has_supported_minute(self, agent: Agent) -> Bool {
  for system in System.all {
    for minute in 0..day_length {
      if @is_supported(agent, system, minute) { return true }
    }
  }

  false
}

fn Model.find_remainders(edit self) {
  @remainders.clear()
  for agent in Agent.all {
    for system in System.all {
      for start in 0..day_length {
        runs_on = @is_left(agent, system, start - 1)
          and @stands(agent, system, start - 1) == @stands(agent, system, start)
        if @is_left(agent, system, start) and not runs_on {
          @remainders.push(Remainder { agent, system, start })
        }
      }
    }
  }
}

fn Model.is_marked(self, remainder: Remainder) -> Bool {
  not @stands(remainder.agent, remainder.system, remainder.start)
}

fn Model.count_set_aside(self, agent: Agent) -> Int {
  @claims_where(is_set_aside: true).count(it => it.agent == agent)
}

fn Remainder.outcome(self) -> Outcome {
  match @acts.last() {
    some(:accept) => :granted
    some(:send_back) => :returned
    else => :waiting
  }
}

fn Remainder.allows(self, act: Act) -> Bool {
  match act {
    :accept | :send_back => @outcome() is :waiting
    :undo => @outcome() is not :waiting
    :reply => @outcome() is :returned and not @acts.has(:reply)
  }
}

fn Model.outcome(self, agent: Agent, system: System, minute: Int) -> Outcome? {
  if not @has_claimed(agent, system, minute) { return none }
  if @is_supported(agent, system, minute) {
    return if @is_accepted { :backed } else { :waiting }
  }

  found =
    @remainders.last_where(it => it.agent == agent and it.system == system and it.start <= minute)
  found?.outcome() else :waiting
}

fn Model.totals(self, agent: Agent) -> Totals {
  var counted = Totals {}
  for minute in 0..day_length {
    outcomes = System.all.filter_map(system => @outcome(agent, system, minute))
    if outcomes.has(:backed) {
      counted.backed += 1
    } else if outcomes.has(:granted) {
      counted.granted += 1
    } else if outcomes.has(:waiting) {
      counted.waiting += 1
    } else if outcomes.has(:returned) {
      counted.returned += 1
    }
  }

  counted
}

// The agent's rows in the spreadsheet, as their From, Until, Minutes and System. A supported minute
// goes under a system for which it's supported. If that leaves two, it goes on with the row before
// it, or else to the one that was added first.
fn Model.rows(self, agent: Agent) -> List<Text> {
  var rows = List<(System, Int, Int)>()
  as_added = @claims.map(it => it.system)
  for minute in 0..day_length {
    backed = as_added.filter(system => @outcome(agent, system, minute) is some(:backed))
    granted = as_added.filter(system => @outcome(agent, system, minute) is some(:granted))
    accepted = if backed.is_empty() { granted } else { backed }
    if rows.last() is some((system, _, end)) and end == minute and accepted.has(system) {
      rows[rows.size - 1].2 += 1
    } else if accepted.first() is some(system) {
      rows.push((system, minute, minute + 1))
    }
  }

  rows.map(((system, start, end)) => {
    "{clock_text(start)} | {clock_text(end)} | {end - start} | {system.name}"
  })
}

fn check_agents(model: Model, agents: [TestClient]) {
  for agent in Agent.all {
    day = agents[Int(agent)].send(Server.my_day.get(yesterday))
    expect day.totals == model.totals(agent)
    expect day.claims.count(it => it.set_aside is not none)
      == if model.is_accepted { model.count_set_aside(agent) } else { 0 }
    for system in System.all {
      pieces = day.lanes.filter(lane => lane.system == system.name).flat_map(lane => lane.pieces)
      for minute in 0..day_length {
        expect pieces.first_where(it => it.span.has(minute))?.outcome
          == model.outcome(agent, system, minute)
      }
    }
  }
}

fn check_reviewer(model: Model, reviewer: TestClient) {
  expect summary_of(reviewer).remainders_waiting
    == model.remainders.count(it => it.outcome() is :waiting)

  listed = reviewer.send(Server.evidence.for_remainders(yesterday))
  expect listed
      .map(it => "{it.agent} {it.system} {it.span.start} {not it.reasons_set_aside.is_empty()}")
      .sorted()
    == model.remainders
      .map(it => "{it.agent.name} {it.system.name} {it.start} {model.is_marked(it)}")
      .sorted()

  report = reviewer.send(Server.report.get(yesterday.year_month()))
  for agent in Agent.all {
    expected = model.totals(agent)
    expect (report.agents.first_where(it => it.name == agent.name)?.totals else Totals {})
      == expected
    expect (report.agents.first_where(it => it.name == agent.name)?.set_aside else 0)
      == model.count_set_aside(agent)
    rows = rows_of(reviewer, agent.name)
    expect rows.sum(row => row.split_text(" | ").list()[2].to_int() else panic("minutes"))
      == expected.backed + expected.granted
    expect rows == model.rows(agent)
  }
}

// Sets the claim aside or restores it, whichever comes next, and returns the reply's status.
fn rule(reviewer: TestClient, seen: Seen<ClaimRef>) -> Int {
  if seen.value.rulings % 2 == 1 {
    return reviewer.post_call(Server.days.restore(seen)).status()
  }

  reviewer.post_call(Server.days.set_aside(seen, "No")).status()
}

test "agents, the report and the spreadsheet agree with a plain model" (
  claims: Claims,
  promoted: Agent,
  doubts: Doubts,
  steps: Steps,
) with scenarios {
  set_time_limit(5m)
  play(() => {
    (agents, admin) = (Agent.all.map(agent => invited_agent(agent.name)), signed_in("admin"))
    set_settings(required: 2)
    for lost in claims {
      times = "{clock_text(lost.start)}-{clock_text(lost.start + lost.extra + 1)}"
      lose(agents[Int(lost.agent)], lost.system.name, times)
    }

    var model = Model { claims }
    check_agents(model, agents)
    close_day(admin)
    model.find_remainders()
    check_agents(model, agents)
    check_reviewer(model, admin)

    promote(promoted.name)
    is_waiting = Agent.all.any(agent => model.has_supported_minute(agent))
    for choice in doubts {
      position = Int(choice) % claims.size
      (lost, made) = (claims[position], model.rulings(position))
      seen =
        claim_of(lost.agent.name, claims[..=position].count(it => it.agent == lost.agent), made)
      is_own_system = claims.any(it => it.agent == promoted and it.system == lost.system)
      expect rule(agents[Int(promoted)], seen)
        == if is_waiting and not is_own_system { 200 } else { 403 }
      if is_own_system {
        expect rule(admin, seen) == if is_waiting { 200 } else { 403 }
      }

      if is_waiting { model.ruled_on.push(position) }
      model.find_remainders()
      check_agents(model, agents)
      check_reviewer(model, admin)
    }

    accepting = Server.days.accept_supported(as_seen(yesterday, model.ruled_on.size))
    tried = agents[Int(promoted)].post_call(accepting)
    model.is_accepted = not model.has_supported_minute(promoted)
    expect tried.status() == if model.is_accepted { 200 } else { 403 }
    check_agents(model, agents)
    check_reviewer(model, admin)

    admin.send(accepting)
    model.is_accepted = true
    check_agents(model, agents)
    check_reviewer(model, admin)

    for (act, choice) in steps {
      if model.remainders.is_empty() { break }
      edit chosen = model.remainders[Int(choice) % model.remainders.size]
      seen =
        remainder(chosen.agent.name, chosen.system.name, clock_text(chosen.start), chosen.acts.size)
      answer = match act {
        :accept => admin.post_call(Server.remainders.accept(seen))
        :send_back => admin.post_call(Server.remainders.send_back(seen, "No"))
        :undo => admin.post_call(Server.remainders.undo(seen))
        :reply => agents[Int(chosen.agent)].post_call(Server.remainders.reply(seen, "Why?"))
      }

      refusal = if act is :reply and chosen.acts.is_empty() { 404 } else { 400 }
      expect answer.status() == if chosen.allows(act) { 200 } else { refusal }
      if chosen.allows(act) { chosen.acts.push(act) }
      check_agents(model, agents)
      check_reviewer(model, admin)
    }
  })
}
