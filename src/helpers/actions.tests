// What admins, agents and reviewers do in a scene, each as a call or two to the server.
import calls { Edit, Seen }
import test_tabs { BrowserTab }
import time { Date }
import server/scenarios { TestClient }
import ../../share/minutes { at, minute_of }
import ../center { Settings }
import ../claims { Details }
import ../days { Accepting, ClaimRef, Closing }
import ../history { Message }
import ../queue
import ../remainders { RemainderRef }
import ../sheet
import ../state { Note, Required }
import ../systems
import ./accounts { id_of, signed_in }

// A scene starts just after 09:00 UTC on this Monday.
pub const today = Date { year: 2027, month: 3, day: 1 }
pub const yesterday = Date { year: 2027, month: 2, day: 28 }

// The addresses of the screens that show yesterday to staff and to an agent.
pub const yesterdays_review = "/review/2027-02-28"
pub const yesterdays_claims = "/claims?date=2027-02-28"

// ## Admins

pub fn set_settings(required: Required = 3, time_zone: Str = "UTC") {
  admin = signed_in("admin")
  saved = admin.send(Server.center.settings())
  _ = admin.send(Server.center.change_settings(Edit.of(saved, Settings { required, time_zone })))
}

// Has the admin add the system, unless it's there already.
pub fn system_id(name: Str) -> Text {
  admin = signed_in("admin")
  found = admin.send(Server.systems.list()).first_where(system => system.name == name)
  if found is some(system) { return system.id }
  admin.send(Server.systems.add(name))
  system_id(name)
}

// ## Agents

// The times are written as "09:00-09:30".
pub fn details(system: Str, times: Str, note: Note = "") -> Details {
  (from, to) = times.cut('-')
  Details { system_id: system_id(system), start: at(from), end: at(to else ""), note }
}

pub fn lose(agent: TestClient, system: Str, times: Str, note: Note = "", on: Date = yesterday) {
  agent.send(Server.claims.hand_in(on, details(system, times, note)))
}

pub fn fill_in(tab: BrowserTab, system: Str, from: Str, until: Str) {
  tab.type("System", system)
  tab.type("From", from)
  tab.type("Until", until)
}

// ## Reviewers

pub fn close_day(reviewer: TestClient, date: Date = yesterday) {
  required = reviewer.send(Server.queue.summary(date)).required
  reviewer.send(Server.days.close(Seen.of(Closing { date, required })))
}

// One of this agent's claims, as it was after this many rulings.
pub fn claim_of(
  agent: Str,
  number: Int = 1,
  rulings: Int = 0,
  on: Date = yesterday,
) -> Seen<ClaimRef> {
  Seen.of(ClaimRef { date: on, agent_id: id_of(signed_in("admin"), agent), number, rulings })
}

pub fn doubt(
  reviewer: TestClient,
  agent: Str,
  number: Int = 1,
  reason: Message = "Took calls then",
) {
  reviewer.send(Server.days.set_aside(claim_of(agent, number), reason))
}

// The day's supported minutes, as they were at this revision. It's for a call that may be refused
// or raced, where `accept_day` would look at the day first.
pub fn as_seen(date: Date, revision: Int = 0) -> Seen<Accepting> {
  Seen.of(Accepting { date, revision })
}

// Looks at the day afresh, and accepts what's supported.
pub fn accept_day(reviewer: TestClient, date: Date = yesterday) {
  revision = reviewer.send(Server.sheet.get(date))?.revision else panic("it's closed")
  reviewer.send(Server.days.accept_supported(as_seen(date, revision)))
}

// The remainder that starts at this time yesterday, as it was after this many steps.
pub fn remainder(agent: Str, system: Str, start: Str, steps: Int = 0) -> Seen<RemainderRef> {
  agent_id = id_of(signed_in("admin"), agent)
  Seen.of(RemainderRef {
    date: yesterday,
    agent_id,
    system_id: system_id(system),
    start: minute_of(at(start)),
    steps,
  })
}
