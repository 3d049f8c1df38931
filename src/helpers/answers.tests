// Reads back what the server and its screens tell people.
import test_tabs { BrowserTab, css }
import time { Date }
import server/scenarios { TestClient }
import ../claims { OwnClaim }
import ../my_day
import ../queue { Summary }
import ./actions { yesterday }

pub fn claims_of(agent: TestClient, on: Date = yesterday) -> List<OwnClaim> {
  agent.send(Server.my_day.get(on)).claims.map(listed => listed.own)
}

pub fn summary_of(reviewer: TestClient, date: Date = yesterday) -> Summary {
  reviewer.send(Server.queue.summary(date))
}

// ## Refusals

pub const look_again =
  "Someone has just set a claim aside or restored one. Look at the supported minutes again."

pub const own_minutes =
  "Some of these minutes are your own, so another reviewer has to accept them."

pub const own_system = "You claimed this system too, so it's up to another reviewer."

// ## Screens

// What each of these bars says, and where it's drawn.
pub fn bars(tab: BrowserTab, selector: Str) -> List<Text> {
  List.filled_by(tab.count(css(selector)), i => {
    bar = css("{selector}:nth-of-type({i + 1})")
    "{tab.attribute(bar, "aria-label") else ""} at {tab.attribute(bar, "style") else ""}"
  })
}

pub fn listed_remainders(tab: BrowserTab) -> List<Text> {
  tab.texts(css(".who > *")).chunks(2).map(pair => pair.join(": "))
}
