// Reads back what the server and its screens tell people.
import csv
import test_tabs { BrowserTab, css }
import time { Date }
import server/scenarios { Reply, TestClient }
import ../claims { OwnClaim }
import ../my_day
import ../queue { Summary }
import ./actions { yesterday }

pub fn claims_of(agent: TestClient, on: Date = yesterday) -> List<OwnClaim> {
  agent.send(Server.my_day.get(on)).claims.map(listed => listed.own)
}

pub fn summary_of(reviewer: TestClient, date: Date = yesterday) -> Summary {
  reviewer.send(Server.queue.summary(date))
}

// ## Refusals

pub const look_again =
  "Someone has just set a claim aside or restored one. Look at the supported minutes again."

pub const own_minutes =
  "Some of these minutes are your own, so another reviewer has to accept them."

pub const own_system = "You claimed this system too, so it's up to another reviewer."

// ## Screens

// What each of these bars says, and where it's drawn.
pub fn bars(tab: BrowserTab, selector: Str) -> List<Text> {
  List.filled_by(tab.count(css(selector)), i => {
    bar = css("{selector}:nth-of-type({i + 1})")
    "{tab.attribute(bar, "aria-label") else ""} at {tab.attribute(bar, "style") else ""}"
  })
}

pub fn listed_remainders(tab: BrowserTab) -> List<Text> {
  tab.texts(css(".who > *")).chunks(2).map(pair => pair.join(": "))
}

// ## The spreadsheet

pub fn download(person: TestClient, month: Str = "2027-02") -> Reply {
  person.get("/excused.csv?month={month}")
}

// Each line after the heading, just as it's written.
pub fn spreadsheet_lines(reviewer: TestClient, month: Str = "2027-02") -> List<Text> {
  reply = download(reviewer, month)
  expect reply.status() == 200
  reply.body.lines()[1..].map(line => Text(line.trim()))
}

// Each of February's rows, as "Agent: From | Until | Minutes | System".
pub fn spreadsheet_rows(reviewer: TestClient) -> List<Text> {
  csv.rows(spreadsheet_lines(reviewer).join("\n"), ',')
    .map(cells => "{cells[1]}: {cells[3..].join(" | ")}")
}

// Just this agent's rows, without their name.
pub fn rows_of(reviewer: TestClient, agent: Str) -> List<Text> {
  spreadsheet_rows(reviewer).filter_map(row => row.strip_prefix("{agent}: ").map(it => Text(it)))
}
