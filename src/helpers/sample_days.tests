// Days that many scenes start from. Their claims are yesterday's, unless they say otherwise.
import time { Date }
import server/scenarios { TestClient }
import ../remainders
import ../roles { Role }
import ./accounts { invited, invited_agent, promote }
import ./actions { accept_day, close_day, lose, remainder, yesterday }

pub data Center { ann: TestClient, bo: TestClient, cy: TestClient, rae: TestClient }

// Yesterday, three agents agree that the phones were down from 09:30 to 09:50. That leaves five
// remainders: Ann's 09:00–09:30 and 09:50–10:00, Bo's 09:20–09:30, Cy's 09:50–10:15, and Ann's
// claim for the CRM. Rae is a reviewer.
pub fn bad_day() -> Center {
  center = Center {
    ann: invited_agent("ann"),
    bo: invited_agent("bo"),
    cy: invited_agent("cy"),
    rae: invited("rae", :reviewer).0,
  }

  lose(center.ann, "Phones", "09:00-09:40", note: "No dial tone")
  lose(center.ann, "Phones", "09:25-10:00")
  lose(center.ann, "CRM", "09:45-10:05", note: "Blank screen")
  lose(center.bo, "Phones", "09:20-09:50")
  lose(center.cy, "Phones", "09:30-10:15", note: "Calls dropped")
  center
}

// The bad day, with only its remainders left to decide.
pub fn day_in_review() -> Center {
  center = bad_day()
  close_day(center.rae)
  accept_day(center.rae)
  center
}

// Beside the bad day, February has an earlier fault that nobody has accepted yet, and an open day.
pub fn bad_month() -> Center {
  center = day_in_review()
  center.rae.send(Server.remainders.accept(remainder("ann", "CRM", "09:45")))
  center.rae.send(Server.remainders.send_back(remainder("cy", "Phones", "09:50"), "Too late"))

  first = Date { ..yesterday, day: 1 }
  for agent in [copy center.ann, copy center.bo, copy center.cy] {
    lose(agent, "CRM", "23:53-00:00", on: first)
  }

  close_day(center.rae, first)
  lose(center.bo, "CRM", "10:00-12:00", on: Date { ..yesterday, day: 2 })
  center
}

// Each line is written as "ana ben: Phones 09:00-09:30". This returns two reviewers, Rae and Sam.
pub fn day_with(lines: [Str]) -> (TestClient, TestClient) {
  var agents = Map<Text, TestClient>()
  for line in lines {
    (names, claimed) = line.cut(':')
    [system, times] = (claimed else "").words().list() else panic("that isn't a claim")
    for name in names.words() {
      if not agents.has(name) { agents[name] = invited_agent(name) }
      lose(agents.get(name) else panic("they're in the map"), system, times)
    }
  }

  (invited("rae", :reviewer).0, invited("sam", :reviewer).0)
}

// The phones were down, and the CRM never was.
pub fn day_of_three_friends() -> (TestClient, TestClient) {
  day_with(["ana ben cy: Phones 09:00-09:30", "dee eli fay: CRM 14:00-16:00"])
}

pub fn day_of_two_claims_by_ana() -> (TestClient, TestClient) {
  day_with(["ben cy: Phones 09:00-10:00", "ana: Phones 09:00-09:40", "ana: Phones 09:20-10:30"])
}

// Ana, Ben and Cy all lost the whole of yesterday's shift. Ana has since been promoted, and has
// closed the day. This returns her and Rae.
pub fn closed_by_ana(role: Role = :reviewer) -> (TestClient, TestClient) {
  ana = invited_agent("ana")
  for agent in [copy ana, invited_agent("ben"), invited_agent("cy")] {
    lose(agent, "Phones", "09:00-17:00")
  }

  promote("ana", role)
  close_day(ana)
  (ana, invited("rae", :reviewer).0)
}

// Two agents are both Maria Garcia, and each has a remainder, as Ben does. This returns the first
// of them, and Rae, who has closed the day.
pub fn day_of_two_marias() -> (TestClient, TestClient) {
  (first, rae) = (invited("maria.g", called: "Maria Garcia").0, invited("rae", :reviewer).0)
  lose(first, "CRM", "10:00-10:20")
  lose(invited("m.garcia", called: "Maria Garcia").0, "CRM", "14:00-14:45")
  lose(invited("ben", called: "Ben").0, "CRM", "16:00-16:10")
  close_day(rae)
  (first, rae)
}

pub const first_maria = "Maria Garcia (maria.g@example.com)"
pub const second_maria = "Maria Garcia (m.garcia@example.com)"

pub const long_mailbox = "maria.de.los.angeles.garcia.fernandez.contractor.nightshift"
