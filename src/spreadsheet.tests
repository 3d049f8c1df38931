import time { Date }
import server/scenarios { TestClient, anonymous }
import ./claims { lose, today, yesterday }
import ./days { Center, as_seen, close_day }
import ./main { play }
import ./remainders { remainder }
import ./report { bad_month }

fn lines_for(reviewer: TestClient, month: Str) -> List<Text> {
  reviewer.get("/excused.csv?month={month}").body.lines()[1..].map(line => Text(line.trim()))
}

test "the spreadsheet has each excused minute once, and only reviewers get it" with scenarios {
  play(() => {
    Center { ann, rae, .. } = bad_month()
    address = "/excused.csv?month=2027-02"

    // Ann's row joins her supported minutes to the overlapping ones that were accepted for the CRM.
    expect lines_for(rae, "2027-02") == [
      `"2027-02-28","ann","ann@example.com","09:30","10:05","35"`,
      `"2027-02-28","bo","bo@example.com","09:30","09:50","20"`,
      `"2027-02-28","cy","cy@example.com","09:30","09:50","20"`,
    ]

    expect ann.get(address).status() == 403 and anonymous().get(address).status() == 401
  })
}

test "the spreadsheet covers just its month, and drops a decision that's undone" with scenarios {
  play(() => {
    Center { ann, bo, cy, rae } = bad_month()
    for agent in [ann, bo, cy] { lose(agent, "CRM", "00:00-00:05", on: today) }
    close_day(rae, today)
    for date in [today, Date { ..yesterday, day: 1 }] {
      rae.send(Server.days.accept_supported(as_seen(date)))
    }

    rae.send(Server.remainders.undo(remainder("ann", "CRM", "09:45", steps: 1)))
    expect lines_for(rae, "2027-02").filter(line => line.contains("ann")) == [
      `"2027-02-01","ann","ann@example.com","23:53","24:00","7"`,
      `"2027-02-28","ann","ann@example.com","09:30","09:50","20"`,
    ]
    expect lines_for(rae, "2027-03").filter(line => line.contains("ann"))
      == [`"2027-03-01","ann","ann@example.com","00:00","00:05","5"`]
    expect lines_for(rae, "2027-01").is_empty()
  })
}
