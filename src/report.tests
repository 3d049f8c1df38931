import test_tabs { css }
import server/scenarios { wait }
import ./days
import ./main { play }
import ./my_day
import ./people
import ./queue
import ./remainders
import ./sheet
import ./helpers/accounts { id_of, invited, invited_agent, signed_in }
import ./helpers/actions {
  accept_day, claim_of, close_day, doubt, lose, remainder, set_settings, today, yesterday,
  yesterdays_claims,
}
import ./helpers/answers { download }
import ./helpers/sample_days {
  Center, bad_month, day_of_three_friends, day_of_two_marias, first_maria, long_mailbox,
  second_maria,
}

test "the report adds up each agent's closed days, and lists the faults" with scenarios, test_tabs {
  play(() => {
    Center { ann, rae, .. } = bad_month()
    lose(ann, "CRM", "08:00-08:30", on: today)
    close_day(rae, today)
    tab = rae.open_tab("/")
    tab.click("Report")
    expect tab.is_visible("30 min waiting for review")
    expect tab.is_visible("No minutes were supported in this month.")

    tab.click("Previous month")
    expect tab.attribute("Download excused time", "href") == "/excused.csv?month=2027-02"
    expect tab.has_text(css(".alert"), "This leaves out 1 day with claims")
    expect tab.is_visible("1 h 15 min excused, of 2 h 41 min claimed")
    expect tab.attribute(css(".totals-bar .is-returned"), "style") == "flex-grow: 25;"
    expect tab.texts(css(".agents tbody td")).chunks(8).map(row => row.join(" | ")) == [
      "ann | 2 | 35 min | 20 min | 15 min | 37 min | – | –",
      "bo | 2 | 20 min | 20 min | – | 17 min | – | –",
      "cy | 2 | 20 min | 20 min | – | 7 min | 25 min | –",
    ]
    expect tab.texts(css(".faults tbody td")).chunks(5).map(row => row.join(" | ")) == [
      "Feb 1, 2027 | CRM | 23:53–24:00 | 7 min | 3",
      "Feb 28, 2027 | Phones | 09:30–09:50 | 20 min | 3",
    ]

    tab.click("Previous month")
    expect tab.is_visible("No day with claims has been closed in this month.")
  })
}

test "the report counts each agent's claims that stand set aside in the month"
    with scenarios, test_tabs {
  play(() => {
    (rae, _) = day_of_three_friends()
    (first, ben) = (Date { ..yesterday, day: 1 }, signed_in("ben"))
    for on in [first, today] {
      for name in ["ana", "ben", "cy"] { lose(signed_in(name), "Phones", "08:00-08:10", on: on) }
      lose(ben, "CRM", "07:00-07:05", on: on)
      close_day(rae, on)
      rae.send(Server.days.set_aside(claim_of("ben", 1, on: on), "No"))
      rae.send(Server.days.set_aside(claim_of("ben", 2, on: on), "No"))
    }

    close_day(rae)
    for name in ["dee", "fay"] { doubt(rae, name) }
    rae.send(Server.days.restore(claim_of("fay", rulings: 1)))
    accept_day(rae)

    tab = rae.open_tab("/report/2027-02")
    expect tab.texts(css(".agents th:last-child")) == ["Set aside"]
    expect tab.texts(css(".agents tbody td")).chunks(8).map(row => "{row[0]} {row[7]}")
      == ["ana –", "ben 2", "cy –", "dee 1", "eli –", "fay –"]
    expect tab.texts(css(".faults tbody td"))
      == ["Feb 28, 2027", "Phones", "09:00–09:30", "30 min", "3"]
  })
}

test "an agent who claims a fault in two pieces is one of its agents" with scenarios {
  play(() => {
    (ann, bo, admin) = (invited_agent("ann"), invited_agent("bo"), signed_in("admin"))
    set_settings(required: 2)
    for agent in [copy bo, invited_agent("cy")] { lose(agent, "CRM", "10:00-11:00") }
    for times in ["10:00-10:10", "10:50-11:00"] { lose(ann, "CRM", times) }
    close_day(admin)
    faults = admin.send(Server.report.get(yesterday.year_month())).faults
    expect faults.map(it => "{it.times} {it.agents}") == ["10:00–11:00 3"]
  })
}

test "a month includes its 31st day, wherever it's shown" with scenarios {
  play(() => {
    (ann, bo, admin) = (invited_agent("ann"), invited_agent("bo"), signed_in("admin"))
    last = Date { year: 2027, month: 1, day: 31 }
    set_settings(required: 2)
    for agent in [copy ann, bo] { lose(agent, "CRM", "10:00-10:20", on: last) }
    close_day(admin, last)
    accept_day(admin, last)

    expect ann.send(Server.my_day.month(last)).get(30)?.backed == 20
    expect admin.send(Server.queue.overview(last.year_month())).days.get(30)?.claims == 2
    expect admin.send(Server.report.get(last.year_month())).agents.map(it => it.excused) == [20, 20]
    expect download(admin, "2027-01").contains(`"2027-01-31","ann"`)
  })
}

test "two systems' faults on one day are kept apart" with scenarios {
  play(() => {
    (ann, bo, cy, admin) =
      (invited_agent("ann"), invited_agent("bo"), invited_agent("cy"), signed_in("admin"))
    set_settings(required: 2)
    for agent in [copy ann, bo] { lose(agent, "Phones", "10:00-10:20") }
    for agent in [ann, cy] { lose(agent, "CRM", "10:10-10:40") }
    close_day(admin)

    faults = admin.send(Server.report.get(yesterday.year_month())).faults
    expect faults.map(it => "{it.system} {it.times} {it.agents}")
      == ["Phones 10:00–10:20 2", "CRM 10:10–10:40 2"]

    sheets = admin.send(Server.sheet.get(yesterday))?.systems else []
    lanes = sheets.flat_map(
      system => system.lanes.map(lane => "{system.name} {lane.agent} {lane.pieces.size}")
    )
    expect lanes == ["CRM ann 1", "CRM cy 1", "Phones ann 1", "Phones bo 1"]
  })
}

test "the report tells namesakes apart" with scenarios, test_tabs {
  play(() => {
    tab = day_of_two_marias().1.open_tab("/report/2027-02")
    expect tab.texts(css(".agents tbody td")).chunks(8).map(row => "{row[0]}: {row[5]}")
      == ["Ben: 10 min", "{second_maria}: 45 min", "{first_maria}: 20 min"]
  })
}

test "an invitation adds a namesake's address until it's withdrawn, and she sees no change"
    with scenarios, test_tabs {
  play(() => {
    (maria, rae) = (invited("maria.g", called: "Maria Garcia").0, invited("rae", :reviewer).0)
    lose(maria, "CRM", "10:00-10:20")
    close_day(rae)
    rae.send(Server.remainders.accept(remainder("maria.g", "CRM", "10:00")))
    (report, own) = (rae.open_tab("/report/2027-02"), maria.open_tab(yesterdays_claims))
    (names, own_screen) = (css(".agents tbody td:first-child"), own.screen())
    expect report.texts(names) == ["Maria Garcia"]

    rae.send(Server.people.invite("maria garcia", "m.garcia@example.com", :agent))
    wait(3s)
    expect report.texts(names) == ["Maria Garcia (maria.g@example.com)"]
    own.reload()
    expect own.screen() == own_screen

    rae.send(Server.people.withdraw(id_of(rae, "m.garcia")))
    wait(3s)
    expect report.texts(names) == ["Maria Garcia"] and own.screen() == own_screen
  })
}

test "a namesake's whole address fits in the report on a phone" with scenarios, test_tabs {
  (width, height) = each((320, 800), (844, 390))
  play(() => {
    lose(invited(long_mailbox, called: "Maria Garcia").0, "CRM", "11:00-11:20")
    tab = day_of_two_marias().1.open_tab("/report/2027-02")
    tab.resize(width, height)
    expect tab.is_visible("Maria Garcia ({long_mailbox}@example.com)")
    parts = ["html", ".agents tbody", ".agents td"]
    expect parts.filter(part => tab.overflows_horizontally(css(part))) == []
    expect tab.bounding_box(css(".agents table")).width <= F64(width)
  })
}
