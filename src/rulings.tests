import calls { Seen }
import tasks
import test_tabs { BrowserTab, css }
import server/scenarios { TestClient, becomes_true, kill, start, wait }
import ./days
import ./evidence
import ./main { play }
import ./my_day
import ./queue
import ./remainders
import ./report
import ./sheet
import ./helpers/accounts { invited, promote, signed_in }
import ./helpers/actions {
  accept_day, as_seen, claim_of, close_day, doubt, lose, remainder, set_settings, today, yesterday,
}
import ./helpers/answers {
  bars, look_again, own_minutes, own_system, spreadsheet_lines, spreadsheet_rows, summary_of,
}
import ./helpers/sample_days {
  day_of_three_friends, day_of_two_claims_by_ana, day_with, long_mailbox,
}

fn day_of_a_blanket_claim() -> (TestClient, TestClient) {
  day_with([
    "ana ben cy: Phones 09:00-09:30",
    "ben cy: Phones 11:00-11:20",
    "dee: Phones 08:00-17:00",
  ])
}

fn supported(reviewer: TestClient) -> Int? {
  reviewer.send(Server.sheet.get(yesterday))?.totals.backed
}

fn left_over(reviewer: TestClient) -> List<Text> {
  reviewer.send(Server.evidence.for_remainders(yesterday)).map(it => "{it.agent} {it.span.text()}")
}

const too_late =
  "Claims can only be set aside or restored while supported minutes wait to be accepted."

test "setting one friend's claim aside leaves all three with remainders, and accepting makes it final"
    with scenarios {
  play(() => {
    (rae, _) = day_of_three_friends()
    close_day(rae)
    expect supported(rae) == 450
    doubt(rae, "dee")
    expect supported(rae) == 90
    expect left_over(rae) == ["dee 14:00–16:00", "eli 14:00–16:00", "fay 14:00–16:00"]

    accept_day(rae)
    expect spreadsheet_rows(rae)
      == ["ana", "ben", "cy"].map(name => "{name}: 09:00 | 09:30 | 30 | Phones")
    expect rae.send(Server.report.get(yesterday.year_month())).faults.map(it => it.system)
      == ["Phones"]
    expect rae.send(Server.days.restore(claim_of("dee", rulings: 1))) fails e
      and e.message == too_late
    expect doubt(rae, "ana") fails e and e.message == too_late
    expect supported(rae) == 90
  })
}

test "a claim is set aside with the day's own number, and restored after a restart" with scenarios {
  play(() => {
    (rae, sam) = day_of_a_blanket_claim()
    close_day(rae)
    at_first: List<Text> = ["dee 08:00–09:00", "dee 09:30–11:00", "dee 11:20–17:00"]
    expect supported(rae) == 180 and left_over(rae) == at_first

    set_settings(required: 2)
    doubt(rae, "dee")
    expect supported(rae) == 90
    expect left_over(rae) == ["ben 11:00–11:20", "cy 11:00–11:20", "dee 08:00–17:00"]

    kill()
    start([])
    expect supported(sam) == 90
    sam.send(Server.days.restore(claim_of("dee", rulings: 1)))
    expect supported(sam) == 180 and left_over(sam) == at_first
    accept_day(sam)
    dees = signed_in("dee").send(Server.my_day.get(yesterday))
    expect dees.totals.excused() == 50 and dees.claims.map(it => it.set_aside) == [none]
    expect sam.send(Server.report.get(yesterday.year_month())).agents.all(it => it.set_aside == 0)
    expect sam.send(Server.evidence.all_claims(yesterday))
        .flat_map(row => row.rulings.map(it => (copy it.by, copy it.verdict)))
      == [("rae", :set_aside("Took calls then")), ("sam", :restored)]
  })
}

test "an agent's other claim still counts where it overlaps the one that's set aside"
    with scenarios {
  play(() => {
    (rae, _) = day_of_two_claims_by_ana()
    close_day(rae)
    doubt(rae, "ana", number: 2)
    expect supported(rae) == 120
    expect left_over(rae) == ["ana 09:40–10:30", "ben 09:40–10:00", "cy 09:40–10:00"]
  })
}

test "a day with nothing left supported still waits at that step" with scenarios {
  play(() => {
    (rae, _) = day_with(["ana ben cy: Phones 09:00-09:30"])
    close_day(rae)
    doubt(rae, "ana")
    expect supported(rae) == 0
    expect rae.send(Server.queue.to_do()).map(it => (it.stage, it.remainders_waiting))
      == [(:supported_waiting, 3)]
    decisions =
      ["ana", "ben", "cy"].map(name => Server.remainders.accept(remainder(name, "Phones", "09:00")))
    for deciding in decisions {
      expect rae.send(deciding) fails e and e.message == "Accept the supported minutes first."
    }

    accept_day(rae)
    expect spreadsheet_rows(rae).is_empty()
    expect rae.send(Server.days.restore(claim_of("ana", rulings: 1))) fails e
      and e.message == too_late
    for deciding in decisions { rae.send(deciding) }
    expect spreadsheet_rows(rae)
      == ["ana", "ben", "cy"].map(name => "{name}: 09:00 | 09:30 | 30 | Phones")
  })
}

test "staff can't set aside or restore a claim for a system that they claimed" with scenarios {
  play(() => {
    (rae, _) = day_with(["ana ben cy: Phones 09:00-09:30", "dee: CRM 10:00-10:10"])
    ana = signed_in("ana")
    lose(ana, "CRM", "08:00-08:30", on: today)
    promote("ana", each(:reviewer, :admin))
    close_day(rae)
    for name in ["ana", "ben"] {
      expect doubt(ana, name) fails e and e.kind is :forbidden and e.message == own_system
    }

    doubt(ana, "dee")
    doubt(rae, "ben")
    restoring = Server.days.restore(claim_of("ben", rulings: 1))
    expect ana.send(restoring) fails e and e.message == own_system
    rae.send(restoring)
    expect accept_day(ana) fails e and e.message == own_minutes

    // Her claim keeps her from that system even once it's set aside.
    doubt(rae, "ana")
    expect ana.send(Server.days.restore(claim_of("ana", rulings: 1))) fails e
      and e.message == own_system
  })
}

test "a refused ruling changes nothing" with scenarios {
  play(() => {
    (rae, _) = day_of_three_friends()
    expect doubt(rae, "dee") fails e and e.message.contains("still open")
    close_day(rae)
    before = rae.send(Server.sheet.get(yesterday))

    dees = claim_of("dee").value
    seen = `{"date":"2027-02-28","agent_id":"` + dees.agent_id + `","number":1,"rulings":0}`
    for reason in [Text(""), Text("  "), "é".repeat(301)] {
      refused = rae.post("/_calls/days/set_aside", "\{\"seen\":{seen},\"reason\":\"{reason}\"}")
      expect refused.status() == 400 and refused.contains("Write a few words")
    }

    expect doubt(signed_in("ana"), "dee") fails e and e.kind is :forbidden
    expect doubt(rae, "dee", number: 2) fails e and e.kind is :not_found
    expect rae.send(Server.days.restore(claim_of("dee"))) fails e
      and e.message == "This claim isn't set aside."
    expect rae.send(Server.sheet.get(yesterday)) == before

    doubt(rae, "dee", reason: "é".repeat(300))
    after = rae.send(Server.sheet.get(yesterday))
    expect rae.send(Server.days.set_aside(claim_of("dee", rulings: each(0, 1)), "Again")) fails e
      and e.message == "This claim has already been set aside."
    expect signed_in("dee").send(Server.days.restore(claim_of("dee", rulings: 1))) fails e
      and e.kind is :forbidden
    expect rae.send(Server.sheet.get(yesterday)) == after
  })
}

test "no claim is set aside on a day that was closed with no supported minutes" with scenarios {
  play(() => {
    (rae, _) = day_with(["ana ben: Phones 09:00-09:30"])
    close_day(rae)
    expect doubt(rae, "ana") fails e and e.message == too_late
  })
}

test "a late request doesn't undo a newer ruling, or accept minutes that have come back"
    with scenarios {
  play(() => {
    (rae, sam) = day_of_three_friends()
    close_day(rae)
    doubt(rae, "dee")
    rae.send(Server.days.restore(claim_of("dee", rulings: 1)))
    rae.send(Server.days.set_aside(claim_of("dee", rulings: 2), "The log is right"))
    expect sam.send(Server.days.restore(claim_of("dee", rulings: 1))) fails e
      and e.message.contains("Look at it again")

    // He's told so even if someone else has since accepted.
    if each(false, true) { accept_day(rae) }
    expect sam.send(Server.days.accept_supported(as_seen(yesterday, revision: 1))) fails e
      and e.message == look_again
    expect supported(sam) == 90
  })
}

test "when accepting races with setting aside, just one of them happens" with scenarios {
  (doubt_delay, accept_delay) = each((0ms, 0ms), (50ms, 0ms), (0ms, 50ms))
  play(() => {
    (rae, sam) = day_of_three_friends()
    close_day(rae)
    doubting = Server.days.set_aside(claim_of("dee"), "Took calls then")
    (is_set_aside, is_accepted) = tasks.all(
      () => {
        _ = tasks.sleep(doubt_delay)
        rae.post_call(doubting).status() == 200
      },
      () => {
        _ = tasks.sleep(accept_delay)
        sam.post_call(Server.days.accept_supported(as_seen(yesterday))).status() == 200
      },
    )

    expect is_set_aside != is_accepted
    expect (supported(rae), spreadsheet_rows(rae).size)
      == if is_accepted { (some(450), 6) } else { (some(90), 0) }
  })
}

test "two reviewers can set aside different claims at once, but not the same one" with scenarios {
  other = each("ana", "dee")
  play(() => {
    (rae, sam) = day_of_three_friends()
    close_day(rae)
    (raes, sams) =
      (Server.days.set_aside(claim_of("dee"), "No"), Server.days.set_aside(claim_of(other), "No"))
    (first, second) =
      tasks.all(() => rae.post_call(raes).status(), () => sam.post_call(sams).status())
    expect [first, second].sorted() == if other == "dee" { [200, 400] } else { [200, 200] }
    expect supported(rae) == if other == "dee" { 90 } else { 0 }
  })
}

// ## The review's screen

const review = "/review/2027-02-28"

fn set_aside_in(tab: BrowserTab, claimed: Str, reason: Str = "Took calls then") {
  tab.click("Set aside {claimed}")
  tab.type("Reason", reason)
  tab.click("Set it aside")
}

test "a reviewer finds a claim from the supported minutes, sets it aside and restores it"
    with scenarios, test_tabs {
  play(() => {
    (rae, sam) = day_of_three_friends()
    close_day(rae)
    tab = rae.open_tab(review)
    expect tab.is_visible("7 h 30 min of lost time is supported")
    tab.click("Set aside or restore a claim")
    set_aside_in(tab, "dee, CRM, 14:00–16:00", " ")
    expect tab.is_visible("Write a few words, up to 300 characters.")
    tab.type("Reason", "Took calls then")
    tab.click("Set it aside")
    expect tab.is_visible("1 h 30 min of lost time is supported") and tab.count(css("dialog")) == 0
    expect tab.texts(css("tbody tr:has(.badge) :is(td:first-child, .badge)"))
      == ["dee", "Set aside"]
    expect tab.texts(css(".system h2, .system .badge"))
      == ["Phones", "Down 09:00–09:30", "CRM", "No supported minutes"]

    sams = sam.open_tab(review)
    sams.click("Set aside or restore a claim")
    sams.click("Restore dee, CRM, 14:00–16:00")
    expect sams.is_visible("7 h 30 min of lost time is supported")
      and sams.count(css("tbody .badge")) == 0
    sams.click("Accept all supported minutes")

    // The record outlasts the buttons.
    expect becomes_true(3s, () => tab.is_visible("7 h 30 min excused, of 7 h 30 min claimed"))
    expect tab.texts(css("tbody .history li"))
      == ["rae set it aside: “Took calls then” · Mar 1, 09:00", "sam restored it · Mar 1, 09:00"]
    expect tab.count(css("tbody button")) == 0
      and not tab.is_visible("Set aside or restore a claim")
  })
}

test "with nothing left supported, the button goes on to the remainders" with scenarios, test_tabs {
  play(() => {
    (rae, _) = day_with(["ana ben cy: Phones 09:00-09:30"])
    close_day(rae)
    tab = rae.open_tab(review)
    tab.click("Set aside or restore a claim")
    set_aside_in(tab, "ana, Phones, 09:00–09:30")
    expect tab.is_visible("No lost time is supported now")
      and not tab.is_visible("Accept all supported minutes")
    expect tab.is_visible("Restore ana, Phones, 09:00–09:30")
      and tab.count(css(".verdict button")) == 0

    tab.click("Go on to the remainders")
    expect tab.is_visible("1 h 30 min waiting for review")
      and tab.count(css(".verdict button")) == 6
    expect tab.texts(css(".progress small"))
      == ["rae, Mar 1, 09:00", "rae, Mar 1, 09:00", "3 waiting"]
    expect not tab.is_visible("Restore ana, Phones, 09:00–09:30")
  })
}

test "a reviewer whose screen is overtaken by a ruling is asked to look again"
    with scenarios, test_tabs {
  play(() => {
    (rae, sam) = day_of_three_friends()
    close_day(rae)
    doubt(rae, "dee")
    (tab, restoring) = (sam.open_tab(review), Server.days.restore(claim_of("dee", rulings: 1)))
    expect tab.is_visible("1 h 30 min of lost time is supported")
    tab.set_network(:late_request(5s))
    tab.click("Accept all supported minutes")
    rae.send(restoring)
    tab.set_network(:ok)
    expect becomes_true(10s, () => tab.is_visible(look_again))
    wait(5s)  // for the late request to arrive
    expect spreadsheet_rows(rae).is_empty()

    expect becomes_true(10s, () => tab.is_visible("7 h 30 min of lost time is supported"))
    tab.click("Accept all supported minutes")
    expect tab.is_visible("7 h 30 min excused, of 7 h 30 min claimed")
  })
}

test "a ruling that has redrawn a reviewer's screen stops their next press"
    with scenarios, test_tabs {
  play(() => {
    (rae, sam) = day_of_three_friends()
    close_day(rae)
    tab = sam.open_tab(review)
    doubt(rae, "dee")
    wait(3s)
    tab.click("Accept all supported minutes")
    expect summary_of(rae).stage is :supported_waiting
    tab.click("Accept all supported minutes")
    expect tab.is_visible("1 h 30 min excused, of 7 h 30 min claimed")
  })
}

test "staff are told why they have no button for a system that they claimed"
    with scenarios, test_tabs {
  play(() => {
    (rae, _) = day_with(["ana ben cy: Phones 09:00-09:30", "dee: CRM 10:00-10:10"])
    promote("ana")
    close_day(rae)
    doubt(rae, "ben")
    tab = signed_in("ana").open_tab(review)
    tab.click("Set aside or restore a claim")
    expect tab.texts(css("tbody td:last-child"))
      == [own_system, own_system, own_system, "Set aside"]
    set_aside_in(tab, "dee, CRM, 10:00–10:10")
    expect tab.is_visible("Restore dee, CRM, 10:00–10:10")
  })
}

test "a ruling whose reply is lost is recorded once" with scenarios, test_tabs {
  play(() => {
    (rae, _) = day_of_three_friends()
    close_day(rae)
    tab = rae.open_tab(review)
    tab.click("Set aside or restore a claim")
    tab.set_network(:lost_reply(1))
    set_aside_in(tab, "dee, CRM, 14:00–16:00")
    wait(30s)
    expect tab.count(css("tbody .history li")) == 1 and tab.count(css("dialog")) == 0
  })
}

test "the table can list just the claims that are set aside" with scenarios, test_tabs {
  play(() => {
    (rae, _) = day_of_three_friends()
    close_day(rae)
    for name in ["ben", "eli"] { doubt(rae, name) }
    tab = rae.open_tab(review)
    tab.click("Set aside or restore a claim")
    tab.click(css("details button:not(th *)", text: "Status"))
    tab.click(css("details label:has([type=checkbox]) span", text: "Set aside"))
    expect tab.texts(css("tbody td:first-child")) == ["ben", "eli"]
  })
}

test "on a phone the claims come into view, and a long address and reason fit"
    with scenarios, test_tabs {
  (width, height) = each((320, 640), (844, 390))
  play(() => {
    for mailbox in [long_mailbox, "maria.g"] {
      lose(invited(mailbox, called: "Maria Garcia").0, "Phones", "09:00-09:30")
    }

    (rae, _) = day_with(["ben: Phones 09:00-09:30"])
    close_day(rae)
    doubt(rae, "maria.g", reason: "x".repeat(300))
    tab = rae.open_tab(review)
    tab.resize(width, height)
    tab.click("Set aside or restore a claim")
    search = tab.bounding_box(css("details input[type=search]"))
    expect search.y > tab.bounding_box(css(".shell > header")).height
      and search.y < F64(height) / 2.0

    tab.click("Set aside Maria Garcia ({long_mailbox}@example.com), Phones, 09:00–09:30")
    parts = ["html", "td", ".history", ".clues", "dialog"]
    expect parts.filter(part => tab.overflows_horizontally(css(part))) == []
  })
}

// ## Timelines and remainders

test "a timeline and its text mark what's set aside, and count only what stands"
    with scenarios, test_tabs {
  play(() => {
    (rae, _) = day_of_two_claims_by_ana()
    lose(signed_in("ana"), "CRM", "09:00-09:10")
    close_day(rae)
    doubt(rae, "ana", number: 2)
    tab = rae.open_tab(review)
    expect tab.texts(css(".system .badge")) == ["Down 09:00–09:40", "No supported minutes"]
    tab.click("Show as text: Phones")
    expect tab.texts(css(".as-text li")) == [
      "09:00–09:40: 3 agents",
      "09:40–10:00: 2 agents",
      "ana, 09:00–09:40, 40 min: Backed by colleagues",
      "ana, 09:40–10:30, 50 min: Waiting",
      "ana, 09:20–10:30, 1 h 10 min: Set aside",
      "ben, 09:00–09:40, 40 min: Backed by colleagues",
      "ben, 09:40–10:00, 20 min: Waiting",
      "cy, 09:00–09:40, 40 min: Backed by colleagues",
      "cy, 09:40–10:00, 20 min: Waiting",
    ]

    // The frame is 09:00–11:00, though no claim that stands runs past 10:00.
    expect bars(tab, ".set-aside .bar")
      == ["ana, 09:20–10:30, 1 h 10 min: Set aside at left: 16.67%; width: 58.33%;"]
  })
}

test "a system whose only claim is set aside still has its timeline" with scenarios, test_tabs {
  play(() => {
    (rae, _) = day_with(["ana ben cy: Phones 09:00-09:30", "dee: CRM 10:00-10:15"])
    close_day(rae)
    doubt(rae, "dee")
    tab = rae.open_tab(review)
    expect tab.count(css(".system:has(.set-aside) .column")) == 0
    expect bars(tab, ".set-aside .bar")
      == ["dee, 10:00–10:15, 15 min: Set aside at left: 0%; width: 25%;"]
  })
}

test "a set-aside claim's remainder has the reason, which a return starts with"
    with scenarios, test_tabs {
  play(() => {
    (rae, sam) = day_of_three_friends()
    close_day(rae)
    doubt(rae, "dee")
    accept_day(rae)
    tab = rae.open_tab(review)
    expect tab.texts(css(".clues > *"))
      == ["Set aside", "“Took calls then”", "Up to 2 of 3 agents", "Up to 2 of 3 agents"]
    tab.click("Return eli, CRM, 14:00–16:00")
    expect tab.value("Reason") == ""
    tab.click("Cancel")

    tab.click("Return dee, CRM, 14:00–16:00")
    expect tab.value("Reason") == "Took calls then"
    tab.click("Return it")
    expect tab.texts(css(".remainders .history li"))
      == ["rae returned it: “Took calls then” · Mar 1, 09:00"]

    dee = signed_in("dee")
    dee.send(Server.remainders.reply(remainder("dee", "CRM", "14:00", steps: 1), "See ticket 7"))
    sam.send(Server.remainders.accept(remainder("dee", "CRM", "14:00", steps: 2)))
    expect dee.send(Server.my_day.get(yesterday)).totals.granted == 120
    found = sam.send(Server.evidence.for_remainders(yesterday))
    expect found.map(it => "{it.agent} {it.outcome.name} {it.reasons_set_aside.size}")
      == ["dee granted 1", "eli waiting 0", "fay waiting 0"]
  })
}

test "a remainder has the reasons for just its own claims, and a return starts with the latest"
    with scenarios, test_tabs {
  play(() => {
    (rae, _) = day_with([
      "ana ben cy: Phones 09:00-09:30",
      "dee: CRM 10:00-10:30",
      "dee: CRM 10:30-11:00",
      "dee: CRM 10:50-11:30",
      "dee: CRM 11:30-11:40",
      "dee: CRM 12:00-12:30",
      "dee: Phones 10:00-10:30",
    ])
    close_day(rae)
    for (number, reason) in [(3, "First"), (1, "Second"), (2, "Third"), (4, "Withdrawn")] {
      doubt(rae, "dee", number, reason)
    }

    rae.send(Server.days.restore(claim_of("dee", 4, rulings: 1)))
    accept_day(rae)
    expect rae.send(Server.evidence.for_remainders(yesterday))
        .map(it => "{it.system} {it.span.text()} {it.reasons_set_aside.join(",")}")
      == [
        "Phones 10:00–10:30 ",
        "CRM 10:00–11:30 Third,Second,First",
        "CRM 11:30–11:40 ",
        "CRM 12:00–12:30 ",
      ]

    tab = rae.open_tab(review)
    tab.click("Return dee, CRM, 10:00–11:30")
    expect tab.value("Reason") == "Third"
  })
}

// Each of Ana's remainders, with the reasons that it's marked with.
fn anas_remainders(reviewer: TestClient) -> List<Text> {
  reviewer.send(Server.evidence.for_remainders(yesterday))
    .filter(it => it.agent == "ana")
    .map(it => "{it.span.text()} [{it.reasons_set_aside.join(",")}]")
}

test "a claim that stands is decided apart from the set-aside one that it touches"
    with scenarios, test_tabs {
  play(() => {
    (rae, _) =
      day_with(["ana: Phones 09:00-12:00", "ana: Phones 12:00-12:10", "ben cy: Phones 09:00-09:30"])
    close_day(rae)
    expect anas_remainders(rae) == ["09:30–12:10 []"]
    doubt(rae, "ana")
    expect anas_remainders(rae) == ["09:00–12:00 [Took calls then]", "12:00–12:10 []"]
    rae.send(Server.days.restore(claim_of("ana", rulings: 1)))
    expect anas_remainders(rae) == ["09:30–12:10 []"]
    rae.send(Server.days.set_aside(claim_of("ana", rulings: 2), "On a break"))

    tab = rae.open_tab(review)
    tab.click("Go on to the remainders")
    expect tab.texts(css(".remainders > li:nth-child(-n+2) .clues > *"))
      == ["Set aside", "“On a break”", "Nobody else claims this"]
    tab.click("Return ana, Phones, 09:00–12:00")
    tab.click("Return it")
    tab.click("Accept ana, Phones, 12:00–12:10")
    expect spreadsheet_lines(rae)
      == [`"2027-02-28","ana","ana@example.com","12:00","12:10","10","Phones"`]
  })
}

test "a claim that stands within a set-aside one is a remainder of its own" with scenarios {
  play(() => {
    (rae, _) =
      day_with(["ana: Phones 09:00-12:00", "ana: Phones 10:00-10:10", "ben cy: Phones 09:00-09:30"])
    close_day(rae)
    doubt(rae, "ana", reason: "First")
    expect anas_remainders(rae) == ["09:00–10:00 [First]", "10:00–10:10 []", "10:10–12:00 [First]"]
    doubt(rae, "ana", number: 2, reason: "Second")
    expect anas_remainders(rae) == ["09:00–12:00 [Second,First]"]
  })
}

// ## What agents see

const own_day = "/claims?date=2027-02-28"

test "an agent is told of their own claim once the day is accepted, and a colleague never is"
    with scenarios, test_tabs {
  play(() => {
    (rae, sam) = day_of_three_friends()
    close_day(rae)
    agents = ["ana", "ben", "cy", "dee", "eli", "fay"].map(name => signed_in(name))
    before = agents.map(agent => agent.send(Server.my_day.get(yesterday)))
    (dees, elis) = (agents[3].open_tab(own_day), agents[4].open_tab(own_day))
    screens = (dees.screen(), elis.screen())
    doubt(rae, "dee")
    wait(3s)
    expect agents.map(agent => agent.send(Server.my_day.get(yesterday))) == before
    expect (dees.screen(), elis.screen()) == screens

    accept_day(sam)
    wait(3s)
    told = "rae set this claim aside: “Took calls then”"
    expect dees.is_visible(told) and dees.is_visible("2 h waiting for review")
    expect elis.screen() == screens.1 and elis.is_visible("2 h waiting for review")

    rae.send(Server.remainders.send_back(remainder("dee", "CRM", "14:00"), "Took calls then"))
    wait(3s)
    dees.type("Reply about CRM, 14:00–16:00", "See ticket 7")
    dees.click("Send reply")
    sam.send(Server.remainders.accept(remainder("dee", "CRM", "14:00", steps: 2)))
    wait(3s)
    expect dees.is_visible("2 h excused, of 2 h claimed") and dees.is_visible(told)
    expect not elis.received_text().contains("Took calls")
  })
}

test "an agent sees only the last word on each of their claims" with scenarios, test_tabs {
  play(() => {
    (rae, sam) = day_of_two_claims_by_ana()
    close_day(rae)
    for number in [1, 2] {
      doubt(rae, "ana", number, "A slip")
      rae.send(Server.days.restore(claim_of("ana", number, rulings: 1)))
    }

    sam.send(Server.days.set_aside(claim_of("ana", 2, rulings: 2), "On a break"))
    accept_day(rae)
    tab = signed_in("ana").open_tab(own_day)
    expect tab.texts(css(".claims small"))
      == ["40 min", "1 h 10 min", "sam set this claim aside: “On a break”"]
    expect tab.texts(css(".claims li:has(.badge) :is(strong, .badge)"))
      == ["Phones, 09:20–10:30", "Set aside"]
    expect not tab.received_text().contains("A slip")
  })
}
