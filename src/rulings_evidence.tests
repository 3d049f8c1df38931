// How a claim that's set aside shows in a review's timelines and remainders.
import test_tabs { css }
import server/scenarios { TestClient }
import ./days
import ./evidence
import ./main { play }
import ./my_day
import ./remainders
import ./helpers/accounts { signed_in }
import ./helpers/actions {
  accept_day, claim_of, close_day, doubt, lose, remainder, yesterday, yesterdays_review,
}
import ./helpers/answers { bars, spreadsheet_lines }
import ./helpers/sample_days { day_of_three_friends, day_of_two_claims_by_ana, day_with }

test "a timeline and its text mark what's set aside, and count only what stands"
    with scenarios, test_tabs {
  play(() => {
    (rae, _) = day_of_two_claims_by_ana()
    lose(signed_in("ana"), "CRM", "09:00-09:10")
    close_day(rae)
    doubt(rae, "ana", number: 2)
    tab = rae.open_tab(yesterdays_review)
    expect tab.texts(css(".system .badge")) == ["Down 09:00–09:40", "No supported minutes"]
    tab.click("Show as text: Phones")
    expect tab.texts(css(".as-text li")) == [
      "09:00–09:40: 3 agents",
      "09:40–10:00: 2 agents",
      "ana, 09:00–09:40, 40 min: Backed by colleagues",
      "ana, 09:40–10:30, 50 min: Waiting",
      "ana, 09:20–10:30, 1 h 10 min: Set aside",
      "ben, 09:00–09:40, 40 min: Backed by colleagues",
      "ben, 09:40–10:00, 20 min: Waiting",
      "cy, 09:00–09:40, 40 min: Backed by colleagues",
      "cy, 09:40–10:00, 20 min: Waiting",
    ]

    // The frame is 09:00–11:00, though no claim that stands runs past 10:00.
    expect bars(tab, ".set-aside .bar")
      == ["ana, 09:20–10:30, 1 h 10 min: Set aside at left: 16.67%; width: 58.33%;"]
  })
}

test "a system whose only claim is set aside still has its timeline" with scenarios, test_tabs {
  play(() => {
    (rae, _) = day_with(["ana ben cy: Phones 09:00-09:30", "dee: CRM 10:00-10:15"])
    close_day(rae)
    doubt(rae, "dee")
    tab = rae.open_tab(yesterdays_review)
    expect tab.count(css(".system:has(.set-aside) .column")) == 0
    expect bars(tab, ".set-aside .bar")
      == ["dee, 10:00–10:15, 15 min: Set aside at left: 0%; width: 25%;"]
  })
}

test "a set-aside claim's remainder has the reason, which a return starts with"
    with scenarios, test_tabs {
  play(() => {
    (rae, sam) = day_of_three_friends()
    close_day(rae)
    doubt(rae, "dee")
    accept_day(rae)
    tab = rae.open_tab(yesterdays_review)
    expect tab.texts(css(".clues > *"))
      == ["Set aside", "“Took calls then”", "Up to 2 of 3 agents", "Up to 2 of 3 agents"]
    tab.click("Return eli, CRM, 14:00–16:00")
    expect tab.value("Reason") == ""
    tab.click("Cancel")

    tab.click("Return dee, CRM, 14:00–16:00")
    expect tab.value("Reason") == "Took calls then"
    tab.click("Return it")
    expect tab.texts(css(".remainders .history li"))
      == ["rae returned it: “Took calls then” · Mar 1, 09:00"]

    dee = signed_in("dee")
    dee.send(Server.remainders.reply(remainder("dee", "CRM", "14:00", steps: 1), "See ticket 7"))
    sam.send(Server.remainders.accept(remainder("dee", "CRM", "14:00", steps: 2)))
    expect dee.send(Server.my_day.get(yesterday)).totals.granted == 120
    found = sam.send(Server.evidence.for_remainders(yesterday))
    expect found.map(it => "{it.agent} {it.outcome.name} {it.reasons_set_aside.size}")
      == ["dee granted 1", "eli waiting 0", "fay waiting 0"]
  })
}

test "a remainder has the reasons for just its own claims, and a return starts with the latest"
    with scenarios, test_tabs {
  play(() => {
    (rae, _) = day_with([
      "ana ben cy: Phones 09:00-09:30",
      "dee: CRM 10:00-10:30",
      "dee: CRM 10:30-11:00",
      "dee: CRM 10:50-11:30",
      "dee: CRM 11:30-11:40",
      "dee: CRM 12:00-12:30",
      "dee: Phones 10:00-10:30",
    ])
    close_day(rae)
    for (number, reason) in [(3, "First"), (1, "Second"), (2, "Third"), (4, "Withdrawn")] {
      doubt(rae, "dee", number, reason)
    }

    rae.send(Server.days.restore(claim_of("dee", 4, rulings: 1)))
    accept_day(rae)
    expect rae.send(Server.evidence.for_remainders(yesterday))
        .map(it => "{it.system} {it.span.text()} {it.reasons_set_aside.join(",")}")
      == [
        "Phones 10:00–10:30 ",
        "CRM 10:00–11:30 Third,Second,First",
        "CRM 11:30–11:40 ",
        "CRM 12:00–12:30 ",
      ]

    tab = rae.open_tab(yesterdays_review)
    tab.click("Return dee, CRM, 10:00–11:30")
    expect tab.value("Reason") == "Third"
  })
}

// Each of Ana's remainders, with the reasons that it's marked with.
fn anas_remainders(reviewer: TestClient) -> List<Text> {
  reviewer.send(Server.evidence.for_remainders(yesterday))
    .filter(it => it.agent == "ana")
    .map(it => "{it.span.text()} [{it.reasons_set_aside.join(",")}]")
}

test "a claim that stands is decided apart from the set-aside one that it touches"
    with scenarios, test_tabs {
  play(() => {
    (rae, _) =
      day_with(["ana: Phones 09:00-12:00", "ana: Phones 12:00-12:10", "ben cy: Phones 09:00-09:30"])
    close_day(rae)
    expect anas_remainders(rae) == ["09:30–12:10 []"]
    doubt(rae, "ana")
    expect anas_remainders(rae) == ["09:00–12:00 [Took calls then]", "12:00–12:10 []"]
    rae.send(Server.days.restore(claim_of("ana", rulings: 1)))
    expect anas_remainders(rae) == ["09:30–12:10 []"]
    rae.send(Server.days.set_aside(claim_of("ana", rulings: 2), "On a break"))

    tab = rae.open_tab(yesterdays_review)
    tab.click("Go on to the remainders")
    expect tab.texts(css(".remainders > li:nth-child(-n+2) .clues > *"))
      == ["Set aside", "“On a break”", "Nobody else claims this"]
    tab.click("Return ana, Phones, 09:00–12:00")
    tab.click("Return it")
    tab.click("Accept ana, Phones, 12:00–12:10")
    expect spreadsheet_lines(rae)
      == [`"2027-02-28","ana","ana@example.com","12:00","12:10","10","Phones"`]
  })
}

test "a claim that stands within a set-aside one is a remainder of its own" with scenarios {
  play(() => {
    (rae, _) =
      day_with(["ana: Phones 09:00-12:00", "ana: Phones 10:00-10:10", "ben cy: Phones 09:00-09:30"])
    close_day(rae)
    doubt(rae, "ana", reason: "First")
    expect anas_remainders(rae) == ["09:00–10:00 [First]", "10:00–10:10 []", "10:10–12:00 [First]"]
    doubt(rae, "ana", number: 2, reason: "Second")
    expect anas_remainders(rae) == ["09:00–12:00 [Second,First]"]
  })
}
