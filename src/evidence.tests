import calls { Edit }
import test_tabs { css }
import server/scenarios { TestClient, wait }
import ../share/minutes { span, time_at }
import ./claims { Details }
import ./main { play }
import ./remainders
import ./rulings { Ruling }
import ./sheet
import ./state { Claim }
import ./helpers/accounts { invited, invited_agent, signed_in }
import ./helpers/actions {
  close_day, details, lose, remainder, set_settings, system_id, yesterday, yesterdays_claims,
  yesterdays_review,
}
import ./helpers/answers { listed_remainders, spreadsheet_lines }
import ./helpers/sample_days {
  Center, bad_day, day_in_review, day_of_two_marias, day_with, first_maria, long_mailbox,
  second_maria,
}

test "each remainder is listed with its notes and its clues" with scenarios, test_tabs {
  play(() => {
    rae = bad_day().rae
    expect rae.send(Server.evidence.all_claims(yesterday)).is_empty()
    close_day(rae)
    tab = rae.open_tab(yesterdays_review)
    expect listed_remainders(tab) == [
      "ann: Phones · 09:00–09:30 · 30 min",
      "ann: CRM · 09:45–10:05 · 20 min",
      "ann: Phones · 09:50–10:00 · 10 min",
      "bo: Phones · 09:20–09:30 · 10 min",
      "cy: Phones · 09:50–10:15 · 25 min",
    ]

    (near, two) = ("Next to supported minutes", "Up to 2 of 3 agents")
    expect tab.texts(css(".remainders > li:nth-child(-n+3) :is(.badge, q)")) == [
      near,
      two,
      "No dial tone",
      "Nobody else claims this",
      "5 min already excused for another system",
      "Blank screen",
      near,
      two,
    ]
    expect tab.count(css(".verdict", text: "Accept the supported minutes first.")) == 5

    tab.click("The claims as they were handed in")
    expect tab.count(css("tbody tr")) == 5
    expect tab.texts(css("tbody tr:first-child td")) == [
      "ann", "Phones", "09:00–09:40", "40", "No dial tone", "Mar 1, 09:00", "Stands", "Set aside",
    ]
  })
}

test "a corrected claim is listed as handed in when it was corrected" with scenarios, test_tabs {
  play(() => {
    ana = invited_agent("ana")
    lose(ana, "Phones", "10:00-10:30")
    wait(20m)
    change = Edit.of(details("Phones", "10:00-10:30"), details("Phones", "10:00-10:45"))
    _ = ana.send(Server.claims.correct(yesterday, 1, change))
    wait(5m)
    rae = invited("rae", :reviewer).0
    close_day(rae)

    tab = rae.open_tab(yesterdays_review)
    tab.click("The claims as they were handed in")
    expect tab.texts(css("tbody td"))
      == ["ana", "Phones", "10:00–10:45", "45", "", "Mar 1, 09:20", "Stands"]
  })
}

test "a reviewer accepts one remainder, returns another, and undoes a slip"
    with scenarios, test_tabs {
  play(() => {
    tab = day_in_review().rae.open_tab(yesterdays_review)
    tab.click("Accept bo, Phones, 09:20–09:30")
    tab.click("Return cy, Phones, 09:50–10:15")
    tab.type("Reason", " ")
    tab.click("Return it")
    expect tab.is_visible("Write a few words, up to 300 characters.")
    tab.type("Reason", "They were back by ten")
    tab.click("Return it")
    expect tab.texts(css(".verdict .outcome")) == ["Accepted by a reviewer", "Returned"]
    expect tab.is_visible("2 of 5 decided") and tab.is_visible("3 waiting")

    tab.click("Undo bo, Phones, 09:20–09:30")
    expect tab.texts(css(".history li")) == [
      "rae accepted it · Mar 1, 09:00",
      "rae undid the decision · Mar 1, 09:00",
      "rae returned it: “They were back by ten” · Mar 1, 09:00",
    ]
    tab.click("Hide decided")
    expect tab.texts(css(".who strong")) == ["ann", "ann", "ann", "bo"]
  })
}

test "a reviewer's screen follows a colleague's decisions" with scenarios, test_tabs {
  play(() => {
    tab = day_in_review().rae.open_tab(yesterdays_review)
    signed_in("admin").send(Server.remainders.accept(remainder("bo", "Phones", "09:20")))
    wait(3s)
    expect tab.is_visible("1 of 5 decided") and not tab.is_visible("Accept bo, Phones, 09:20–09:30")
  })
}

test "a decision whose reply is lost is recorded once" with scenarios, test_tabs {
  play(() => {
    tab = day_in_review().rae.open_tab(yesterdays_review)
    tab.set_network(:lost_reply(1))
    tab.click("Accept bo, Phones, 09:20–09:30")
    wait(30s)
    expect tab.texts(css(".history li")) == ["rae accepted it · Mar 1, 09:00"]
  })
}

// Ann and Bo each have as many remainders as they may have claims, and Cy has one.
fn day_of_101_remainders() -> TestClient {
  (crm, rae) = (system_id("CRM"), invited("rae", :reviewer).0)
  for (name, count) in [("ann", 50), ("bo", 50), ("cy", 1)] {
    agent = invited_agent(name)
    for number in 0..count {
      (start, end) = (time_at(number * 2), time_at(number * 2 + 1))
      agent.send(Server.claims.hand_in(yesterday, Details { system_id: crm, start, end }))
    }
  }

  set_settings(required: 4)
  close_day(rae)
  rae
}

test "each remainder is on one page, and the totals cover them all" with scenarios, test_tabs {
  set_time_limit(2m)
  play(() => {
    rae = day_of_101_remainders()
    tab = rae.open_tab(yesterdays_review)
    first_page = listed_remainders(tab)
    expect first_page.size == 100 and tab.is_visible("0 of 101 decided")
    tab.click(css(".remainders + * [aria-label='Next page']"))
    expect tab.is_focused(css(".row:has(+ .remainders)"))
    expect tab.texts(css(".card [role=status]")) == ["101–101 of 101 remainders"]
    expect first_page + listed_remainders(tab)
      == rae.send(Server.evidence.for_remainders(yesterday))
        .map(it => "{it.agent}: CRM · {it.span.text()} · 1 min")

    tab.click("Accept cy, CRM, 00:00–00:01")
    expect tab.is_visible("1 of 101 decided") and tab.is_visible("Undo cy, CRM, 00:00–00:01")
    expect tab.is_visible("1 min excused, of 1 h 41 min claimed")
  })
}

test "hiding what's decided starts at the first page, and never leaves an empty one"
    with scenarios, test_tabs {
  set_time_limit(2m)
  play(() => {
    tab = day_of_101_remainders().open_tab(yesterdays_review)
    next = css(".remainders + * [aria-label='Next page']")
    tab.click(next)
    tab.click("Hide decided")
    expect listed_remainders(tab)[0] == "ann: CRM · 00:00–00:01 · 1 min"
    tab.click(next)
    tab.click("Accept cy, CRM, 00:00–00:01")
    expect listed_remainders(tab).size == 100 and tab.count(next) == 0
  })
}

test "only an agent's own minutes count as already excused" with scenarios {
  play(() => {
    Center { rae, .. } = bad_day()
    lose(invited_agent("di"), "CRM", "09:30-09:44")
    close_day(rae)
    found = rae.send(Server.evidence.for_remainders(yesterday)).filter(it => it.system == "CRM")
    expect found.map(it => "{it.agent} {it.excused_elsewhere}") == ["ann 5", "di 0"]
    expect rae.send(Server.sheet.get(yesterday))?.backed_agents == 3
  })
}

test "a remainder is marked as already excused just while another system's is accepted"
    with scenarios, test_tabs {
  play(() => {
    (rae, _) = day_with(["dee: Phones 10:00-10:30", "dee: CRM 10:20-10:40"])
    close_day(rae)
    tab = rae.open_tab(yesterdays_review)
    (clues, alone) = (css(".clues > *"), "Nobody else claims this")
    expect tab.texts(clues) == [alone, alone]
    tab.click("Accept dee, Phones, 10:00–10:30")
    expect tab.texts(clues) == [alone, alone, "10 min already excused for another system"]
    tab.click("Undo dee, Phones, 10:00–10:30")
    expect tab.texts(clues) == [alone, alone]
  })
}

fn claimed(times: Str, made: List<Ruling> = []) -> AgentClaim {
  value = Claim { system_id: "crm", span: span(times), note: "", saved_at: Clock.now() }
  AgentClaim { agent_id: "ann", number: 1, value, rulings: made }
}

test "a remainder that an earlier release saved with both kinds of minute is still marked" {
  signed = history.Signature { user_id: "rae", at: Clock.now() }
  doubted = claimed("09:00-12:00", [Ruling { verdict: :set_aside("No"), signed, revision: 1 }])
  (times, whole) = each(("12:00-12:10", "09:00-12:10"), ("08:50-09:00", "08:50-12:00"))
  expect reasons_set_aside([doubted, claimed(times)], span(whole)) == ["No"]
}

test "a review shows namesakes with their addresses, and the spreadsheet doesn't change"
    with scenarios, test_tabs {
  play(() => {
    (_, rae) = day_of_two_marias()
    tab = rae.open_tab(yesterdays_review)
    expect listed_remainders(tab) == [
      "Ben: CRM · 16:00–16:10 · 10 min",
      "Maria Garcia (maria.g@example.com): CRM · 10:00–10:20 · 20 min",
      "Maria Garcia (m.garcia@example.com): CRM · 14:00–14:45 · 45 min",
    ]

    expect tab.texts(css(".lane:not(.headcounts) .name")) == [first_maria, second_maria, "Ben"]
    tab.click("Show as text: CRM")
    lines = tab.texts(css(".as-text li"))[3..]
    expect lines == [
      "{first_maria}, 10:00–10:20, 20 min: Waiting",
      "{second_maria}, 14:00–14:45, 45 min: Waiting",
      "Ben, 16:00–16:10, 10 min: Waiting",
    ]
    expect lines.all(line => tab.count(css(".bar[data-tip='{line}']")) == 1)

    tab.click("The claims as they were handed in")
    expect tab.texts(css("tbody td")).chunks(7).map(row => "{row[0]}: {row[3]}")
      == ["{first_maria}: 20", "{second_maria}: 45", "Ben: 10"]
    tab.type(css("details input[type=search]"), "m.garcia@")
    wait(1s)
    expect tab.texts(css("tbody td:first-child")) == [second_maria]

    tab.click("Accept {first_maria}, CRM, 10:00–10:20")
    expect spreadsheet_lines(rae)
      == [`"2027-02-28","Maria Garcia","maria.g@example.com","10:00","10:20","20","CRM"`]
  })
}

test "a namesake's reply has her address for staff, and she is sent none"
    with scenarios, test_tabs {
  play(() => {
    (maria, rae) = day_of_two_marias()
    rae.send(Server.remainders.send_back(remainder("maria.g", "CRM", "10:00"), "No ticket"))
    own = maria.open_tab(yesterdays_claims)
    own.type("Reply about CRM, 10:00–10:20", "It's 7")
    own.click("Send reply")
    expect own.is_visible("Maria Garcia replied: “It's 7” · Mar 1, 09:00")
    expect not own.received_text().contains("@example.com")

    expect rae.open_tab(yesterdays_review).texts(css(".history li")) == [
      "rae returned it: “No ticket” · Mar 1, 09:00",
      "{first_maria} replied: “It's 7” · Mar 1, 09:00",
    ]
  })
}

test "a reviewer who has a namesake is shown by name alone" with scenarios, test_tabs {
  play(() => {
    (rae, _) = (invited("rae", :reviewer, called: "Rae").0, invited("other", called: "Rae"))
    lose(invited_agent("dee"), "Phones", "10:00-10:30")
    close_day(rae)
    tab = rae.open_tab(yesterdays_review)
    tab.click("Accept dee, Phones, 10:00–10:30")
    expect tab.texts(css(".progress small"))[0] == "Rae, Mar 1, 09:00"
    expect tab.texts(css(".history li")) == ["Rae accepted it · Mar 1, 09:00"]
    expect not tab.screen().contains("@example.com")
  })
}

test "a namesake's whole address fits in a review, even on a phone" with scenarios, test_tabs {
  width = each(320, 390, 1280)
  play(() => {
    maria = invited(long_mailbox, called: "Maria Garcia").0
    lose(maria, "CRM", "11:00-11:20")
    (_, rae) = day_of_two_marias()
    rae.send(Server.remainders.send_back(remainder(long_mailbox, "CRM", "11:00"), "No ticket"))
    maria.send(Server.remainders.reply(remainder(long_mailbox, "CRM", "11:00", steps: 1), "It's 7"))

    tab = rae.open_tab(yesterdays_review)
    tab.resize(width, 4000)  // so that the hover needn't scroll, which hides a tooltip
    tab.click("Show as text: CRM")
    tab.click("The claims as they were handed in")
    tab.click("Return Maria Garcia ({long_mailbox}@example.com), CRM, 11:00–11:20")
    tab.hover(css(".bar[data-tip*='{long_mailbox}']"))
    wait(1s)
    parts = ["html", ".has-address .name", ".as-text li", ".who", ".history", "td", ".tip"]
    expect parts.filter(part => tab.overflows_horizontally(css(part))) == []
  })
}
