import test_tabs { css }
import server/scenarios { wait }
import ./account { joined, signed_in }
import ./claims { lose, yesterday }
import ./days { Center, bad_day, close_day, summary_of }
import ./main { play }
import ./sheet
import ./remainders { day_in_review, remainder }

test "each remainder is listed with its notes and its clues" with scenarios, test_tabs {
  play(() => {
    rae = bad_day().rae
    expect rae.send(Server.evidence.all_claims(yesterday)).is_empty()
    close_day(rae)
    tab = rae.open_tab("/review/2027-02-28")
    expect tab.texts(css(".who > *")).chunks(2).map(pair => pair.join(": ")) == [
      "ann: Phones · 09:00–09:30 · 30 min",
      "ann: CRM · 09:45–10:05 · 20 min",
      "ann: Phones · 09:50–10:00 · 10 min",
      "bo: Phones · 09:20–09:30 · 10 min",
      "cy: Phones · 09:50–10:15 · 25 min",
    ]

    (near, two) = ("Next to supported minutes", "Up to 2 of 3 agents")
    expect tab.texts(css(".remainders > li:nth-child(-n+3) :is(.badge, q)")) == [
      near,
      two,
      "No dial tone",
      "Nobody else claims this",
      "5 min already excused for another system",
      "Blank screen",
      near,
      two,
    ]
    expect tab.count(css(".verdict", text: "Accept the supported minutes first.")) == 5

    tab.click("The claims as they were handed in")
    expect tab.count(css("tbody tr")) == 5
    expect tab.texts(css("tbody tr:first-child td"))
      == ["ann", "Phones", "09:00–09:40", "40", "No dial tone", "Mar 1, 09:00"]
  })
}

test "a reviewer accepts one remainder, returns another, and undoes a slip"
    with scenarios, test_tabs {
  play(() => {
    tab = day_in_review().rae.open_tab("/review/2027-02-28")
    tab.click("Accept bo, Phones, 09:20–09:30")
    tab.click("Return cy, Phones, 09:50–10:15")
    tab.type("Reason", " ")
    tab.click("Return it")
    expect tab.is_visible("Write a few words, up to 300 characters.")
    tab.type("Reason", "They were back by ten")
    tab.click("Return it")
    expect tab.texts(css(".verdict .outcome")) == ["Accepted by a reviewer", "Returned"]
    expect tab.is_visible("2 of 5 decided") and tab.is_visible("3 waiting")

    tab.click("Undo bo, Phones, 09:20–09:30")
    expect tab.texts(css(".history li")) == [
      "rae accepted it · Mar 1, 09:00",
      "rae undid the decision · Mar 1, 09:00",
      "rae returned it: “They were back by ten” · Mar 1, 09:00",
    ]
    tab.click("Hide decided")
    expect tab.texts(css(".who strong")) == ["ann", "ann", "ann", "bo"]
  })
}

test "a reviewer's screen follows a colleague's decisions" with scenarios, test_tabs {
  play(() => {
    tab = day_in_review().rae.open_tab("/review/2027-02-28")
    signed_in("admin").send(Server.remainders.accept(remainder("bo", "Phones", "09:20")))
    wait(3s)
    expect tab.is_visible("1 of 5 decided") and not tab.is_visible("Accept bo, Phones, 09:20–09:30")
  })
}

test "a decision whose reply is lost is recorded once" with scenarios, test_tabs {
  play(() => {
    tab = day_in_review().rae.open_tab("/review/2027-02-28")
    tab.set_network(:lost_reply(1))
    tab.click("Accept bo, Phones, 09:20–09:30")
    wait(30s)
    expect tab.texts(css(".history li")) == ["rae accepted it · Mar 1, 09:00"]
  })
}

test "only an agent's own minutes count as already excused" with scenarios {
  play(() => {
    Center { rae, .. } = bad_day()
    lose(joined("di"), "CRM", "09:30-09:44")
    close_day(rae)
    found = rae.send(Server.evidence.for_remainders(yesterday)).filter(it => it.system == "CRM")
    expect found.map(it => "{it.agent} {it.excused_elsewhere}") == ["ann 5", "di 0"]
    expect rae.send(Server.sheet.get(yesterday))?.backed_agents == 3
  })
}
