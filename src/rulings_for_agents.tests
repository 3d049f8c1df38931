// What agents are told about a claim that's set aside, and when.
import test_tabs { css }
import server/scenarios { wait }
import ./days
import ./main { play }
import ./my_day
import ./remainders
import ./helpers/accounts { signed_in }
import ./helpers/actions {
  accept_day, claim_of, close_day, doubt, remainder, yesterday, yesterdays_claims,
}
import ./helpers/sample_days { day_of_three_friends, day_of_two_claims_by_ana }

test "an agent is told of their own claim once the day is accepted, and a colleague never is"
    with scenarios, test_tabs {
  play(() => {
    (rae, sam) = day_of_three_friends()
    close_day(rae)
    agents = ["ana", "ben", "cy", "dee", "eli", "fay"].map(name => signed_in(name))
    before = agents.map(agent => agent.send(Server.my_day.get(yesterday)))
    (dees, elis) = (agents[3].open_tab(yesterdays_claims), agents[4].open_tab(yesterdays_claims))
    screens = (dees.screen(), elis.screen())
    doubt(rae, "dee")
    wait(3s)
    expect agents.map(agent => agent.send(Server.my_day.get(yesterday))) == before
    expect (dees.screen(), elis.screen()) == screens

    accept_day(sam)
    wait(3s)
    told = "rae set this claim aside: “Took calls then”"
    expect dees.is_visible(told) and dees.is_visible("2 h waiting for review")
    expect elis.screen() == screens.1 and elis.is_visible("2 h waiting for review")

    rae.send(Server.remainders.send_back(remainder("dee", "CRM", "14:00"), "Took calls then"))
    wait(3s)
    dees.type("Reply about CRM, 14:00–16:00", "See ticket 7")
    dees.click("Send reply")
    sam.send(Server.remainders.accept(remainder("dee", "CRM", "14:00", steps: 2)))
    wait(3s)
    expect dees.is_visible("2 h excused, of 2 h claimed") and dees.is_visible(told)
    expect not elis.received_text().contains("Took calls")
  })
}

test "an agent sees only the last word on each of their claims" with scenarios, test_tabs {
  play(() => {
    (rae, sam) = day_of_two_claims_by_ana()
    close_day(rae)
    for number in [1, 2] {
      doubt(rae, "ana", number, "A slip")
      rae.send(Server.days.restore(claim_of("ana", number, rulings: 1)))
    }

    sam.send(Server.days.set_aside(claim_of("ana", 2, rulings: 2), "On a break"))
    accept_day(rae)
    tab = signed_in("ana").open_tab(yesterdays_claims)
    expect tab.texts(css(".claims small"))
      == ["40 min", "1 h 10 min", "sam set this claim aside: “On a break”"]
    expect tab.texts(css(".claims li:has(.badge) :is(strong, .badge)"))
      == ["Phones, 09:20–10:30", "Set aside"]
    expect not tab.received_text().contains("A slip")
  })
}
