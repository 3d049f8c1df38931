import test_tabs { css }
import time { Date }
import server/scenarios { wait }
import ./main { play }
import ./remainders
import ./roles { Role }
import ./helpers/accounts { invited, invited_agent, promote, signed_in }
import ./helpers/actions {
  close_day, fill_in, lose, remainder, set_settings, system_id, today, yesterday, yesterdays_claims,
}
import ./helpers/answers { bars, claims_of, spreadsheet_rows, summary_of }
import ./helpers/sample_days { Center, bad_day, day_in_review }

test "an agent hands in claims, corrects one and withdraws another" with scenarios, test_tabs {
  play(() => {
    _ = (system_id("Phones"), system_id("CRM"))
    tab = invited_agent("ann").open_tab("/")
    expect tab.is_visible("You haven't claimed any time for this day.")
    fill_in(tab, "Phones", "07:45", "08:00")
    tab.click("Until now")
    tab.type("What happened (optional)", "No dial tone")
    tab.click("Hand in claim")
    fill_in(tab, "CRM", "06:00", "06:20")
    tab.click("Hand in claim")
    expect tab.texts(css(".claims strong")) == ["CRM, 06:00–06:20", "Phones, 07:45–09:00"]
    expect tab.texts(css(".claims small")) == ["20 min", "1 h 15 min · No dial tone"]

    tab.click("Correct CRM, 06:00–06:20")
    tab.type(css(".claim-editor .time:last-child input"), "06:25")
    tab.click("Save")
    tab.click("Withdraw Phones, 07:45–09:00")
    tab.click("Withdraw it")
    expect tab.texts(css(".claims strong")) == ["CRM, 06:00–06:25"]
  })
}

test "a refused claim stays in the form, and a lost reply saves it once" with scenarios, test_tabs {
  play(() => {
    (_, ann) = (system_id("Phones"), invited_agent("ann"))
    tab = ann.open_tab("/claims")
    fill_in(tab, "Phones", "08:30", "09:30")
    tab.click("Hand in claim")
    expect tab.is_visible("It's only 09:00 at the center. Claim the time once it has passed.")
    tab.type("Until", "08:50")
    tab.set_network(:lost_reply(1))
    tab.click("Hand in claim")
    wait(30s)
    expect claims_of(ann, today).size == 1 and tab.is_visible("Phones, 08:30–08:50")
  })
}

test "a note has up to 300 characters, and a whole day's two claims make one row"
    with scenarios, test_tabs {
  play(() => {
    (_, ana, rae) = (system_id("Phones"), invited_agent("ana"), invited("rae", :reviewer).0)
    tab = ana.open_tab(yesterdays_claims)
    fill_in(tab, "Phones", "00:00", "12:00")
    tab.type("What happened (optional)", "é".repeat(301))
    tab.click("Hand in claim")
    expect tab.is_visible("Keep the note to 300 characters.") and claims_of(ana).is_empty()
    tab.type("What happened (optional)", "é".repeat(300))
    tab.click("Hand in claim")
    fill_in(tab, "Phones", "12:00", "00:00")
    tab.click("Hand in claim")
    expect claims_of(ana).map(it => it.details.note.char_count()) == [300, 0]

    close_day(rae)
    expect summary_of(rae).remainders_waiting == 1
    rae.send(Server.remainders.accept(remainder("ana", "Phones", "00:00")))
    expect spreadsheet_rows(rae) == ["ana: 00:00 | 24:00 | 1440 | Phones"]
  })
}

test "an agent is told when there's no system to claim for" with scenarios, test_tabs {
  play(() => {
    tab = invited_agent("ann").open_tab("/claims")
    expect tab.is_visible("There are no systems to claim for yet. Ask an admin to list them.")
  })
}

test "an agent's overlapping claims count once, and all wait until a reviewer acts"
    with scenarios, test_tabs {
  play(() => {
    Center { ann, rae, .. } = bad_day()
    if each(false, true) { close_day(rae) }
    tab = ann.open_tab(yesterdays_claims)
    expect tab.is_visible("1 h 5 min waiting for review")
    expect tab.is_visible("Some of your claims overlap, and those minutes count once.")
    expect bars(tab, ".backdrop + .lane .bar")
      == ["Phones, 09:00–10:00, 1 h: Waiting at left: 0%; width: 50%;"]
    expect tab.count(css(".decisions > li")) == 0
  })
}

test "an agent sees what was decided, and replies to a return" with scenarios, test_tabs {
  play(() => {
    Center { ann, rae, .. } = day_in_review()
    rae.send(Server.remainders.send_back(remainder("ann", "Phones", "09:00"), "Too early"))
    rae.send(Server.remainders.accept(remainder("ann", "Phones", "09:50")))
    tab = ann.open_tab("/")
    tab.click("Feb 28")
    expect tab.is_visible("This day has been closed for review, so its claims can't change.")
    expect not tab.is_visible("Hand in claim") and tab.count(css(".claims button")) == 0

    // Only five minutes of the CRM claim are outside the time on the phones.
    expect tab.is_visible("30 min excused, of 1 h 5 min claimed")
    expect tab.texts(css(".day-outcomes dd")) == ["20 min", "10 min", "5 min", "30 min"]
    expect tab.texts(css(".decisions :is(strong, .outcome)")) == [
      "Phones, 09:00–09:30", "Returned",
      "Phones, 09:30–09:50", "Backed by colleagues",
      "Phones, 09:50–10:00", "Accepted by a reviewer",
    ]

    tab.type("Reply about Phones, 09:00–09:30", "See ticket 7")
    tab.click("Send reply")
    expect tab.is_visible("ann replied: “See ticket 7” · Mar 1, 09:00")
    expect tab.texts(css(".day-outcomes dd")) == ["20 min", "10 min", "35 min", "0 min"]
    tab.click("Go to today")
    expect not tab.is_visible("Feb 28")
  })
}

test "in any role, someone's first screen leads them to reply to a return"
    with scenarios, test_tabs {
  (role, is_returned_first) = (each(Role.all), each(false, true))
  play(() => {
    Center { bo, rae, .. } = day_in_review()
    returning = Server.remainders.send_back(remainder("bo", "Phones", "09:20"), "Too early")
    if is_returned_first { rae.send(returning) }
    promote("bo", role)
    tab = bo.open_tab("/")
    if not is_returned_first {
      expect not tab.has_text(css("main"), "was returned")
      rae.send(returning)
      wait(3s)
    }

    expect tab.has_text(css("main"), "Some of your time on Feb 28 was returned.")
    tab.click("Feb 28")
    tab.type("Reply about Phones, 09:20–09:30", "See ticket 7")
    tab.click("Send reply")
    expect summary_of(rae).remainders_waiting == 5
    tab.visit("/")
    expect not tab.has_text(css("main"), "was returned")
  })
}

test "a claim that's being typed as the day closes isn't saved" with scenarios, test_tabs {
  play(() => {
    Center { bo, rae, .. } = bad_day()
    tab = bo.open_tab(yesterdays_claims)
    fill_in(tab, "CRM", "11:00", "11:30")
    tab.set_network(:late_request(5s))
    tab.click("Hand in claim")
    close_day(rae)
    tab.set_network(:ok)
    wait(10s)
    expect tab.has_text(css("main"), "This day has been closed for review")
    expect claims_of(bo).size == 1
  })
}

test "an agent's calendar marks their own days, and adds up the month" with scenarios, test_tabs {
  play(() => {
    Center { ann, bo, .. } = day_in_review()
    lose(ann, "CRM", "10:00-10:07", on: Date { ..yesterday, day: 1 })
    lose(bo, "CRM", "10:00-11:00", on: Date { ..yesterday, day: 2 })
    lose(ann, "CRM", "08:00-08:30", on: today)
    tab = ann.open_tab("/claims")
    expect tab.texts(css("aside dd")) == ["0 min", "0 min", "30 min", "0 min"]
    tab.click("Previous month")
    expect tab.texts(css(".calendar a:has(.totals-bar)")) == ["1", "28"]
    expect tab.is_visible("20 min excused in February")
    expect tab.texts(css("aside dd")) == ["20 min", "0 min", "52 min", "0 min"]
    tab.click("Feb 1, 7 min claimed")
    expect tab.texts(css(".claims strong")) == ["CRM, 10:00–10:07"]
  })
}

test "an agent in another time zone is pointed to the center's clock" with scenarios, test_tabs {
  play(() => {
    _ = system_id("Phones")
    tab = invited_agent("ann").open_tab("/claims")
    expect not tab.has_text(css(".new-claim"), "the center's clock")
    set_settings(time_zone: "America/New_York")
    tab.reload()
    expect tab.is_visible("Give the times on the center's clock, which is set to America/New York.")
    tab.click("From now")
    expect tab.value("From") == "04:00"
  })
}

test "a reply stops being offered after seven days" with scenarios, test_tabs {
  play(() => {
    day_in_review().rae
      .send(Server.remainders.send_back(remainder("bo", "Phones", "09:20"), "Too early"))
    wait(169h)
    tab = signed_in("bo").open_tab("/claims")
    expect not tab.has_text(css("main"), "was returned")
    tab.visit(yesterdays_claims)
    expect tab.has_text(css(".history"), "Too early") and not tab.is_visible("Send reply")
  })
}

test "a decision about one system leaves the agent's other lane alone" with scenarios {
  play(() => {
    Center { ann, rae, .. } = day_in_review()
    rae.send(Server.remainders.accept(remainder("ann", "CRM", "09:45")))
    shown = ann.send(Server.my_day.get(yesterday)).lanes.flat_map(lane => {
      lane.pieces.map(piece => "{lane.system} {piece.span.text()} {piece.outcome.name}")
    })

    expect shown == [
      "Phones 09:00–09:30 waiting",
      "Phones 09:30–09:50 backed",
      "Phones 09:50–10:00 waiting",
      "CRM 09:45–10:05 granted",
    ]
  })
}
