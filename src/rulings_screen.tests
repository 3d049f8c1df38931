// Setting claims aside and restoring them from a review's table of claims.
import test_tabs { BrowserTab, css }
import server/scenarios { becomes_true, wait }
import ./days
import ./main { play }
import ./helpers/accounts { invited, promote, signed_in }
import ./helpers/actions { accept_day, claim_of, close_day, doubt, lose, yesterdays_review }
import ./helpers/answers { look_again, own_system, spreadsheet_rows, summary_of }
import ./helpers/sample_days { day_of_three_friends, day_with, long_mailbox }

fn set_aside_in(tab: BrowserTab, claimed: Str, reason: Str = "Took calls then") {
  tab.click("Set aside {claimed}")
  tab.type("Reason", reason)
  tab.click("Set it aside")
}

test "a reviewer finds a claim from the supported minutes, sets it aside and restores it"
    with scenarios, test_tabs {
  play(() => {
    (rae, sam) = day_of_three_friends()
    close_day(rae)
    tab = rae.open_tab(yesterdays_review)
    expect tab.is_visible("7 h 30 min of lost time is supported")
    tab.click("Set aside or restore a claim")
    set_aside_in(tab, "dee, CRM, 14:00–16:00", " ")
    expect tab.is_visible("Write a few words, up to 300 characters.")
    tab.type("Reason", "Took calls then")
    tab.click("Set it aside")
    expect tab.is_visible("1 h 30 min of lost time is supported") and tab.count(css("dialog")) == 0
    expect tab.texts(css("tbody tr:has(.badge) :is(td:first-child, .badge)"))
      == ["dee", "Set aside"]
    expect tab.texts(css(".system h2, .system .badge"))
      == ["Phones", "Down 09:00–09:30", "CRM", "No supported minutes"]

    sams = sam.open_tab(yesterdays_review)
    sams.click("Set aside or restore a claim")
    sams.click("Restore dee, CRM, 14:00–16:00")
    expect sams.is_visible("7 h 30 min of lost time is supported")
      and sams.count(css("tbody .badge")) == 0
    sams.click("Accept all supported minutes")

    // The record outlasts the buttons.
    expect becomes_true(3s, () => tab.is_visible("7 h 30 min excused, of 7 h 30 min claimed"))
    expect tab.texts(css("tbody .history li"))
      == ["rae set it aside: “Took calls then” · Mar 1, 09:00", "sam restored it · Mar 1, 09:00"]
    expect tab.count(css("tbody button")) == 0
      and not tab.is_visible("Set aside or restore a claim")
  })
}

test "with nothing left supported, the button goes on to the remainders" with scenarios, test_tabs {
  play(() => {
    (rae, _) = day_with(["ana ben cy: Phones 09:00-09:30"])
    close_day(rae)
    tab = rae.open_tab(yesterdays_review)
    tab.click("Set aside or restore a claim")
    set_aside_in(tab, "ana, Phones, 09:00–09:30")
    expect tab.is_visible("No lost time is supported now")
      and not tab.is_visible("Accept all supported minutes")
    expect tab.is_visible("Restore ana, Phones, 09:00–09:30")
      and tab.count(css(".verdict button")) == 0

    tab.click("Go on to the remainders")
    expect tab.is_visible("1 h 30 min waiting for review")
      and tab.count(css(".verdict button")) == 6
    expect tab.texts(css(".progress small"))
      == ["rae, Mar 1, 09:00", "rae, Mar 1, 09:00", "3 waiting"]
    expect not tab.is_visible("Restore ana, Phones, 09:00–09:30")
  })
}

test "a reviewer whose screen is overtaken by a ruling is asked to look again"
    with scenarios, test_tabs {
  play(() => {
    (rae, sam) = day_of_three_friends()
    close_day(rae)
    doubt(rae, "dee")
    (tab, restoring) =
      (sam.open_tab(yesterdays_review), Server.days.restore(claim_of("dee", rulings: 1)))
    expect tab.is_visible("1 h 30 min of lost time is supported")
    tab.set_network(:late_request(5s))
    tab.click("Accept all supported minutes")
    rae.send(restoring)
    tab.set_network(:ok)
    expect becomes_true(10s, () => tab.is_visible(look_again))
    wait(5s)  // for the late request to arrive
    expect spreadsheet_rows(rae).is_empty()

    expect becomes_true(10s, () => tab.is_visible("7 h 30 min of lost time is supported"))
    tab.click("Accept all supported minutes")
    expect tab.is_visible("7 h 30 min excused, of 7 h 30 min claimed")
  })
}

test "a reviewer is asked to look again even if a colleague's accepting has taken the button away"
    with scenarios, test_tabs {
  play(() => {
    (rae, sam) = day_of_three_friends()
    close_day(rae)
    tab = sam.open_tab(yesterdays_review)
    tab.set_network(:late_request(5s))
    tab.click("Accept all supported minutes")
    tab.set_network(:ok)
    doubt(rae, "dee")
    accept_day(rae)
    wait(3s)
    expect tab.is_visible("1 h 30 min excused, of 7 h 30 min claimed")
    wait(5s)  // for the late request to arrive
    expect tab.is_visible(look_again)
  })
}

test "a ruling that has redrawn a reviewer's screen stops their next press"
    with scenarios, test_tabs {
  play(() => {
    (rae, sam) = day_of_three_friends()
    close_day(rae)
    tab = sam.open_tab(yesterdays_review)
    doubt(rae, "dee")
    wait(3s)
    tab.click("Accept all supported minutes")
    expect summary_of(rae).stage is :supported_waiting
    tab.click("Accept all supported minutes")
    expect tab.is_visible("1 h 30 min excused, of 7 h 30 min claimed")
  })
}

test "staff are told why they have no button for a system that they claimed"
    with scenarios, test_tabs {
  play(() => {
    (rae, _) = day_with(["ana ben cy: Phones 09:00-09:30", "dee: CRM 10:00-10:10"])
    promote("ana")
    close_day(rae)
    doubt(rae, "ben")
    tab = signed_in("ana").open_tab(yesterdays_review)
    tab.click("Set aside or restore a claim")
    expect tab.texts(css("tbody td:last-child"))
      == [own_system, own_system, own_system, "Set aside"]
    set_aside_in(tab, "dee, CRM, 10:00–10:10")
    expect tab.is_visible("Restore dee, CRM, 10:00–10:10")
  })
}

test "a ruling whose reply is lost is recorded once" with scenarios, test_tabs {
  play(() => {
    (rae, _) = day_of_three_friends()
    close_day(rae)
    tab = rae.open_tab(yesterdays_review)
    tab.click("Set aside or restore a claim")
    tab.set_network(:lost_reply(1))
    set_aside_in(tab, "dee, CRM, 14:00–16:00")
    wait(30s)
    expect tab.count(css("tbody .history li")) == 1 and tab.count(css("dialog")) == 0
  })
}

test "the table can list just the claims that are set aside" with scenarios, test_tabs {
  play(() => {
    (rae, _) = day_of_three_friends()
    close_day(rae)
    for name in ["ben", "eli"] { doubt(rae, name) }
    tab = rae.open_tab(yesterdays_review)
    tab.click("Set aside or restore a claim")
    tab.click(css("details button:not(th *)", text: "Status"))
    tab.click(css("details label:has([type=checkbox]) span", text: "Set aside"))
    expect tab.texts(css("tbody td:first-child")) == ["ben", "eli"]
  })
}

test "on a phone the claims come into view, and a long address and reason fit"
    with scenarios, test_tabs {
  (width, height) = each((320, 640), (844, 390))
  play(() => {
    for mailbox in [long_mailbox, "maria.g"] {
      lose(invited(mailbox, called: "Maria Garcia").0, "Phones", "09:00-09:30")
    }

    (rae, _) = day_with(["ben: Phones 09:00-09:30"])
    close_day(rae)
    doubt(rae, "maria.g", reason: "x".repeat(300))
    tab = rae.open_tab(yesterdays_review)
    tab.resize(width, height)
    tab.click("Set aside or restore a claim")
    search = tab.bounding_box(css("details input[type=search]"))
    expect search.y > tab.bounding_box(css(".shell > header")).height
      and search.y < F64(height) / 2.0

    tab.click("Set aside Maria Garcia ({long_mailbox}@example.com), Phones, 09:00–09:30")
    parts = ["html", "td", ".history", ".clues", "dialog"]
    expect parts.filter(part => tab.overflows_horizontally(css(part))) == []
  })
}
