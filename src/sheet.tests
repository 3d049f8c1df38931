import test_tabs { css }
import server/scenarios { TestClient, becomes_true }
import ./main { play }
import ./remainders
import ./roles { Role }
import ./helpers/accounts { invited, invited_agent, promote, signed_in }
import ./helpers/actions {
  close_day, lose, remainder, yesterday, yesterdays_claims, yesterdays_review,
}
import ./helpers/answers { bars, own_minutes }
import ./helpers/sample_days { Center, bad_day, closed_by_ana, day_in_review, day_with }

test "a reviewer closes a day, sees the claims together, and accepts what's supported"
    with scenarios, test_tabs {
  play(() => {
    tab = bad_day().rae.open_tab(yesterdays_review)
    expect tab.has_text(css("hgroup"), "5 claims from 3 agents")
    expect tab.is_visible("The claims are sealed until the day is closed")
      and not tab.is_visible("Phones")
    tab.click("Close the day")
    tab.click("Close it")

    expect tab.texts(css(".system h2, .system .badge"))
      == ["Phones", "Down 09:30–09:50", "CRM", "No supported minutes"]
    expect tab.is_visible("1 h of lost time is supported")
      and tab.has_text(css(".supported"), "for 3 agents")
    tab.click("Accept all supported minutes")
    expect tab.is_visible("1 h excused, of 2 h 20 min claimed")
    expect tab.texts(css(".day-totals dd")) == ["1 h", "0 min", "1 h 20 min", "0 min"]
    expect tab.texts(css(".progress small"))
      == ["rae, Mar 1, 09:00", "rae, Mar 1, 09:00", "5 waiting"]
    expect not tab.is_visible("Accept all supported minutes")
  })
}

test "the table of claims comes first while the supported minutes wait, and last afterwards"
    with scenarios, test_tabs {
  play(() => {
    (rae, _) = day_with(["ana ben cy: Phones 09:00-09:30", "dee: Phones 10:00-10:10"])
    close_day(rae)
    tab = rae.open_tab(yesterdays_review)
    (headings, claims) = (css("main h2, #claims-heading"), "The claims as they were handed in")
    expect tab.texts(headings)
      == ["1 h 30 min of lost time is supported", claims, "Phones", "Remainders"]
    tab.click("Accept all supported minutes")
    expect tab.texts(headings)
      == ["1 h 30 min excused, of 1 h 40 min claimed", "Phones", "Remainders", claims]

    expect not tab.is_visible("Back to the queue")
    tab.click("Accept dee, Phones, 10:00–10:10")
    expect tab.attribute("Back to the queue", "href") == "/review"
  })
}

test "staff with supported minutes are told to leave them to another reviewer"
    with scenarios, test_tabs {
  role = each(Role.reviewer, :admin)
  play(() => {
    (ana, rae) = closed_by_ana(role)
    (anas, raes) = (ana.open_tab(yesterdays_review), rae.open_tab(yesterdays_review))
    expect anas.is_visible(
      "Some of these minutes are your own, so another reviewer has to accept them."
    )
    expect not anas.is_visible("Accept all supported minutes") and not raes.is_visible(own_minutes)
    expect anas.texts(css(".lane:not(.headcounts) .name")) == ["ana", "ben", "cy"]

    raes.click("Accept all supported minutes")
    expect becomes_true(3s, () => anas.is_visible("24 h excused, of 24 h claimed"))
    expect anas.texts(css(".progress small"))
      == ["ana, Mar 1, 09:00", "rae, Mar 1, 09:00", "Nothing is waiting"]
    expect not anas.is_visible(own_minutes)
  })
}

test "a reviewer whose own time is all remainders has the button" with scenarios, test_tabs {
  play(() => {
    (_, di) = (bad_day(), invited_agent("di"))
    lose(di, "CRM", "09:30-09:50")
    promote("di")
    close_day(di)
    tab = di.open_tab(yesterdays_review)
    expect not tab.is_visible(own_minutes)
    tab.click("Accept all supported minutes")
    expect tab.is_visible("1 h excused, of 2 h 40 min claimed")
  })
}

test "the timeline draws each headcount and stretch where it belongs" with scenarios, test_tabs {
  play(() => {
    rae = bad_day().rae
    close_day(rae)
    tab = rae.open_tab(yesterdays_review)
    phones = ".system:has(.success)"
    expect tab.texts(css("{phones} .lane:not(.headcounts) .name")) == ["ann", "bo", "cy"]

    // The frame is 09:00–11:00, so twelve minutes are a tenth of it.
    expect bars(tab, "{phones} .column") == [
      "09:00–09:20: 1 agent at height: 33.33%; left: 0%; width: 16.67%;",
      "09:20–09:30: 2 agents at height: 66.67%; left: 16.67%; width: 8.33%;",
      "09:30–09:50: 3 agents at height: 100%; left: 25%; width: 16.67%;",
      "09:50–10:00: 2 agents at height: 66.67%; left: 41.67%; width: 8.33%;",
      "10:00–10:15: 1 agent at height: 33.33%; left: 50%; width: 12.5%;",
    ]
    expect tab.attribute(css("{phones} .threshold"), "style") == "bottom: 100%;"
    expect tab.attribute(css("{phones} .tick", text: "09:30"), "style") == "left: 25%;"
    expect tab.attribute(css("{phones} .band"), "style") == "left: 25%; width: 16.67%;"
    expect tab.attribute(css("{phones} .enough"), "aria-label") == "09:30–09:50: 3 agents"
    expect bars(tab, "{phones} .lane:last-child .bar") == [
      "cy, 09:30–09:50, 20 min: Backed by colleagues at left: 25%; width: 16.67%;",
      "cy, 09:50–10:15, 25 min: Waiting at left: 41.67%; width: 20.83%;",
    ]
  })
}

test "closing today comes with a warning, and an empty day says so" with scenarios, test_tabs {
  play(() => {
    tab = invited("rae", :reviewer).0.open_tab("/review/2027-03-01")
    tab.click("Close the day")
    expect tab.has_text(css("dialog"), "Today isn't over.")
    tab.click("Close it")
    expect tab.is_visible("Nobody claimed any time on this day.")
      and tab.is_visible("There were none")
    tab.visit("/review/2027-03-02")
    expect tab.is_visible("This day hasn't begun yet")
      and not tab.is_visible(css("button", text: "Close the day"))
  })
}

test "an agent who opens a review's address is refused" with scenarios, test_tabs {
  play(() => {
    Center { ann, rae, .. } = bad_day()
    close_day(rae)
    expect ann.open_tab(yesterdays_review).is_visible("You don't have permission to do that.")
    expect ann.send(Server.sheet.get(yesterday)) fails e and e.kind is :forbidden
  })
}

test "a long list of agents is folded, but they're all counted" with scenarios, test_tabs {
  play(() => {
    for number in 1..=13 {
      lose(invited_agent("agent{number}"), "Phones", "10:00-10:30")
    }

    rae = invited("rae", :reviewer).0
    close_day(rae)
    tab = rae.open_tab(yesterdays_review)
    expect tab.attribute(css(".column"), "aria-label") == "10:00–10:30: 13 agents"
    expect tab.count(css(".bar")) == 12
    tab.click("Show 1 more agent")
    expect tab.count(css(".bar")) == 13
  })
}

test "every system's timeline is on one of the pages" with scenarios, test_tabs {
  play(() => {
    (ann, rae) = (invited_agent("ann"), invited("rae", :reviewer).0)
    names = List.filled_by(21, number => "System {number.zero_pad(2)}")
    for number, name in names { lose(ann, name, "10:{number.zero_pad(2)}-10:30") }
    close_day(rae)
    tab = rae.open_tab(yesterdays_review)
    expect tab.texts(css(".system h2")) == names[..20]
    tab.click(css(".system + * [aria-label='Page 2']"))
    expect tab.texts(css(".system h2")) == names[20..]
    expect tab.is_visible("30 min waiting for review")
  })
}

test "every agent's lane is on one of the pages, and so is its text" with scenarios, test_tabs {
  set_time_limit(2m)
  play(() => {
    names = List.filled_by(51, number => "agent{number.zero_pad(2)}")
    for name in names { lose(invited_agent(name), "Phones", "10:00-10:30") }
    rae = invited("rae", :reviewer).0
    close_day(rae)
    tab = rae.open_tab(yesterdays_review)
    tab.click("Show 39 more agents")
    tab.click("Show as text: Phones")
    lines = names.map(name => "{name}, 10:00–10:30, 30 min: Backed by colleagues")
    for (page, from, to) in [(2, 50, 51), (1, 0, 50)] {
      for list in [".timeline", ".as-text ul"] {
        tab.click(css("{list} + * [aria-label='Page {page}']"))
      }

      expect tab.texts(css(".lane:not(.headcounts) .name")) == names[from..to]
      expect tab.texts(css(".as-text li")) == [Text("10:00–10:30: 51 agents")] + lines[from..to]
    }
  })
}

test "a reviewer can read the headcounts without a mouse" with scenarios, test_tabs {
  play(() => {
    rae = bad_day().rae
    close_day(rae)
    tab = rae.open_tab(yesterdays_review)
    expect not tab.has_text(css("main"), "09:20–09:30: 2 agents")
    tab.press_in("Show as text: Phones", "enter")
    expect tab.has_text(css("main"), "09:20–09:30: 2 agents")
  })
}

test "whatever a tooltip tells a mouse, a keyboard can get as text" with scenarios, test_tabs {
  play(() => {
    Center { ann, rae, .. } = day_in_review()
    rae.send(Server.remainders.accept(remainder("ann", "CRM", "09:45")))
    screens: List<(TestClient, Text)> = [
      (copy ann, yesterdays_claims),
      (copy rae, "/review"),
      (copy rae, yesterdays_review),
      (copy rae, "/report/2027-02"),
      (copy rae, "/people"),
      (signed_in("admin"), "/settings"),
    ]

    for (person, address) in screens {
      tab = person.open_tab(address)
      for name in ["your day", "Phones", "CRM"] {
        if tab.is_visible("Show as text: {name}") { tab.press_in("Show as text: {name}", "enter") }
      }

      lines = tab.texts(css(".as-text li"))
      expect tab.count(css("[data-tip]:not(a, button, [tabindex])")) == lines.size
      for line in lines {
        expect tab.count(css("[data-tip='{line}']")) == lines.count(other => other == line)
      }
    }
  })
}
