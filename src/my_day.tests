import test_tabs { BrowserTab, css }
import time { Date }
import server/scenarios { TestClient, wait }
import ./main { play }
import ./remainders
import ./roles { Role }
import ./systems
import ./helpers/accounts { joined, promote, sign_in_by_form, signed_in }
import ./helpers/actions {
  close_day, fill_in, lose, remainder, set_settings, system_id, today, yesterday,
}
import ./helpers/answers { bars, claims_of, summary_of }
import ./helpers/sample_days { Center, bad_day, day_in_review }

test "an agent hands in claims, corrects one and withdraws another" with scenarios, test_tabs {
  play(() => {
    _ = (system_id("Phones"), system_id("CRM"))
    tab = joined("ann").open_tab("/")
    expect tab.is_visible("You haven't claimed any time for this day.")
    fill_in(tab, "Phones", "07:45", "08:00")
    tab.click("Until now")
    tab.type("What happened (optional)", "No dial tone")
    tab.click("Hand in claim")
    fill_in(tab, "CRM", "06:00", "06:20")
    tab.click("Hand in claim")
    expect tab.texts(css(".claims strong")) == ["CRM, 06:00–06:20", "Phones, 07:45–09:00"]
    expect tab.texts(css(".claims small")) == ["20 min", "1 h 15 min · No dial tone"]

    tab.click("Correct CRM, 06:00–06:20")
    tab.type(css(".claim-editor .time:last-child input"), "06:25")
    tab.click("Save")
    tab.click("Withdraw Phones, 07:45–09:00")
    tab.click("Withdraw it")
    expect tab.texts(css(".claims strong")) == ["CRM, 06:00–06:25"]
  })
}

test "a refused claim stays in the form, and a lost reply saves it once" with scenarios, test_tabs {
  play(() => {
    (_, ann) = (system_id("Phones"), joined("ann"))
    tab = ann.open_tab("/claims")
    fill_in(tab, "Phones", "08:30", "09:30")
    tab.click("Hand in claim")
    expect tab.is_visible("It's only 09:00 at the center. Claim the time once it has passed.")
    tab.type("Until", "08:50")
    tab.set_network(:lost_reply(1))
    tab.click("Hand in claim")
    wait(30s)
    expect claims_of(ann, today).size == 1 and tab.is_visible("Phones, 08:30–08:50")
  })
}

test "an agent is told when there's no system to claim for" with scenarios, test_tabs {
  play(() => {
    tab = joined("ann").open_tab("/claims")
    expect tab.is_visible("There are no systems to claim for yet. Ask an admin to list them.")
  })
}

// Ann's sign-in ends while she's away, but her screen is still there once she has signed in again.
fn come_back_after(tab: BrowserTab, time: Duration) {
  tab.hide()
  wait(time)
  tab.show()
  sign_in_by_form(tab, "ann", "a-password")
}

test "a tab that's left open moves on to the new day" with scenarios, test_tabs {
  play(() => {
    ann = joined("ann")
    lose(ann, "Phones", "08:00-08:30", on: today)
    tab = ann.open_tab("/claims")
    come_back_after(tab, 15h)
    expect tab.texts(css("hgroup > *")) == ["Today", "March 2, 2027"]
    tab.click("Day before")
    expect tab.is_visible("Yesterday") and tab.is_visible("Phones, 08:00–08:30")
    expect tab.is_visible("Hand in claim") and not tab.is_visible("Until now")
  })
}

const tomorrow = Date { ..today, day: 2 }

test "a claim that was filled in before midnight waits to be told its day"
    with scenarios, test_tabs {
  play(() => {
    _ = system_id("Phones")
    tab = joined("ann").open_tab("/claims")
    fill_in(tab, "Phones", "08:00", "08:30")
    come_back_after(tab, 24h)
    ann = signed_in("ann")
    tab.press_in("Until", "enter")
    expect tab.is_disabled("Hand in claim") and claims_of(ann, tomorrow).is_empty()

    (answer, date) = each(("It's for Mar 1", today), ("It's for today", tomorrow))
    tab.click(answer)
    tab.click("Hand in claim")
    expect claims_of(ann, date).size == 1
  })
}

// Ann signs in at 23:50 on March 1, and types a claim that she doesn't hand in.
fn typed_at_ten_to_midnight() -> (TestClient, BrowserTab) {
  _ = (system_id("Phones"), joined("ann"))
  wait(14h + 50m, jumps: 1)
  ann = signed_in("ann")
  tab = ann.open_tab("/claims")
  fill_in(tab, "Phones", "08:00", "08:30")
  (ann, tab)
}

const which_day = "Midnight has passed since you began this. Which day is it for?"

fn is_empty_or_asking(tab: BrowserTab) -> Bool {
  (tab.value("From"), tab.value("Until")) == ("", "")
    or (tab.is_visible(which_day) and tab.is_disabled("Hand in claim"))
}

test "last night's times aren't offered for today after a click on the app's name"
    with scenarios, test_tabs {
  play(() => {
    (_, tab) = typed_at_ten_to_midnight()
    wait(15m)
    tab.click("Was It Down")
    expect tab.is_visible("March 2, 2027") and is_empty_or_asking(tab)
  })
}

test "last night's times aren't offered for today after a visit to her account"
    with scenarios, test_tabs {
  (leaves_after, goes_back) = (each(5m, 12m), each(true, false))
  play(() => {
    (_, tab) = typed_at_ten_to_midnight()
    wait(leaves_after)
    tab.click("Your account")
    wait(15m - leaves_after)
    if goes_back { tab.back() } else { tab.click("My claims") }
    expect tab.is_visible("March 2, 2027") and is_empty_or_asking(tab)
  })
}

test "last night's times aren't offered for today after she has said that they're last night's"
    with scenarios, test_tabs {
  is_closed = each(true, false)
  play(() => {
    (ann, tab) = typed_at_ten_to_midnight()
    wait(12m)
    if is_closed { close_day(signed_in("admin"), today) }
    wait(3m)
    tab.click("It's for Mar 1")
    expect tab.has_text(css("main"), "This day has been closed") == is_closed
    tab.click("Go to today")
    expect is_empty_or_asking(tab) and claims_of(ann, tomorrow).is_empty()
  })
}

test "last night's times aren't offered for today after her sign-in has ended on another screen"
    with scenarios, test_tabs {
  is_back_first = each(true, false)
  play(() => {
    (_, tab) = typed_at_ten_to_midnight()
    tab.click("Your account")
    tab.hide()
    wait(1h)
    tab.show()
    if is_back_first { tab.back() }
    sign_in_by_form(tab, "ann", "a-password")
    if not is_back_first { tab.back() }
    expect tab.is_visible("March 2, 2027") and is_empty_or_asking(tab)
  })
}

test "times typed since midnight come back after a visit to her account, with no question"
    with scenarios, test_tabs {
  play(() => {
    (ann, tab) = typed_at_ten_to_midnight()
    wait(15m)
    tab.click("It's for Mar 1")
    tab.click("Hand in claim")
    expect claims_of(ann, today).size == 1
    tab.click("Go to today")
    fill_in(tab, "Phones", "00:01", "00:04")
    tab.click("Your account")
    tab.back()
    tab.click("Hand in claim")
    expect tab.texts(css(".claims strong")) == ["Phones, 00:01–00:04"]
  })
}

// Every way to leave the form, come back to it or change what's around it.
table Detour    | link: Str? {
  app_name      | "Was It Down"
  account       | "Your account"
  my_claims     | "My claims"
  day_before    | "Day before"
  today         | "Go to today"
  last_night    | "It's for Mar 1"
  back          | none
  forward       | none
  reload        | none
  close_march_1 | none
  retire_phones | none
}

type Detours = List<Detour> where it.size <= 5

// A test fails if it goes past an end of the tab's history, so this counts the entries each way.
data Wanderer { tab: BrowserTab, behind: Int = 0, ahead: Int = 0 }

fn Wanderer.take_detour(edit self, detour: Detour) {
  match detour {
    :back => if @behind > 0 {
      @tab.back()
      (@behind, @ahead) = (@behind - 1, @ahead + 1)
    }
    :forward => if @ahead > 0 {
      @tab.forward()
      (@behind, @ahead) = (@behind + 1, @ahead - 1)
    }
    :reload => @tab.reload()
    :close_march_1 => {
      admin = signed_in("admin")
      if summary_of(admin, today).stage is :open { close_day(admin, today) }
    }

    // With no system in use, the form is taken away until there's one again.
    :retire_phones => for is_retired in [true, false] {
      signed_in("admin").send(Server.systems.set_retired(system_id("Phones"), is_retired))
      wait(3s)
    }
    else => if detour.link is some(link) and @tab.is_visible(link) {
      left = @tab.address()
      @tab.click(link)
      if detour is :app_name or @tab.address() != left { @behind += 1 }
      @ahead = 0
    }
  }

  wait(3s)
}

test "wherever she goes, times typed before midnight can't be handed in for the new day unasked" (
  evening: Detours,
  morning: Detours,
) with scenarios, test_tabs {
  set_time_limit(5m)
  play(() => {
    var ann = Wanderer { tab: typed_at_ten_to_midnight().1 }
    for detour in evening { ann.take_detour(detour) }
    wait(15m, jumps: 1)
    wait(3s)
    for detour in morning + [Detour.my_claims] {
      if ann.tab.is_visible("March 2, 2027") { expect is_empty_or_asking(ann.tab) }
      ann.take_detour(detour)
    }

    expect is_empty_or_asking(ann.tab)
  })
}

type Move = type_time | press_now | pass_midnight | day_before | go_to_today | hand_in

// A claim is meant for the day that was shown when its first time was entered, unless the agent has
// since gone to another. Today's form asks if that time was entered before midnight.
test "a claim is handed in for the day that its agent meant" with scenarios, test_tabs {
  set_time_limit(5m)
  evening: List<Move> = each(
    [],
    [:type_time],
    [:press_now],
    [:hand_in],
    [:day_before, :type_time],
    [:day_before, :type_time, :go_to_today],
  )
  morning: List<Move> =
    each([], [:press_now], [:pass_midnight], [:day_before, :go_to_today], [:hand_in])
  play(() => {
    _ = system_id("Phones")
    tab = joined("ann").open_tab("/claims")

    // Days are counted from the scene's first. With none chosen, the tab follows the clock.
    var now = 0, chosen: Int? = none, meant: Int? = none, typed_on: Int? = none
    for move in evening + [Move.pass_midnight] + morning + [Move.hand_in] {
      shown = chosen else now
      match move {
        :type_time => {
          tab.type("Until", "08:30")
          (meant, typed_on) = (meant else shown, typed_on else now)
        }
        :press_now => if shown == now {
          tab.click("From now")
          (meant, typed_on) = (meant else shown, typed_on else now)
        }
        :pass_midnight => {
          come_back_after(tab, 24h)
          now += 1
        }
        :day_before => {
          tab.click("Day before")
          chosen = shown - 1
          if meant is not none { meant = chosen }
        }
        :go_to_today => if shown != now {
          tab.click("Go to today")
          chosen = none
          if meant is not none { meant = now }
        }
        :hand_in => {
          day = meant else shown
          date = today.plus_days(day) else panic("it's near")
          ann = signed_in("ann")
          before = claims_of(ann, date).size
          fill_in(tab, "Phones", "08:00", "08:30")
          is_asked = shown == now and (typed_on else now) < now
          expect tab.is_disabled("Hand in claim") == is_asked
          if day != shown {
            tab.click(css(".new-claim a"))
            chosen = day
          } else if is_asked {
            tab.click("It's for today")
          }

          tab.click("Hand in claim")
          expect claims_of(ann, date).size == before + 1
          (meant, typed_on) = (none, none)
        }
      }

      wait(1s)
    }
  })
}

test "an agent's overlapping claims count once, and all wait until a reviewer acts"
    with scenarios, test_tabs {
  play(() => {
    Center { ann, rae, .. } = bad_day()
    if each(false, true) { close_day(rae) }
    tab = ann.open_tab("/claims?date=2027-02-28")
    expect tab.is_visible("1 h 5 min waiting for review")
    expect tab.is_visible("Some of your claims overlap, and those minutes count once.")
    expect bars(tab, ".backdrop + .lane .bar")
      == ["Phones, 09:00–10:00, 1 h: Waiting at left: 0%; width: 50%;"]
    expect tab.count(css(".decisions > li")) == 0
  })
}

test "an agent sees what was decided, and replies to a return" with scenarios, test_tabs {
  play(() => {
    Center { ann, rae, .. } = day_in_review()
    rae.send(Server.remainders.send_back(remainder("ann", "Phones", "09:00"), "Too early"))
    rae.send(Server.remainders.accept(remainder("ann", "Phones", "09:50")))
    tab = ann.open_tab("/")
    tab.click("Feb 28")
    expect tab.is_visible("This day has been closed for review, so its claims can't change.")
    expect not tab.is_visible("Hand in claim") and tab.count(css(".claims button")) == 0

    // Only five minutes of the CRM claim are outside the time on the phones.
    expect tab.is_visible("30 min excused, of 1 h 5 min claimed")
    expect tab.texts(css(".day-outcomes dd")) == ["20 min", "10 min", "5 min", "30 min"]
    expect tab.texts(css(".decisions :is(strong, .outcome)")) == [
      "Phones, 09:00–09:30", "Returned",
      "Phones, 09:30–09:50", "Backed by colleagues",
      "Phones, 09:50–10:00", "Accepted by a reviewer",
    ]

    tab.type("Reply about Phones, 09:00–09:30", "See ticket 7")
    tab.click("Send reply")
    expect tab.is_visible("ann replied: “See ticket 7” · Mar 1, 09:00")
    expect tab.texts(css(".day-outcomes dd")) == ["20 min", "10 min", "35 min", "0 min"]
    tab.click("Go to today")
    expect not tab.is_visible("Feb 28")
  })
}

test "in any role, someone's first screen leads them to reply to a return"
    with scenarios, test_tabs {
  (role, is_returned_first) = (each(Role.all), each(false, true))
  play(() => {
    Center { bo, rae, .. } = day_in_review()
    returning = Server.remainders.send_back(remainder("bo", "Phones", "09:20"), "Too early")
    if is_returned_first { rae.send(returning) }
    promote("bo", role)
    tab = bo.open_tab("/")
    if not is_returned_first {
      expect not tab.has_text(css("main"), "was returned")
      rae.send(returning)
      wait(3s)
    }

    expect tab.has_text(css("main"), "Some of your time on Feb 28 was returned.")
    tab.click("Feb 28")
    tab.type("Reply about Phones, 09:20–09:30", "See ticket 7")
    tab.click("Send reply")
    expect summary_of(rae).remainders_waiting == 5
    tab.visit("/")
    expect not tab.has_text(css("main"), "was returned")
  })
}

test "a claim that's being typed as the day closes isn't saved" with scenarios, test_tabs {
  play(() => {
    Center { bo, rae, .. } = bad_day()
    tab = bo.open_tab("/claims?date=2027-02-28")
    fill_in(tab, "CRM", "11:00", "11:30")
    tab.set_network(:late_request(5s))
    tab.click("Hand in claim")
    close_day(rae)
    tab.set_network(:ok)
    wait(10s)
    expect tab.has_text(css("main"), "This day has been closed for review")
    expect claims_of(bo).size == 1
  })
}

test "an agent's calendar marks their own days, and adds up the month" with scenarios, test_tabs {
  play(() => {
    Center { ann, bo, .. } = day_in_review()
    lose(ann, "CRM", "10:00-10:07", on: Date { ..yesterday, day: 1 })
    lose(bo, "CRM", "10:00-11:00", on: Date { ..yesterday, day: 2 })
    lose(ann, "CRM", "08:00-08:30", on: today)
    tab = ann.open_tab("/claims")
    expect tab.texts(css("aside dd")) == ["0 min", "0 min", "30 min", "0 min"]
    tab.click("Previous month")
    expect tab.texts(css(".calendar a:has(.totals-bar)")) == ["1", "28"]
    expect tab.is_visible("20 min excused in February")
    expect tab.texts(css("aside dd")) == ["20 min", "0 min", "52 min", "0 min"]
    tab.click("Feb 1, 7 min claimed")
    expect tab.texts(css(".claims strong")) == ["CRM, 10:00–10:07"]
  })
}

test "an agent in another time zone is pointed to the center's clock" with scenarios, test_tabs {
  play(() => {
    _ = system_id("Phones")
    tab = joined("ann").open_tab("/claims")
    expect not tab.has_text(css(".new-claim"), "the center's clock")
    set_settings(time_zone: "America/New_York")
    tab.reload()
    expect tab.is_visible("Give the times on the center's clock, which is set to America/New York.")
    tab.click("From now")
    expect tab.value("From") == "04:00"
  })
}

test "a reply stops being offered after seven days" with scenarios, test_tabs {
  play(() => {
    day_in_review().rae
      .send(Server.remainders.send_back(remainder("bo", "Phones", "09:20"), "Too early"))
    wait(169h)
    tab = signed_in("bo").open_tab("/claims")
    expect not tab.has_text(css("main"), "was returned")
    tab.visit("/claims?date=2027-02-28")
    expect tab.has_text(css(".history"), "Too early") and not tab.is_visible("Send reply")
  })
}

test "a decision about one system leaves the agent's other lane alone" with scenarios {
  play(() => {
    Center { ann, rae, .. } = day_in_review()
    rae.send(Server.remainders.accept(remainder("ann", "CRM", "09:45")))
    shown = ann.send(Server.my_day.get(yesterday)).lanes.flat_map(lane => {
      lane.pieces.map(piece => "{lane.system} {piece.span.text()} {piece.outcome.name}")
    })

    expect shown == [
      "Phones 09:00–09:30 waiting",
      "Phones 09:30–09:50 backed",
      "Phones 09:50–10:00 waiting",
      "CRM 09:45–10:05 granted",
    ]
  })
}
