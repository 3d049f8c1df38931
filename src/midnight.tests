// What an agent's open screen does at midnight, and what becomes of times that were typed before
// it.
import test_tabs { BrowserTab, css }
import time { Date }
import server/scenarios { TestClient, wait }
import ./main { play }
import ./systems
import ./helpers/accounts { invited_agent, sign_in_by_form, signed_in }
import ./helpers/actions { close_day, fill_in, lose, system_id, today }
import ./helpers/answers { claims_of, summary_of }

// Ann's sign-in ends while she's away, but her screen is still there once she has signed in again.
fn come_back_after(tab: BrowserTab, time: Duration) {
  tab.hide()
  wait(time)
  tab.show()
  sign_in_by_form(tab, "ann", "a-password")
}

test "a tab that's left open moves on to the new day" with scenarios, test_tabs {
  play(() => {
    ann = invited_agent("ann")
    lose(ann, "Phones", "08:00-08:30", on: today)
    tab = ann.open_tab("/claims")
    come_back_after(tab, 15h)
    expect tab.texts(css("hgroup > *")) == ["Today", "March 2, 2027"]
    tab.click("Day before")
    expect tab.is_visible("Yesterday") and tab.is_visible("Phones, 08:00–08:30")
    expect tab.is_visible("Hand in claim") and not tab.is_visible("Until now")
  })
}

const tomorrow = Date { ..today, day: 2 }

test "a claim that was filled in before midnight waits to be told its day"
    with scenarios, test_tabs {
  play(() => {
    _ = system_id("Phones")
    tab = invited_agent("ann").open_tab("/claims")
    fill_in(tab, "Phones", "08:00", "08:30")
    come_back_after(tab, 24h)
    ann = signed_in("ann")
    tab.press_in("Until", "enter")
    expect tab.is_disabled("Hand in claim") and claims_of(ann, tomorrow).is_empty()

    (answer, date) = each(("It's for Mar 1", today), ("It's for today", tomorrow))
    tab.click(answer)
    tab.click("Hand in claim")
    expect claims_of(ann, date).size == 1
  })
}

// Ann signs in at 23:50 on March 1, and types a claim that she doesn't hand in.
fn typed_at_ten_to_midnight() -> (TestClient, BrowserTab) {
  _ = (system_id("Phones"), invited_agent("ann"))
  wait(14h + 50m, jumps: 1)
  ann = signed_in("ann")
  tab = ann.open_tab("/claims")
  fill_in(tab, "Phones", "08:00", "08:30")
  (ann, tab)
}

const which_day = "Midnight has passed since you began this. Which day is it for?"

fn is_empty_or_asking(tab: BrowserTab) -> Bool {
  (tab.value("From"), tab.value("Until")) == ("", "")
    or (tab.is_visible(which_day) and tab.is_disabled("Hand in claim"))
}

test "last night's times aren't offered for today after a click on the app's name"
    with scenarios, test_tabs {
  play(() => {
    (_, tab) = typed_at_ten_to_midnight()
    wait(15m)
    tab.click("Was It Down")
    expect tab.is_visible("March 2, 2027") and is_empty_or_asking(tab)
  })
}

test "last night's times aren't offered for today after a visit to her account"
    with scenarios, test_tabs {
  (leaves_after, goes_back) = (each(5m, 12m), each(true, false))
  play(() => {
    (_, tab) = typed_at_ten_to_midnight()
    wait(leaves_after)
    tab.click("Your account")
    wait(15m - leaves_after)
    if goes_back { tab.back() } else { tab.click("My claims") }
    expect tab.is_visible("March 2, 2027") and is_empty_or_asking(tab)
  })
}

test "last night's times aren't offered for today after she has said that they're last night's"
    with scenarios, test_tabs {
  is_closed = each(true, false)
  play(() => {
    (ann, tab) = typed_at_ten_to_midnight()
    wait(12m)
    if is_closed { close_day(signed_in("admin"), today) }
    wait(3m)
    tab.click("It's for Mar 1")
    expect tab.has_text(css("main"), "This day has been closed") == is_closed
    tab.click("Go to today")
    expect is_empty_or_asking(tab) and claims_of(ann, tomorrow).is_empty()
  })
}

test "last night's times aren't offered for today after her sign-in has ended on another screen"
    with scenarios, test_tabs {
  is_back_first = each(true, false)
  play(() => {
    (_, tab) = typed_at_ten_to_midnight()
    tab.click("Your account")
    tab.hide()
    wait(1h)
    tab.show()
    if is_back_first { tab.back() }
    sign_in_by_form(tab, "ann", "a-password")
    if not is_back_first { tab.back() }
    expect tab.is_visible("March 2, 2027") and is_empty_or_asking(tab)
  })
}

test "times typed since midnight come back after a visit to her account, with no question"
    with scenarios, test_tabs {
  play(() => {
    (ann, tab) = typed_at_ten_to_midnight()
    wait(15m)
    tab.click("It's for Mar 1")
    tab.click("Hand in claim")
    expect claims_of(ann, today).size == 1
    tab.click("Go to today")
    fill_in(tab, "Phones", "00:01", "00:04")
    tab.click("Your account")
    tab.back()
    tab.click("Hand in claim")
    expect tab.texts(css(".claims strong")) == ["Phones, 00:01–00:04"]
  })
}

// Every way to leave the form, come back to it or change what's around it.
table Detour    | link: Str? {
  app_name      | "Was It Down"
  account       | "Your account"
  my_claims     | "My claims"
  day_before    | "Day before"
  today         | "Go to today"
  last_night    | "It's for Mar 1"
  back          | none
  forward       | none
  reload        | none
  close_march_1 | none
  retire_phones | none
}

type Detours = List<Detour> where it.size <= 5

// A test fails if it goes past an end of the tab's history, so this counts the entries each way.
data Wanderer { tab: BrowserTab, behind: Int = 0, ahead: Int = 0 }

fn Wanderer.take_detour(edit self, detour: Detour) {
  match detour {
    :back => if @behind > 0 {
      @tab.back()
      (@behind, @ahead) = (@behind - 1, @ahead + 1)
    }
    :forward => if @ahead > 0 {
      @tab.forward()
      (@behind, @ahead) = (@behind + 1, @ahead - 1)
    }
    :reload => @tab.reload()
    :close_march_1 => {
      admin = signed_in("admin")
      if summary_of(admin, today).stage is :open { close_day(admin, today) }
    }

    // With no system in use, the form is taken away until there's one again.
    :retire_phones => for is_retired in [true, false] {
      signed_in("admin").send(Server.systems.set_retired(system_id("Phones"), is_retired))
      wait(3s)
    }
    else => if detour.link is some(link) and @tab.is_visible(link) {
      left = @tab.address()
      @tab.click(link)
      if detour is :app_name or @tab.address() != left { @behind += 1 }
      @ahead = 0
    }
  }

  wait(3s)
}

test "wherever she goes, times typed before midnight can't be handed in for the new day unasked" (
  evening: Detours,
  morning: Detours,
) with scenarios, test_tabs {
  set_time_limit(5m)
  play(() => {
    var ann = Wanderer { tab: typed_at_ten_to_midnight().1 }
    for detour in evening { ann.take_detour(detour) }
    wait(15m, jumps: 1)
    wait(3s)
    for detour in morning + [Detour.my_claims] {
      if ann.tab.is_visible("March 2, 2027") { expect is_empty_or_asking(ann.tab) }
      ann.take_detour(detour)
    }

    expect is_empty_or_asking(ann.tab)
  })
}

type Move = type_time | press_now | pass_midnight | day_before | go_to_today | hand_in

// A claim is meant for the day that was shown when its first time was entered, unless the agent has
// since gone to another. Today's form asks if that time was entered before midnight.
test "a claim is handed in for the day that its agent meant" with scenarios, test_tabs {
  set_time_limit(5m)
  evening: List<Move> = each(
    [],
    [:type_time],
    [:press_now],
    [:hand_in],
    [:day_before, :type_time],
    [:day_before, :type_time, :go_to_today],
  )
  morning: List<Move> =
    each([], [:press_now], [:pass_midnight], [:day_before, :go_to_today], [:hand_in])
  play(() => {
    _ = system_id("Phones")
    tab = invited_agent("ann").open_tab("/claims")

    // Days are counted from the scene's first. With none chosen, the tab follows the clock.
    var now = 0, chosen: Int? = none, meant: Int? = none, typed_on: Int? = none
    for move in evening + [Move.pass_midnight] + morning + [Move.hand_in] {
      shown = chosen else now
      match move {
        :type_time => {
          tab.type("Until", "08:30")
          (meant, typed_on) = (meant else shown, typed_on else now)
        }
        :press_now => if shown == now {
          tab.click("From now")
          (meant, typed_on) = (meant else shown, typed_on else now)
        }
        :pass_midnight => {
          come_back_after(tab, 24h)
          now += 1
        }
        :day_before => {
          tab.click("Day before")
          chosen = shown - 1
          if meant is not none { meant = chosen }
        }
        :go_to_today => if shown != now {
          tab.click("Go to today")
          chosen = none
          if meant is not none { meant = now }
        }
        :hand_in => {
          day = meant else shown
          date = today.plus_days(day) else panic("it's near")
          ann = signed_in("ann")
          before = claims_of(ann, date).size
          fill_in(tab, "Phones", "08:00", "08:30")
          is_asked = shown == now and (typed_on else now) < now
          expect tab.is_disabled("Hand in claim") == is_asked
          if day != shown {
            tab.click(css(".new-claim a"))
            chosen = day
          } else if is_asked {
            tab.click("It's for today")
          }

          tab.click("Hand in claim")
          expect claims_of(ann, date).size == before + 1
          (meant, typed_on) = (none, none)
        }
      }

      wait(1s)
    }
  })
}
