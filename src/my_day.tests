import test_tabs { BrowserTab, css }
import server/scenarios { wait }
import ./account { joined }
import ./claims { claims_of, lose, today }
import ./main { play }
import ./systems { system_id }

fn fill_in(tab: BrowserTab, system: Str, from: Str, until: Str) {
  tab.type("System", system)
  tab.type("From", from)
  tab.type("Until", until)
}

test "an agent hands in claims, corrects one and withdraws another" with scenarios, test_tabs {
  play(() => {
    _ = (system_id("Phones"), system_id("CRM"))
    tab = joined("ann").open_tab("/")
    expect tab.is_visible("You haven't claimed any time for this day.")
    fill_in(tab, "Phones", "07:45", "08:00")
    tab.click("Until now")
    tab.type("What happened (optional)", "No dial tone")
    tab.click("Hand in claim")
    fill_in(tab, "CRM", "06:00", "06:20")
    tab.click("Hand in claim")
    expect tab.texts(css(".claims strong")) == ["CRM, 06:00–06:20", "Phones, 07:45–09:00"]
    expect tab.texts(css(".claims small")) == ["20 min", "1 h 15 min · No dial tone"]

    tab.click("Correct CRM, 06:00–06:20")
    tab.type(css(".claim-editor .time:last-child input"), "06:25")
    tab.click("Save")
    tab.click("Withdraw Phones, 07:45–09:00")
    tab.click("Withdraw it")
    expect tab.texts(css(".claims strong")) == ["CRM, 06:00–06:25"]
  })
}

test "a refused claim stays in the form, and a lost reply saves it once" with scenarios, test_tabs {
  play(() => {
    (_, ann) = (system_id("Phones"), joined("ann"))
    tab = ann.open_tab("/claims")
    fill_in(tab, "Phones", "08:30", "09:30")
    tab.click("Hand in claim")
    expect tab.is_visible("It's only 09:00 at the center. Claim the time once it has passed.")
    tab.type("Until", "08:50")
    tab.set_network(:lost_reply(1))
    tab.click("Hand in claim")
    wait(30s)
    expect claims_of(ann, today).size == 1 and tab.is_visible("Phones, 08:30–08:50")
  })
}

test "an agent is told when there's no system to claim for" with scenarios, test_tabs {
  play(() => {
    tab = joined("ann").open_tab("/claims")
    expect tab.is_visible("There are no systems to claim for yet. Ask an admin to list them.")
  })
}

test "a tab that's left open moves on to the new day" with scenarios, test_tabs {
  play(() => {
    ann = joined("ann")
    lose(ann, "Phones", "08:00-08:30", on: today)
    tab = ann.open_tab("/claims")
    tab.hide()
    wait(15h)
    tab.show()
    expect tab.texts(css("hgroup > *")) == ["Today", "March 2, 2027"]
    tab.click("Day before")
    expect tab.is_visible("Yesterday") and tab.is_visible("Phones, 08:00–08:30")
  })
}
