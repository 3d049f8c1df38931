import test_tabs { css }
import server/scenarios { anonymous }
import ./main { play }
import ./helpers/accounts { invited, invited_agent, signed_in }

test "a new center has no systems, and a stranger can't ask" with scenarios {
  play(() => {
    expect invited_agent("ann").send(Server.systems.list()).is_empty()
    expect anonymous().send(Server.systems.list()) fails e and e.kind is :signed_out
  })
}

test "an admin adds, renames and retires systems, and no two share a name"
    with scenarios, test_tabs {
  play(() => {
    tab = signed_in("admin").open_tab("/settings")
    for name in ["Phones", "crm", "Billing", " PHONES"] {
      tab.type("New system", name)
      tab.click("Add")
    }

    expect tab.is_visible("There's already a system with that name.")
    tab.click("Rename crm")
    tab.type("Name", "CRM")
    tab.click("Save")
    tab.click("Retire Billing")
    expect tab.texts(css(".list li > div")) == ["CRM", "Phones", "Billing"]
    tab.click("Restore Billing")
    expect tab.texts(css(".list li > div")) == ["Billing", "CRM", "Phones"]
  })
}

test "neither an agent nor a reviewer can add a system" with scenarios {
  play(() => {
    for person in [invited_agent("ann"), invited("rae", :reviewer).0] {
      expect person.send(Server.systems.add("Phones")) fails e and e.kind is :forbidden
    }
  })
}
