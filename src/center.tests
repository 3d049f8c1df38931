import test_tabs
import server/scenarios { kill, start }
import ./main { play }
import ./helpers/accounts { invited, signed_in }
import ./helpers/actions { set_settings }

test "an admin's settings outlast a restart, and one agent is never enough"
    with scenarios, test_tabs {
  play(() => {
    admin = signed_in("admin")
    tab = admin.open_tab("/settings")
    tab.type("Agents needed to support a minute", "1")
    tab.click("Save settings")
    expect tab.is_visible("Enter a number from 2 up, since it takes a colleague to back a claim.")
    tab.type("Agents needed to support a minute", "4")
    tab.type("Time zone", "new york")
    tab.click("America/New York")
    tab.click("Save settings")
    kill()
    start([])
    saved = admin.send(Server.center.settings())
    expect saved == Settings { required: 4, time_zone: "America/New_York" }
  })
}

test "settings are refused from a reviewer, from an old screen, or with an unknown zone"
    with scenarios {
  play(() => {
    first = signed_in("admin").send(Server.center.settings())
    change = Server.center.change_settings(Edit.of(first, Settings { ..first, required: 2 }))
    expect invited("rae", :reviewer).0.send(change) fails e and e.kind is :forbidden
    set_settings(required: 5)
    expect signed_in("admin").send(change) fails _
    expect set_settings(time_zone: "Mars/Olympus") fails e
      and e.message == "Choose a time zone from the list."
    expect signed_in("admin").send(Server.center.settings())
      == Settings { required: 5, time_zone: "UTC" }
  })
}
