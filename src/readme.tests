// Follows "Trying it" in README.md, step by step and in one browser.
import test_tabs { open_tab }
import server/scenarios { checkpoint }
import ./main { play }
import ./helpers/accounts { mailed_code, sign_in_by_form, signed_in }
import ./helpers/actions { fill_in }
import ./helpers/answers { spreadsheet_lines }

test "the README's example gives the rows that it shows" with scenarios, test_tabs {
  set_time_limit(2m)
  play(() => {
    (tab, since) = (open_tab("/"), checkpoint())
    sign_in_by_form(tab, "admin", "a-password")
    tab.click("Settings")
    tab.type("Time zone", "london")
    tab.click("Europe/London")
    tab.click("Save settings")
    tab.type("New system", "Phones")
    tab.click("Add")

    agents = [("Ana", "ana", "09:30"), ("Ben", "ben", "09:30"), ("Cy", "cy", "09:45")]
    tab.click("People")
    for (name, mailbox, _) in agents {
      tab.click("Invite someone")
      tab.type("Their name", name)
      tab.type("Their email", "{mailbox}@example.com")
      tab.click("Send invitation")
    }

    for (_, mailbox, until) in agents {
      tab.visit("/reset#{mailed_code(mailbox, since)}")
      tab.type("Password", "a-password")
      tab.click("Set password")
      tab.click("Sign in with it")
      sign_in_by_form(tab, mailbox, "a-password")
      tab.click("Day before")
      fill_in(tab, "Phones", "09:00", until)
      tab.click("Hand in claim")
    }

    tab.click("Sign out")
    sign_in_by_form(tab, "admin", "a-password")
    tab.click("Sunday, February 28, 2027")
    tab.click("Close the day")
    tab.click("Close it")
    expect tab.is_visible("1 h 30 min of lost time is supported")
    tab.click("Accept all supported minutes")
    tab.click("Accept Cy, Phones, 09:30–09:45")

    tab.click("Report")
    tab.click("Previous month")
    expect tab.attribute("Download excused time", "href") == "/excused.csv?month=2027-02"
    expect spreadsheet_lines(signed_in("admin")) == [
      `"2027-02-28","Ana","ana@example.com","09:00","09:30","30","Phones"`,
      `"2027-02-28","Ben","ben@example.com","09:00","09:30","30","Phones"`,
      `"2027-02-28","Cy","cy@example.com","09:00","09:45","45","Phones"`,
    ]
  })
}
