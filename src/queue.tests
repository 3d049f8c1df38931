import test_tabs { css }
import server/scenarios
import ./main { play }
import ./remainders
import ./helpers/accounts { invited_agent, signed_in }
import ./helpers/actions { close_day, lose, remainder, today, yesterday }
import ./helpers/sample_days { Center, bad_day }

test "the queue has each unfinished day, oldest first, with its next step"
    with scenarios, test_tabs {
  play(() => {
    Center { ann, bo, rae, .. } = bad_day()
    close_day(rae)
    for day in [3, 26] {
      lose(ann, "CRM", "10:00-10:30", on: Date { ..yesterday, day })
    }

    close_day(rae, Date { ..yesterday, day: 26 })
    close_day(rae, Date { ..yesterday, day: 27 })
    lose(bo, "CRM", "08:00-08:30", on: today)

    tab = rae.open_tab("/")
    expect tab.texts(css(".to-do :is(a, small, .badge)")).chunks(3).map(row => row.join(" / ")) == [
      "Wednesday, February 3, 2027 / 1 claim from 1 agent / Ready to close",
      "Friday, February 26, 2027 / 1 claim from 1 agent / 1 remainder to decide",
      "Sunday, February 28, 2027 / 5 claims from 3 agents / Supported minutes to accept",
      "Monday, March 1, 2027 / 1 claim from 1 agent / Still taking claims",
    ]

    expect tab.is_disabled("Next month") and tab.count(css(".calendar a")) == 1
    tab.click("Previous month")
    expect tab.texts(css(".calendar a:has(.dot)")) == ["3", "26", "27", "28"]
    expect tab.texts(css(".calendar a:has(.finished)")) == ["27"]
    tab.click("Previous month")
    expect tab.texts(css(".square"))[3..6] == ["", "1", "2"]  // January begins on a Friday.
  })
}

test "a finished day leaves the queue, until an agent replies" with scenarios {
  play(() => {
    (bo, admin) = (invited_agent("bo"), signed_in("admin"))
    lose(bo, "CRM", "10:00-10:30")
    close_day(admin)
    admin.send(Server.remainders.send_back(remainder("bo", "CRM", "10:00"), "Nobody else saw it"))
    expect admin.send(Server.queue.to_do()).is_empty()
    bo.send(Server.remainders.reply(remainder("bo", "CRM", "10:00", steps: 1), "See ticket 7"))
    expect admin.send(Server.queue.to_do()).map(it => it.date) == [yesterday]
  })
}

test "a new center's admin is told what to do first" with scenarios, test_tabs {
  play(() => {
    tab = signed_in("admin").open_tab("/")
    expect tab.has_text(css(".alert"), "An admin has to list the systems")
    expect tab.is_visible("Every claim has been dealt with.")
  })
}
