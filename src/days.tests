import calls { Edit }
import tasks
import server/scenarios { TestClient, anonymous, kill, start, wait }
import ./claims
import ./evidence
import ./main { play }
import ./queue { Summary }
import ./remainders
import ./report
import ./roles { Role }
import ./sheet
import ./helpers/accounts { invited, invited_agent, promote, signed_in }
import ./helpers/actions {
  accept_day, as_seen, close_day, details, lose, remainder, set_settings, today, yesterday,
}
import ./helpers/answers { claims_of, look_again, own_minutes, spreadsheet_lines, summary_of }
import ./helpers/sample_days { Center, bad_day, closed_by_ana }

test "a day is closed, and then its supported minutes are accepted" with scenarios {
  play(() => {
    rae = bad_day().rae
    open = Summary {
      date: yesterday,
      stage: :open,
      required: 3,
      claims: 5,
      agents: 3,
      remainders_waiting: 0,
    }

    expect summary_of(rae) == open
    expect rae.send(Server.days.accept_supported(as_seen(yesterday))) fails e
      and e.message == "This day is still open. Close it before you review it."

    close_day(rae)
    expect summary_of(rae) == Summary { ..open, stage: :supported_waiting, remainders_waiting: 5 }
    expect close_day(rae) fails e and e.message == "This day has already been closed."
    accept_day(rae)
    kill()
    start([])
    expect summary_of(rae).stage is :remainders_waiting
  })
}

test "a closed day's claims can't be added to, corrected or withdrawn" with scenarios {
  play(() => {
    Center { bo, rae, .. } = bad_day()
    seen = copy claims_of(bo)[0]
    close_day(rae)
    closed = "This day has been closed for review, so its claims can't change."
    change = Edit.of(seen.details, details("Phones", "09:00-10:00"))
    expect lose(bo, "Phones", "11:00-11:30") fails e and e.message == closed
    expect bo.send(Server.claims.correct(yesterday, 1, change)) fails e and e.message == closed
    expect bo.send(Server.claims.withdraw(Seen.of(seen))) fails e and e.message == closed
    lose(bo, "Phones", "08:00-08:30", on: today)
  })
}

test "a claim that races the closing is either reviewed or refused" with scenarios {
  play(() => {
    Center { bo, rae, .. } = bad_day()
    late = Server.claims.hand_in(yesterday, details("CRM", "15:00-15:30"))
    closing = Server.days.close(Seen.of(Closing { date: yesterday, required: 3 }))
    (claim_delay, close_delay) = each((0ms, 0ms), (50ms, 0ms), (0ms, 50ms))
    (is_in, _) = tasks.all(
      () => {
        _ = tasks.sleep(claim_delay)
        bo.post_call(late).status() == 200
      },
      () => {
        _ = tasks.sleep(close_delay)
        rae.post_call(closing).status()
      },
    )

    after = summary_of(rae)
    expect (after.claims, after.remainders_waiting) == if is_in { (6, 6) } else { (5, 5) }
  })
}

test "a day keeps the required number that its reviewer saw" with scenarios {
  play(() => {
    rae = bad_day().rae
    set_settings(required: 4)
    expect rae.send(Server.days.close(Seen.of(Closing { date: yesterday, required: 3 }))) fails e
      and e.message.contains("changed the required number")

    // With four needed, nothing is supported, and each agent's claims for a system are one
    // remainder.
    close_day(rae)
    set_settings(required: 2)
    after = summary_of(rae)
    expect (after.required, after.stage, after.remainders_waiting) == (4, :remainders_waiting, 4)
  })
}

test "a closed day's timeline and clues ignore a later change to the required number"
    with scenarios {
  play(() => {
    rae = bad_day().rae
    close_day(rae)
    (timeline, clues) = (Server.sheet.get(yesterday), Server.evidence.for_remainders(yesterday))
    before = (rae.send(timeline), rae.send(clues))
    set_settings(required: each(2, 4))
    expect (rae.send(timeline), rae.send(clues)) == before
  })
}

test "the center's clock decides whether a day has begun" with scenarios {
  play(() => {
    set_settings(time_zone: "Pacific/Honolulu")  // It's 23:00 on Sunday there.
    expect close_day(signed_in("admin"), today) fails e
      and e.message == "This day hasn't begun yet."
    wait(1h)
    close_day(signed_in("admin"), today)
  })
}

test "only a reviewer closes a day or accepts it, and not before it begins" with scenarios {
  play(() => {
    Center { ann, rae, .. } = bad_day()
    closing = Server.days.close(Seen.of(Closing { date: yesterday, required: 3 }))
    expect ann.send(closing) fails e and e.kind is :forbidden
    expect anonymous().send(closing) fails e and e.kind is :signed_out
    rae.send(closing)
    expect ann.send(Server.days.accept_supported(as_seen(yesterday))) fails e
      and e.kind is :forbidden
    expect close_day(rae, Date { ..today, day: 2 }) fails e
      and e.message == "This day hasn't begun yet."
    close_day(rae, today)
    expect summary_of(rae, today).stage is :finished
  })
}

test "if two reviewers accept the supported minutes, the first one's name stands" with scenarios {
  play(() => {
    rae = bad_day().rae
    close_day(rae)
    for reviewer in [copy rae, signed_in("admin")] { accept_day(reviewer) }

    expect rae.send(Server.sheet.get(yesterday))?.accepted_by == "rae, Mar 1, 09:00"
  })
}

test "supported minutes are only accepted at the day's own revision" with scenarios {
  play(() => {
    rae = bad_day().rae
    close_day(rae)
    expect rae.send(Server.sheet.get(yesterday))?.revision == 0
    expect rae.send(Server.days.accept_supported(as_seen(yesterday, revision: 1))) fails e
      and e.message == look_again
    expect summary_of(rae).stage is :supported_waiting
  })
}

// ## Staff who have time of their own

// Each agent's name, and their minutes that are excused and that are waiting.
fn standing(reviewer: TestClient) -> List<Text> {
  reviewer.send(Server.report.get(yesterday.year_month())).agents
    .map(it => "{it.name} {it.excused} {it.totals.waiting}")
    .sorted()
}

test "staff can't accept supported minutes that include their own, and another reviewer can"
    with scenarios {
  role = each(Role.reviewer, :admin)
  play(() => {
    (ana, rae) = closed_by_ana(role)
    accepting = Server.days.accept_supported(as_seen(yesterday))
    expect ana.send(accepting) fails e and e.kind is :forbidden and e.message == own_minutes
    expect summary_of(ana).stage is :supported_waiting
    expect spreadsheet_lines(ana).is_empty()

    rae.send(accepting)
    expect ana.send(accepting) fails e and e.message == own_minutes
    expect standing(ana) == ["ana 480 0", "ben 480 0", "cy 480 0"]
    expect ana.send(Server.sheet.get(yesterday))?.accepted_by == "rae, Mar 1, 09:00"
  })
}

test "one supported minute stops a reviewer from accepting, but not from deciding afterwards"
    with scenarios {
  play(() => {
    (ana, rae) = (invited_agent("ana"), invited("rae", :reviewer).0)
    for name in ["ben", "cy"] { lose(invited_agent(name), "Phones", "09:00-09:30") }
    lose(ana, "Phones", "09:29-10:00")
    promote("ana")
    close_day(rae)
    expect accept_day(ana) fails e and e.message == own_minutes

    accept_day(rae)
    ana.send(Server.remainders.accept(remainder("ben", "Phones", "09:00")))
    expect ana.send(Server.remainders.accept(remainder("ana", "Phones", "09:30"))) fails e
      and e.message == "Another reviewer has to decide your own time."
    expect standing(rae) == ["ana 1 30", "ben 30 0", "cy 1 29"]
  })
}

test "a reviewer may accept if her own time is remainders, or is supported on other days"
    with scenarios {
  play(() => {
    (ana, others) = (invited_agent("ana"), ["ben", "cy", "dee"].map(name => invited_agent(name)))
    for agent in others { lose(agent, "Phones", "09:00-09:30") }
    lose(ana, "Phones", "09:30-10:00")
    lose(ana, "CRM", "09:00-09:30")
    other_day = each(today, Date { year: 2027, month: 1, day: 31 })
    for agent in others + [ana] { lose(agent, "Phones", "08:00-08:30", on: other_day) }

    promote("ana")
    for date in [other_day, yesterday] { close_day(ana, date) }
    accept_day(ana)
    expect standing(ana) == ["ana 0 60", "ben 30 0", "cy 30 0", "dee 30 0"]
    expect accept_day(ana, other_day) fails e and e.message == own_minutes
  })
}

test "if she and another reviewer accept at once, it's in the other's name" with scenarios {
  play(() => {
    (ana, rae) = closed_by_ana()
    accepting = Server.days.accept_supported(as_seen(yesterday))
    statuses =
      tasks.all(() => ana.post_call(accepting).status(), () => rae.post_call(accepting).status())
    expect statuses == (403, 200)
    expect rae.send(Server.sheet.get(yesterday))?.accepted_by == "rae, Mar 1, 09:00"
  })
}
