// Setting claims aside and restoring them, on the server. The files named rulings_*.tests cover
// what the screens show of it.
import calls
import tasks
import server/scenarios { TestClient, kill, start }
import ./days
import ./evidence
import ./main { play }
import ./my_day
import ./queue
import ./remainders
import ./report
import ./sheet
import ./helpers/accounts { promote, signed_in }
import ./helpers/actions {
  accept_day, as_seen, claim_of, close_day, doubt, lose, remainder, set_settings, today, yesterday,
}
import ./helpers/answers { look_again, own_minutes, own_system, spreadsheet_rows }
import ./helpers/sample_days { day_of_three_friends, day_of_two_claims_by_ana, day_with }

fn day_of_a_blanket_claim() -> (TestClient, TestClient) {
  day_with([
    "ana ben cy: Phones 09:00-09:30",
    "ben cy: Phones 11:00-11:20",
    "dee: Phones 08:00-17:00",
  ])
}

fn supported(reviewer: TestClient) -> Int? {
  reviewer.send(Server.sheet.get(yesterday))?.totals.backed
}

fn left_over(reviewer: TestClient) -> List<Text> {
  reviewer.send(Server.evidence.for_remainders(yesterday)).map(it => "{it.agent} {it.span.text()}")
}

const too_late =
  "Claims can only be set aside or restored while supported minutes wait to be accepted."

test "setting one friend's claim aside leaves all three with remainders, and accepting makes it final"
    with scenarios {
  play(() => {
    (rae, _) = day_of_three_friends()
    close_day(rae)
    expect supported(rae) == 450
    doubt(rae, "dee")
    expect supported(rae) == 90
    expect left_over(rae) == ["dee 14:00–16:00", "eli 14:00–16:00", "fay 14:00–16:00"]

    accept_day(rae)
    expect spreadsheet_rows(rae)
      == ["ana", "ben", "cy"].map(name => "{name}: 09:00 | 09:30 | 30 | Phones")
    expect rae.send(Server.report.get(yesterday.year_month())).faults.map(it => it.system)
      == ["Phones"]
    expect rae.send(Server.days.restore(claim_of("dee", rulings: 1))) fails e
      and e.message == too_late
    expect doubt(rae, "ana") fails e and e.message == too_late
    expect supported(rae) == 90
  })
}

test "a claim is set aside with the day's own number, and restored after a restart" with scenarios {
  play(() => {
    (rae, sam) = day_of_a_blanket_claim()
    close_day(rae)
    at_first: List<Text> = ["dee 08:00–09:00", "dee 09:30–11:00", "dee 11:20–17:00"]
    expect supported(rae) == 180 and left_over(rae) == at_first

    set_settings(required: 2)
    doubt(rae, "dee")
    expect supported(rae) == 90
    expect left_over(rae) == ["ben 11:00–11:20", "cy 11:00–11:20", "dee 08:00–17:00"]

    kill()
    start([])
    expect supported(sam) == 90
    sam.send(Server.days.restore(claim_of("dee", rulings: 1)))
    expect supported(sam) == 180 and left_over(sam) == at_first
    accept_day(sam)
    dees = signed_in("dee").send(Server.my_day.get(yesterday))
    expect dees.totals.excused() == 50 and dees.claims.map(it => it.set_aside) == [none]
    expect sam.send(Server.report.get(yesterday.year_month())).agents.all(it => it.set_aside == 0)
    expect sam.send(Server.evidence.all_claims(yesterday))
        .flat_map(row => row.rulings.map(it => (copy it.by, copy it.verdict)))
      == [("rae", :set_aside("Took calls then")), ("sam", :restored)]
  })
}

test "an agent's other claim still counts where it overlaps the one that's set aside"
    with scenarios {
  play(() => {
    (rae, _) = day_of_two_claims_by_ana()
    close_day(rae)
    doubt(rae, "ana", number: 2)
    expect supported(rae) == 120
    expect left_over(rae) == ["ana 09:40–10:30", "ben 09:40–10:00", "cy 09:40–10:00"]
  })
}

test "a day with nothing left supported still waits at that step" with scenarios {
  play(() => {
    (rae, _) = day_with(["ana ben cy: Phones 09:00-09:30"])
    close_day(rae)
    doubt(rae, "ana")
    expect supported(rae) == 0
    expect rae.send(Server.queue.to_do()).map(it => (it.stage, it.remainders_waiting))
      == [(:supported_waiting, 3)]
    decisions =
      ["ana", "ben", "cy"].map(name => Server.remainders.accept(remainder(name, "Phones", "09:00")))
    for deciding in decisions {
      expect rae.send(deciding) fails e and e.message == "Accept the supported minutes first."
    }

    accept_day(rae)
    expect spreadsheet_rows(rae).is_empty()
    expect rae.send(Server.days.restore(claim_of("ana", rulings: 1))) fails e
      and e.message == too_late
    for deciding in decisions { rae.send(deciding) }
    expect spreadsheet_rows(rae)
      == ["ana", "ben", "cy"].map(name => "{name}: 09:00 | 09:30 | 30 | Phones")
  })
}

test "staff can't set aside or restore a claim for a system that they claimed" with scenarios {
  play(() => {
    (rae, _) = day_with(["ana ben cy: Phones 09:00-09:30", "dee: CRM 10:00-10:10"])
    ana = signed_in("ana")
    lose(ana, "CRM", "08:00-08:30", on: today)
    promote("ana", each(:reviewer, :admin))
    close_day(rae)
    for name in ["ana", "ben"] {
      expect doubt(ana, name) fails e and e.kind is :forbidden and e.message == own_system
    }

    doubt(ana, "dee")
    doubt(rae, "ben")
    restoring = Server.days.restore(claim_of("ben", rulings: 1))
    expect ana.send(restoring) fails e and e.message == own_system
    rae.send(restoring)
    expect accept_day(ana) fails e and e.message == own_minutes

    // Her claim keeps her from that system even once it's set aside.
    doubt(rae, "ana")
    expect ana.send(Server.days.restore(claim_of("ana", rulings: 1))) fails e
      and e.message == own_system
  })
}

test "a refused ruling changes nothing" with scenarios {
  play(() => {
    (rae, _) = day_of_three_friends()
    expect doubt(rae, "dee") fails e and e.message.contains("still open")
    close_day(rae)
    before = rae.send(Server.sheet.get(yesterday))

    dees = claim_of("dee").value
    seen = `{"date":"2027-02-28","agent_id":"` + dees.agent_id + `","number":1,"rulings":0}`
    for reason in [Text(""), Text("  "), "é".repeat(301)] {
      refused = rae.post("/_calls/days/set_aside", "\{\"seen\":{seen},\"reason\":\"{reason}\"}")
      expect refused.status() == 400 and refused.contains("Write a few words")
    }

    expect doubt(signed_in("ana"), "dee") fails e and e.kind is :forbidden
    expect doubt(rae, "dee", number: 2) fails e and e.kind is :not_found
    expect rae.send(Server.days.restore(claim_of("dee"))) fails e
      and e.message == "This claim isn't set aside."
    expect rae.send(Server.sheet.get(yesterday)) == before

    doubt(rae, "dee", reason: "é".repeat(300))
    after = rae.send(Server.sheet.get(yesterday))
    expect rae.send(Server.days.set_aside(claim_of("dee", rulings: each(0, 1)), "Again")) fails e
      and e.message == "This claim has already been set aside."
    expect signed_in("dee").send(Server.days.restore(claim_of("dee", rulings: 1))) fails e
      and e.kind is :forbidden
    expect rae.send(Server.sheet.get(yesterday)) == after
  })
}

test "no claim is set aside on a day that was closed with no supported minutes" with scenarios {
  play(() => {
    (rae, _) = day_with(["ana ben: Phones 09:00-09:30"])
    close_day(rae)
    expect doubt(rae, "ana") fails e and e.message == too_late
  })
}

test "a late request doesn't undo a newer ruling, or accept minutes that have come back"
    with scenarios {
  play(() => {
    (rae, sam) = day_of_three_friends()
    close_day(rae)
    doubt(rae, "dee")
    rae.send(Server.days.restore(claim_of("dee", rulings: 1)))
    rae.send(Server.days.set_aside(claim_of("dee", rulings: 2), "The log is right"))
    expect sam.send(Server.days.restore(claim_of("dee", rulings: 1))) fails e
      and e.message.contains("Look at it again")

    // He's told so even if someone else has since accepted.
    if each(false, true) { accept_day(rae) }
    expect sam.send(Server.days.accept_supported(as_seen(yesterday, revision: 1))) fails e
      and e.message == look_again
    expect supported(sam) == 90
  })
}

test "when accepting races with setting aside, just one of them happens" with scenarios {
  (doubt_delay, accept_delay) = each((0ms, 0ms), (50ms, 0ms), (0ms, 50ms))
  play(() => {
    (rae, sam) = day_of_three_friends()
    close_day(rae)
    doubting = Server.days.set_aside(claim_of("dee"), "Took calls then")
    (is_set_aside, is_accepted) = tasks.all(
      () => {
        _ = tasks.sleep(doubt_delay)
        rae.post_call(doubting).status() == 200
      },
      () => {
        _ = tasks.sleep(accept_delay)
        sam.post_call(Server.days.accept_supported(as_seen(yesterday))).status() == 200
      },
    )

    expect is_set_aside != is_accepted
    expect (supported(rae), spreadsheet_rows(rae).size)
      == if is_accepted { (some(450), 6) } else { (some(90), 0) }
  })
}

test "two reviewers can set aside different claims at once, but not the same one" with scenarios {
  other = each("ana", "dee")
  play(() => {
    (rae, sam) = day_of_three_friends()
    close_day(rae)
    (raes, sams) =
      (Server.days.set_aside(claim_of("dee"), "No"), Server.days.set_aside(claim_of(other), "No"))
    (first, second) =
      tasks.all(() => rae.post_call(raes).status(), () => sam.post_call(sams).status())
    expect [first, second].sorted() == if other == "dee" { [200, 400] } else { [200, 200] }
    expect supported(rae) == if other == "dee" { 90 } else { 0 }
  })
}
