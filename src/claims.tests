import server/scenarios { anonymous, kill, start, wait }
import ../share/minutes { at }
import ./center
import ./main { play }
import ./my_day
import ./systems
import ./helpers/accounts { invited, invited_agent, signed_in }
import ./helpers/actions { details, lose, set_settings, system_id, today, yesterday }
import ./helpers/answers { claims_of }

test "a claim is saved once, even if it's sent again after the server is killed" with scenarios {
  play(() => {
    ann = invited_agent("ann")
    same_call = ann.with_header("idempotency-key", "k1")
    lose(same_call, "Phones", "10:00-10:30")
    kill()
    start([])
    lose(same_call, "Phones", "10:00-10:30")
    expect claims_of(ann).map(it => it.details) == [details("Phones", "10:00-10:30")]
  })
}

test "a claim is for time that has passed, within the last 30 days" with scenarios {
  play(() => {
    ann = invited_agent("ann")
    lose(ann, "Phones", "08:00-09:00", on: today)
    expect lose(ann, "Phones", "08:00-09:01", on: today) fails e
      and e.message == "It's only 09:00 at the center. Claim the time once it has passed."
    expect lose(ann, "Phones", "08:00-00:00", on: today) fails _
    expect lose(ann, "Phones", "08:00-07:00") fails e and e.message.contains("after the start")
    expect lose(ann, "Phones", "08:00-08:30", on: Date { ..today, day: 2 }) fails e
      and e.message == "This day hasn't begun yet."
    lose(ann, "Phones", "08:00-08:30", on: Date { year: 2027, month: 1, day: 30 })
    expect lose(ann, "Phones", "08:00-08:30", on: Date { year: 2027, month: 1, day: 29 }) fails e
      and e.message.contains("too late")
  })
}

test "the center's clock decides what has passed" with scenarios {
  play(() => {
    ann = invited_agent("ann")
    set_settings(time_zone: "Pacific/Honolulu")  // It's 23:00 on Sunday there.
    expect ann.send(Server.my_day.get(none)).date == yesterday
    lose(ann, "Phones", "22:00-23:00")
    expect lose(ann, "Phones", "23:00-00:00") fails e and e.message.contains("It's only 23:00")
    wait(1h)
    lose(signed_in("ann"), "Phones", "23:00-00:00")
  })
}

test "a center that's ahead of UTC can claim as soon as its day begins" with scenarios {
  play(() => {
    _ = invited_agent("ann")
    set_settings(time_zone: "Pacific/Kiritimati")  // It's 23:00 on Monday there.
    wait(90m)
    ann = signed_in("ann")
    lose(ann, "Phones", "00:00-00:30", on: Date { ..today, day: 2 })
    expect ann.send(Server.my_day.get(none)).totals.waiting == 30
  })
}

test "the hour that's skipped in spring can't be claimed" with scenarios {
  play(() => {
    set_settings(time_zone: "America/New_York")
    ann = invited_agent("ann")
    wait(14 * 24h)
    (again, spring) = (signed_in("ann"), Date { ..today, day: 14 })
    expect lose(again, "Phones", "01:30-03:30", on: spring) fails e
      and e.message.contains("The clocks went forward")
    lose(again, "Phones", "01:30-02:00", on: spring)
    lose(again, "Phones", "03:00-03:30", on: spring)
    expect claims_of(again, spring).size == 2
  })
}

test "the hour that's repeated in autumn counts once, and its second pass has to go by too"
    with scenarios {
  play(() => {
    set_settings(time_zone: "Australia/Sydney")
    _ = invited_agent("ana")
    autumn = Date { year: 2027, month: 4, day: 4 }  // The clocks go back from 03:00 to 02:00.
    wait(33 * 24h + 6h + 40m)
    expect signed_in("ana").send(Server.center.time_now()) == at("02:40")
    lose(signed_in("ana"), "Phones", "02:00-02:30", on: autumn)

    wait(30m)
    ana = signed_in("ana")
    expect lose(ana, "Phones", "02:00-02:30", on: autumn) fails e
      and e.message == "It's only 02:10 at the center. Claim the time once it has passed."
    wait(25m)
    lose(ana, "Phones", "02:00-02:30", on: autumn)
    day = ana.send(Server.my_day.get(autumn))
    expect (day.claims.size, day.totals.waiting) == (2, 30)
  })
}

test "only agents claim, and only for a system that's in use" with scenarios {
  play(() => {
    (ann, admin) = (invited_agent("ann"), signed_in("admin"))
    expect lose(anonymous(), "Fax", "10:00-10:30") fails e and e.kind is :signed_out
    for person in [copy admin, invited("rae", :reviewer).0] {
      expect lose(person, "Fax", "10:00-10:30") fails e
        and e.message == "Only agents hand in claims."
    }

    made_up = Details { ..details("Fax", "10:00-10:30"), system_id: "made-up" }
    expect ann.send(Server.claims.hand_in(yesterday, made_up)) fails e
      and e.message == "Choose a system from the list."

    // A claim that was already in can still be corrected.
    lose(ann, "Fax", "10:00-10:30")
    admin.send(Server.systems.set_retired(system_id("Fax"), true))
    expect lose(ann, "Fax", "11:00-11:30") fails e and e.message.contains("Fax has been retired")
    change = Edit.of(details("Fax", "10:00-10:30"), details("Fax", "10:00-10:45"))
    _ = ann.send(Server.claims.correct(yesterday, 1, change))

    lose(ann, "CRM", "11:00-11:30")
    to_fax = Edit.of(details("CRM", "11:00-11:30"), details("Fax", "11:00-11:30"))
    expect ann.send(Server.claims.correct(yesterday, 2, to_fax)) fails e
      and e.message.contains("Fax has been retired")
  })
}

test "neither a colleague nor an old screen can change a claim" with scenarios {
  play(() => {
    (ann, bo) = (invited_agent("ann"), invited_agent("bo"))
    lose(ann, "Phones", "10:00-10:30")
    seen = copy claims_of(ann)[0]
    correct =
      Server.claims.correct(yesterday, 1, Edit.of(seen.details, details("CRM", "10:00-10:45")))
    expect bo.send(correct) fails e and e.kind is :not_found
    bo.send(Server.claims.withdraw(Seen.of(seen)))
    expect claims_of(ann) == [seen] and claims_of(bo).is_empty()

    _ = ann.send(correct)
    expect ann.send(Server.claims.withdraw(Seen.of(seen))) fails e and e.message.contains("changed")
    ann.send(Server.claims.withdraw(Seen.of(claims_of(ann)[0])))
    expect claims_of(ann).is_empty()
  })
}

test "withdrawing removes just that claim, and a new one takes no other's place" with scenarios {
  play(() => {
    ann = invited_agent("ann")
    for times in ["10:00-10:30", "11:00-11:30", "12:00-12:30"] { lose(ann, "Phones", times) }
    ann.send(Server.claims.withdraw(Seen.of(claims_of(ann)[1])))
    lose(ann, "Phones", "13:00-13:30")
    expect claims_of(ann).map(it => it.details.start) == [at("10:00"), at("12:00"), at("13:00")]
  })
}

test "an agent has up to 50 claims in a day" with scenarios {
  play(() => {
    (ann, same) =
      (invited_agent("ann"), Server.claims.hand_in(yesterday, details("CRM", "10:00-10:30")))
    for _ in 0..50 { ann.send(same) }
    expect ann.send(same) fails e and e.message.contains("up to 50 claims")
    invited_agent("bo").send(same)
  })
}
