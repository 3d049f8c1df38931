import tasks
import server/scenarios { wait }
import ./main { play }
import ./my_day
import ./helpers/accounts { promote, signed_in }
import ./helpers/actions { accept_day, close_day, remainder, set_settings, yesterday }
import ./helpers/answers { summary_of }
import ./helpers/sample_days { Center, bad_day, day_in_review, day_with }

test "a remainder is decided only after closing and after the supported minutes" with scenarios {
  play(() => {
    rae = bad_day().rae
    accepting = Server.remainders.accept(remainder("bo", "Phones", "09:20"))
    expect rae.send(accepting) fails e and e.message.contains("still open")
    close_day(rae)
    expect rae.send(accepting) fails e and e.message == "Accept the supported minutes first."
    accept_day(rae)
    rae.send(accepting)
    expect summary_of(rae).remainders_waiting == 4
    expect rae.send(Server.remainders.send_back(remainder("bo", "Phones", "09:30"), "No")) fails e
      and e.message.contains("need no decision")
  })
}

test "nobody decides their own remainder, even once they're a reviewer" with scenarios {
  play(() => {
    bo = day_in_review().bo
    accepting = Server.remainders.accept(remainder("bo", "Phones", "09:20"))
    expect bo.send(accepting) fails e and e.kind is :forbidden
    promote("bo")
    promoted = signed_in("bo")
    expect promoted.send(accepting) fails e
      and e.message == "Another reviewer has to decide your own time."
    promoted.send(Server.remainders.accept(remainder("cy", "Phones", "09:50")))
  })
}

test "of two reviewers who decide at once, one is told of the other" with scenarios {
  play(() => {
    (rae, admin, seen) =
      (day_in_review().rae, signed_in("admin"), remainder("bo", "Phones", "09:20"))
    (first, second) = tasks.all(
      () => rae.post_call(Server.remainders.accept(seen)),
      () => admin.post_call(Server.remainders.send_back(seen, "Too early")),
    )

    expect (first.status() == 200) != (second.status() == 200)
    expect first.contains("Someone else has just acted")
      or second.contains("Someone else has just acted")
  })
}

test "a decision has to be undone before it's changed" with scenarios {
  play(() => {
    rae = day_in_review().rae
    expect rae.send(Server.remainders.undo(remainder("bo", "Phones", "09:20"))) fails e
      and e.message == "There's no decision to undo."
    rae.send(Server.remainders.accept(remainder("bo", "Phones", "09:20")))
    decided = remainder("bo", "Phones", "09:20", steps: 1)
    expect rae.send(Server.remainders.send_back(decided, "No")) fails e
      and e.message == "This has already been decided."
    rae.send(Server.remainders.undo(decided))
    expect summary_of(rae).remainders_waiting == 5
  })
}

test "only its agent replies to a return, and only once" with scenarios {
  play(() => {
    Center { ann, bo, rae, .. } = day_in_review()
    rae.send(Server.remainders.send_back(remainder("bo", "Phones", "09:20"), "Too early"))
    replying = Server.remainders.reply(remainder("bo", "Phones", "09:20", steps: 1), "See ticket 7")
    expect ann.send(replying) fails e and e.kind is :not_found
    bo.send(replying)
    expect summary_of(rae).remainders_waiting == 5

    rae.send(Server.remainders.send_back(remainder("bo", "Phones", "09:20", steps: 2), "Still no"))
    expect bo.send(
      Server.remainders.reply(remainder("bo", "Phones", "09:20", steps: 3), "Please")
    ) fails e and e.message == "You've already replied to this once."
  })
}

test "a reply has to come within seven days" with scenarios {
  play(() => {
    rae = day_in_review().rae
    rae.send(Server.remainders.send_back(remainder("bo", "Phones", "09:20"), "Too early"))
    rae.send(Server.remainders.send_back(remainder("cy", "Phones", "09:50"), "Too late"))
    wait(167h)
    signed_in("bo")
      .send(Server.remainders.reply(remainder("bo", "Phones", "09:20", steps: 1), "Why?"))
    wait(2h)
    late = Server.remainders.reply(remainder("cy", "Phones", "09:50", steps: 1), "Why?")
    expect signed_in("cy").send(late) fails e
      and e.message == "The seven days to reply have passed."
  })
}

test "returning a remainder again gives its agent another seven days" with scenarios {
  play(() => {
    (rae, _) = day_with(["dee: Phones 10:00-10:30"])
    close_day(rae)
    rae.send(Server.remainders.send_back(remainder("dee", "Phones", "10:00"), "No ticket"))
    wait(8 * 24h)
    late = Server.remainders.reply(remainder("dee", "Phones", "10:00", steps: 1), "It's 7")
    expect signed_in("dee").send(late) fails e
      and e.message == "The seven days to reply have passed."

    again = signed_in("rae")
    again.send(Server.remainders.undo(remainder("dee", "Phones", "10:00", steps: 1)))
    again.send(Server.remainders.send_back(remainder("dee", "Phones", "10:00", steps: 2), "Which?"))
    expect summary_of(again).remainders_waiting == 0
    wait(24h)
    in_time = Server.remainders.reply(remainder("dee", "Phones", "10:00", steps: 3), "It's 7")
    signed_in("dee").send(in_time)
    expect summary_of(signed_in("rae")).remainders_waiting == 1
  })
}

test "a step's time is shown on the center's clock" with scenarios {
  play(() => {
    Center { bo, rae, .. } = day_in_review()
    set_settings(time_zone: "America/New_York")
    rae.send(Server.remainders.accept(remainder("bo", "Phones", "09:20")))
    steps = bo.send(Server.my_day.get(yesterday)).decisions.flat_map(it => it.history)
    expect steps.map(it => "{it.by} {it.at}") == ["rae Mar 1, 04:00"]
  })
}
