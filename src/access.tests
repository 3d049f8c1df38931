import calls { Edit, Seen }
import test_tabs { BrowserTab }
import time { Date }
import server/access_test { Customer }
import server/scenarios
import server/scenarios { TestClient, anonymous, becomes_true }
import server/two_worlds
import ./claims
import ./days
import ./evidence
import ./main { play }
import ./my_day
import ./people
import ./queue
import ./remainders { RemainderRef }
import ./report
import ./helpers/accounts { id_of, invited, invited_agent, signed_in }
import ./helpers/actions {
  accept_day, as_seen, claim_of, close_day, details, doubt, lose, remainder, set_settings,
  system_id, today, yesterday, yesterdays_claims, yesterdays_review,
}
import ./helpers/answers { claims_of, download, summary_of }
import ./helpers/sample_days { Center, bad_day, day_in_review }

fn play_with_phones(scene: fn()) {
  play(() => {
    _ = system_id("Phones")
    scene()
  })
}

// This fails if a user can see or change what's another's, or use what's only for staff. It finds
// each export by itself. What's meant to be shared is listed here.
test "each route keeps users apart" with scenarios {
  set_time_limit(5m)
  access_test.run(play_with_closed_days, set_up_users, [
    :shared("/_calls/account/join"),
    :shared("/_calls/reset/*"),
    :shared("/_calls/systems/list"),
  ])
}

// The test above lets a `:shared` route send anything. This one plays a scene twice, changing only
// a secret, and fails if any route then sends an outsider something different.
test "only staff can tell what an agent's email address is" with scenarios {
  set_time_limit(5m)
  two_worlds.run(play_with_phones, worlds => {
    (admin, (bo, _)) = (signed_in("admin"), invited("bo"))
    _ = worlds.secretly_either(
      owner: admin,
      outsiders: [bo, anonymous()],
      () => admin.post_call(Server.people.invite("Ann", "ann@example.com", :agent)),
      () => admin.post_call(Server.people.invite("Ann", "amy@example.com", :agent)),
    )

    hand_in_examples(bo, "bo")
    try_reviewing(bo)
  })
}

// two_worlds can't make up the arguments of these calls, so it needs to see them tried.
fn try_reviewing(agent: TestClient) {
  own = claim_of("bo")
  for outsider in [copy agent, anonymous()] {
    _ = outsider.post_call(Server.days.accept_supported(as_seen(yesterday)))
    _ = outsider.post_call(Server.days.set_aside(own, "Is it here?"))
    _ = outsider.post_call(Server.days.restore(own))
  }
}

// Bo's history names the reviewer, whose name the invitation shares in one world, as it does Bo's
// in the other.
test "an agent can't tell who has a namesake" with scenarios {
  set_time_limit(5m)
  two_worlds.run(play_with_phones, worlds => {
    (admin, bo, rae) = (signed_in("admin"), invited_agent("bo"), invited("rae", :reviewer).0)
    _ = worlds.secretly_either(
      owner: admin,
      outsiders: [bo, anonymous()],
      () => admin.post_call(Server.people.invite("rae", "new@example.com", :agent)),
      () => admin.post_call(Server.people.invite("bo", "new@example.com", :agent)),
    )

    hand_in_examples(bo, "bo")
    close_day(rae)
    rae.send(Server.remainders.send_back(remainder("bo", "Phones", "10:00"), "Only Bo says so"))
    bo.send(Server.remainders.reply(remainder("bo", "Phones", "10:00", steps: 1), "See ticket 7"))
    _ = bo.post_call(Server.remainders.undo(remainder("bo", "Phones", "10:00", steps: 2)))
    steps = bo.send(Server.my_day.get(yesterday)).decisions.flat_map(it => it.history)
    expect steps.map(it => it.by) == ["rae", "bo"]
  })
}

test "an agent can't tell that a colleague has claimed" with scenarios {
  set_time_limit(5m)
  two_worlds.run(play_with_phones, worlds => {
    (ann, bo) = (invited_agent("ann"), invited_agent("bo"))
    same_time = Server.claims.hand_in(yesterday, details("Phones", "10:00-10:30"))
    _ = worlds.secretly(owner: ann, outsiders: [bo, anonymous()], () => ann.post_call(same_time))
    hand_in_examples(bo, "bo")
    _ = claims_of(ann)
    bo.send(Server.claims.withdraw(Seen.of(claims_of(bo)[0])))
  })
}

// Ann's secret decides whether the middle of Bo's claim is supported.
test "closing a day tells an agent nothing about their colleagues" with scenarios {
  set_time_limit(5m)
  two_worlds.run(play_with_phones, worlds => {
    (ann, bo, rae) = (invited_agent("ann"), invited_agent("bo"), invited("rae", :reviewer).0)
    set_settings(required: 2)
    hand_in_examples(bo, "bo")
    middle = Server.claims.hand_in(yesterday, details("Phones", "10:10-10:20"))
    _ = worlds.secretly(owner: ann, outsiders: [bo, anonymous()], () => ann.post_call(middle))
    close_day(rae)
    _ = (claims_of(ann), claims_of(bo))
    for start in ["10:00", "10:10", "10:20"] {
      _ = bo.post_call(Server.remainders.reply(remainder("bo", "Phones", start), "Is it cut here?"))
    }
  })
}

test "once minutes are accepted, an agent can't tell who backed them, or for how long"
    with scenarios {
  set_time_limit(5m)
  two_worlds.run(play_with_phones, worlds => {
    (ann, bo, cy, rae) =
      (invited_agent("ann"), invited_agent("bo"), invited_agent("cy"), invited("rae", :reviewer).0)
    set_settings(required: 2)
    hand_in_examples(bo, "bo")
    _ = worlds.secretly_either(
      owner: ann,
      outsiders: [bo, anonymous()],
      () => ann.post_call(Server.claims.hand_in(yesterday, details("Phones", "09:00-11:00"))),
      () => cy.post_call(Server.claims.hand_in(yesterday, details("Phones", "10:00-10:30"))),
    )

    close_day(rae)
    accept_day(rae)
    _ = claims_of(ann)
    expect bo.send(Server.my_day.get(yesterday)).totals.backed == 30
  })
}

// A reviewer who knew could tell an agent which minutes to claim. Closing the day is meant to tell.
test "a reviewer can't tell what's in a claim while its day is open" with scenarios {
  set_time_limit(5m)
  two_worlds.run(
    play_with_closed_days,
    worlds => {
      (ann, rae) = (invited_agent("ann"), invited("rae", :reviewer).0)
      (early, late) =
        (details("Phones", "09:00-09:30", note: "Static"), details("CRM", "14:00-15:00"))
      _ = worlds.secretly_either(
        owner: ann,
        outsiders: [rae],
        () => ann.post_call(Server.claims.hand_in(yesterday, early)),
        () => ann.post_call(Server.claims.hand_in(yesterday, late)),
      )

      _ = (claims_of(ann), summary_of(rae))
      _ = rae.send(Server.report.get(yesterday.year_month()))

      // These work on a closed day, and are refused on Ann's.
      review_examples(signed_in("avocet"), rae, "avocet")
      guess = remainder("ann", "Phones", "09:00")
      _ = rae.post_call(Server.days.accept_supported(as_seen(yesterday)))
      _ = rae.post_call(Server.days.set_aside(claim_of("ann"), "Is it here?"))
      _ = rae.post_call(Server.days.restore(claim_of("ann")))
      _ = rae.post_call(Server.remainders.accept(guess))
      _ = rae.post_call(Server.remainders.send_back(guess, "Is it here?"))
      _ = rae.post_call(Server.remainders.undo(guess))

      // The test tries every route, and can't make this one work by itself.
      rae.send(Server.people.invite("di", "di@example.com", :agent))
      rae.send(Server.people.withdraw(id_of(rae, "di")))
      worlds.also_get(["/excused.csv?month=2027-02"])
    },
    except: ["POST /_calls/days/close"],
  )
}

type Ending = accepted | returned | replied

// Bo and Cy back each other either way, and Ann's secret claim runs on past theirs. Her remainder's
// steps are refused in the world where she has none.
test "an agent can't tell what becomes of a colleague's remainder" with scenarios {
  set_time_limit(5m)
  ending = each(Ending.accepted, :returned, :replied)
  two_worlds.run(play_with_phones, worlds => {
    (ann, bo, cy, rae) =
      (invited_agent("ann"), invited_agent("bo"), invited_agent("cy"), invited("rae", :reviewer).0)
    set_settings(required: 2)
    hand_in_examples(bo, "bo")
    lose(bo, "Phones", "12:00-12:15")
    lose(cy, "Phones", "10:00-10:30")
    running_on = Server.claims.hand_in(yesterday, details("Phones", "10:20-11:00"))
    _ = worlds.secretly(owner: ann, outsiders: [bo, anonymous()], () => ann.post_call(running_on))
    close_day(rae)
    accept_day(rae)
    rae.send(Server.remainders.send_back(remainder("bo", "Phones", "12:00"), "Only Bo says so"))

    anns = remainder("ann", "Phones", "10:30")
    deciding = match ending {
      :accepted => Server.remainders.accept(anns)
      :returned | :replied => Server.remainders.send_back(anns, "Only Ann says so")
    }

    expect (rae.post_call(deciding).status() == 200) == not claims_of(ann).is_empty()
    replying =
      Server.remainders.reply(remainder("ann", "Phones", "10:30", steps: 1), "See ticket 7")
    if ending is :replied { _ = ann.post_call(replying) }
    _ = bo.post_call(replying)
    expect bo.send(Server.my_day.days_to_reply_on()) == [yesterday]
  })
}

// Ann's claim is all that would back Bo's.
test "an agent can't tell a colleague's claim that was set aside from one that was never made"
    with scenarios {
  set_time_limit(5m)
  two_worlds.run(play_with_phones, worlds => {
    (ann, bo, rae) = (invited_agent("ann"), invited_agent("bo"), invited("rae", :reviewer).0)
    set_settings(required: 2)
    hand_in_examples(bo, "bo")
    backing = Server.claims.hand_in(yesterday, details("Phones", "10:10-10:20"))
    _ = worlds.secretly(owner: ann, outsiders: [bo, anonymous()], () => ann.post_call(backing))
    close_day(rae)
    doubting = rae.post_call(Server.days.set_aside(claim_of("ann"), "Ann took calls"))
    expect (doubting.status() == 200) == not claims_of(ann).is_empty()
    accept_day(rae)
    rae.send(Server.remainders.send_back(remainder("bo", "Phones", "10:00"), "Only Bo says so"))
    expect bo.send(Server.my_day.get(yesterday)).totals.returned == 30
    try_reviewing(bo)
  })
}

test "an agent can't tell that their own claim is set aside until that's final, or that it ever was"
    with scenarios {
  set_time_limit(5m)
  is_restored = each(false, true)
  two_worlds.run(play_with_phones, worlds => {
    (ann, bo, rae) = (invited_agent("ann"), invited_agent("bo"), invited("rae", :reviewer).0)
    set_settings(required: 2)
    hand_in_examples(bo, "bo")
    lose(ann, "Phones", "10:10-10:20")
    close_day(rae)
    doubting = Server.days.set_aside(claim_of("bo"), "Bo took calls")
    _ = worlds.secretly(owner: rae, outsiders: [bo, anonymous()], () => rae.post_call(doubting))
    if is_restored {
      _ = rae.post_call(Server.days.restore(claim_of("bo", rulings: 1)))
      accept_day(rae)
    }

    _ = (claims_of(bo), rae.send(Server.evidence.all_claims(yesterday)))
    try_reviewing(bo)
  })
}

// Waits for the next thing that the server sends the tab, and returns it with how many seconds that
// took. `becomes_true` doesn't look often enough to time it more closely.
fn next_news(tab: BrowserTab, meanwhile: fn()) -> (Text, Int) {
  (known, began) = (tab.received_text().size, scenarios.now())
  meanwhile()
  expect becomes_true(1m, () => tab.received_text().size > known)
  (Text(tab.received_text()[known..]), (scenarios.now() - began + 500) / 1000)
}

test "an agent's open page isn't nudged by what colleagues do" with scenarios, test_tabs {
  play(() => {
    Center { ann, bo, rae, .. } = day_in_review()
    lose(bo, "Phones", "08:00-08:30", on: today)
    tab = bo.open_tab(each("/claims", yesterdays_claims))
    _ = next_news(tab, () => {})

    // With no news, the server only says now and then that nothing has changed.
    quiet = next_news(tab, () => {})
    busy = next_news(tab, () => {
      lose(ann, "Phones", "08:00-08:30", on: today)
      ann.send(Server.claims.withdraw(Seen.of(claims_of(ann, today)[0])))
      rae.send(Server.remainders.accept(remainder("ann", "Phones", "09:50")))
      rae.send(Server.remainders.send_back(remainder("ann", "Phones", "09:00"), "Too early"))
      ann.send(Server.remainders.reply(remainder("ann", "Phones", "09:00", steps: 1), "Why?"))
    })

    expect busy == quiet

    own = next_news(tab, () => {
      rae.send(Server.remainders.send_back(remainder("bo", "Phones", "09:20"), "Too early"))
    })

    expect own.0.contains("2027-02-28") and own.1 < quiet.1
  })
}

test "an agent's open page isn't nudged by a ruling, even on their own claim"
    with scenarios, test_tabs {
  play(() => {
    Center { bo, rae, .. } = bad_day()
    close_day(rae)
    tab = bo.open_tab(yesterdays_claims)
    _ = next_news(tab, () => {})
    quiet = next_news(tab, () => {})
    busy = next_news(tab, () => {
      for name in ["bo", "cy"] { doubt(rae, name) }
      rae.send(Server.days.restore(claim_of("bo", rulings: 1)))
    })

    expect busy == quiet
  })
}

test "a reviewer who is disabled or made an agent hears no more on the page that they left open"
    with scenarios, test_tabs {
  is_demoted = each(false, true)
  play(() => {
    (rae, admin) = (day_in_review().rae, signed_in("admin"))
    tab = rae.open_tab(yesterdays_review)
    admin.send(Server.remainders.send_back(remainder("bo", "Phones", "09:20"), "Too early"))
    expect becomes_true(10s, () => tab.received_text().contains("Too early"))

    id = id_of(admin, "rae")
    admin.send(
      if is_demoted {
        Server.people.set_role(id, :agent)
      } else {
        Server.people.set_disabled(id, true)
      }
    )
    admin.send(Server.remainders.send_back(remainder("cy", "Phones", "09:50"), "Too late"))
    scenarios.wait(2m)
    expect not tab.received_text().contains("Too late")
  })
}

// List what a lower role may use after `except`, so that a route that's added later is refused too.
const only_for_staff = """
  /_calls/center/* /_calls/days/* /_calls/people/* /_calls/queue/* /_calls/remainders/*
  /_calls/evidence/* /excused.csv /_calls/report/* /_calls/sheet/* /_calls/systems/*
  except /_calls/center/today /_calls/center/time_now /_calls/remainders/reply /_calls/systems/list
  """

const only_for_members = """
  /_calls/* /excused.csv
  except /_calls/account/join /_calls/account/sign_in /_calls/reset/*
  """

const only_for_admins = """
  /_calls/center/* /_calls/people/* /_calls/systems/*
  except /_calls/center/today /_calls/center/time_now /_calls/systems/list
  /_calls/people/list /_calls/people/invite /_calls/people/withdraw /_calls/people/set_disabled
  /_calls/people/namesakes
  """

// This is called for each of two users, on one server. If the test can't make an export work, it
// prints a line to add here, and a release waits for that.
fn set_up_users(name: Str) -> Customer {
  (user, signed_out, admin) = (signed_in(name), invited_agent("old-{name}"), signed_in("admin"))
  expect signed_out.post("/_calls/sign_out", "").status() == 204
  ((clerk, _), (leaver, leaver_id)) =
    (invited("clerk-{name}", :reviewer), invited("left-{name}", :reviewer))

  // No query takes an id, so the test notes that it had none for `leaver` to try. `gone` makes up
  // for that: they held the highest role, and every route has to refuse them.
  (gone, gone_id) = invited("gone-{name}", :admin)
  admin.send(Server.people.set_disabled(gone_id, true))

  hand_in_examples(user, name)
  review_examples(user, clerk, name)
  Customer {
    people: [user],
    staff: [copy admin, copy clerk],  // They may see every user's data.
    staff_only: [only_for_staff],
    refused: [
      (signed_out, "/_calls/account/me"),
      (clerk, only_for_admins),
      (gone, only_for_members),
    ],
    leavers: [(leaver, admin.new_call(Server.people.set_disabled(leaver_id, true)))],
  }
}

// The test takes these calls as its examples, and looks for `name` in other people's replies.
fn hand_in_examples(agent: TestClient, name: Str) {
  lose(agent, "Phones", "10:00-10:30")
  noted = details("Phones", "10:00-10:30", note: "{name} had no dial tone")
  _ = agent.send(Server.claims.correct(yesterday, 1, Edit.of(claims_of(agent)[0].details, noted)))
}

// Each customer has a day of their own, since a day can only be closed once.
fn day_of(name: Str) -> Date { Date { ..yesterday, day: 10 + name.size } }

// The test can only try closing if that's the set-up's last step. So the days that it reviews are
// closed here, before it begins.
fn play_with_closed_days(scene: fn()) {
  play_with_phones(() => {
    for name in access_test.names {
      agent = invited_agent(name)
      for times in ["10:00-10:30", "12:00-12:30"] {
        lose(agent, "Phones", times, note: "{name} heard only static", on: day_of(name))
      }

      close_day(signed_in("admin"), day_of(name))
    }

    scene()
  })
}

fn review_examples(agent: TestClient, reviewer: TestClient, name: Str) {
  date = day_of(name)
  _ = download(reviewer)
  _ = reviewer.send(Server.report.get(date.year_month()))
  _ = reviewer.send(Server.queue.overview(date.year_month()))
  accept_day(reviewer, date)

  seen = RemainderRef { ..remainder(name, "Phones", "10:00").value, date }
  reviewer.send(Server.remainders.accept(Seen.of(seen)))
  reviewer.send(Server.remainders.undo(Seen.of(RemainderRef { ..seen, steps: 1 })))
  reviewer.send(
    Server.remainders.send_back(Seen.of(RemainderRef { ..seen, steps: 2 }), "Only {name} says so")
  )
  agent.send(
    Server.remainders.reply(Seen.of(RemainderRef { ..seen, steps: 3 }), "{name} has a ticket")
  )

  // This one stays returned, so that the agent has a day to reply on.
  at_noon = Seen.of(RemainderRef { ..seen, start: 720 })
  reviewer.send(Server.remainders.send_back(at_noon, "Nobody saw what {name} did"))
  close_day(reviewer, Date { ..date, day: name.size })
}
