import test_tabs { css, open_tab }
import server/scenarios { anonymous, checkpoint, kill, move_clock, start, wait }
import ./center
import ./main { play }
import ./roles { Role }
import ./helpers/accounts { invited, invited_agent, sign_in_by_form, signed_in }
import ./helpers/actions { lose, today }

test "signing in takes the right password, which its owner can change" with scenarios, test_tabs {
  play(() => {
    (_, tab) = (invited_agent("ann"), open_tab("/"))
    sign_in_by_form(tab, "ann", "a-wrong-one")
    expect tab.is_visible("Those details don't match an account.")
    sign_in_by_form(tab, "ann", "a-password")
    tab.visit("/account")
    tab.type("Current password", "a-password")
    tab.type("New password", "another-password")
    tab.click("Change password")
    expect tab.is_visible("Your password has been changed.")
  })
}

// The request is written out, so that this notices if one of its fields is renamed.
test "a request to join is refused, and makes no account and sends no mail" with scenarios {
  code = each("null", `""`, `"123456"`)
  play(() => {
    since = checkpoint()
    request = `{"name":"bo","email":"bo@example.com","password":"a-password","code":` + code + "}"
    reply = anonymous().post("/_calls/account/join", request)
    expect reply.status() == 403 and reply.text_at("message") == "You need an invitation to join."
    wait(20s)
    expect since.outgoing_calls("MAIL bo@example.com").is_empty()
    expect anonymous().send(Server.account.sign_in("bo@example.com", "a-password")) fails _
  })
}

// ## How long a sign-in lasts

test "a browser that's opened again after half an hour asks for a sign-in, and shows nothing of hers"
    with scenarios, test_tabs {
  (away, is_signed_in) = each((15m, true), (35m, false))
  play(() => {
    lose(invited_agent("ana"), "Phones", "08:00-08:30", note: "No dial tone", on: today)
    first = open_tab("/claims")
    sign_in_by_form(first, "ana", "a-password")
    wait(5m)
    known = first.received_text().size  // That's all that her browser has had, in any tab.
    first.close()
    wait(away)
    tab = open_tab("/claims")
    expect tab.is_visible("Sign in") != is_signed_in
    expect tab.is_visible("Withdraw Phones, 08:00–08:30") == is_signed_in
    expect tab.received_text()[known..].contains("No dial tone") == is_signed_in
  })
}

test "someone who uses the app all day has to sign in again after twelve hours" with scenarios {
  play(() => {
    ben = invited_agent("ben")
    for _ in 0..71 {
      move_clock(10m)
      _ = ben.send(Server.account.me())
    }

    expect ben.send(Server.center.time_now()).hour == 20
    wait(20m)
    expect ben.send(Server.account.me()) fails e and e.kind is :signed_out
    _ = signed_in("ben").send(Server.account.me())
  })
}

// Each is how many minutes pass before the next request.
type Pause = Int where 11 <= it <= 40
type Pauses = List<Pause> where it.size <= 6

// How many pauses of 25 minutes come first, which can take a sign-in up to its last hour.
type Busy = Int where 0 <= it <= 28

test "in any role, a request is answered just while both limits hold" (
  role: Role,
  busy: Busy,
  pauses: Pauses,
) with scenarios {
  play(() => {
    person = invited("ann", role).0
    var age = 0s, is_signed_in = true
    for pause in List.filled(busy, 25) + pauses.map(it => Int(it)) {
      // The extra second keeps clear of the limits themselves.
      wait(1m * pause + 1s, jumps: 1)
      age += 1m * pause + 1s
      is_signed_in = is_signed_in and pause < 30 and age < 12h
      expect person.post_call(Server.account.me()).status() == if is_signed_in { 200 } else { 401 }
    }
  })
}

// A browser's fourth tab polls for changes, where the others hold a connection.
test "screens that are left open hide themselves after half an hour, however busy the server is"
    with scenarios, test_tabs {
  set_time_limit(5m)
  play(() => {
    ann = invited_agent("ann")
    tabs = List.filled_by(4, _ => ann.open_tab("/"))
    for number in 1..=2 {
      wait(14m + 50s, jumps: 10)  // The polls of a longer jump would be taken for a loop.
      lose(invited_agent("bo{number}"), "Phones {number}", "08:00-08:30")
    }

    expect tabs.all(tab => tab.is_visible("Your account"))
    wait(1m)
    expect tabs.all(tab => tab.is_visible("Sign in") and not tab.is_visible(css("main")))
  })
}

test "a restart neither ends a sign-in nor lengthens it" with scenarios {
  (away, status) = each((14m, 200), (16m, 401))
  play(() => {
    ann = invited_agent("ann")
    wait(20m)
    _ = ann.send(Server.account.me())
    wait(15m)
    kill()
    start([])
    wait(away)
    expect ann.post_call(Server.account.me()).status() == status
  })
}
