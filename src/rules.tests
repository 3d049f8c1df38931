// These tests break each rule in `State.rules` on purpose. The mutations never do, so nothing else
// would notice if a rule were weakened or removed.
import ../share/minutes { span }

const today = Date { year: 2027, month: 3, day: 1 }
const noon = today.start_of_day() + 12h

fn claim_by(owner: Str, times: Str = "09:00-10:00", system_id: Str = "phones") -> Private<Claim> {
  Private(owner, Claim { system_id, span: span(times), note: "", saved_at: noon })
}

const reviewer = Role.reviewer.rank()

// Ann has a claim for today.
fn open_state() -> State {
  var made = State {}
  made.systems.insert("phones", System { name: "Phones" })
  made.claims.insert((today, "ann", 1), claim_by("ann"))
  made
}

const remainder_key: StretchKey = (today, "ann", "phones", 540)
const remainder = Stretch { span: span("09:00-10:00"), is_supported: false }
const by_rae = Signature { user_id: "rae", at: noon }
const closed = ClosedDay { required: 3, closed: by_rae, support: :none_found }

fn close(edit current: State, day: ClosedDay = closed, stretch: Stretch = remainder) {
  current.closed_days.put(today, day)
  current.stretches.put(remainder_key, Private("ann", stretch))
}

fn closed_state(day: ClosedDay = closed, stretch: Stretch = remainder) -> State {
  var made = open_state()
  close(edit made, day, stretch)
  made
}

// Returns whether the rules let `user_id` make this edit.
fn is_allowed(
  user_id: Str,
  role: Int = 0,
  before: State = open_state(),
  make_edit: fn(edit State),
) -> Bool {
  var after = copy before, tx = saved_state.fake_tx(user_id, noon, role)
  make_edit(edit after)
  saved_state.run_rules(before, after, edit tx)
  tx.broken_rule is none
}

test "only staff can set someone else's name" {
  expect is_allowed("ann", current => current.names.put("ann", "Ann"))
  expect not is_allowed("bo", current => current.names.put("ann", "Ann"))
  expect is_allowed("bo", reviewer, current => current.names.put("ann", "Ann"))
}

test "only an admin changes the systems, and none is deleted" {
  (id, crm) = (each("phones", "crm"), System { name: "CRM" })
  expect is_allowed("al", Role.admin.rank(), current => current.systems.put(id, crm))
  expect not is_allowed("rae", reviewer, current => current.systems.put(id, crm))
  expect not is_allowed("al", Role.admin.rank(), current => current.systems.remove("phones"))
}

test "only an admin changes the settings" {
  expect is_allowed("al", Role.admin.rank(), current => current.settings.required = 2)
  expect not is_allowed("rae", reviewer, current => current.settings.required = 2)
}

test "only agents hand in claims, and each changes only their own" {
  key: ClaimKey = (today, "ann", each(1, 2))
  longer = claim_by("ann", "09:00-11:00")
  expect is_allowed("ann", current => current.claims.put(key, longer))
  expect not is_allowed("ann", reviewer, current => current.claims.put(key, longer))
  expect not is_allowed("bo", current => current.claims.put(key, longer))
  expect not is_allowed("ann", current => current.claims.put(key, claim_by("bo")))
  expect not is_allowed("bo", current => current.claims.remove((today, "ann", 1)))
}

test "a claim is for a listed system, and for time that has passed" {
  key: ClaimKey = (today, "ann", each(1, 2))
  expect is_allowed("ann", current => current.claims.put(key, claim_by("ann", "11:00-12:00")))
  expect not is_allowed("ann", current => current.claims.put(key, claim_by("ann", "11:00-12:01")))
  expect not is_allowed(
    "ann",
    current => current.claims.put(key, claim_by("ann", system_id: "fax")),
  )
}

test "once a day is closed, no claim is added to it, changed or withdrawn" {
  key: ClaimKey = (today, "ann", each(1, 2))
  expect not is_allowed(
    "ann",
    0,
    closed_state(),
    current => current.claims.put(key, claim_by("ann", "08:00-09:00")),
  )
  expect not is_allowed(
    "ann",
    0,
    closed_state(),
    current => current.claims.remove((today, "ann", 1)),
  )
}

test "only a reviewer closes a day, in their own name and with the center's number" {
  expect is_allowed("rae", reviewer, current => close(edit current))
  expect not is_allowed("rae", current => close(edit current))
  expect not is_allowed("ray", reviewer, current => close(edit current))
  expect not is_allowed("rae", reviewer, current => close(edit current, ClosedDay {
    ..closed,
    required: 2,
  }))
}

test "no day is closed before it has begun" {
  (day, time_zone, has_begun) =
    each((1, "UTC", true), (2, "UTC", false), (2, "Pacific/Kiritimati", true))
  before = State { settings: Settings { time_zone } }
  closing = is_allowed(
    "rae",
    reviewer,
    before,
    current => current.closed_days.put(Date { ..today, day }, closed),
  )
  expect closing == has_begun
}

test "a closed day keeps its number, and its supported minutes stay accepted" {
  (waiting, accepted) =
    (ClosedDay { ..closed, support: :waiting }, ClosedDay { ..closed, support: :accepted(by_rae) })
  expect is_allowed(
    "rae",
    reviewer,
    closed_state(waiting),
    current => current.closed_days.put(today, accepted),
  )
  expect not is_allowed(
    "rae",
    reviewer,
    closed_state(accepted),
    current => current.closed_days.put(today, waiting),
  )
  expect not is_allowed(
    "rae",
    reviewer,
    closed_state(),
    current => current.closed_days.remove(today),
  )
  expect not is_allowed("rae", reviewer, closed_state(waiting), current => {
    current.closed_days.put(today, ClosedDay { ..accepted, required: 2 })
  })
}

test "nobody accepts a day's supported minutes if any are their own" {
  (user_id, role) = (each("ann", "rae"), each(reviewer, Role.admin.rank()))
  is_supported = each(false, true)
  before =
    closed_state(ClosedDay { ..closed, support: :waiting }, Stretch { ..remainder, is_supported })
  accepted = ClosedDay { ..closed, support: :accepted(Signature { user_id, at: noon }) }
  expect is_allowed(user_id, role, before, current => current.closed_days.put(today, accepted))
    == (user_id == "rae" or not is_supported)
}

test "a day that an earlier release let its own agent accept can still be reviewed" {
  accepted = ClosedDay { ..closed, support: :accepted(Signature { user_id: "ann", at: noon }) }
  key: StretchKey = (today, "bo", "phones", 600)
  var before = closed_state(accepted, Stretch { ..remainder, is_supported: true })
  before.stretches.put(key, Private("bo", remainder))
  decided = Private("bo", Stretch { ..remainder, history: [step("ann", :accepted)] })
  expect is_allowed("ann", reviewer, before, current => current.stretches.put(key, decided))
}

test "a day is closed with just the stretches that its claims make" {
  wrong = each(
    Stretch { ..remainder, is_supported: true },
    Stretch { ..remainder, span: span("09:00-10:01") },
  )
  expect not is_allowed("rae", reviewer, current => close(edit current, stretch: wrong))
  expect not is_allowed("rae", reviewer, current => current.closed_days.put(today, closed))
  expect not is_allowed("rae", reviewer, current => {
    close(edit current)
    current.stretches.put((today, "bo", "phones", 540), Private("bo", remainder))
  })
}

test "a day is closed as having supported minutes just when it has some" {
  (is_backed, support) = (each(false, true), each(Support.none_found, Support.waiting))
  bos_times = if is_backed { "09:00-10:00" } else { "10:00-11:00" }
  var before = open_state()
  before.settings.required = 2
  before.claims.insert((today, "bo", 1), claim_by("bo", bos_times))
  anns = Stretch { ..remainder, is_supported: is_backed }
  bos = Stretch { ..anns, span: span(bos_times) }
  is_closed = is_allowed("rae", reviewer, before, current => {
    close(edit current, ClosedDay { ..closed, required: 2, support }, anns)
    current.stretches.put((today, "bo", "phones", bos.span.start), Private("bo", bos))
  })

  expect is_closed == ((support is :waiting) == is_backed)
}

test "stretches keep their minutes unless their day is closed or revised" {
  supported = Private("ann", Stretch { ..remainder, is_supported: true })
  key: StretchKey = (today, "ann", "phones", each(540, 600))
  expect not is_allowed(
    "rae",
    reviewer,
    each(open_state(), closed_state()),
    current => current.stretches.put(key, supported),
  )
  expect not is_allowed(
    "rae",
    reviewer,
    closed_state(),
    current => current.stretches.remove(remainder_key),
  )
}

// Returns whether the rules let `user_id` change the history of Ann's remainder in this way.
fn may_record(
  user_id: Str,
  role: Int,
  was: List<Step>,
  history: List<Step>,
  day: ClosedDay = closed,
) -> Bool {
  is_allowed(user_id, role, closed_state(day, Stretch { ..remainder, history: was }), current => {
    current.stretches.put(remainder_key, Private("ann", Stretch { ..remainder, history }))
  })
}

fn step(user_id: Str, act: history.Act, at: Moment = noon) -> Step {
  Step { act, signed: Signature { user_id, at } }
}

test "a remainder is decided by another reviewer, in their own name, after the supported minutes" {
  expect may_record("rae", reviewer, [], [step("rae", :accepted)])
  expect not may_record("bo", 0, [], [step("bo", :accepted)])
  expect not may_record("ann", reviewer, [], [step("ann", :accepted)])
  expect not may_record("ray", reviewer, [], [step("rae", :accepted)])
  expect not may_record("rae", reviewer, [], [step("rae", :accepted)], ClosedDay {
    ..closed,
    support: :waiting,
  })
}

test "a history only grows, and only its agent replies" {
  returned = step("rae", :returned("No"))
  expect may_record("ann", 0, [returned], [returned, step("ann", :replied("Why?"))])
  expect not may_record("rae", reviewer, [returned], [returned, step("rae", :replied("Why?"))])
  expect not may_record("rae", reviewer, [returned], [returned, step("rae", :accepted)])
  expect not may_record("rae", reviewer, [returned], [step("rae", :undone)])
  expect not may_record("rae", reviewer, [returned], [])
}

test "a return is replied to once, within seven days" {
  (returned, reply) = (step("rae", :returned("No")), step("ann", :replied("Why?")))
  (week_old, too_old) =
    (step("rae", returned.act, noon - 168h), step("rae", returned.act, noon - 168h - 1ms))
  expect may_record("ann", 0, [week_old], [week_old, reply])
  expect not may_record("ann", 0, [too_old], [too_old, reply])

  was: List<Step> = each([], [step("rae", :accepted)], [returned, reply, returned])
  expect not may_record("ann", 0, was, was + [reply])
}

test "only a decision is undone, and not by its agent" {
  (accepted, undone) = (step("rae", :accepted), step("rae", :undone))
  expect may_record("rae", reviewer, [accepted], [accepted, undone])
  expect not may_record("ann", reviewer, [accepted], [accepted, step("ann", :undone)])

  was: List<Step> =
    each([], [accepted, undone], [step("rae", :returned("No")), step("ann", :replied("Why?"))])
  expect not may_record("rae", reviewer, was, was + [undone])
}

// Other rules refuse these changes too, so the next tests ask just the one that they're about.
test "a stretch begins with no history" {
  (before, tx) = (open_state(), saved_state.fake_tx("rae", noon, reviewer))
  history: List<Step> = each([], [step("rae", :accepted)], [step("rae", :returned("No"))])
  var after = copy before
  close(edit after, stretch: Stretch { ..remainder, history })
  expect histories_grow(before, after, tx) == history.is_empty()
}

test "only someone else, who is a reviewer, changes whether a remainder is excused" {
  granted = Stretch { ..remainder, history: [step("rae", :accepted)] }
  (was, now) = each((copy remainder, copy granted), (copy granted, copy remainder))
  (user_id, role) = each(("rae", reviewer), ("ann", reviewer), ("bo", 0))
  before = closed_state(stretch: was)
  var after = copy before
  after.stretches.put(remainder_key, Private("ann", now))
  expect excusing_is_impartial(before, after, saved_state.fake_tx(user_id, noon, role))
    == (user_id == "rae")
}

// ## Setting aside

const anns_claim: ClaimKey = (today, "ann", 1)
const bos_key: StretchKey = (today, "bo", "phones", 540)
const waiting_day = ClosedDay { ..closed, required: 2, support: :waiting }

fn save_both(edit current: State, is_supported: Bool) {
  for key in [remainder_key, bos_key] {
    current.stretches.put(key, Private(key.1, Stretch { ..remainder, is_supported }))
  }
}

// Ann and Bo back each other.
fn backed_state(day: ClosedDay = waiting_day) -> State {
  var made = closed_state(day)
  made.claims.insert((today, "bo", 1), claim_by("bo"))
  save_both(edit made, is_supported: true)
  made
}

fn ruling(verdict: rulings.Verdict, revision: Int, user_id: Str = "rae") -> Ruling {
  Ruling { verdict, signed: Signature { user_id, at: noon }, revision }
}

// Gives Ann's claim these rulings, and the day the revision and the stretches that go with them.
fn record(edit current: State, made: List<Ruling>) {
  current.rulings.put(anns_claim, Private("ann", made))
  _ = current.closed_days.update(today, day => { day.revision += 1 })
  save_both(edit current, is_supported: rulings.stands(made))
}

const doubted = ruling(:set_aside("No"), 1)

fn doubted_state() -> State {
  var made = backed_state()
  record(edit made, [doubted])
  made
}

test "a claim is set aside by a reviewer, in their own name, while its day waits" {
  (user_id, role) = (each("rae", "ray"), each(0, reviewer))
  support = each(Support.waiting, :none_found, :accepted(by_rae))
  before = backed_state(ClosedDay { ..waiting_day, support })
  expect is_allowed(user_id, role, before, current => record(edit current, [doubted]))
    == (user_id == "rae" and role == reviewer and support is :waiting)
}

test "an open day's claim isn't set aside, and nor is one that was never handed in" {
  expect not is_allowed("rae", reviewer, current => current.rulings.put(anns_claim, Private("ann", [
    doubted,
  ])))
  expect not is_allowed("rae", reviewer, backed_state(), current => {
    record(edit current, [doubted])
    current.rulings.put((today, "ann", 2), Private("ann", [doubted]))
  })
}

test "nobody sets aside a claim for a system that they claimed that day" {
  (day, system_id) = (each(1, 2), each("phones", "crm"))
  var before = backed_state()
  before.claims.insert((Date { ..today, day }, "rae", 1), claim_by("rae", "11:00-11:30", system_id))
  if day == 1 {
    own = Stretch { ..remainder, span: span("11:00-11:30") }
    before.stretches.insert((today, "rae", system_id, 660), Private("rae", own))
  }

  expect is_allowed("rae", reviewer, before, current => record(edit current, [doubted]))
    == (day == 2 or system_id == "crm")
}

test "a claim's rulings only grow, by turns, and in the order of the day's revisions" {
  restored = ruling(:restored, 2)
  expect is_allowed("rae", reviewer, doubted_state(), current => record(edit current, [
    doubted,
    restored,
  ]))

  wrong: List<Ruling> = each(
    [],
    [restored],
    [ruling(:set_aside("Reworded"), 1), restored],
    [doubted, ruling(:set_aside("Again"), 2)],
    [doubted, ruling(:restored, 3)],
  )
  expect not is_allowed("rae", reviewer, doubted_state(), current => record(edit current, wrong))
  expect not is_allowed("rae", reviewer, backed_state(), current => record(edit current, [
    ruling(:restored, 1),
  ]))
}

test "a ruling comes with the next revision, and with the stretches that the claims then make" {
  expect not is_allowed("rae", reviewer, backed_state(), current => {
    record(edit current, [doubted])
    match each(1, 2, 3, 4, 5) {
      1 => save_both(edit current, is_supported: true)
      2 => current.stretches.remove(bos_key)
      3 => current.rulings.put(anns_claim, Private("bo", [doubted]))
      4 => current.closed_days.put(today, ClosedDay {
        ..waiting_day,
        revision: 1,
        support: :accepted(by_rae),
      })
      else => current.closed_days.put(today, waiting_day)
    }
  })

  expect not is_allowed("rae", reviewer, backed_state(), current => {
    current.rulings.put(anns_claim, Private("ann", [ruling(:set_aside("No"), 0)]))
  })
}

test "revising a day loses no decision" {
  var before = backed_state()
  before.stretches.put(bos_key, Private("bo", Stretch {
    ..remainder,
    history: [step("rae", :returned("No"))],
  }))

  expect not is_allowed("rae", reviewer, before, current => record(edit current, [doubted]))
}
