// These tests break each rule in `State.rules` on purpose. The mutations never do, so nothing else
// would notice if a rule were weakened or removed.
import ../share/minutes { span }

const today = Date { year: 2027, month: 3, day: 1 }
const noon = today.start_of_day() + 12h

fn claim_by(owner: Str, times: Str = "09:00-10:00", system_id: Str = "phones") -> Private<Claim> {
  Private(owner, Claim { system_id, span: span(times), note: "", saved_at: noon })
}

// Returns whether the rules let `user_id` make this edit, starting from a State in which Ann has a
// claim for today.
fn is_allowed(user_id: Str, role: Int = 0, make_edit: fn(edit State)) -> Bool {
  var before = State {}
  before.systems.insert("phones", System { name: "Phones" })
  before.claims.insert((today, "ann", 1), claim_by("ann"))
  var after = copy before, tx = saved_state.fake_tx(user_id, noon, role)
  make_edit(edit after)
  saved_state.run_rules(before, after, edit tx)
  tx.broken_rule is none  // It's an Error, whose text() is the rule's message, or else its name.
}

test "only staff can set someone else's name" {
  expect is_allowed("ann", current => current.names.put("ann", "Ann"))
  expect not is_allowed("bo", current => current.names.put("ann", "Ann"))
  expect is_allowed("bo", Role.reviewer.rank(), current => current.names.put("ann", "Ann"))
}

test "only an admin changes the systems, and none is deleted" {
  (id, crm) = (each("phones", "crm"), System { name: "CRM" })
  expect is_allowed("al", Role.admin.rank(), current => current.systems.put(id, crm))
  expect not is_allowed("rae", Role.reviewer.rank(), current => current.systems.put(id, crm))
  expect not is_allowed("al", Role.admin.rank(), current => current.systems.remove("phones"))
}

test "only an admin changes the settings" {
  expect is_allowed("al", Role.admin.rank(), current => current.settings.required = 2)
  expect not is_allowed("rae", Role.reviewer.rank(), current => current.settings.required = 2)
}

test "only agents hand in claims, and each changes only their own" {
  key: ClaimKey = (today, "ann", each(1, 2))
  longer = claim_by("ann", "09:00-11:00")
  expect is_allowed("ann", current => current.claims.put(key, longer))
  expect not is_allowed("ann", Role.reviewer.rank(), current => current.claims.put(key, longer))
  expect not is_allowed("bo", current => current.claims.put(key, longer))
  expect not is_allowed("ann", current => current.claims.put(key, claim_by("bo")))
  expect not is_allowed("bo", current => current.claims.remove((today, "ann", 1)))
}

test "a claim is for a listed system, and for time that has passed" {
  key: ClaimKey = (today, "ann", each(1, 2))
  expect is_allowed("ann", current => current.claims.put(key, claim_by("ann", "11:00-12:00")))
  expect not is_allowed("ann", current => current.claims.put(key, claim_by("ann", "11:00-12:01")))
  expect not is_allowed(
    "ann",
    current => current.claims.put(key, claim_by("ann", system_id: "fax")),
  )
}
