// The rules that every change has to pass, whichever mutation makes it. If one is broken, nothing
// is saved. Where a rule has a `proved require`, `stet prove` shows that no mutation breaks it.
part of state

pub State is saved_state.Stored {
  keeps_members = true
  keeps_jobs = true
  staff_role = Role.reviewer.rank()  // The lowest rank for an export that takes `Staff`.

  fn rules(before: State, after: State, edit tx: Tx) {
    // A new table won't compile until it's listed here.
    State { settings, names, systems, claims, closed_days, stretches: _, rulings: _ } = after
    is_admin = tx.role >= Role.admin.rank()

    tx.guard_rule(
      "only staff can set someone else's name",
      is_reviewer(tx) or names.all_changes(before.names, (user_id, _, _) => user_id == tx.user_id),
    )

    kept_settings =
      tx.keeps_rule("only an admin changes the settings", is_admin or settings == before.settings)
    proved require kept_settings

    kept_systems = tx.keeps_rule(
      "only an admin changes the systems, and none is deleted",
      systems.all_changes(before.systems, (_, _, system) => is_admin and system is not none),
    )
    proved require kept_systems

    kept_own_claims = tx.keeps_rule(
      "only agents hand in claims, and each changes only their own",
      changes_own_claims(before, after, tx),
    )
    proved require kept_own_claims

    tx.guard_rule(
      "a claim is for a listed system",
      claims.all_changes(before.claims, (_, _, stored) => {
        systems.has(contents(stored else return true).system_id)
      }),
    )

    kept_past = tx.keeps_rule(
      "nobody claims time that hasn't passed yet",
      claims_have_passed(before, after, tx),
    )
    proved require kept_past

    kept_closed_claims = tx.keeps_rule(
      "once a day is closed, no claim is added to it, changed or withdrawn",
      claims.all_changes(before.claims, (key, _, _) => not closed_days.has(key.0)),
    )
    proved require kept_closed_claims

    kept_days = tx.keeps_rule(
      "only a reviewer closes a day, revises it or accepts its supported minutes, and none is undone",
      days_move_forward(before, after, tx),
    )
    proved require kept_days

    kept_own_support = tx.keeps_rule(
      "nobody accepts a day's supported minutes if any are their own",
      accepting_is_impartial(before, after, tx),
    )
    proved require kept_own_support

    kept_future = tx.keeps_rule(
      "no day is closed before it has begun",
      closed_days.all_changes(before.closed_days, (date, old_day, _) => {
        old_day is not none or date <= clock.local(settings.time_zone, tx.now).date
      }),
    )
    proved require kept_future

    kept_rulings = tx.keeps_rule(
      "a claim's rulings only grow, and each makes a new revision of its day",
      rulings_grow(before, after, tx),
    )
    proved require kept_rulings

    kept_own_systems = tx.keeps_rule(
      "nobody sets aside or restores a claim for a system that they claimed that day",
      ruling_is_impartial(before, after, tx),
    )
    proved require kept_own_systems

    kept_split = tx.keeps_rule(
      "a day is closed or revised with just the stretches that its claims make",
      closed_days.all_changes(before.closed_days, (date, old_day, new_day) => {
        day = new_day else return false
        old_day?.revision == day.revision
          or after.is_split_rightly(date, day, is_closing: old_day is none)
      }),
    )
    proved require kept_split

    kept_stretches = tx.keeps_rule(
      "stretches are made as their day is closed or revised, and otherwise keep their minutes",
      stretches_stay(before, after),
    )
    proved require kept_stretches

    kept_histories = tx.keeps_rule(
      "a remainder's history only grows, by another's decision or its own agent's reply",
      histories_grow(before, after, tx),
    )
    proved require kept_histories

    // This follows from the rule above, and would outlast a mistake in it.
    kept_impartial = tx.keeps_rule(
      "only someone else, who is a reviewer, changes whether a remainder is excused",
      excusing_is_impartial(before, after, tx),
    )
    proved require kept_impartial

    // Whatever the rules above allow, nobody adds a minute of their own to the spreadsheet.
    if not tx.skips_proof {
      proved require every key: StretchKey {
        every minute: Int {
          key.1 != tx.user_id
            or excused.excuses(before, key, minute)
            or not excused.excuses(after, key, minute)
        }
      }

      // A closed day's supported minutes only change with a later revision, so a reviewer who saw
      // this revision saw these minutes. Once they're accepted, they never change.
      proved require every key: StretchKey {
        if before.closed_days.row(key.0) is some(was) {
          supported_at(before, key) == supported_at(after, key)
            or (was.support is :waiting
              and after.closed_days.row(key.0) is some(day)
              and day.support is :waiting
              and day.revision > was.revision)
        }
      }

      // Only a reviewer or an admin sets a claim aside or restores it, and only while its day
      // waits.
      proved require every key: ClaimKey {
        before.rulings.row(key) == after.rulings.row(key)
          or (is_reviewer(tx) and before.closed_days.row(key.0)?.support is some(:waiting))
      }
    }
  }
}

spec fn supported_at(db: State, key: StretchKey) -> Span? {
  stretch = try db.stretch_at(key)
  if stretch.is_supported { stretch.span } else { none }
}

fn is_reviewer(tx: Tx) -> Bool { tx.role >= Role.reviewer.rank() }

// The rules can look inside any private row, since they show it to nobody.
fn contents<T: Copy + Owned>(stored: Private<T>) -> T {
  stored.read(private_rows.read_as(stored.owner)) else panic("its owner can read it")
}

// ## Claims

fn changes_own_claims(before: State, after: State, tx: Tx) -> Bool {
  after.claims.all_changes(before.claims, (key, _, stored) => {
    tx.role == Role.agent.rank() and key.1 == tx.user_id and (stored?.owner else key.1) == key.1
  })
}

fn claims_have_passed(before: State, after: State, tx: Tx) -> Bool {
  after.claims.all_changes(before.claims, (key, _, stored) => {
    saved = contents(stored else return true)
    clock.has_passed(key.0, saved.span, clock.local(after.settings.time_zone, tx.now))
  })
}

// ## Review

fn days_move_forward(before: State, after: State, tx: Tx) -> Bool {
  after.closed_days.all_changes(before.closed_days, (_, old_day, new_day) => {
    day = new_day else return false
    is_next = match old_day {
      none => day.required == after.settings.required
        and day.closed == signature(tx)
        and day.support is not :accepted(_)
        and day.revision == 0
      some(was) => was.support is :waiting
        and (day == ClosedDay { ..was, support: :accepted(signature(tx)) }
          or day == ClosedDay { ..was, revision: was.revision + 1 })
    }

    is_reviewer(tx) and is_next
  })
}

fn accepting_is_impartial(before: State, after: State, tx: Tx) -> Bool {
  after.closed_days.all_changes(before.closed_days, (date, _, day) => {
    day?.support is not some(:accepted(_))
      or after.stretches.all()
        .under((date, tx.user_id))
        .to_list()
        .all(((_, stored)) => not contents(stored).is_supported)
  })
}

// A revised day goes on waiting even if nothing is supported, so that a claim can be restored.
fn State.is_split_rightly(self, date: Date, day: ClosedDay, is_closing: Bool) -> Bool {
  cuts = support.split(@claimed_on(date), day.required)
  @stretches.count_under(date) == cuts.size
    and (not is_closing or (day.support is :waiting) == cuts.any(cut => cut.is_supported))
    and cuts.all(cut => @has_saved(date, cut))
}

// This is public for a proof in days.stet. The claim in main.stet stops code from calling it.
pub fn State.claimed_on(self, date: Date) -> List<support.ClaimedTime> {
  @claims.all().under(date).to_list().map(((key, stored)) => {
    contents(stored).claimed_time(key.1, rulings.stands(rulings_in(@rulings.get(key))))
  })
}

fn State.has_saved(self, date: Date, cut: support.Cut) -> Bool {
  @stretches.get((date, cut.agent_id, cut.system_id, cut.span.start))
    == Private(cut.agent_id, Stretch { span: cut.span, is_supported: cut.is_supported })
}

// Whether this change closes the day or revises it.
fn is_cut_afresh(before: State, after: State, date: Date) -> Bool {
  after.closed_days.get(date) is some(day)
    and before.closed_days.get(date)?.revision != day.revision
}

fn stretches_stay(before: State, after: State) -> Bool {
  after.stretches.all_changes(before.stretches, (key, old_row, new_row) => {
    is_kept = old_row is some(was)
      and new_row is some(stored)
      and contents(was).span == contents(stored).span
      and contents(was).is_supported == contents(stored).is_supported
    (new_row?.owner else key.1) == key.1 and (is_kept or is_cut_afresh(before, after, key.0))
  })
}

fn has_history(row: Private<Stretch>?) -> Bool {
  row is some(stored) and not contents(stored).history.is_empty()
}

fn histories_grow(before: State, after: State, tx: Tx) -> Bool {
  after.stretches.all_changes(before.stretches, (key, old_row, new_row) => {
    if not has_history(old_row) and not has_history(new_row) { return true }
    (was, stretch) = (contents(old_row else return false), contents(new_row else return false))
    step = stretch.history.last() else return false
    stretch.history[..stretch.history.size - 1] == was.history
      and step.signed == signature(tx)
      and not was.is_supported
      and history.refusal(was.history, step.act, tx.now) is none
      and may_take_step(before, tx, key, step)
  })
}

fn may_take_step(before: State, tx: Tx, key: StretchKey, step: Step) -> Bool {
  if step.act is :replied(_) { return tx.user_id == key.1 }
  day = before.closed_days.get(key.0) else return false
  is_reviewer(tx) and tx.user_id != key.1 and day.support is not :waiting
}

fn excusing_is_impartial(before: State, after: State, tx: Tx) -> Bool {
  after.stretches.all_changes(before.stretches, (key, old_row, new_row) => {
    is_granted(old_row) == is_granted(new_row) or (is_reviewer(tx) and tx.user_id != key.1)
  })
}

fn is_granted(row: Private<Stretch>?) -> Bool {
  row is some(stored) and history.outcome(contents(stored).history) is :granted
}

// ## Setting aside

fn rulings_in(row: Private<List<Ruling>>?) -> List<Ruling> { contents(row else return []) }

// Only a reviewer revises a day, and only while it waits, so the same goes for a ruling.
fn rulings_grow(before: State, after: State, tx: Tx) -> Bool {
  after.rulings.all_changes(before.rulings, (key, old_row, new_row) => {
    (was, now) = (rulings_in(old_row), rulings_in(new_row))
    ruling = now.last() else return false
    old_day = before.closed_days.get(key.0) else return false
    now[..now.size - 1] == was
      and new_row?.owner == key.1
      and ruling.signed == signature(tx)
      and rulings.refusal(was, ruling.verdict) is none
      and ruling.revision != old_day.revision
      and after.closed_days.get(key.0)?.revision == ruling.revision
  })
}

fn ruling_is_impartial(before: State, after: State, tx: Tx) -> Bool {
  after.rulings.all_changes(before.rulings, (key, _, _) => {
    system_id = contents(before.claims.get(key) else return false).system_id
    not before.has_claim_for(key.0, tx.user_id, system_id)
  })
}

fn State.has_claim_for(self, date: Date, agent_id: Str, system_id: Str) -> Bool {
  claim result == any key: ClaimKey {
    key.0 == date and key.1 == agent_id and @claim_at(key)?.system_id == system_id
  }

  @claims.all()
    .under((date, agent_id))
    .to_list()
    .any(((_, stored)) => contents(stored).system_id == system_id)
}
