// The rules that every change has to pass, whichever mutation makes it. If one is broken, nothing
// is saved. Where a rule has a `proved require`, `stet prove` also shows that no mutation breaks
// it.
part of state

pub State is saved_state.Stored {
  keeps_members = true
  keeps_jobs = true
  staff_role = Role.reviewer.rank()  // The lowest rank for an export that takes `Staff`.

  fn rules(before: State, after: State, edit tx: saved_state.Tx) {
    // A new table won't compile until it's listed here.
    State { settings, names, systems, claims } = after

    only_own_name = names.all_changes(before.names, (member_id, _, _) => member_id == tx.user_id)
    tx.guard_rule(
      "only staff can set someone else's name",
      only_own_name or tx.role >= Role.reviewer.rank(),
    )

    is_admin = tx.role >= Role.admin.rank()
    admin_sets_settings =
      tx.keeps_rule("only an admin changes the settings", is_admin or settings == before.settings)
    proved require admin_sets_settings

    admin_lists_systems = tx.keeps_rule(
      "only an admin changes the systems, and none is deleted",
      systems.all_changes(before.systems, (_, _, system) => is_admin and system is not none),
    )
    proved require admin_lists_systems

    agents_claim_for_themselves = tx.keeps_rule(
      "only agents hand in claims, and each changes only their own",
      claims.all_changes(before.claims, (key, _, stored) => {
        tx.role == Role.agent.rank() and key.1 == tx.user_id and (stored?.owner else key.1) == key.1
      }),
    )
    proved require agents_claim_for_themselves

    tx.guard_rule(
      "a claim is for a listed system, and for time that has passed",
      claims.all_changes(before.claims, (key, _, stored) => {
        saved = contents(stored else return true)
        systems.has(saved.system_id)
          and clock.has_passed(key.0, saved.span, clock.local(settings.time_zone, tx.now))
      }),
    )
  }
}

// The rules can look inside any private row, since they show it to nobody.
fn contents<T: Copy + Owned>(stored: Private<T>) -> T {
  stored.read(private_rows.read_as(stored.owner)) else panic("its owner can read it")
}
