// Proves that agents never see each other's claims. Take any two centers that agree on all that an
// agent may know, however else they differ: each export then tells that agent the same in both.
//
// Nothing calls this code. Add each new export that agents can call, if it takes `db`.
import calls { Edit, Seen }
import time { Date, TimeOfDay }
import server/backend { Now, Tx, User }
import server/private_rows { Private }
import ./access
import ./access { SetAside }
import ./account
import ./account { Me }
import ./center
import ./claims
import ./claims { Details, OwnClaim }
import ./history { Message }
import ./my_day
import ./remainders
import ./remainders { RemainderRef }
import ./rulings { Ruling }
import ./state { Claim, ClaimKey, ClosedDay, State, Stretch, StretchKey }
import ./systems
import ./systems { ListedSystem }

// ## What an agent may know

// That's the settings, people's names, the systems, which days are closed, their own claims, those
// of their own stretches that a reviewer has acted on, and which of their own claims are set aside
// for good.
spec fn look_alike(here: State, there: State, agent_id: Str) -> Bool {
  identical(here.settings, there.settings)
    and identical(here.names, there.names)
    and identical(here.systems, there.systems)
    and (every date: Date {
      (here.closed_days.row(date) is none) == (there.closed_days.row(date) is none)
    })
    and (every key: ClaimKey {
      key.1 != agent_id or identical(here.claims.row(key), there.claims.row(key))
    })
    and (every key: StretchKey {
      key.1 != agent_id or identical(decided_at(here, key), decided_at(there, key))
    })
    and (every key: ClaimKey {
      key.1 != agent_id or identical(set_aside_at(here, key), set_aside_at(there, key))
    })
}

// These two don't call access.stet, or a mistake there would change the rule along with the code.
spec fn decided_at(db: State, key: StretchKey) -> Stretch? {
  stretch = try db.stretch_at(key)
  is_decided = if stretch.is_supported {
    db.closed_days.row(key.0)?.support is some(:accepted(_))
  } else {
    stretch.history.size > 0
  }

  if is_decided and db.stretches.row(key)?.owner == key.1 { stretch } else { none }
}

spec fn set_aside_at(db: State, key: ClaimKey) -> SetAside? {
  stored = try db.rulings.row(key)
  last = try (try stored.read(private_rows.read_as(key.1))).last()
  is_final = db.closed_days.row(key.0)?.support is some(:accepted(_))
  if is_final and last.verdict is :set_aside(reason) {
    SetAside { reviewer_id: last.signed.user_id, reason }
  } else {
    none
  }
}

// The proofs below would say little if `look_alike` asked for too much. This shows that it lets a
// colleague's claim, a colleague's stretch and whether a day has supported minutes all differ.
pub fn colleagues_may_differ(
  edit db: State,
  agent_id: Str,
  claim_key: ClaimKey,
  claimed: Private<Claim>,
  stretch_key: StretchKey,
  stretch: Private<Stretch>,
  day: ClosedDay,
) -> ProofOnly<Bool> {
  proved require claim_key.1 != agent_id and stretch_key.1 != agent_id
  proved require db.closed_days.row(stretch_key.0)?.support is some(:none_found)
    and day.support is :waiting
  claim result

  was = copy db
  db.claims.put(claim_key, claimed)
  db.stretches.put(stretch_key, stretch)
  db.closed_days.put(stretch_key.0, day)
  proof_only(look_alike(was, db, agent_id))
}

// It also lets any rulings on a colleague's claim differ, and on the agent's own while its day
// waits.
pub fn rulings_may_differ(
  edit db: State,
  agent_id: Str,
  key: ClaimKey,
  made: Private<List<Ruling>>,
  revision: Int,
) -> ProofOnly<Bool> {
  proved require key.1 != agent_id or db.closed_days.row(key.0)?.support is some(:waiting)
  claim result

  was = copy db
  db.rulings.put(key, made)
  _ = db.closed_days.update(key.0, day => { day.revision = revision })
  proof_only(look_alike(was, db, agent_id))
}

// ## Queries

pub fn a_day_is_the_same(
  here: State,
  there: State,
  user: User,
  now: Now,
  chosen: Date?,
) -> ProofOnly<Bool> fails nothing {
  proved require look_alike(here, there, user.id)
  claim result

  proof same_own_rows(here, there, user)
  sent_here = reply(() => my_day.get(user, now, here, chosen))
  sent_there = reply(() => my_day.get(user, now, there, chosen))
  proof_only(identical(sent_here, sent_there))
}

pub fn a_month_is_the_same(
  here: State,
  there: State,
  user: User,
  now: Now,
  chosen: Date?,
) -> ProofOnly<Bool> fails nothing {
  proved require look_alike(here, there, user.id)
  claim result

  proof same_own_rows(here, there, user)
  sent_here = reply(() => my_day.month(user, now, here, chosen))
  sent_there = reply(() => my_day.month(user, now, there, chosen))
  proof_only(identical(sent_here, sent_there))
}

pub fn returns_are_the_same(here: State, there: State, user: User, now: Now) -> ProofOnly<Bool>
    fails nothing {
  proved require look_alike(here, there, user.id)
  claim result

  proof same_own_rows(here, there, user)
  sent_here = reply(() => my_day.days_to_reply_on(user, now, here))
  sent_there = reply(() => my_day.days_to_reply_on(user, now, there))
  proof_only(identical(sent_here, sent_there))
}

pub fn the_other_queries_are_the_same(
  here: State,
  there: State,
  user: User,
  now: Now,
) -> ProofOnly<Bool> fails nothing {
  proved require look_alike(here, there, user.id)
  claim result

  sent_here = reply(() => other_queries(here, user, now))
  sent_there = reply(() => other_queries(there, user, now))
  proof_only(identical(sent_here, sent_there))
}

fn other_queries(db: State, user: User, now: Now) -> (Me, Date, TimeOfDay, List<ListedSystem>) {
  (today, time_now) = (center.today(user, now, db), center.time_now(user, now, db))
  (account.me(user, db), today, time_now, systems.list(user, db))
}

// ## Mutations

// Each is answered or refused in the same way, and copies no secret to where the agent can read it.

pub fn handing_in_is_the_same(
  edit here: State,
  edit there: State,
  user: User,
  edit tx: Tx,
  date: Date,
  details: Details,
) -> ProofOnly<Bool> fails nothing {
  proved require look_alike(here, there, user.id)
  claim result

  proof same_own_rows(here, there, user)
  sent_here = reply(() => claims.hand_in(user, edit here, edit tx, date, details))
  sent_there = reply(() => claims.hand_in(user, edit there, edit tx, date, details))
  proof_only(identical(sent_here, sent_there) and look_alike(here, there, user.id))
}

pub fn correcting_is_the_same(
  edit here: State,
  edit there: State,
  user: User,
  edit tx: Tx,
  date: Date,
  number: Int,
  change: Edit<Details>,
) -> ProofOnly<Bool> fails nothing {
  proved require look_alike(here, there, user.id)
  claim result

  sent_here = reply(() => claims.correct(user, edit here, edit tx, date, number, change))
  sent_there = reply(() => claims.correct(user, edit there, edit tx, date, number, change))
  proof_only(identical(sent_here, sent_there) and look_alike(here, there, user.id))
}

pub fn withdrawing_is_the_same(
  edit here: State,
  edit there: State,
  user: User,
  edit tx: Tx,
  seen: Seen<OwnClaim>,
) -> ProofOnly<Bool> fails nothing {
  proved require look_alike(here, there, user.id)
  claim result

  proof same_own_rows(here, there, user)
  sent_here = reply(() => claims.withdraw(user, edit here, edit tx, seen))
  sent_there = reply(() => claims.withdraw(user, edit there, edit tx, seen))
  proof_only(identical(sent_here, sent_there) and look_alike(here, there, user.id))
}

pub fn replying_is_the_same(
  edit here: State,
  edit there: State,
  user: User,
  edit tx: Tx,
  seen: Seen<RemainderRef>,
  text: Message,
) -> ProofOnly<Bool> fails nothing {
  proved require look_alike(here, there, user.id)
  claim result

  sent_here = reply(() => remainders.reply(user, edit here, edit tx, seen, text))
  sent_there = reply(() => remainders.reply(user, edit there, edit tx, seen, text))
  proof_only(identical(sent_here, sent_there) and look_alike(here, there, user.id))
}

// ## What the proofs share

// A refusal could give a secret away too.
type Reply<T, E> = answered(T) | refused(E)

fn reply<T, E>(call: fn() -> T fails E) -> Reply<T, E> {
  :answered(call() catch failure { return :refused(failure) })
}

// access.stet finds the same rows in both, and since they're in the order of their keys, it returns
// the same lists.
proof fn same_own_rows(here: State, there: State, user: User) {
  require look_alike(here, there, user.id)
  claim every date: Date {
    if access.own_claims(here, user, date) returns a
        and access.own_claims(there, user, date) returns b {
      identical(a, b)
    }
  } by {
    if access.own_claims(here, user, date) returns a
        and access.own_claims(there, user, date) returns b {
      same_members_sorted(a, b, (x, y) => x.0 < y.0)
    }
  }

  claim every date: Date {
    if access.own_decided_stretches(here, user, date) returns a
        and access.own_decided_stretches(there, user, date) returns b {
      identical(a, b)
    }
  } by {
    if access.own_decided_stretches(here, user, date) returns a
        and access.own_decided_stretches(there, user, date) returns b {
      same_members_sorted(a, b, (x, y) => x.0 < y.0)
    }
  }

  claim every key: ClaimKey {
    key.1 != user.id
      or identical(access.own_set_aside(here, user, key), access.own_set_aside(there, user, key))
  }

  claim if access.own_returned_stretches(here, user) returns a
      and access.own_returned_stretches(there, user) returns b {
    identical(a, b)
  } by {
    if access.own_returned_stretches(here, user) returns a
        and access.own_returned_stretches(there, user) returns b {
      same_members_sorted(a, b, (x, y) => x.0 < y.0)
    }
  }
}
