// A reviewer accepts or returns one remainder, and its agent may reply to a return.
import calls { Seen }
import time { Date }
import server/backend { Staff, Tx, User }
import server/private_rows { Private }
import ./access
import ./history
import ./history { Act, Message, Step }
import ./signatures
import ./state { State, Stretch, StretchKey, signature }

// A remainder as someone saw it. Its history only grows, so the number of steps shows any change.
pub data RemainderRef { date: Date, agent_id: Text, system_id: Text, start: Int, steps: Int }

pub fn shown(key: StretchKey, stretch: Stretch) -> RemainderRef {
  RemainderRef {
    date: key.0,
    agent_id: key.1,
    system_id: key.2,
    start: key.3,
    steps: stretch.history.size,
  }
}

pub data ShownStep { act: Act, by: Text, at: Text }

pub fn shown_steps(db: State, stretch: Stretch) -> List<ShownStep> {
  stretch.history.map(step => {
    signed = signatures.shown(db, step.signed)
    ShownStep { act: step.act, by: signed.by, at: signed.at }
  })
}

export mutation accept(staff: Staff, edit db: State, edit tx: Tx, seen: Seen<RemainderRef>) {
  decide(staff, edit db, tx, seen, :accepted)
}

export mutation send_back(
  staff: Staff,
  edit db: State,
  edit tx: Tx,
  seen: Seen<RemainderRef>,
  reason: Message,
) {
  decide(staff, edit db, tx, seen, :returned(reason))
}

export mutation undo(staff: Staff, edit db: State, edit tx: Tx, seen: Seen<RemainderRef>) {
  decide(staff, edit db, tx, seen, :undone)
}

export mutation reply(
  user: User,
  edit db: State,
  edit tx: Tx,
  seen: Seen<RemainderRef>,
  text: Message,
) {
  key = (seen.value.date, copy user.id, copy seen.value.system_id, seen.value.start)
  stretch = access.own_decided_stretch(db, user, key) else fail calls.not_found()
  add_step(edit db, tx, key, stretch, seen, :replied(text))
}

fn decide(staff: Staff, edit db: State, tx: Tx, seen: Seen<RemainderRef>, act: Act) {
  key = (seen.value.date, copy seen.value.agent_id, copy seen.value.system_id, seen.value.start)
  day = access.closed_day(db, key.0)
  if access.deciding_refusal(day, tx.user_id, key.1) is some(reason) {
    fail calls.forbidden(reason)
  }

  add_step(edit db, tx, key, access.stretch_to_review(db, staff, key), seen, act)
}

fn add_step(
  edit db: State,
  tx: Tx,
  key: StretchKey,
  take stretch: Stretch,
  seen: Seen<RemainderRef>,
  act: Act,
) {
  if stretch.is_supported {
    fail calls.invalid("These minutes are supported, so they need no decision.")
  }

  seen.check_unchanged(
    shown(key, stretch),
    message: "Someone else has just acted on this. Look at it again.",
  )
  if history.refusal(stretch.history, act, tx.now) is some(reason) { fail calls.invalid(reason) }
  stretch.history.push(Step { act, signed: signature(tx) })
  db.stretches.put(key, Private(key.1, stretch))
}
