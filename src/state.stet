// What the server saves. Rows are held in memory, and each change is synced to a log on disk before
// the reply is sent. rules.stet says how they may change.
part rules

import time { Date }
import unicode
import server/members
import server/private_rows { Private }
import server/saved_state { Tx }
import server/store
import ../share/minutes { Span }
import ./clock
import ./excused
import ./history { Signature, Step }
import ./roles { Role }
import ./rulings
import ./rulings { Ruling }
import ./support
import ./tally { Piece }

// A form shows the message that follows each `where`.
pub type UserName = Text
  where not it.is_blank() and it.char_count() <= 100, "Enter a name of up to 100 characters."

pub type SystemName = Text
  where not it.is_blank() and it.char_count() <= 40, "Enter a name of up to 40 characters."

// Something that can break, such as the phones. A retired one takes no new claims.
pub data System { name: SystemName, is_retired: Bool = false }

pub data SystemIndexes { name: store.Index<Text> }

pub SystemIndexes is store.Indexes<Text, System> {
  fn add_keys(edit self, _id: Text, system: System) {
    @name.add_unique(unicode.name_key(system.name))
  }
}

// How many different agents it takes to support a minute.
pub type Required = Int
  where it >= 2, "Enter a number from 2 up, since it takes a colleague to back a claim."

pub data Settings { required: Required = 3, time_zone: Text = "UTC" }

pub type Note = Text where it.char_count() <= 300, "Keep the note to 300 characters."

pub data Claim { system_id: Text, span: Span, note: Note, saved_at: Moment }

pub fn Claim.claimed_time(self, agent_id: Str, stands: Bool) -> support.ClaimedTime {
  support.ClaimedTime { agent_id, system_id: @system_id, span: @span, stands }
}

// The rules ask `claimed_time` too, so only this would notice a mistake in it.
pub proof fn claimed_time_is_as_saved(saved: Claim, agent_id: Str, stands: Bool) {
  spec claimed = saved.claimed_time(agent_id, stands)
  claim claimed.agent_id == agent_id
    and claimed.system_id == saved.system_id
    and claimed.span == saved.span
  claim claimed.stands == stands
}

// The day, the agent's id, and a number that counts that agent's claims for that day. An id from
// `tx.new_id()` would let an agent count the claims that others had handed in meanwhile.
pub type ClaimKey = (Date, Text, Int)

pub fn signature(tx: Tx) -> Signature { Signature { user_id: tx.user_id, at: tx.now } }

// The rules ask `signature` too, so only this would notice a mistake in it.
pub proof fn signature_is_the_callers(tx: Tx) {
  claim signature(tx).user_id == tx.user_id and signature(tx).at == tx.now
}

// How a closed day's supported minutes stand.
pub type Support = none_found | waiting | accepted(Signature)

// `revision` counts the times that one of its claims has been set aside or restored.
pub data ClosedDay { required: Required, closed: Signature, support: Support, revision: Int = 0 }

pub fn ClosedDay.is_support_accepted(self) -> Bool { @support is :accepted(_) }

// An unbroken part of what one agent claimed for one system. If it isn't supported, it's a
// remainder, and has a history of its own.
pub data Stretch { span: Span, is_supported: Bool, history: List<Step> = [] }

pub spec fn Stretch.is_returned(self) -> Bool {
  not @is_supported and @history.last()?.act is some(:returned(_))
}

pub fn Stretch.piece(self, is_support_accepted: Bool) -> Piece {
  spec last_act = @history.last()?.act
  claim result.span == @span
  claim (result.outcome is :backed) == (@is_supported and is_support_accepted)
  claim (result.outcome is :granted) == (not @is_supported and last_act is some(:accepted))
  claim (result.outcome is :returned) == (not @is_supported and last_act is some(:returned(_)))

  if not @is_supported {
    return Piece { span: @span, outcome: history.outcome(@history) }
  }

  Piece { span: @span, outcome: if is_support_accepted { :backed } else { :waiting } }
}

// The day, the agent's id, the system's id, and the stretch's first minute.
pub type StretchKey = (Date, Text, Text, Int)

// The remainders that wait for a decision, by day, and those that stand returned, by agent.
pub data StretchIndexes { waiting: store.Index<Date>, returned: store.Index<Text> }

pub StretchIndexes is store.Indexes<StretchKey, Private<Stretch>> {
  fn add_keys(edit self, key: StretchKey, stored: Private<Stretch>) {
    stretch = stored.read_for_index(@waiting)
    if stretch.is_supported { return }
    match history.outcome(stretch.history) {
      :waiting => @waiting.add(key.0)
      :returned => @returned.add(key.1)
      :granted | :backed => {}
    }
  }
}

pub type State {
  pub settings: Settings = Settings {},

  // By user id. Show these to others, and not email addresses.
  pub names: store.Table<Text, UserName> = store.Table(),
  pub systems: store.Table<Text, System, store.InMemory, SystemIndexes> = store.Table(),  // by id
  pub claims: store.Table<ClaimKey, Private<Claim>> = store.Table(),
  pub closed_days: store.Table<Date, ClosedDay> = store.Table(),  // Any other day is open.
  pub stretches: store.Table<StretchKey, Private<Stretch>, store.InMemory, StretchIndexes> =
    store.Table(),

  // These are kept apart from the claims, which never change. Most claims have no row.
  pub rulings: store.Table<ClaimKey, Private<List<Ruling>>> = store.Table(),
}

pub State is store.Tables

// For claims, which show a row to nobody.
pub spec fn State.stretch_at(self, key: StretchKey) -> Stretch? {
  stored = try @stretches.row(key)
  stored.read(private_rows.read_as(stored.owner))
}

pub spec fn State.claim_at(self, key: ClaimKey) -> Claim? {
  stored = try @claims.row(key)
  stored.read(private_rows.read_as(stored.owner))
}

pub const database = saved_state.Database<State>.new()

// Users sign in with an email address that they've shown is theirs. Their session is in a cookie.
pub const store_options: saved_state.Options = saved_state.Options {
  members: members.Options {
    token_transport: :cookie,
    names: :confirmed_emails,
    idle_timeout: 30m,  // Agents share desks, and may leave without signing out.
    lifetime: 12h,
    top_role: Role.admin.rank(),  // so that an admin who leaves can be removed by another
  },
}
