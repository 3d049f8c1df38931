// An agent's day: where they hand in claims, and see what became of them.
import calls
import icons { Icon }
import locale
import time { Date }
import widgets/dialog
import ../../share/minutes { length_text }
import ../../src/claims
import ../../src/my_day { ListedClaim, MyDay }
import ../../src/systems { ListedSystem }
import ./claim_forms { ClaimEditor, NewClaimForm }
import ./layout { Shell }
import ./my_month { MyMonth }
import ./my_outcomes { Outcomes }
import ./return_notices { ReturnNotices }

// With no date this is today, even in a tab that has been open since yesterday.
view MyDayScreen(date: Date? = none) at "/claims" in Shell {
  live day = await Server.my_day.get(date)
  live month = await Server.my_day.month(date)
  live listed = await Server.systems.list()
  live days_to_reply_on = await Server.my_day.days_to_reply_on()

  <title>"My claims"</title>
  <DayHeader date={@day.date} today={@day.today}/>
  <ReturnNotices dates={@days_to_reply_on.filter(other => other != @day.date)}/>
  <div class="with-aside">
    <div class="stack">
      <HandIn day={@day} listed={@listed}/>
      if not @day.claims.is_empty() { <Outcomes day={@day}/> }
      <ClaimList day={@day} listed={@listed}/>
    </div>
    <MyMonth shown={@day.date} today={@day.today} days={@month}/>
  </div>
}

view HandIn(day: MyDay, listed: List<ListedSystem>) {
  if day.refusal is some(reason) {
    <p class="alert"><Icon name={icons.lock}/>{reason}</p>
  } else if listed.all(system => system.is_retired) {
    <p class="alert warning">"There are no systems to claim for yet. Ask an admin to list them."</p>
  } else {
    <NewClaimForm date={day.date} today={day.today} time_zone={day.time_zone} listed={listed}/>
  }
}

view ClaimList(day: MyDay, listed: List<ListedSystem>) {
  <div class="card stack">
    <h2>"Your claims"</h2>
    if day.claims.is_empty() {
      <p class="empty">"You haven't claimed any time for this day."</p>
    } else {
      <ul class="list claims" tabindex="-1">
        for row in day.claims key (row.own.date, row.own.number) {
          <ClaimRow
            row={row}
            listed={listed}
            is_today={day.date == day.today}
            may_change={day.refusal is none}
          />
        }
      </ul>
    }
  </div>
}

view DayHeader(date: Date, today: Date) {
  <header>
    <hgroup>
      <h1>
        match time.days_between(date, today) {
          0 => "Today"
          1 => "Yesterday"
          else => "{locale.date(date, :weekday)}"
        }
      </h1>
      <p>{locale.date(date, :long)}</p>
    </hgroup>
    <nav class="row" aria-label="Days">
      if date.plus_days(-1) is some(previous) {
        <a class="button" href="/claims?date={previous}">
          <Icon name={icons.chevron_left}/>"Day before"
        </a>
      }
      if date != today { <a class="button" href="/claims">"Go to today"</a> }
    </nav>
  </header>
}

view ClaimRow(row: ListedClaim, listed: List<ListedSystem>, is_today: Bool, may_change: Bool) {
  live title = "{row.system}, {row.span.text()}"
  live decision = calls.deciding_on(row.own)
  var is_editing = false

  <li tabindex="-1">
    if @is_editing and may_change {
      <ClaimEditor
        own={row.own}
        is_today={is_today}
        listed={listed}
        on.close={@is_editing = false}
      />
    } else {
      <div>
        <strong>{@title}</strong>
        if row.set_aside is not none { " " <span class="badge danger">"Set aside"</span> }
        <small>
          {length_text(row.span.length())}
          if not row.own.details.note.is_blank() { " · {row.own.details.note}" }
        </small>
        if row.set_aside is some(ruling) {
          <small>"{ruling.by} set this claim aside: “{ruling.reason}”"</small>
        }
      </div>
      if may_change {
        <button class="ghost small" aria-label="Correct {@title}" on.click={@is_editing = true}>
          "Correct"
        </button>
        <button
          class="ghost small"
          aria-label="Withdraw {@title}"
          on.click={
            if await dialog.confirm(
              "Withdraw this claim?",
              detail: @title,
              accept: "Withdraw it",
              is_destructive: true,
            ) {
              await Server.claims.withdraw(@decision.seen)
            }
          }
        >
          "Withdraw"
        </button>
      }
    }
  </li>
}
