// A reviewer's first screen: the days that need them, and a calendar of the rest.
import icons { Icon }
import locale
import time { Date, YearMonth }
import ../../src/center
import ../../src/my_day
import ../../src/queue { Summary }
import ../../src/systems
import ./calendar { Calendar, MonthPicker }
import ./layout { Shell }
import ./return_notices { ReturnNotices }

view QueueScreen(edit month: YearMonth? = none) at "/review" in Shell {
  live to_do = await Server.queue.to_do()
  live overview = await Server.queue.overview(@month)
  live listed = await Server.systems.list()
  live days_to_reply_on = await Server.my_day.days_to_reply_on()

  <title>"Review"</title>
  <header>
    <hgroup>
      <h1>"Review"</h1>
      <p>"Close a day, accept the minutes that agents agree on, and then decide what's left."</p>
    </hgroup>
  </header>
  <ReturnNotices dates={@days_to_reply_on}/>
  if @listed.is_empty() {
    <p class="alert warning">
      "Agents can't claim yet. An admin has to list the systems in Settings, and should check the time zone there."
    </p>
  }
  <div class="with-aside">
    <div class="card stack">
      <h2>"Days to review"</h2>
      if @to_do.is_empty() {
        <p class="empty"><Icon name={icons.circle_check}/>"Every claim has been dealt with."</p>
      } else {
        <ul class="list to-do">
          for summary in @to_do { <ToDoRow summary={summary} today={@overview.today}/> }
        </ul>
      }
    </div>
    <aside class="card stack">
      <MonthPicker month={@overview.month} today={@overview.today} on.pick={@month = value}/>
      <Calendar month={@overview.month} today={@overview.today}>
        view day(date) {
          if @overview.days.get(date.day - 1) is some(summary) { <DayLink summary={summary}/> }
        }
      </Calendar>
      <small class="row muted">
        <span class="dot"></span>"To review"
        <span class="dot finished"></span>"Finished"
      </small>
    </aside>
  </div>
}

fn next_step(summary: Summary, today: Date) -> Text {
  match summary.stage {
    :open => if summary.date < today { "Ready to close" } else { "Still taking claims" }
    :supported_waiting => "Supported minutes to accept"
    :remainders_waiting =>
      "{summary.remainders_waiting.with_noun("remainder", "remainders")} to decide"
    :finished => "Finished"
  }
}

view ToDoRow(summary: Summary, today: Date) {
  <li>
    <div>
      <a href="/review/{summary.date}">{locale.date(summary.date, :full)}</a>
      <small>
        "{summary.claims.with_noun("claim", "claims")} from {summary.agents.with_noun("agent", "agents")}"
      </small>
    </div>
    <span
      class="badge"
      class.warning={summary.stage is not :open}
      class.primary={summary.stage is :open and summary.date < today}
    >
      {next_step(summary, today)}
    </span>
    <Icon name={icons.chevron_right}/>
  </li>
}

view DayLink(summary: Summary) {
  live is_finished = summary.stage is :finished
  live state = if @is_finished {
    "finished"
  } else if summary.claims > 0 {
    "to review"
  } else {
    "no claims"
  }

  <a
    href="/review/{summary.date}"
    aria-label="{locale.date(summary.date, :month_and_day)}, {@state}"
  >
    "{summary.date.day}"
    if @is_finished or summary.claims > 0 {
      <span class="dot" class.finished={@is_finished}></span>
    }
  </a>
}
