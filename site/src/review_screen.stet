// One day's review: close it, accept what's supported, and decide the rest.
import calls
import icons { Icon }
import locale
import time { Date }
import widgets/dialog
import ../../share/minutes { length_text }
import ../../share/outcomes { Totals }
import ../../src/center
import ../../src/days { Accepting, Closing }
import ../../src/evidence
import ../../src/people
import ../../src/queue { Stage, Summary }
import ../../src/sheet { Sheet }
import ./claim_table { ClaimTable }
import ./layout { Shell }
import ./paged { Paged }
import ./remainder_list { RemainderList }
import ./system_card { SystemCard }
import ./totals { TotalsList, headline }

view ReviewScreen(date: Date) at "/review/{date}" in Shell {
  live summary = await Server.queue.summary(date)
  live closed_sheet = await Server.sheet.get(date)
  live remainders = await Server.evidence.for_remainders(date)
  live claims = await Server.evidence.all_claims(date)
  live namesakes = await Server.people.namesakes()
  live today = await Server.center.today()
  live is_waiting = @summary.stage is :supported_waiting
  var is_showing_claims = false

  // On a phone, the table would otherwise open out of sight.
  fn show_claims() {
    @is_showing_claims = true
    await next_draw()
    Window.focus("claims-heading")
    Window.scroll_into_view("claims")
  }

  <title>"Review of {locale.date(date)}"</title>
  <header>
    <hgroup>
      <h1>{locale.date(date, :full)}</h1>
      <p>
        "{@summary.claims.with_noun("claim", "claims")} from {@summary.agents.with_noun("agent", "agents")}. A minute is supported when {@summary.required} agents claim it for the same system."
      </p>
    </hgroup>
  </header>
  <Progress summary={@summary} closed_sheet={@closed_sheet}/>
  if @closed_sheet is some(laid) {
    if laid.systems.is_empty() {
      <p class="empty">"Nobody claimed any time on this day."</p>
    } else if @is_waiting {
      <SupportedCard date={date} laid={laid} on.show_claims={await show_claims()}/>
    } else {
      <TotalsCard totals={laid.totals} is_finished={@summary.stage is :finished}/>
    }
    <WithClaims are_first={@is_waiting}>
      view claim_table() {
        if not @claims.is_empty() {
          <ClaimTable
            date={date}
            rows={@claims}
            namesakes={@namesakes}
            refusals={laid.ruling_refusals}
            is_waiting={@is_waiting}
            is_open={edit @is_showing_claims}
          />
        }
      }
      <Paged items={laid.systems} size={20} noun="systems">
        view part(systems) {
          for system in systems {
            <SystemCard system={system} required={@summary.required} namesakes={@namesakes}/>
          }
        }
      </Paged>
      if not @remainders.is_empty() {
        <RemainderList all={@remainders} required={@summary.required} namesakes={@namesakes}/>
      }
    </WithClaims>
  } else {
    <Sealed summary={@summary} today={@today}/>
  }
}

// While claims can be set aside, they're next to the minutes that they support, and not below what
// may be thousands of remainders.
view WithClaims(are_first: Bool, claim_table: view(), children: view()) {
  if are_first { claim_table() }
  children()
  if not are_first { claim_table() }
}

view Progress(summary: Summary, closed_sheet: Sheet?) {
  <ol class="progress">
    <ProgressStep title="Close the day" stage={:open} current={summary.stage}>
      {closed_sheet?.closed_by else "Agents can still claim"}
    </ProgressStep>
    <ProgressStep
      title="Accept supported minutes"
      stage={:supported_waiting}
      current={summary.stage}
    >
      if closed_sheet is some(laid) {
        {
          laid.accepted_by
            else if summary.stage is :supported_waiting {
              "All in one step"
            } else {
              "There were none"
            }
        }
      } else {
        "All in one step"
      }
    </ProgressStep>
    <ProgressStep title="Decide the remainders" stage={:remainders_waiting} current={summary.stage}>
      match summary.stage {
        :open => "One by one"
        :finished => "Nothing is waiting"
        else => "{summary.remainders_waiting} waiting"
      }
    </ProgressStep>
  </ol>
}

view ProgressStep(title: Str, stage: Stage, current: Stage, children: view()) {
  live is_done = Int(stage) < Int(current)

  <li class.done={@is_done} aria-current={if stage == current { "step" }}>
    <span class="mark">
      if @is_done { <Icon name={icons.check}/> } else { "{Int(stage) + 1}" }
    </span>
    <div><strong>{title}</strong><small>children()</small></div>
  </li>
}

view Sealed(summary: Summary, today: Date) {
  live decision = calls.deciding_on(Closing { date: summary.date, required: summary.required })
  live warning = if summary.date == today {
    "Today isn't over. Agents who are still working won't be able to claim any more time for it, and it can't be reopened."
  } else {
    "Agents won't be able to add or change claims for it, and it can't be reopened."
  }

  <div class="card sealed">
    <Icon name={icons.lock}/>
    if summary.date > today {
      <h2>"This day hasn't begun yet"</h2>
    } else {
      <h2>"The claims are sealed until the day is closed"</h2>
      <p class="muted">
        "Nobody can read another's claim yet, so nobody can copy one. Close the day to lay them together."
      </p>
      <button
        class="primary"
        on.click={
          if await dialog.confirm(
            "Close {locale.date(summary.date, :long)}?",
            detail: @warning,
            accept: "Close it",
          ) {
            await Server.days.close(@decision.seen)
          }
        }
      >
        "Close the day"
      </button>
    }
  </div>
}

// The day's totals while its supported minutes wait, with the button that accepts them.
view SupportedCard(date: Date, laid: Sheet, on.show_claims) {
  live decision = calls.deciding_on(Accepting { date, revision: laid.revision })
  live is_any_left = laid.totals.backed > 0

  <div class="card stack day-totals supported">
    <div class="row">
      <div>
        if @is_any_left {
          <h2>"{length_text(laid.totals.backed)} of lost time is supported"</h2>
          <p class="muted">
            "That's the green time below, added up for {laid.backed_agents} agents, with no minute counted twice."
          </p>
        } else {
          <h2>"No lost time is supported now"</h2>
          <p class="muted">"Once you go on, the claims that are set aside can't be restored."</p>
        }
      </div>
      if laid.accepting_refusal is some(reason) {
        <p class="end refusal">{reason}</p>
      } else {
        <button class="primary end" on.click={await Server.days.accept_supported(@decision.seen)}>
          if @is_any_left { "Accept all supported minutes" } else { "Go on to the remainders" }
        </button>
      }
    </div>
    <TotalsList totals={laid.totals}/>
    <div class="row">
      <button on.click={await on.show_claims()}>"Set aside or restore a claim"</button>
      <small class="muted">"You can until the supported minutes are accepted."</small>
    </div>
  </div>
}

// The day's totals once no supported minutes wait.
view TotalsCard(totals: Totals, is_finished: Bool) {
  <div class="card stack day-totals">
    <div class="row">
      <h2>{headline(totals)}</h2>
      if is_finished { <a class="button end" href="/review">"Back to the queue"</a> }
    </div>
    <TotalsList totals={totals}/>
  </div>
}
