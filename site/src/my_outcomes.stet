// What became of an agent's day, and their reply to anything that was returned.
import calls
import ../../share/minutes { length_text }
import ../../src/my_day { Decision, MyDay }
import ../../src/remainders
import ./history_list { HistoryList, OutcomeLabel }
import ./timeline { AsText, Lane, Timeline }
import ./totals { TotalsList, headline }

pub view Outcomes(day: MyDay) {
  live frame = timeline.frame_around(day.claims.map(listed => listed.span))

  <div class="card stack day-outcomes">
    <h2>{headline(day.totals)}</h2>
    <Timeline frame={@frame}>
      for lane in day.lanes {
        <Lane frame={@frame} label={lane.system} pieces={lane.pieces}/>
      }
    </Timeline>
    <AsText name="your day">
      <ul>
        for lane in day.lanes {
          for piece in lane.pieces key piece.span.start {
            <li>{timeline.piece_text(lane.system, piece)}</li>
          }
        }
      </ul>
    </AsText>
    <TotalsList totals={day.totals}/>
    if day.claims.sum(listed => listed.span.length()) > day.totals.claimed() {
      <small class="muted">"Some of your claims overlap, and those minutes count once."</small>
    }
    if not day.decisions.is_empty() {
      <ul class="decisions">
        for decision in day.decisions
            key (decision.ref.date, decision.ref.system_id, decision.ref.start) {
          <DecisionRow decision={decision}/>
        }
      </ul>
    }
  </div>
}

view DecisionRow(decision: Decision) {
  live title = "{decision.system}, {decision.span.text()}"
  live replying = calls.deciding_on(decision.ref)

  <li tabindex="-1">
    <div class="row">
      <strong>{@title}</strong>
      <span class="muted">{length_text(decision.span.length())}</span>
      <span class="end"><OutcomeLabel outcome={decision.outcome}/></span>
    </div>
    <HistoryList steps={decision.history}/>
    if decision.may_reply {
      <form
        class="row"
        data-never-store=""
        on.submit={await Server.remainders.reply(@replying.seen, form)}
      >
        <div>
          <input
            name="text"
            aria-label="Reply about {@title}"
            placeholder="Disagree? You can reply once"
            required
          />
        </div>
        <button>"Send reply"</button>
      </form>
    }
  </li>
}
