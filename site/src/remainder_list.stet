// The unsupported remainders of a closed day, each with its evidence and its buttons.
import calls
import ../../share/minutes { length_text }
import ../../src/evidence { Remainder }
import ../../src/remainders
import ./agent_names { Namesakes, full_name }
import ./history_list { HistoryList, OutcomeLabel }
import ./paged { Paged }

// A row stays in its place once it's decided, so that the next one doesn't slide under the pointer.
pub view RemainderList(all: List<Remainder>, required: Int, namesakes: Namesakes) {
  var is_hiding_decided = false
  live shown = all.filter(it => not @is_hiding_decided or it.outcome is :waiting)

  <div class="card stack">
    <div class="row">
      <h2>"Remainders"</h2>
      <span class="muted">
        "{all.count(it => it.outcome is not :waiting)} of {all.size} decided"
      </span>
      <label class="end">
        <input type="checkbox" role="switch" checked={edit @is_hiding_decided}/>"Hide decided"
      </label>
    </div>
    if @shown.is_empty() { <p class="empty">"Nothing is waiting for a decision."</p> }
    <Paged items={@shown} size={100} noun="remainders" is_filtered={@is_hiding_decided}>
      view part(on_page) {
        <ul class="remainders" tabindex="-1">
          for remainder in on_page
              key (remainder.ref.agent_id, remainder.ref.system_id, remainder.ref.start) {
            <RemainderRow
              remainder={remainder}
              agent={full_name(namesakes, remainder.ref.agent_id, remainder.agent)}
              required={required}
            />
          }
        </ul>
      }
    </Paged>
  </div>
}

view RemainderRow(remainder: Remainder, agent: Str, required: Int) {
  live title = "{agent}, {remainder.system}, {remainder.span.text()}"
  live decision = calls.deciding_on(remainder.ref)
  var is_returning = false

  <li tabindex="-1">
    <div class="who">
      <strong>{agent}</strong>
      <small class="muted">
        "{remainder.system} · {remainder.span.text()} · {length_text(remainder.span.length())}"
      </small>
    </div>
    <div class="evidence">
      <Clues remainder={remainder} required={required}/>
      for note in remainder.notes { <q>{note}</q> }
      <HistoryList steps={remainder.history} agent={agent}/>
    </div>
    <div class="row verdict">
      if remainder.outcome is not :waiting { <OutcomeLabel outcome={remainder.outcome}/> }
      if remainder.refusal is some(reason) {
        <small class="muted">{reason}</small>
      } else if remainder.outcome is not :waiting {
        <button
          class="ghost small"
          aria-label="Undo {@title}"
          on.click={await Server.remainders.undo(@decision.seen)}
        >
          "Undo"
        </button>
      } else if not @is_returning {
        <button
          class="small"
          aria-label="Accept {@title}"
          on.click={await Server.remainders.accept(@decision.seen)}
        >
          "Accept"
        </button>
        <button class="small" aria-label="Return {@title}" on.click={@is_returning = true}>
          "Return"
        </button>
      }
    </div>
    if @is_returning and remainder.outcome is :waiting {
      <form
        class="row"
        on.submit={
          await Server.remainders.send_back(@decision.seen, form)
          @is_returning = false
        }
      >
        <div>
          <input
            name="reason"
            value={remainder.reasons_set_aside.first() else ""}
            aria-label="Reason"
            placeholder="Tell {agent} why"
            required
            autofocus
          />
        </div>
        <button>"Return it"</button>
        <button type="button" class="ghost" on.click={@is_returning = false}>"Cancel"</button>
      </form>
    }
  </li>
}

view Clues(remainder: Remainder, required: Int) {
  <div class="clues">
    if remainder.borders_fault {
      <span class="badge success">"Next to supported minutes"</span>
    }
    if not remainder.reasons_set_aside.is_empty() {
      <span class="badge danger">"Set aside"</span>
      for reason in remainder.reasons_set_aside { <small class="reason">"“{reason}”"</small> }
    } else if remainder.most_agents == 1 {
      <span class="badge">"Nobody else claims this"</span>
    } else {
      <span class="badge">"Up to {remainder.most_agents} of {required} agents"</span>
    }
    if remainder.excused_elsewhere > 0 {
      <span class="badge primary">
        "{length_text(remainder.excused_elsewhere)} already excused for another system"
      </span>
    }
  </div>
}
