// A remainder's history, which its agent and the reviewers both read, and a claim's, for staff.
import ../../share/outcomes { Outcome }
import ../../src/evidence { ShownRuling }
import ../../src/remainders { ShownStep }

// Only its agent replies. Staff pass `agent`, which has the address too if the name is shared.
pub view HistoryList(steps: List<ShownStep>, agent: Str? = none) {
  <EntryList entries={steps.map(step => step_entry(step, agent))}/>
}

pub view RulingList(rulings: List<ShownRuling>) {
  <EntryList entries={rulings.map(ruling => ruling_entry(ruling))}/>
}

data Entry { text: Text, at: Text }

fn step_entry(step: ShownStep, agent: Str?) -> Entry {
  text = match step.act {
    :accepted => "{step.by} accepted it"
    :returned(reason) => "{step.by} returned it: “{reason}”"
    :undone => "{step.by} undid the decision"
    :replied(reply) => "{agent else step.by} replied: “{reply}”"
  }

  Entry { text, at: step.at }
}

fn ruling_entry(ruling: ShownRuling) -> Entry {
  text = match ruling.verdict {
    :set_aside(reason) => "{ruling.by} set it aside: “{reason}”"
    :restored => "{ruling.by} restored it"
  }

  Entry { text, at: ruling.at }
}

view EntryList(entries: List<Entry>) {
  if not entries.is_empty() {
    <ol class="history">
      for i, entry in entries key i {
        <li>{entry.text} <span class="muted">" · {entry.at}"</span></li>
      }
    </ol>
  }
}

pub view OutcomeLabel(outcome: Outcome) {
  <span class="outcome"><span class="swatch is-{outcome.name}"></span>{outcome.label}</span>
}
