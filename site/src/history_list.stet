// A remainder's history, which its agent and the reviewers both read, and a claim's, for staff.
import ../../share/outcomes { Outcome }
import ../../src/evidence { ShownRuling }
import ../../src/remainders { ShownStep }

// Only its agent replies. Staff pass `agent`, which has the address too if the name is shared.
pub view HistoryList(steps: List<ShownStep>, agent: Str? = none) {
  if not steps.is_empty() {
    <ol class="history">
      for i, step in steps key i {
        <li>
          match step.act {
            :accepted => "{step.by} accepted it"
            :returned(reason) => "{step.by} returned it: “{reason}”"
            :undone => "{step.by} undid the decision"
            :replied(text) => "{agent else step.by} replied: “{text}”"
          }
          <span class="muted">" · {step.at}"</span>
        </li>
      }
    </ol>
  }
}

pub view RulingList(rulings: List<ShownRuling>) {
  if not rulings.is_empty() {
    <ol class="history">
      for i, ruling in rulings key i {
        <li>
          match ruling.verdict {
            :set_aside(reason) => "{ruling.by} set it aside: “{reason}”"
            :restored => "{ruling.by} restored it"
          }
          <span class="muted">" · {ruling.at}"</span>
        </li>
      }
    </ol>
  }
}

pub view OutcomeLabel(outcome: Outcome) {
  <span class="outcome"><span class="swatch is-{outcome.name}"></span>{outcome.label}</span>
}
