// How much of some claimed time has had each outcome.
import ../../share/minutes { length_text }
import ../../share/outcomes { Outcome, Totals }

fn minutes_with(totals: Totals, outcome: Outcome) -> Int {
  match outcome {
    :backed => totals.backed
    :granted => totals.granted
    :waiting => totals.waiting
    :returned => totals.returned
  }
}

pub fn headline(totals: Totals) -> Text {
  claimed = length_text(totals.claimed())
  if totals.waiting == totals.claimed() { return "{claimed} waiting for review" }
  "{length_text(totals.excused())} excused, of {claimed} claimed"
}

// This only repeats figures that are beside it, so screen readers skip it.
pub view TotalsBar(totals: Totals) {
  <div class="totals-bar" aria-hidden="true">
    for outcome in Outcome.all.reversed() if minutes_with(totals, outcome) > 0 {
      <span class="is-{outcome.name}" style.flex-grow="{minutes_with(totals, outcome)}"></span>
    }
  </div>
}

// This is also the legend of any timeline that it's near.
pub view TotalsList(totals: Totals, in_rows: Bool = false) {
  <dl class="totals" class.in-rows={in_rows}>
    for outcome in Outcome.all.reversed() {
      <div>
        <dt><span class="swatch is-{outcome.name}"></span>{outcome.label}</dt>
        <dd>{length_text(minutes_with(totals, outcome))}</dd>
      </div>
    }
  </dl>
}
