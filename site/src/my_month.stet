// An agent's month, beside their day: a calendar to move by, and what the month adds up to.
import locale
import router
import time { Date, YearMonth }
import ../../share/minutes { length_text }
import ../../share/outcomes { Totals }
import ./calendar { Calendar, MonthPicker }
import ./totals { TotalsBar, TotalsList }

// `days` has the totals for each day of the month that `shown` is in.
pub view MyMonth(shown: Date, today: Date, days: List<Totals>) {
  live total = outcomes.add_up(days)

  fn open(month: YearMonth) {
    if month >= today.year_month() {
      router.push("/claims")
    } else {
      router.push("/claims?date={month.last_day()}")
    }
  }

  <aside class="card stack">
    <MonthPicker month={shown.year_month()} today={today} on.pick={open(value)}/>
    <Calendar month={shown.year_month()} today={today}>
      view day(date) {
        if days.get(date.day - 1) is some(totals) {
          <a
            href={if date == today { "/claims" } else { "/claims?date={date}" }}
            aria-current={if date == shown { "date" }}
            aria-label="{locale.date(date, :month_and_day)}, {length_text(totals.claimed())} claimed"
          >
            "{date.day}"
            if totals.claimed() > 0 { <TotalsBar totals={totals}/> }
          </a>
        }
      }
    </Calendar>
    if @total.claimed() > 0 {
      <h3>"{length_text(@total.excused())} excused in {locale.date(shown, :month)}"</h3>
      <TotalsList totals={@total} in_rows={true}/>
    }
  </aside>
}
