// One month as a grid of weeks. The caller draws what's in each day.
import icons { Icon }
import locale
import time { Date, YearMonth }

// The days that fill the month's weeks, which begin on Monday. Those of other months are none.
fn squares(month: YearMonth) -> List<Date?> {
  blanks: List<Date?> = List.filled(month.first_day().weekday() - 1, none)
  blanks + month.first_day().through(month.last_day()).map(date => some(date))
}

pub view Calendar(month: YearMonth, today: Date, day: view(Date)) {
  <div class="calendar">
    for weekday in 1..=7 {
      <small class="weekday">{locale.weekday_name(weekday, short: true)}</small>
    }
    for i, square in squares(month) key i {
      <div class="square" class.today={square == today}>
        if square is some(date) {
          if date > today { <span class="future">"{date.day}"</span> } else { day(date) }
        }
      </div>
    }
  </div>
}

// The month's name, between buttons that move through the months up to today's.
pub view MonthPicker(month: YearMonth, today: Date, on.pick: YearMonth) {
  <div class="month-picker">
    <h2>{locale.date(month.first_day(), :month_and_year)}</h2>
    <button
      class="ghost icon small"
      aria-label="Previous month"
      on.click={on.pick(month.plus_months(-1) else month)}
    >
      <Icon name={icons.chevron_left}/>
    </button>
    <button
      class="ghost icon small"
      aria-label="Next month"
      disabled={month >= today.year_month()}
      on.click={on.pick(month.plus_months(1) else month)}
    >
      <Icon name={icons.chevron_right}/>
    </button>
  </div>
}
