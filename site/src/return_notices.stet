// Leads someone to the days on which they can still reply to a return. Every role's first screen
// has these, since an agent who is promoted keeps their claims.
import icons { Icon }
import locale
import time { Date }

pub view ReturnNotices(dates: List<Date>) {
  for date in dates {
    <p class="alert warning">
      <Icon name={icons.undo_2}/>
      <span>
        "Some of your time on "
        <a href="/claims?date={date}">{locale.date(date, :month_and_day)}</a>
        " was returned. You can still reply."
      </span>
    </p>
  }
}
