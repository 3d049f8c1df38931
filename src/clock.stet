// What the center's clock shows. Claims are in its time, wherever the agent or the server is.
import time { Date }
import tzdata
import zone { LocalTime, Zone }
import ../share/minutes { Span, minute_of, time_at }

fn load(time_zone: Str) -> Zone {
  tzdata.load(time_zone) else panic("a zone is looked up before it's saved")
}

pub fn local(time_zone: Str, moment: Moment) -> LocalTime { load(time_zone).to_local(moment) }

pub fn text(time_zone: Str, moment: Moment) -> Text {
  load(time_zone).format("%b %-d, %H:%M", moment)
}

// Returns whether all of the span is in the past.
pub fn has_passed(date: Date, span: Span, now: LocalTime) -> Bool {
  // The rules ask this function too, so only this claim would notice a mistake in it.
  claim result
    == (date.day_number() * 1440 + span.end
      <= now.date.day_number() * 1440 + now.time.hour * 60 + now.time.minute)

  date < now.date or (date == now.date and span.end <= minute_of(now.time))
}

// Returns whether the span has a minute that never happened, because the clocks went forward.
pub fn has_skipped_minute(time_zone: Str, date: Date, span: Span) -> Bool {
  center = load(time_zone)
  for minute in span.start..span.end {
    if center.to_moment(LocalTime { date, time: time_at(minute) }) is :skipped(_, _) { return true }
  }

  false
}
