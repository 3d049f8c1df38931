// Minutes of a day on the center's clock, counted from midnight.
import time { TimeOfDay }

pub const minutes_per_day = 1440

// The greatest is the midnight that ends the day.
pub type Minute = Int where 0 <= it <= minutes_per_day

// It includes its start and not its end, so 09:00–09:30 and 09:30–10:00 don't overlap.
pub data Span { start: Minute, end: Minute } where start < end

pub fn Span.length(self) -> Int { @end - @start }

pub fn Span.has(self, minute: Int) -> Bool { @start <= minute < @end }

pub fn Span.overlaps(self, other: Span) -> Bool {
  claim result == (any minute in @start..@end { other.has(minute) })

  @start < other.end and other.start < @end
}

pub fn Span.text(self) -> Text { "{clock_text(@start)}–{clock_text(@end)}" }

// Returns none unless `end` is later than `start`. An end of 00:00 is the midnight that follows.
pub fn Span.between(start: TimeOfDay, end: TimeOfDay) -> Span? {
  (from, to) = (minute_of(start), minute_of(end))
  if from < to { return Span { start: from, end: to } }
  if to == 0 and from > 0 { Span { start: from, end: minutes_per_day } } else { none }
}

pub fn minute_of(clock: TimeOfDay) -> Minute { clock.hour * 60 + clock.minute }

pub fn time_at(minute: Minute) -> TimeOfDay { TimeOfDay.from_ms_since_midnight(minute * 60_000) }

pub fn clock_text(minute: Int) -> Text { "{(minute / 60).zero_pad(2)}:{(minute % 60).zero_pad(2)}" }

pub fn length_text(minutes: Int) -> Text {
  match (minutes / 60, minutes % 60) {
    (0, rest) => "{rest} min"
    (hours, 0) => "{hours} h"
    (hours, rest) => "{hours} h {rest} min"
  }
}
