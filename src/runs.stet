// Turns a value for each minute of a day into the spans over which it stays the same.
import ../share/minutes { Span, minutes_per_day }

pub data Run<T> { span: Span, value: T }

// Minutes that have no value are in no run.
pub fn of<T: Equal + Copy + Owned>(values: [T?]) -> List<Run<T>> {
  require values.size == minutes_per_day
  claim every run in result {
    every minute in run.span.start..run.span.end { values[minute] == some(run.value) }
  }

  claim every minute in 0..values.size {
    values[minute] is none or any run in result { run.span.has(minute) }
  }

  claim every later in 0..result.size {
    every earlier in 0..later { result[earlier].span.end <= result[later].span.start }
  }

  // Each run is as long as it can be.
  claim every run in result {
    (run.span.start == 0 or values[run.span.start - 1] != some(run.value))
      and (run.span.end == values.size or values[run.span.end] != some(run.value))
  }

  var runs = List<Run<T>>(), start = 0
  while start < values.size {
    var end = start + 1
    while end < values.size and values[end] == values[start] { end += 1 }
    if values[start] is some(value) { runs.push(Run { span: Span { start, end }, value }) }
    start = end
  }

  runs
}

// The spans of the day in which `is_wanted` is true of every minute.
pub fn spans_where(is_wanted: fn(Int) -> Bool) -> List<Span> {
  marks =
    List.filled_by(minutes_per_day, minute => if is_wanted(minute) { some(true) } else { none })
  of(marks).map(run => run.span)
}
