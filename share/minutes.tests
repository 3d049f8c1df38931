// Reads a span such as "09:00-09:30".
pub fn span(text: Str) -> Span { read_span(text) else panic("that isn't a span") }

pub fn at(text: Str) -> TimeOfDay { TimeOfDay.parse(text) else panic("that isn't a time") }

fn read_span(text: Str) -> Span? {
  (start, end) = text.cut('-')
  Span.between(at(start), at(try end))
}

test "a span ends after it starts, at midnight at the latest" {
  expect span("09:05-10:00") == Span { start: 545, end: 600 }
  expect span("23:30-00:00").text() == "23:30–24:00"
  expect read_span(each("10:00-10:00", "00:00-00:00", "23:30-00:10", "10:00:10-10:00:50")) is none
}

test "a length is written in hours and minutes" {
  expect [0, 59, 60, 125].map(n => length_text(n)) == ["0 min", "59 min", "1 h", "2 h 5 min"]
}
