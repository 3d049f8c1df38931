// Chooses the system that each of an agent's excused minutes is listed under in the spreadsheet,
// since one may have been accepted for several.
import ../share/minutes { Span, minutes_per_day }

// Excused minutes, the system that they were lost to, and whether colleagues backed them.
pub data ExcusedTime { system_id: Text, span: Span, is_supported: Bool }

// Minutes that are listed under one system.
pub data Turn { system_id: Text, span: Span }

// Whether the minute may be listed under this period's system. A remainder gives way to supported
// time.
fn ExcusedTime.may_take(self, minute: Int, periods: [ExcusedTime]) -> Bool {
  @span.has(minute)
    and (@is_supported or not periods.any(it => it.is_supported and it.span.has(minute)))
}

spec fn may_go_under(periods: [ExcusedTime], system_id: Str, minute: Int) -> Bool {
  any period in periods {
    period.system_id == system_id and period.may_take(minute, periods)
  }
}

// The same minutes, in order and each under just one system. A system keeps its turn for as long as
// it may.
pub fn one_system_at_a_time(periods: [ExcusedTime]) -> List<Turn> {
  claim every turn in result {
    every minute in turn.span.start..turn.span.end { may_go_under(periods, turn.system_id, minute) }
  }

  claim every period in periods {
    every minute in period.span.start..period.span.end {
      any turn in result { turn.span.has(minute) }
    }
  }

  claim every later in 0..result.size {
    every earlier in 0..later { result[earlier].span.end <= result[later].span.start }
  }

  claim every turn in result { not may_go_under(periods, turn.system_id, turn.span.end) }

  var turns = List<Turn>(), start = 0
  while start < minutes_per_day {
    invariant every period in periods {
      every minute in period.span.start..period.span.end {
        minute >= start or any turn in turns { turn.span.has(minute) }
      }
    }

    var end = start + 1

    // The least id is that of the system that was added first, so renaming one moves no minute.
    if periods.filter(it => it.may_take(start, periods)).map(it => it.system_id).min()
        is some(system_id) {
      while periods.any(it => it.may_take(end, periods) and it.system_id == system_id) { end += 1 }
      turns.push(Turn { system_id, span: Span { start, end } })
    }

    start = end
  }

  turns
}
