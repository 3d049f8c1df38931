// What has become of claimed minutes. They're listed from worst to best for the agent.
pub table Outcome | label: Str               | is_excused: Bool {
  returned        | "Returned"               | false
  waiting         | "Waiting"                | false
  granted         | "Accepted by a reviewer" | true
  backed          | "Backed by colleagues"   | true
}

// Each claimed minute is counted under just one of these.
pub data Totals { backed: Int = 0, granted: Int = 0, waiting: Int = 0, returned: Int = 0 }

pub fn Totals.excused(self) -> Int { @backed + @granted }

pub fn Totals.claimed(self) -> Int { @excused() + @waiting + @returned }

pub fn add_up(all: [Totals]) -> Totals {
  claim result.backed + result.granted == all.sum(it => it.backed + it.granted)

  Totals {
    backed: all.sum(it => it.backed),
    granted: all.sum(it => it.granted),
    waiting: all.sum(it => it.waiting),
    returned: all.sum(it => it.returned),
  }
}
