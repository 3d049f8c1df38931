// Writes a day's stretches to their table, when days.stet has cut up its claims.
import time { Date }
import server/private_rows { Private }
import server/store
import ./state { Stretch, StretchIndexes, StretchKey }
import ./support { Cut }

pub type Stretches = store.Table<StretchKey, Private<Stretch>, store.InMemory, StretchIndexes>

// For a day that has no rows yet.
pub fn add_day(edit stretches: Stretches, date: Date, cuts: [Cut]) {
  // For the proof of the rules: this adds a row for each cut, and changes no other.
  claim stretches.count_in(:under(date)) == (old stretches).count_in(:under(date)) + cuts.size
  claim every cut in cuts { stretches.row(key_for(date, cut)) == row_for(cut) }
  claim every key: StretchKey {
    identical(stretches.row(key), (old stretches).row(key))
      or ((old stretches).row(key) is none and any cut in cuts {
        key == key_for(date, cut) and identical(stretches.row(key), some(row_for(cut)))
      })
  }

  for done, cut in cuts {
    invariant stretches.count_in(:under(date)) == (old stretches).count_in(:under(date)) + done

    stretches.insert(key_for(date, cut), row_for(cut))
  }
}

// Writes only the rows that differ. On a large day that's a small part of them, and to write them
// all again would take more memory than closing did.
pub fn replace_day(edit stretches: Stretches, date: Date, cuts: [Cut]) {
  // For the proof of the rules: this leaves a row for each cut, and changes no other day's.
  proved require cuts.all_distinct(cut => key_for(date, cut))
  claim stretches.count_in(:under(date)) == cuts.size
  claim every cut in cuts { stretches.row(key_for(date, cut)) == row_for(cut) }
  claim every key: StretchKey {
    if key.0 != date {
      identical(stretches.row(key), (old stretches).row(key))
    } else {
      stretches.row(key) is none or any cut in cuts {
        key == key_for(date, cut) and stretches.row(key) == row_for(cut)
      }
    }
  }

  // This comes first, so that its lists of keys are freed before any rows are added.
  remove_others(edit stretches, date, cuts)
  spec kept = stretches
  for done, cut in cuts {
    invariant stretches.count_in(:under(date))
      == kept.count_in(:under(date)) + done - cuts[..done].count(it => has_row(kept, date, it))
    invariant every earlier in cuts[..done] {
      stretches.row(key_for(date, earlier)) == row_for(earlier)
    }

    invariant every other: StretchKey {
      identical(stretches.row(other), kept.row(other))
        or any earlier in cuts[..done] { other == key_for(date, earlier) }
    }

    (key, row) = (key_for(date, cut), row_for(cut))
    if stretches.get(key) != row { stretches.put(key, row) }
  }
}

spec fn has_row(stretches: Stretches, date: Date, cut: Cut) -> Bool {
  stretches.row(key_for(date, cut)) is not none
}

// Removes those of the day's rows that no cut has the key of.
fn remove_others(edit stretches: Stretches, date: Date, cuts: [Cut]) {
  proved require cuts.all_distinct(cut => key_for(date, cut))
  claim stretches.count_in(:under(date)) == cuts.count(cut => has_row(stretches, date, cut))
  claim every key: StretchKey {
    if key.0 == date and every cut in cuts { key != key_for(date, cut) } {
      stretches.row(key) is none
    } else {
      identical(stretches.row(key), (old stretches).row(key))
    }
  }

  wanted = Set.of(cuts.map(cut => key_for(date, cut)))
  saved = stretches.all().under(date).keys()
  prove every key: StretchKey {
    saved.has(key) == (key.0 == date and stretches.row(key) is not none)
  }

  for done, key in saved {
    invariant stretches.count_in(:under(date))
      == saved.size - done + saved[..done].count(it => wanted.has(it))
    invariant every other: StretchKey {
      if saved[..done].has(other) and not wanted.has(other) {
        stretches.row(other) is none
      } else {
        identical(stretches.row(other), (old stretches).row(other))
      }
    }

    if not wanted.has(key) { stretches.remove(key) }
  }

  // Each key that's left is one cut's, so there are as many of either.
  spec left = saved.filter(key => wanted.has(key))
  spec matched = cuts.filter(cut => has_row(stretches, date, cut))
  prove every cut in matched { left.has(key_for(date, cut)) }
  prove every key in left {
    any cut in matched { key == key_for(date, cut) }
  }

  proof pigeonhole(matched, cut => key_for(date, cut), left)
  proof pigeonhole(left, key => key, matched.map(cut => key_for(date, cut)))
}

fn key_for(date: Date, cut: Cut) -> StretchKey {
  (date, cut.agent_id, cut.system_id, cut.span.start)
}

fn row_for(cut: Cut) -> Private<Stretch> {
  Private(cut.agent_id, Stretch { span: cut.span, is_supported: cut.is_supported })
}
