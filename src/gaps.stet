// Finds the days that no export fully covers.

import time { Date }
import ./period { Period, covered_part, fully_covers, touches }

// A run of days, including both ends, that no export fully covers. If `is_partly_covered`, some
// export covers a part of each day, and otherwise none covers any of them.
pub data Gap { first: Date, last: Date, is_partly_covered: Bool }

// Returns the gaps between the earliest day of any period and the latest, in order.
pub fn find_gaps(periods: [Period]) -> List<Gap> {
  var day: Int = periods.map(period => period.first.day_number()).min() else return []
  var gaps = List<Gap>()
  while next_change(periods, day) is some(next) {
    if not periods.any(period => covered_part(period, day) is :whole) {
      add_gap(edit gaps, Gap {
        first: Date.from_day_number(day),
        last: Date.from_day_number(next - 1),
        is_partly_covered: periods.any(period => covered_part(period, day) is not :nothing),
      })
    }

    day = next
  }

  gaps
}

// Returns the next day that may be covered differently from this one, or none if every period is
// over. Stepping by these makes a period of centuries cost no more than one of a week.
fn next_change(periods: [Period], day: Int) -> Int? {
  periods.filter_map(period => next_boundary(period, day)).min()
}

fn next_boundary(period: Period, day: Int) -> Int? {
  first = period.first.day_number()
  last = period.last.day_number()
  if day > last { return none }
  if day < first { first } else if day == first or day == last { day + 1 } else { last }
}

// Adds a gap, or lengthens the last one if this one continues it.
fn add_gap(edit gaps: List<Gap>, gap: Gap) {
  if edit gaps.last() is some(previous)
      and previous.is_partly_covered == gap.is_partly_covered
      and previous.last.day_number() + 1 == gap.first.day_number() {
    previous.last = gap.last
  } else {
    gaps.push(gap)
  }
}
