// Finds the days that no export fully covers.

import time { Date }
import ./period { Period, covered_part, fully_covers, touches }

// A run of days, including both ends, that no export fully covers. If `is_partly_covered`, some
// export covers a part of each day, and otherwise none covers any of them.
pub data Gap { first: Date, last: Date, is_partly_covered: Bool }
  where first.day_number() <= last.day_number()

// Returns the gaps between the earliest day of any period and the latest, in order.
pub fn find_gaps(periods: [Period]) -> List<Gap> {
  claim are_gaps_of(result, periods)

  var day: Int = periods.map(period => period.first.day_number()).min() else return []
  var gaps = List<Gap>()
  while next_change(periods, day) is some(next) {
    invariant periods.any(period => period.first.day_number() <= day)
    invariant every gap in gaps { is_true_gap(gap, periods) }
    invariant every earlier: Int {
      if earlier < day and is_uncovered(periods, earlier) { gaps.any(gap => gap.has(earlier)) }
    }

    decreases 3_000_000 - day

    if not periods.any(period => covered_part(period, day) is :whole) {
      gap = Gap {
        first: Date.from_day_number(day),
        last: Date.from_day_number(next - 1),
        is_partly_covered: periods.any(period => covered_part(period, day) is not :nothing),
      }

      prove is_true_gap(gap, periods)
      add_gap(edit gaps, gap)
    }

    day = next
  }

  gaps
}

// Returns the next day that may be covered differently from this one, or none if every period is
// over. Stepping by these makes a period of centuries cost no more than one of a week.
fn next_change(periods: [Period], day: Int) -> Int? {
  claim if result is some(next) {
    next > day
      and periods.any(period => next - 1 <= period.last.day_number())
      and every period in periods { is_steady(period, day, next) }
  } else {
    every period in periods { period.last.day_number() < day }
  }

  periods.filter_map(period => next_boundary(period, day)).min()
}

fn next_boundary(period: Period, day: Int) -> Int? {
  first = period.first.day_number()
  last = period.last.day_number()
  if day > last { return none }
  if day < first { first } else if day == first or day == last { day + 1 } else { last }
}

// Adds a gap, or lengthens the last one if this one continues it.
fn add_gap(edit gaps: List<Gap>, gap: Gap) {
  claim every day: Int {
    gaps.any(one => one.has(day)) == (gap.has(day) or (old gaps).any(one => one.has(day)))
  }

  claim every kept in gaps {
    every day: Int {
      if kept.has(day) {
        (old gaps + [gap]).any(
          one => one.has(day) and one.is_partly_covered == kept.is_partly_covered
        )
      }
    }
  }

  if edit gaps.last() is some(previous)
      and previous.is_partly_covered == gap.is_partly_covered
      and previous.last.day_number() + 1 == gap.first.day_number() {
    previous.last = gap.last
  } else {
    gaps.push(gap)
  }
}

// Every day in a gap is uncovered, and every uncovered day is in a gap.
pub spec fn are_gaps_of(gaps: [Gap], periods: [Period]) -> Bool {
  (every gap in gaps { is_true_gap(gap, periods) }) and every day: Int {
    if is_uncovered(periods, day) { gaps.any(gap => gap.has(day)) }
  }
}

spec fn is_true_gap(gap: Gap, periods: [Period]) -> Bool {
  every day: Int {
    if gap.has(day) {
      is_uncovered(periods, day)
        and gap.is_partly_covered == periods.any(period => touches(period, day))
    }
  }
}

spec fn is_uncovered(periods: [Period], day: Int) -> Bool {
  periods.any(period => period.first.day_number() <= day)
    and periods.any(period => day <= period.last.day_number())
    and not periods.any(period => fully_covers(period, day))
}

spec fn Gap.has(self, day: Int) -> Bool { @first.day_number() <= day <= @last.day_number() }

spec fn is_steady(period: Period, from: Int, until: Int) -> Bool {
  every day in from..until {
    touches(period, day) == touches(period, from)
      and fully_covers(period, day) == fully_covers(period, from)
  }
}

pub proof fn same_periods_same_gaps(gaps: [Gap], a: [Period], b: [Period]) {
  require a.all(period => b.has(period)) and b.all(period => a.has(period))
  require are_gaps_of(gaps, a)

  claim are_gaps_of(gaps, b)

  prove every day: Int { is_uncovered(a, day) == is_uncovered(b, day) }
  prove every day: Int {
    a.any(period => touches(period, day)) == b.any(period => touches(period, day))
  }
}
