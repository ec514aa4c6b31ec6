// Finds the days that no export fully covers.

import time { Date }
import ./coverage { Coverage }
import ./period { Period, fully_covers, touches }

// A run of days, including both ends, that no export fully covers. If `is_partly_covered`, some
// export covers a part of each day, and otherwise none covers any of them.
pub data Gap { first: Date, last: Date, is_partly_covered: Bool }
  where first.day_number() <= last.day_number()

// Returns the gaps between the earliest day of any period and the latest, in order.
pub fn find_gaps(covered: Coverage) -> List<Gap> {
  claim are_gaps_of(result, covered.periods)

  Coverage { periods, whole, touched } = covered
  if periods.is_empty() { return [] }
  changes = changes_of(periods)
  prove every period in periods {
    (first, last) = (period.first.day_number(), period.last.day_number())
    changes.has(first) and changes.has(first + 1) and changes.has(last) and changes.has(last + 1)
  }

  var gaps = List<Gap>()
  for at in 1..changes.size {
    invariant every gap in gaps { is_true_gap(gap, periods) }
    invariant every earlier: Int {
      if earlier < changes[at - 1] and is_uncovered(periods, earlier) {
        gaps.any(gap => gap.has(earlier))
      }
    }

    (day, next) = (changes[at - 1], changes[at])
    prove changes.has(day) and changes.has(next)
    prove periods.any(period => period.first.day_number() <= day)
    prove periods.any(period => next - 1 <= period.last.day_number())
    prove every period in periods { is_steady(period, day, next) }
    if whole.has(day) { continue }

    gap = Gap {
      first: Date.from_day_number(day),
      last: Date.from_day_number(next - 1),
      is_partly_covered: touched.has(day),
    }

    prove is_true_gap(gap, periods)
    add_gap(edit gaps, gap)
  }

  gaps
}

// Returns the days that may be covered differently from the day before, in order. Stepping by these
// makes a period of centuries cost no more than one of a week.
fn changes_of(periods: [Period]) -> List<Int> {
  claim every j in 0..result.size {
    every i in 0..j { result[i] < result[j] }
  }

  claim every day: Int {
    result.has(day) == periods.any(period => changes_on(period, day))
  }

  var changes = List<Int>()
  for at, period in periods {
    invariant every day: Int {
      changes.has(day) == periods[..at].any(done => changes_on(done, day))
    }

    (first, last) = (Int(period.first.day_number()), Int(period.last.day_number()))
    changes.extend([first, first + 1, last, last + 1])
  }

  changes.sort()
  changes.dedup()
  changes
}

// Adds a gap, or lengthens the last one if this one continues it.
fn add_gap(edit gaps: List<Gap>, gap: Gap) {
  claim every day: Int {
    gaps.any(one => one.has(day)) == (gap.has(day) or (old gaps).any(one => one.has(day)))
  }

  claim every after in gaps {
    every day: Int {
      if after.has(day) {
        (old gaps + [gap]).any(
          one => one.has(day) and one.is_partly_covered == after.is_partly_covered
        )
      }
    }
  }

  if edit gaps.last() is some(previous)
      and previous.is_partly_covered == gap.is_partly_covered
      and previous.last.day_number() + 1 == gap.first.day_number() {
    previous.last = gap.last
  } else {
    gaps.push(gap)
  }
}

// Every day in a gap is uncovered, and every uncovered day is in a gap.
pub spec fn are_gaps_of(gaps: [Gap], periods: [Period]) -> Bool {
  (every gap in gaps { is_true_gap(gap, periods) }) and every day: Int {
    if is_uncovered(periods, day) { gaps.any(gap => gap.has(day)) }
  }
}

spec fn is_true_gap(gap: Gap, periods: [Period]) -> Bool {
  every day: Int {
    if gap.has(day) {
      is_uncovered(periods, day)
        and gap.is_partly_covered == periods.any(period => touches(period, day))
    }
  }
}

spec fn is_uncovered(periods: [Period], day: Int) -> Bool {
  periods.any(period => period.first.day_number() <= day)
    and periods.any(period => day <= period.last.day_number())
    and not periods.any(period => fully_covers(period, day))
}

spec fn Gap.has(self, day: Int) -> Bool { @first.day_number() <= day <= @last.day_number() }

spec fn changes_on(period: Period, day: Int) -> Bool {
  0 <= day - period.first.day_number() <= 1 or 0 <= day - period.last.day_number() <= 1
}

spec fn is_steady(period: Period, from: Int, until: Int) -> Bool {
  every day in from..until {
    touches(period, day) == touches(period, from)
      and fully_covers(period, day) == fully_covers(period, from)
  }
}

pub proof fn same_periods_same_gaps(gaps: [Gap], a: [Period], b: [Period]) {
  require a.all(period => b.has(period)) and b.all(period => a.has(period))
  require are_gaps_of(gaps, a)

  claim are_gaps_of(gaps, b)

  prove every day: Int { is_uncovered(a, day) == is_uncovered(b, day) }
  prove every day: Int {
    a.any(period => touches(period, day)) == b.any(period => touches(period, day))
  }
}
