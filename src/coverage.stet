// Says whether any of many periods covers a day, without a look at each.

import ./period { Period, fully_covers, touches }

pub fn whole_days(periods: [Period]) -> Days {
  claim every day: Int {
    result.has(day) == periods.any(period => fully_covers(period, day))
  }

  Days(periods.map(period => Span {
    first: period.first.day_number() + Int(period.starts_partway),
    last: period.last.day_number() - Int(period.ends_partway),
  }))
}

pub fn touched_days(periods: [Period]) -> Days {
  claim every day: Int {
    result.has(day) == periods.any(period => touches(period, day))
  }

  Days(periods.map(period => Span {
    first: period.first.day_number(),
    last: period.last.day_number(),
  }))
}

// This is empty if `last` is before `first`.
data Span { first: Int, last: Int }

// The days that are in any of some spans.
pub type Days {
  // The spans' first days, in ascending order.
  firsts: List<Int>,
  // For each of those, the latest day of any span so far.
  reaches: List<Int>,
} where reaches.size == firsts.size

fn Days.new(take spans: List<Span>) -> Days {
  claim every day: Int {
    result.has(day) == any span in old spans { span.first <= day <= span.last }
  }

  spans.sort_by_int(span => span.first)
  var reaches = List<Int>()
  for at, span in spans {
    invariant reaches.size == at
    invariant every to in 0..at {
      any nth in 0..to + 1 { spans[nth].last == reaches[to] }
    }

    invariant every to in 0..at {
      every nth in 0..to + 1 { spans[nth].last <= reaches[to] }
    }

    reaches.push(max(span.last, reaches.last() else span.last))
  }

  Days { firsts: spans.map(span => span.first), reaches }
}

pub fn Days.has(self, day: Int) -> Bool {
  begun = @firsts.partition_point(first => first <= day)
  begun > 0 and day <= @reaches[begun - 1]
}
