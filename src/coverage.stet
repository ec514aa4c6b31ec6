// Says whether any of many exports covers a day, and which ones do, without a look at each.

import ./exports { Export, Record }
import ./period { DayPart, Period, covered_part, fully_covers, touches }

// The days that some periods cover between them.
pub type Coverage {
  pub readonly periods: List<Period>,
  // The days that any of them covers fully, and the days that any covers at all.
  pub readonly whole: Days,
  pub readonly touched: Days,
}
  claim every day: Int {
    @whole.has(day) == @periods.any(period => fully_covers(period, day))
  }
  claim every day: Int {
    @touched.has(day) == @periods.any(period => touches(period, day))
  }

pub fn Coverage.new(take periods: List<Period>) -> Coverage {
  claim result.periods == old periods

  Coverage { whole: whole_days(periods), touched: touched_days(periods), periods }
}

fn whole_days(periods: [Period]) -> Days {
  claim every day: Int {
    result.has(day) == periods.any(period => fully_covers(period, day))
  }

  Days(periods.map(period => Span {
    first: period.first.day_number() + Int(period.starts_partway),
    last: period.last.day_number() - Int(period.ends_partway),
  }))
}

fn touched_days(periods: [Period]) -> Days {
  claim every day: Int {
    result.has(day) == periods.any(period => touches(period, day))
  }

  Days(periods.map(period => Span {
    first: period.first.day_number(),
    last: period.last.day_number(),
  }))
}

// This is empty if `last` is before `first`.
data Span { first: Int, last: Int }

// The days that are in any of some spans.
pub type Days {
  // The spans' first days, in ascending order.
  firsts: List<Int>,
  // For each of those, the latest day of any span so far.
  reaches: List<Int>,
} where reaches.size == firsts.size

fn Days.new(take spans: List<Span>) -> Days {
  claim every day: Int {
    result.has(day) == any span in old spans { span.first <= day <= span.last }
  }

  spans.sort_by_int(span => span.first)
  var reaches = List<Int>()
  for at, span in spans {
    invariant reaches.size == at
    invariant every to in 0..at {
      any nth in 0..to + 1 { spans[nth].last == reaches[to] }
    }

    invariant every to in 0..at {
      every nth in 0..to + 1 { spans[nth].last <= reaches[to] }
    }

    reaches.push(max(span.last, reaches.last() else span.last))
  }

  Days { firsts: spans.map(span => span.first), reaches }
}

pub fn Days.has(self, day: Int) -> Bool {
  begun = @firsts.partition_point(first => first <= day)
  begun > 0 and day <= @reaches[begun - 1]
}

// Returns the names of the exports that fully cover each of these days, in the exports' order.
pub fn names_covering<Row: Record>(
  exports: [Export<Row>],
  take days: List<Int>,
) -> Map<Int, List<Text>> {
  claim every day, names in result {
    every name: Text { names.has(name) == is_covered_by(exports, name, day) }
  }

  days.sort()
  days.dedup()
  var names = List.filled(days.size, List<Text>())
  for done, given in exports {
    invariant names.size == days.size and every nth, day in days {
      every name: Text {
        names[nth].has(name) == is_covered_by(exports[..done], name, day)
      }
    }

    start = days.partition_point(day => day < given.period.first.day_number())
    end = days.partition_point(day => day <= given.period.last.day_number())
    for at in start..end {
      invariant names.size == days.size and every nth, day in days {
        every name: Text {
          is_added = nth < at and name == given.name and fully_covers(given.period, day)
          names[nth].has(name) == (is_added or is_covered_by(exports[..done], name, day))
        }
      }

      if covered_part(given.period, days[at]) is :whole { names[at].push(given.name) }
    }
  }

  var by_day = Map<Int, List<Text>>()
  for at, day in days { by_day[day] = names[at] }

  by_day
}

// The part of the row's day that this export covers.
pub fn part_of_day<Row: Record>(given: Export<Row>, row: Row) -> DayPart {
  covered_part(given.period, row.date().day_number())
}

pub spec fn is_covered_by<Row: Record>(exports: [Export<Row>], name: Str, day: Int) -> Bool {
  any given in exports { given.name == name and fully_covers(given.period, day) }
}
