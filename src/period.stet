// The days that an export covers, and how much of each.

import time { Date }

// The days from `first` to `last`, including both. An export that was downloaded on its last day
// `ends_partway`, and one that was cut down to its latest rows `starts_partway`.
pub data Period {
  first: Date,
  last: Date,
  starts_partway: Bool = false,
  ends_partway: Bool = false,
} where first.day_number() <= last.day_number()

pub data BackwardPeriod { first: Date, last: Date }

BackwardPeriod is Shown {
  fn text(self) -> LogLine { "a period can't start on {@first} and end on {@last}" }
}

pub fn Period.new(
  first: Date,
  last: Date,
  starts_partway: Bool = false,
  ends_partway: Bool = false,
) -> Period fails BackwardPeriod {
  if last.day_number() < first.day_number() { fail BackwardPeriod { first, last } }
  Period { first, last, starts_partway, ends_partway }
}

// The part of one day that a period covers.
pub type DayPart = nothing | beginning | middle | end | whole

// Here and in the rest of the package, a `day` is a Date's day_number.
pub fn covered_part(period: Period, day: Int) -> DayPart {
  claim (result is :whole) == fully_covers(period, day)
  claim (result is not :nothing) == touches(period, day)

  first = period.first.day_number()
  last = period.last.day_number()
  if day < first or day > last { return :nothing }
  remaining_part(period.starts_partway and day == first, period.ends_partway and day == last)
}

table remaining_part(lacks_beginning: Bool, lacks_end: Bool) -> DayPart {
  false | false => :whole
  false | true  => :beginning
  true  | false => :end
  true  | true  => :middle
}

// Claims use these two in place of covered_part, so that they don't share its mistakes.

pub spec fn touches(period: Period, day: Int) -> Bool {
  period.first.day_number() <= day <= period.last.day_number()
}

pub spec fn fully_covers(period: Period, day: Int) -> Bool {
  first_whole = period.first.day_number() + if period.starts_partway { 1 } else { 0 }
  last_whole = period.last.day_number() - if period.ends_partway { 1 } else { 0 }
  first_whole <= day <= last_whole
}
