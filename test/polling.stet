// Times settle on many small downloads.

import stitch { Decision, Export, Period }
import ./harness { Row, date, days, is_too_slow, timed }

// There are 24 downloads a day, each of the last 5 days. The account has one row a day, so 23 of
// them are repeats.
fn hourly(nth: Int) -> Export<Row> {
  today = nth / 24
  first = max(0, today - 4)
  Export {
    name: "download {nth}",
    period: Period { ..days(first, today), ends_partway: true },
    rows: List.filled_by(today - first + 1, at => Row { day: date(first + at) }),
  }
}

fn settle_ten_years(in_date_order: Bool) {
  exports = List.filled_by(24 * 3650, hourly)
  last = Decision { export_name: exports[exports.size - 1].name, row_index: 4, action: :drop }

  (all, elapsed) = timed(() => stitch.settle(exports, in_date_order: in_date_order))
  Console.print("hourly for ten years: {elapsed.ms()} ms")
  if elapsed > 5s { panic("settling took too long") }

  decided = stitch.settle(exports, decisions: [last], in_date_order: in_date_order)
  if all.history.entries.size != 3650 or all.kept.size != 3650 or decided.kept != all.kept[..3649] {
    panic("the settlement is wrong")
  }
}

// Ways to download a row or two, again and again.
type Habit =
  | repeated
  | one_name
  | daily
  | with_gaps
  | slices_of_days
  | one_period
  | one_row
  | every_other_lacks_it
  | held_then_posted

fn Habit.download(self, nth: Int, count: Int) -> Export<Row> {
  (today, first_day) = (Row { day: date(nth) }, Row { day: date(0) })
  (period, rows): (Period, List<Row>) = match self {
    :repeated => return hourly(nth)
    :one_name => return hourly(0)
    :daily => (days(nth - 1, nth), [Row { day: date(nth - 1) }, today])
    :with_gaps => (days(2 * nth, 2 * nth), [Row { day: date(2 * nth) }])
    :slices_of_days => (slice_of(nth / 2), [Row { day: date(nth / 2), balance: nth }])
    :one_period => (slice_of(0), [Row { ..first_day, payee: "shop {nth}" }])
    :one_row => (days(0, nth), [first_day])
    :every_other_lacks_it => (days(0, nth), List.filled(nth % 2, first_day))
    :held_then_posted => (days(0, nth), [Row { ..first_day, is_pending: nth < count / 2 }])
  }

  Export { name: "download {nth}", period, rows }
}

fn slice_of(day: Int) -> Period {
  Period { ..days(day, day), starts_partway: true, ends_partway: true }
}

type Order = oldest_first | newest_first | by_date

fn time_to_settle(habit: Habit, order: Order, count: Size) -> Duration {
  var exports = List.filled_by(count, nth => habit.download(nth, count))
  if order is not :oldest_first { exports.reverse() }

  (settled, elapsed) = timed(() => stitch.settle(exports, in_date_order: order is :by_date))
  if settled.kept.is_empty() { panic("the settlement is wrong") }
  elapsed
}

// Four times the exports would take sixteen times as long if any stage compared each with each.
fn grows_evenly(habit: Habit, order: Order) -> Bool {
  (few, many) = (time_to_settle(habit, order, 25_000), time_to_settle(habit, order, 100_000))
  Console.print("{habit}, {order}: {few.ms()} ms, and {many.ms()} ms for four times as many")
  not is_too_slow(many, few, times: 6)
}

fn main() {
  for in_date_order in [false, true] { settle_ten_years(in_date_order) }

  for habit in Habit.all {
    for order in Order.all {
      if not grows_evenly(habit, order) { panic("the time grew much faster than the exports") }
    }
  }
}
