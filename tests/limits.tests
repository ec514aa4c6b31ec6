// Inputs on which the total may be wrong, and often with no warning. README.md gives each of these
// as a limit, and the owner chose to keep them as they are.

import stitch { Disagreement, Export, History, Window }
import ./samples {
  Outcome, Payment, days, download, hold, missing, outcome_of, paid, pending, rows_of, sources_of,
  withdrawn,
}

fn charge(day: Int) -> Payment { paid(day, "hotel", 10_000) }

fn reports_only(
  history: History<Payment>,
  disagreements: [Disagreement] = [],
  unconfirmed_pairs: [Size] = [],
) -> Bool {
  history.disagreements == disagreements
    and history.unconfirmed_pairs == unconfirmed_pairs
    and history.gaps == []
    and history.possible_repeats == []
}

test "a hold that no later export covers is kept beside a charge that's outside the window" {
  exports = [download("a", days(1, 10), [hold()]), download("b", days(11, 20), [charge(16)])]
  history = stitch.join(exports)
  expect rows_of(history) == [hold(), charge(16)] and reports_only(history)
  expect outcome_of(exports) == Outcome { kept: [0, 1] }

  wider = stitch.settle(exports, Window { days_after: 8 })
  expect wider.kept_rows() == [charge(16)] and sources_of(wider.history) == ["a0 b0"]
  expect reports_only(wider.history, unconfirmed_pairs: [0])
  expect wider.dropped == [] and wider.open == [] and wider.lapsed == []
}

// The hold is dated the 8th in the first export, and the 9th in the second.
fn moving_hold(last_starts_on: Int) -> List<Export<Payment>> {
  [
    download("a", days(1, 8), [hold()]),
    download("b", days(9, 10), [Payment { ..hold(), day: 9 }]),
    download("c", days(last_starts_on, 20), [charge(11)]),
  ]
}

test "a hold whose date moves is counted twice, until a download covers its first date" {
  history = stitch.join(moving_hold(last_starts_on: 9))
  expect rows_of(history) == [hold(), charge(11)] and sources_of(history) == ["a0", "b0 c0"]
  expect reports_only(history)
  expect outcome_of(moving_hold(last_starts_on: 9)) == Outcome { kept: [0, 1] }

  covered = stitch.join(moving_hold(last_starts_on: 1))
  expect covered.entries == history.entries and reports_only(covered, [missing(0, "c")])
  expect outcome_of(moving_hold(last_starts_on: 1))
    == Outcome { kept: [1], dropped: [withdrawn(0, "c")] }
}

fn passing_hold(last_ends_on: Int) -> List<Export<Payment>> {
  [
    download("a", days(1, 10), []),
    download("b", days(1, 10), [hold()]),
    download("c", days(1, last_ends_on), []),
  ]
}

test "a hold that comes and goes is kept if the last download is a repeat of the first" {
  expect reports_only(stitch.join(passing_hold(last_ends_on: 10)), [missing(0, "a")])
  expect outcome_of(passing_hold(last_ends_on: 10)) == Outcome { kept: [0] }

  history = stitch.join(passing_hold(last_ends_on: 11))
  expect reports_only(history, [missing(0, "a"), missing(0, "c")])
  expect outcome_of(passing_hold(last_ends_on: 11)) == Outcome { dropped: [withdrawn(0, "c")] }
}

test "a memo counts in whether an export is a repeat, and so can change the number of entries" {
  (a, b) = (download("a", days(1, 10), [hold()]), download("b", days(1, 10), [charge(9)]))
  repeated = [a, b, download("c", days(1, 10), [hold()])]
  history = stitch.join(repeated)
  expect rows_of(history) == [charge(9)] and sources_of(history) == ["a0 b0"]
  expect reports_only(history) and outcome_of(repeated) == Outcome { kept: [0] }

  with_memo = Payment { ..hold(), memo: "room" }
  exports = [a, b, download("c", days(1, 10), [with_memo])]
  noted = stitch.join(exports)
  expect rows_of(noted) == [with_memo, charge(9)] and sources_of(noted) == ["a0 c0", "b0"]
  expect reports_only(noted, [missing(0, "b"), missing(1, "a"), missing(1, "c")])
  expect outcome_of(exports) == Outcome { kept: [0, 1], open: [missing(1, "c")] }
}

test "with both options, an old download that ends later withdraws a row that posted late" {
  exports = [download("old", days(1, 20), []), download("fresh", days(1, 10), [charge(9)])]
  (withdraw_final, in_date_order) = (each(false, true), each(false, true))
  history = stitch.join(exports, in_date_order: in_date_order)
  expect rows_of(history) == [charge(9)] and reports_only(history, [missing(0, "old")])

  outcome = outcome_of(exports, [], withdraw_final, in_date_order)
  if withdraw_final and in_date_order {
    expect outcome == Outcome { dropped: [withdrawn(0, "old")] }
  } else {
    expect outcome == Outcome { kept: [0], open: [missing(0, "old")] }
  }
}

test "a hold that's gone takes another's charge, until a download covers both holds" {
  earlier = Payment { ..hold(), day: 7 }
  exports = [
    download("a", days(1, 7), [earlier]),
    download("b", days(8, 9), [hold()]),
    download("c", days(8, 10), []),
    download("d", days(8, 15), [charge(12)]),
  ]
  expect stitch.settle(exports).kept_rows() == [earlier, charge(12)]
  expect stitch.settle(exports[..] + [download("e", days(7, 16), [charge(12)])]).kept_rows()
    == [charge(12)]
}

test "a hold that an exact match leaves over is kept, until a download covers its date" {
  (thirty, forty) = (pending(7, "diner", 3000), pending(8, "diner", 4000))
  tipped = [paid(9, "diner", 4000), paid(15, "diner", 5000)]
  exports = [download("a", days(1, 8), [thirty, forty]), download("b", days(8, 20), tipped)]
  expect stitch.settle(exports).kept_rows() == [thirty] + exports[1].rows
  expect stitch.settle(exports[..] + [download("c", days(7, 21), tipped)]).kept_rows() == tipped
}

fn rows_kept_from_one_day(older_name: Str, newer_name: Str) -> List<Payment> {
  period = days(1, 10, ends_partway: true)
  exports = [download(older_name, period, []), download(newer_name, period, [hold()])]
  stitch.settle(exports, in_date_order: true).kept_rows()
}

test "in date order, a browser's second download is taken first, unless the names give the time" {
  expect rows_kept_from_one_day("card.csv", "card (1).csv") == []
  expect rows_kept_from_one_day("09.30.csv", "17.45.csv") == [hold()]
}

test "in date order, a statement's charge is counted beside its hold in a download that ends later" {
  exports = [
    download("recent", days(5, 12), [hold()]),
    download("statement", days(1, 10), [charge(8)]),
  ]
  expect stitch.settle(exports, in_date_order: true).kept_rows() == [charge(8), hold()]
  expect stitch.settle(exports).kept_rows() == [charge(8)]
}
