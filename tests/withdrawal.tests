// What `settle` makes of disagreements when it's given no decisions.

import stitch { Disagreement, Window }
import ./samples { Outcome, days, download, hold, missing, outcome_of, paid, pending, withdrawn }

test "a canceled hold is withdrawn by the first later export, and stays in the history" {
  exports = [
    download("a", days(1, 10), [hold()]),
    download("b", days(1, 20), []),
    download("c", days(1, 25), []),
  ]
  expect outcome_of(exports) == Outcome { dropped: [withdrawn(0, "b")] }

  settled = stitch.settle(exports)
  expect settled.kept_rows() == [] and samples.rows_of(settled.history) == [hold()]
  expect settled.history.disagreements == [missing(0, "b"), missing(0, "c")]
}

test "an export that has only part of the hold's day doesn't withdraw it" {
  cut = download("b", days(8, 20, starts_partway: true), [])
  expect outcome_of([download("a", days(1, 10), [hold()]), cut]) == Outcome { kept: [0] }
}

test "an export that ends sooner withdraws nothing, but one that ends on the same day does" {
  held = download("a", days(1, 10), [hold()])
  expect outcome_of([held, download("b", days(1, 9), [])])
    == Outcome { kept: [0], open: [missing(0, "b")] }

  same_day = download("b", days(1, 10, ends_partway: each(false, true)), [])
  expect outcome_of([held, same_day]) == Outcome { dropped: [withdrawn(0, "b")] }
}

test "a posted row that the bank corrected is only withdrawn with `withdraw_final`" {
  exports = [
    download("a", days(1, 10), [paid(5, "shop", 4000)]),
    download("b", days(1, 20), [paid(5, "shop", 3900)]),
  ]
  expect outcome_of(exports) == Outcome { kept: [0, 1], open: [missing(0, "b")] }
  expect stitch.settle(exports).kept == [0, 1]

  expect outcome_of(exports, withdraw_final: true)
    == Outcome { kept: [1], dropped: [withdrawn(0, "b")] }
  expect stitch.settle(exports, withdraw_final: true).kept_rows().sum(row => row.cents) == 3900
}

test "a hold that comes back is kept, until it vanishes again" {
  exports = [
    download("a", days(1, 10), [hold()]),
    download("b", days(1, 20), []),
    download("c", days(1, 25), [hold()]),
    download("d", days(1, 28), []),
  ]
  expect outcome_of(exports[..3]) == Outcome { kept: [0] }
  expect outcome_of(exports) == Outcome { dropped: [withdrawn(0, "d")] }
}

test "an export has to be later than every export with the hold, and not just the last" {
  exports = [
    download("a", days(1, 25), [hold()]),
    download("b", days(1, 10), [hold()]),
    download("c", days(1, 20), []),
  ]
  expect outcome_of(exports) == Outcome { kept: [0], open: [missing(0, "c")] }
}

test "only one of two identical holds is withdrawn, if the other is still listed" {
  exports = [download("a", days(1, 10), [hold(), hold()]), download("b", days(1, 20), [hold()])]
  expect outcome_of(exports) == Outcome { kept: [0], dropped: [withdrawn(1, "b")] }
}

test "an unconfirmed pair is never withdrawn, though a confirmed one may be" {
  held = download("a", days(1, 9), [pending(8, "cafe")])
  empty = download("c", days(10, 25), [])

  unconfirmed = [held, download("b", days(10, 20), [paid(14, "cafe")]), empty]
  expect outcome_of(unconfirmed, withdraw_final: true)
    == Outcome { kept: [0], open: [missing(0, "c")] }

  confirmed = [held, download("b", days(8, 20), [paid(14, "cafe")]), empty]
  expect outcome_of(confirmed, withdraw_final: true) == Outcome { dropped: [withdrawn(0, "c")] }
}

test "a hold that posts outside the window is withdrawn, so its charge still counts once" {
  charge = paid(12, "hotel", 10_000)
  exports = [download("a", days(1, 10), [hold()]), download("b", days(1, 20), [charge])]
  window = Window { days_after: 3 }
  settled = stitch.settle(exports, window)
  expect settled.history == stitch.join(exports, window)
  expect settled.dropped == [withdrawn(0, "b")] and settled.kept_rows() == [charge]
}

test "a row arrived late if any export that lists it is later than the one that lacks it" {
  coffee = paid(5, "cafe")
  last_day = each(14, 15, 16)
  exports = [
    download("a", days(1, 25), [coffee]),
    download("b", days(1, 15), []),
    download("c", days(1, last_day), [coffee]),
    download("d", days(1, 10), [coffee]),
  ]
  expect outcome_of(exports, withdraw_final: each(false, true))
    == Outcome { kept: [0], open: if last_day == 14 { [missing(0, "b")] } else { [] } }
}

test "a row outside its export's period stays open, though a later export lists it" {
  exports = [
    download("a", days(1, 10), [paid(12, "cafe")]),
    download("b", days(1, 20), [paid(12, "cafe")]),
  ]
  outside = Disagreement { entry_index: 0, export_name: "a", kind: :outside_period }
  expect outcome_of(exports) == Outcome { kept: [0], open: [outside] }
}

test "with no exports there's nothing to settle" { expect outcome_of([]) == Outcome {} }
