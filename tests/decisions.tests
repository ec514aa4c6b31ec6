// How the caller's decisions change what `settle` keeps, drops and leaves open.

import json { Json }
import stitch { Decision, Export, NameClash, UnknownRow }
import ./samples {
  Outcome, Payment, days, decided, download, drop, hold, keep, missing, outcome_of, paid, pending,
  withdrawn,
}

fn canceled_hold() -> List<Export<Payment>> {
  [download("a", days(1, 10), [hold()]), download("b", days(1, 20), [])]
}

test "a decision overrules withdrawal, and the last one on an entry wins" {
  expect outcome_of(canceled_hold(), [keep("a", 0)]) == Outcome { kept: [0] }
  expect outcome_of(canceled_hold(), [keep("a", 0), drop("a", 0)])
    == Outcome { dropped: [decided(0, 1)] }
  expect outcome_of(canceled_hold(), [drop("a", 0), keep("a", 0)]) == Outcome { kept: [0] }
}

test "a repeat doesn't bring a hold back, and a decision that names it falls on its first copy" {
  exports = canceled_hold() + [download("a2", days(1, 10), [hold()])]
  expect outcome_of(exports) == Outcome { dropped: [withdrawn(0, "b")] }
  expect outcome_of(exports, [keep("a2", 0)]) == Outcome { kept: [0] }
}

test "dropping a hold doesn't hide the charge if it posts after all" {
  held = download("a", days(1, 10), [hold()])
  expect outcome_of([held], [drop("a", 0)]) == Outcome { dropped: [decided(0, 0)] }

  exports = [held, download("b", days(1, 20), [paid(12, "hotel", 10_000)])]
  expect outcome_of(exports, [drop("a", 0)]) == Outcome { kept: [0], lapsed: [0] }
  expect outcome_of(exports, [drop("b", 0), keep("a", 0)])
    == Outcome { dropped: [decided(0, 0)], lapsed: [1] }
}

test "a lapsed decision neither closes a disagreement nor stops a withdrawal" {
  exports = [
    download("a", days(1, 10), [hold()]),
    download("b", days(1, 20), [paid(12, "hotel", 10_000)]),
    download("c", days(1, 25), []),
  ]
  expect outcome_of(exports, [keep("a", 0)])
    == Outcome { kept: [0], open: [missing(0, "c")], lapsed: [0] }
  expect outcome_of(exports, [keep("a", 0)], withdraw_final: true)
    == Outcome { dropped: [withdrawn(0, "c")], lapsed: [0] }
}

test "a decision on any source of an entry closes its disagreements" {
  exports = [
    download("a", days(1, 10), [paid(12, "cafe")]),
    download("b", days(1, 20), [paid(12, "cafe")]),
  ]
  expect outcome_of(exports, [keep("b", 0)]) == Outcome { kept: [0] }
  expect outcome_of(exports, [keep("b", 0), drop("a", 0)]) == Outcome { dropped: [decided(0, 1)] }
}

test "an unconfirmed pair can be dropped by naming its posted row" {
  exports = [
    download("a", days(1, 9), [pending(8, "cafe")]),
    download("b", days(10, 20), [paid(14, "cafe")]),
  ]
  expect outcome_of(exports, [drop("b", 0)]) == Outcome { dropped: [decided(0, 0)] }
}

test "a decision may fall on the twin that's still listed, while the other is withdrawn" {
  exports = [download("a", days(1, 10), [hold(), hold()]), download("b", days(1, 20), [hold()])]
  expect outcome_of(exports, [drop("a", 0)])
    == Outcome { dropped: [decided(0, 0), withdrawn(1, "b")] }
  expect outcome_of(exports, [drop("a", 1)]) == Outcome { kept: [0], dropped: [decided(1, 0)] }
}

test "a kept hold is counted beside its charge, if that posts outside the window" {
  exports = [
    download("a", days(1, 10), [hold()]),
    download("b", days(1, 20), [paid(16, "hotel", 10_000)]),
  ]
  expect outcome_of(exports, [keep("a", 0)]) == Outcome { kept: [0, 1] }
}

test "the first decision that names no row fails the call" {
  expect stitch.settle(canceled_hold(), decisions: [
    keep("a", 0),
    keep("a", 1),
    keep("z", 0),
  ]) fails UnknownRow { export_name: "a", row_index: 1 }
  expect stitch.settle(canceled_hold(), decisions: [keep("z", 0)]) fails UnknownRow {
    export_name: "z",
    row_index: 0,
  }

  expect stitch.settle(canceled_hold(), decisions: [drop("a", -1)]) fails UnknownRow {
    export_name: "a",
    row_index: -1,
  }
}

test "an unknown row of a repeat is reported under the name that the decision gave" {
  exports = canceled_hold() + [download("a2", days(1, 10), [hold()])]
  expect stitch.settle(exports, decisions: [keep("a2", 1)]) fails UnknownRow {
    export_name: "a2",
    row_index: 1,
  }
}

test "a name clash comes before an unknown row" {
  exports = canceled_hold().map(given => Export { ..given, name: "a" })
  expect stitch.settle(exports, decisions: [keep("z", 0)]) fails NameClash { name: "a" }
}

data Saved { decisions: List<Decision> }

Saved is Json

test "a caller can save decisions in a record of its own" {
  saved = Saved { decisions: [keep("a", 0), drop("b", 3)] }
  expect json.decode<Saved>(json.encode(saved)) == saved
}
