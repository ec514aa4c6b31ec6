// Examples of taking exports in date order.

import stitch { Decision, Export, NameClash, UnknownRow }
import ./samples {
  Outcome, Payment, days, decided, download, drop, hold, keep, missing, outcome_of, paid, rows_of,
  sources_of, withdrawn,
}

// The order in which the exports are taken, as shown by the sources of a row that they all list.
fn order_taken(exports: [Export<Payment>]) -> List<Text> {
  listing = exports.map(given => Export { ..given, rows: [paid(1, "cafe", memo: given.name)] })
  history = stitch.join(listing, in_date_order: true)
  history.entries[0].sources.map(source => copy source.export_name)
}

fn outcome_by_date(exports: [Export<Payment>], decisions: [Decision] = []) -> Outcome {
  outcome_of(exports, decisions, in_date_order: true)
}

test "exports are taken by last day, then with one that ends partway first, and then by name" {
  exports = [
    download("e", days(1, 9), []),
    download("c", days(1, 10, ends_partway: true), []),
    download("d", days(1, 10, ends_partway: true), []),
    download("b", days(1, 10), []),
    download("a", days(1, 11, ends_partway: true), []),
  ]
  expect order_taken(exports) == ["e", "c", "d", "b", "a"]
  expect order_taken(exports.reversed()) == ["e", "c", "d", "b", "a"]
}

test "names are compared by their code points, from the left" {
  // In UTF-16, the last two would be the other way around.
  names: List<Text> = [
    "",
    "10",
    "2",
    "B",
    "a",
    "card",
    "card 10",
    "card 2",
    "z",
    "é",
    "\u{FF5E}",
    "\u{1F600}",
  ]
  exports = names.map(name => download(name, days(1, 10), []))
  expect order_taken(exports) == names and order_taken(exports.reversed()) == names
}

test "the start of a period plays no part in the order" {
  starts = [days(1, 10), days(1, 10, starts_partway: true), days(5, 10)]
  exports = [download("b", starts[each(0..3)], []), download("a", starts[each(0..3)], [])]
  expect order_taken(exports) == ["a", "b"]
}

test "the version that's shown and the order of sources go by date order" {
  exports = [
    download("b", days(1, 20), [paid(5, "cafe", memo: "new")]),
    download("a", days(1, 10), [paid(5, "cafe", memo: "old")]),
  ]
  by_date = stitch.join(exports, in_date_order: true)
  expect rows_of(by_date) == [paid(5, "cafe", memo: "new")] and sources_of(by_date) == ["a0 b0"]

  as_given = stitch.join(exports)
  expect rows_of(as_given) == [paid(5, "cafe", memo: "old")] and sources_of(as_given) == ["b0 a0"]
}

test "a repeat doesn't take its first copy's place, even if its name sorts sooner" {
  first = download("card.csv", days(1, 10), [paid(5, "cafe")])
  again = Export { ..first, name: "card (1).csv" }
  expect stitch.join([first, again], in_date_order: true) == stitch.join([first])
}

test "the name clash that's reported is the first one given" {
  exports = [
    download("y", days(1, 20), []),
    download("y", days(1, 21), []),
    download("x", days(1, 5), []),
    download("x", days(1, 6), []),
  ]
  expect stitch.join(exports, in_date_order: true) fails NameClash { name: "y" }
  expect stitch.settle(exports, in_date_order: true) fails NameClash { name: "y" }
}

test "no exports at all give an empty history" {
  expect outcome_by_date([]) == Outcome {}
  expect stitch.join(List<Export<Payment>>(), in_date_order: true) == stitch.History<Payment> {
    entries: [],
    gaps: [],
    disagreements: [],
    possible_repeats: [],
    unconfirmed_pairs: [],
  }
}

test "a canceled hold is withdrawn even if the newer export is given first" {
  exports = [download("b", days(1, 20), []), download("a", days(1, 10), [hold()])]
  expect outcome_by_date(exports) == Outcome { dropped: [withdrawn(0, "b")] }
  expect outcome_of(exports) == Outcome { kept: [0], open: [missing(0, "b")] }
}

test "disagreements and the export that's named for a withdrawal go by date order" {
  a = download("a", days(1, 10), [hold()])
  b = download("b", days(1, 20), [])
  c = download("c", days(1, 25), [])
  exports = each([a, b, c], [a, c, b], [b, a, c], [b, c, a], [c, a, b], [c, b, a])
  expect stitch.join(exports, in_date_order: true).disagreements
    == [missing(0, "b"), missing(0, "c")]
  expect outcome_by_date(exports) == Outcome { dropped: [withdrawn(0, "b")] }
}

test "the export that ends later withdraws a hold, whatever its name and its start" {
  exports = [download("a", days(1, 20), []), download("z", days(5, 10), [hold()])]
  expect outcome_by_date(exports) == Outcome { dropped: [withdrawn(0, "a")] }
}

test "a hold in an export that ends partway is replaced by the one that has the whole day" {
  charge = paid(9, "hotel", 10_000)
  exports = [
    download("a", days(1, 10), [charge]),
    download("z", days(1, 10, ends_partway: true), [hold()]),
  ]
  history = stitch.join(exports, in_date_order: true)
  expect rows_of(history) == [charge] and sources_of(history) == ["z0 a0"]
  expect outcome_by_date(exports) == Outcome { kept: [0] }

  expect stitch.join(exports).entries.size == 2
  expect outcome_of(exports) == Outcome { kept: [0, 1], open: [missing(1, "z")] }
}

fn ending_alike(empty_name: Str, holding_name: Str) -> List<Export<Payment>> {
  [download(empty_name, days(1, 10), []), download(holding_name, days(5, 10), [hold()])]
}

test "between exports that end alike, the name decides which is later" {
  expect outcome_by_date(ending_alike("card 2", "card 10"))
    == Outcome { dropped: [withdrawn(0, "card 2")] }
  expect outcome_by_date(ending_alike("a", "B")) == Outcome { dropped: [withdrawn(0, "a")] }
  expect outcome_by_date(ending_alike("card 10", "card 2")) == Outcome { kept: [0] }
}

fn corrected_shop() -> List<Export<Payment>> {
  [
    download("b", days(1, 20), [paid(5, "shop", 3900)]),
    download("a", days(1, 10), [hold(), paid(5, "shop", 4000)]),
  ]
}

test "rows keep their places, and decisions keep their order and indexes" {
  expect rows_of(stitch.join(corrected_shop(), in_date_order: true))
    == [paid(5, "shop", 4000), paid(5, "shop", 3900), hold()]
  expect outcome_by_date(corrected_shop(), [keep("b", 0), drop("a", 1)])
    == Outcome { kept: [1], dropped: [decided(0, 1), withdrawn(2, "b")] }
}

test "the unknown row that's reported is the first decision's" {
  decisions = [keep("b", 5), keep("a", 7)]
  expect stitch.settle(
    corrected_shop(),
    decisions: decisions,
    in_date_order: true,
  ) fails UnknownRow { export_name: "b", row_index: 5 }
}

test "a repeat whose name sorts sooner doesn't bring a hold back" {
  exports = [download("b", days(1, 10), [hold()]), download("c", days(1, 10), [])]
  again = download("a", days(1, 10), [])
  expect outcome_by_date(exports + [again]) == Outcome { dropped: [withdrawn(0, "c")] }

  // If it's given before the other copy, it's the one that counts.
  expect outcome_by_date([again] + exports) == Outcome { kept: [0] }
}

test "a decision may name either copy of a repeat" {
  exports = [
    download("c", days(1, 20), []),
    download("b", days(1, 10), [hold()]),
    download("a", days(1, 10), [hold()]),
  ]
  expect outcome_by_date(exports, [keep(each("a", "b"), 0)]) == Outcome { kept: [0] }
}
