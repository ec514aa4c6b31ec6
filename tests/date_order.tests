// Examples of taking exports in date order.

import stitch { Export, NameClash }
import ./samples { Payment, days, download, paid, rows_of, sources_of }

// The order in which the exports are taken, as shown by the sources of a row that they all list.
fn order_taken(exports: [Export<Payment>]) -> List<Text> {
  listing = exports.map(given => Export { ..given, rows: [paid(1, "cafe", memo: given.name)] })
  history = stitch.join(listing, in_date_order: true)
  history.entries[0].sources.map(source => copy source.export_name)
}

test "exports are taken by last day, then with one that ends partway first, and then by name" {
  exports = [
    download("e", days(1, 9), []),
    download("c", days(1, 10, ends_partway: true), []),
    download("d", days(1, 10, ends_partway: true), []),
    download("b", days(1, 10), []),
    download("a", days(1, 11, ends_partway: true), []),
  ]
  expect order_taken(exports) == ["e", "c", "d", "b", "a"]
  expect order_taken(exports.reversed()) == ["e", "c", "d", "b", "a"]
}

test "names are compared by their code points, from the left" {
  // In UTF-16, the last two would be the other way around.
  names: List<Text> = [
    "",
    "10",
    "2",
    "B",
    "a",
    "card",
    "card 10",
    "card 2",
    "z",
    "é",
    "\u{FF5E}",
    "\u{1F600}",
  ]
  exports = names.map(name => download(name, days(1, 10), []))
  expect order_taken(exports) == names and order_taken(exports.reversed()) == names
}

test "the start of a period plays no part in the order" {
  starts = [days(1, 10), days(1, 10, starts_partway: true), days(5, 10)]
  exports = [download("b", starts[each(0..3)], []), download("a", starts[each(0..3)], [])]
  expect order_taken(exports) == ["a", "b"]
}

test "the version that's shown and the order of sources go by date order" {
  exports = [
    download("b", days(1, 20), [paid(5, "cafe", memo: "new")]),
    download("a", days(1, 10), [paid(5, "cafe", memo: "old")]),
  ]
  by_date = stitch.join(exports, in_date_order: true)
  expect rows_of(by_date) == [paid(5, "cafe", memo: "new")] and sources_of(by_date) == ["a0 b0"]

  as_given = stitch.join(exports)
  expect rows_of(as_given) == [paid(5, "cafe", memo: "old")] and sources_of(as_given) == ["b0 a0"]
}

test "a repeat doesn't take its first copy's place, even if its name sorts sooner" {
  first = download("card.csv", days(1, 10), [paid(5, "cafe")])
  again = Export { ..first, name: "card (1).csv" }
  expect stitch.join([first, again], in_date_order: true) == stitch.join([first])
}

test "the name clash that's reported is the first one given" {
  exports = [
    download("y", days(1, 20), []),
    download("y", days(1, 21), []),
    download("x", days(1, 5), []),
    download("x", days(1, 6), []),
  ]
  expect stitch.join(exports, in_date_order: true) fails NameClash { name: "y" }
}

test "no exports at all give an empty history" {
  expect stitch.join(List<Export<Payment>>(), in_date_order: true) == stitch.History<Payment> {
    entries: [],
    gaps: [],
    disagreements: [],
    possible_repeats: [],
    unconfirmed_pairs: [],
  }
}
