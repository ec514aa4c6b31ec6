// A pair may hide a row, if the exports that list its final form don't show what became of the
// provisional one.

import stitch { Export }
import ./samples { Payment, days, download, paid, pending, rows_of, sources_of }

// The second download doesn't reach back to the first one's pending coffee.
fn two_downloads() -> List<Export<Payment>> {
  [download("a", days(1, 9), [pending(8, "cafe")]), download("b", days(10, 20), [paid(14, "cafe")])]
}

test "a pair is listed if its final row's export doesn't fully cover the provisional date" {
  (provisional, final) = each(
    (pending(8, "cafe"), paid(14, "cafe")),
    (pending(8, "diner", 2000), paid(14, "diner", 2400)),
  )
  history = stitch.join([
    download("a", days(1, 9), [provisional]),
    download("b", each(days(10, 20), days(8, 20, starts_partway: true)), [final]),
  ])
  expect rows_of(history) == [final] and sources_of(history) == ["a0 b0"]
  expect history.gaps == [] and history.disagreements == []
  expect history.unconfirmed_pairs == [0]
}

test "a pair isn't listed if any export with its final row fully covers the provisional date" {
  reaching_back = download("c", days(8, 20), [paid(14, "cafe")])
  history = stitch.join(two_downloads()[..each(1, 2)] + [reaching_back])
  expect rows_of(history) == [paid(14, "cafe")] and history.unconfirmed_pairs == []
}

test "a download of both dates brings back the row that a pair hid" {
  both = download("c", days(8, 21), [paid(8, "cafe"), paid(14, "cafe")])
  history = stitch.join(two_downloads() + [both])
  expect rows_of(history) == both.rows and sources_of(history) == ["a0 c0", "b0 c1"]
  expect history.unconfirmed_pairs == []
}

test "a download of the provisional date that lists neither form settles nothing" {
  history = stitch.join(two_downloads() + [download("c", days(8, 9), [])])
  expect history == stitch.join(two_downloads()) and history.unconfirmed_pairs == [0]
}
