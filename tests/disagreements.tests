import stitch { Disagreement }
import ./samples { days, download, missing, paid, rows_of, sources_of }

test "a row is reported for each export that fully covers its date and lacks it, and is kept" {
  history = stitch.join([
    download("a", days(1, 10), [paid(2, "rent"), paid(8, "cafe")]),
    download("b", days(8, 15), []),
    download("c", days(5, 8), []),
    download("d", days(9, 20), []),
  ])
  expect rows_of(history) == [paid(2, "rent"), paid(8, "cafe")]
  expect history.disagreements == [missing(1, "b"), missing(1, "c")]
}

test "counts that differ are a disagreement about the extra rows" {
  coffee = paid(8, "cafe")
  history = stitch.join([
    download("a", days(1, 10), [coffee]),
    download("b", days(5, 15), [coffee, coffee, coffee]),
  ])
  expect history.disagreements == [missing(1, "a"), missing(2, "a")]
}

test "a change in a stable field is a disagreement both ways" {
  history = stitch.join([
    download("a", days(1, 10), [paid(8, "cafe", 350)]),
    download("b", days(5, 15), [paid(8, "cafe", 530)]),
  ])
  expect history.disagreements == [missing(0, "b"), missing(1, "a")]
}

test "an export may lack rows on a day that it covers partly" {
  coffee = paid(8, "cafe")
  partial = each(days(1, 8, ends_partway: true), days(8, 20, starts_partway: true))
  history = stitch.join([
    download("a", partial, [coffee]),
    download("b", days(5, 15), [coffee, coffee, paid(8, "bus")]),
  ])
  expect sources_of(history) == ["a0 b0", "b1", "b2"]
  expect history.disagreements == [] and history.possible_repeats == []
}

test "a row from a part of a day is still missing from an export of the whole day" {
  history = stitch.join([
    download("a", days(1, 8, ends_partway: true), [paid(8, "cafe")]),
    download("b", days(8, 15), []),
  ])
  expect history.disagreements == [missing(0, "b")]
}

test "a row in both the beginning and the end of a day may be two, until an export settles it" {
  coffee = paid(8, "cafe")
  morning = download("a", days(1, 8, ends_partway: true), [paid(8, "bus"), coffee])
  evening = download("b", days(8, 15, starts_partway: true), [coffee])
  history = stitch.join([morning, evening])
  expect sources_of(history) == ["a0", "a1 b0"]
  expect history.possible_repeats == [1] and history.disagreements == []

  settled = stitch.join([morning, evening, download("c", days(8, 8), morning.rows + [coffee])])
  expect rows_of(settled) == [paid(8, "bus"), coffee, coffee] and settled.possible_repeats == []
}

test "two beginnings of a day overlap for certain, and so do two ends" {
  (first, second) = each(
    (days(1, 8, ends_partway: true), days(5, 8, ends_partway: true)),
    (days(8, 9, starts_partway: true), days(8, 15, starts_partway: true)),
  )
  history =
    stitch.join([download("a", first, [paid(8, "cafe")]), download("b", second, [paid(8, "cafe")])])
  expect sources_of(history) == ["a0 b0"] and history.possible_repeats == []
}

test "a row outside its export's period is joined like any other, and reported" {
  history = stitch.join([
    download("a", days(1, 10), [paid(11, "cafe")]),
    download("b", days(5, 15), [paid(11, "cafe"), paid(11, "bus")]),
  ])
  expect sources_of(history) == ["a0 b0", "b1"]
  expect history.disagreements
    == [Disagreement { entry_index: 0, export_name: "a", kind: :outside_period }]
}
