// How the overlap between exports is counted, and what the entries show.

import stitch { Export, Gap, NameClash }
import time { Date }
import ./samples { Payment, days, download, hold, march, paid, rows_of, sources_of }

test "no exports make an empty history" {
  history = stitch.join<Payment>([])
  expect history.entries == [] and history.gaps == []
}

test "a row in the overlap appears once, with both of its sources" {
  history = stitch.join([
    download("a", days(1, 10), [paid(2, "rent"), paid(8, "cafe")]),
    download("b", days(5, 15), [paid(8, "cafe"), paid(12, "cafe")]),
  ])
  expect rows_of(history) == [paid(2, "rent"), paid(8, "cafe"), paid(12, "cafe")]
  expect sources_of(history) == ["a0", "a1 b0", "b1"]
}

test "identical rows in one export are all kept" {
  coffee = paid(8, "cafe")
  twice = download("a", days(1, 10), [coffee, coffee])
  expect rows_of(stitch.join([twice])) == [coffee, coffee]
  expect sources_of(stitch.join([twice, download("b", days(5, 15), [coffee, coffee, coffee])]))
    == ["a0 b0", "a1 b1", "b2"]
}

test "adding the same export twice changes nothing, whatever it's called" {
  a = download("a", days(1, 10), [paid(8, "cafe"), paid(8, "cafe")])
  b = download("b", days(5, 15), [paid(8, "cafe")])
  again = download(each("a", "a (1)"), a.period, a.rows)
  expect stitch.join([a, again, b, again]) == stitch.join([a, b])
}

test "an entry is from the exports that list it in either form, and not from a repeat" {
  settled = stitch.settle([
    download("a", days(1, 10), [hold()]),
    download("a2", days(1, 10), [hold()]),
    download("b", days(1, 20), [paid(9, "hotel", 10_000)]),
  ])
  [entry] = settled.history.entries else panic("there's one entry")
  expect settled.kept == [0] and settled.history.disagreements == []
  expect entry.is_from(each("a", "b")) and not entry.is_from(each("a2", "A", "z"))
}

test "different exports can't share a name" {
  a = download("a", days(1, 10), [paid(8, "cafe")])
  expect stitch.join([a, download("a", a.period, [])]) fails NameClash { name: "a" }
  expect stitch.join([a, download("a", days(1, 11), a.rows)]) fails NameClash { name: "a" }
  expect stitch.join([
    a,
    download("b", a.period, a.rows),
    download("b", a.period, []),
  ]) fails NameClash { name: "b" }
}

test "a field that isn't stable is shown as the latest export has it" {
  history = stitch.join([
    download("a", days(1, 10), [paid(8, "cafe", memo: "unsorted")]),
    download("b", days(5, 15), [paid(8, "cafe", memo: "food")]),
  ])
  expect rows_of(history) == [paid(8, "cafe", memo: "food")]
}

test "rows are sorted by date, and keep their export's order within a day" {
  history = stitch.join([
    download("a", days(1, 10), [paid(9, "zoo"), paid(9, "bus"), paid(2, "rent"), paid(9, "zoo")]),
  ])
  expect sources_of(history) == ["a2", "a0", "a1", "a3"]
}

test "an export with no rows still covers its period" {
  history = stitch.join([download("a", days(1, 10), []), download("b", days(15, 20), [])])
  expect history.gaps == [Gap { first: march(11), last: march(14), is_partly_covered: false }]
}

type Km = Decimal(1)
data Walk { on: Date, minutes: Int, km: Km }

Walk is stitch.Record {
  fn date(self) -> Date { @on }
  fn stable_fields(self) -> Int { @minutes }
}

test "a record needs only a date and stable fields" {
  rows: List<Walk> = [Walk { on: march(8), minutes: 30, km: 2.5 }]
  history = stitch.join([
    Export { name: "a", period: days(1, 10), rows },
    Export { name: "b", period: days(5, 15), rows },
  ])
  expect history.entries.map(entry => entry.row) == rows
}
