import stitch { Export, Gap, History, Period, Window }
import time { Date }
import ./samples { Payment, days, download, march, missing, paid, pending, rows_of, sources_of }

// Joins a download from the middle of the 10th with one of the whole month.
fn join_two(earlier: [Payment], later: [Payment], window: Window = Window {}) -> History<Payment> {
  stitch.join(
    [download("a", days(1, 10, ends_partway: true), earlier), download("b", days(1, 31), later)],
    window,
  )
}

fn reports_nothing(history: History<Payment>) -> Bool {
  history.gaps == []
    and history.disagreements == []
    and history.possible_repeats == []
    and history.unconfirmed_pairs == []
}

test "a final row replaces its provisional form, and neither is reported as missing" {
  final = paid(each(8, 9, 15), "cafe")
  history = join_two([pending(8, "cafe")], [final])
  expect rows_of(history) == [final] and history.disagreements == []
  expect sources_of(history) == ["a0 b0"]
  expect history.entries[0].sources.map(source => source.is_provisional) == [true, false]
}

test "a row that stays provisional appears once" {
  history = join_two([pending(8, "cafe")], [pending(8, "cafe")])
  expect rows_of(history) == [pending(8, "cafe")] and history.disagreements == []
}

test "a provisional row that vanishes without a final form is kept and reported" {
  other = each(paid(16, "cafe"), paid(11, "bus"), paid(11, "cafe", 400))
  history = join_two([pending(8, "cafe")], [other])
  expect rows_of(history) == [pending(8, "cafe"), other]
  expect history.disagreements == [missing(0, "b")]
}

test "the window can be widened in either direction" {
  waiting = [pending(8, "cafe")]
  expect join_two(waiting, [paid(7, "cafe")]).entries.size == 2
  expect join_two(waiting, [paid(7, "cafe")], Window { days_before: 1 }).entries.size == 1
  expect join_two(waiting, [paid(6, "cafe")], Window { days_before: 1 }).entries.size == 2
  expect join_two(waiting, [paid(30, "cafe")], Window { days_after: 22 }).entries.size == 1
}

test "a final row replaces only one provisional row, and the nearer one" {
  history =
    join_two([pending(6, "cafe"), pending(8, "cafe"), pending(8, "cafe")], [paid(11, "cafe")])
  expect sources_of(history) == ["a0", "a2", "a1 b0"]
  expect history.disagreements == [missing(0, "b"), missing(1, "b")]
}

test "a final row doesn't replace a provisional one that an export lists beside it" {
  history = join_two([pending(8, "cafe"), paid(9, "cafe")], [paid(9, "cafe")])
  expect sources_of(history) == ["a0", "a1 b0"]
  expect history.disagreements == [missing(0, "b")]
}

test "a provisional row leaves its nearest final row to one that has no other choice" {
  history = join_two([pending(2, "cafe"), pending(9, "cafe")], [paid(9, "cafe"), paid(16, "cafe")])
  expect sources_of(history) == ["a0 b0", "a1 b1"] and history.disagreements == []
}

test "look-alikes become final in the order in which they happened" {
  history = join_two([pending(9, "cafe"), pending(8, "cafe")], [paid(11, "cafe"), paid(12, "cafe")])
  expect sources_of(history) == ["a1 b0", "a0 b1"]
}

test "identical provisional rows may become final one export apart" {
  history = stitch.join([
    download("a", days(1, 8), [pending(8, "cafe"), pending(8, "cafe")]),
    download("b", days(1, 9), [pending(8, "cafe"), paid(8, "cafe")]),
    download("c", days(1, 10), [paid(8, "cafe"), paid(8, "cafe")]),
  ])
  expect sources_of(history) == ["a1 b1 c0", "a0 b0 c1"] and history.disagreements == []
}

test "once a row is replaced, it can only be missing on its final date" {
  history = stitch.join([
    download("a", days(1, 8), [pending(8, "cafe")]),
    download("b", days(9, 15), [paid(11, "cafe")]),
    download("c", days(1, 10), []),
    download("d", days(11, 20), []),
  ])
  expect history.disagreements == [missing(0, "d")]
}

test "a row that becomes final on a partly covered day isn't a possible repeat" {
  history = stitch.join([
    download("a", days(1, 8), [pending(8, "cafe")]),
    download("b", days(5, 11, ends_partway: true), [paid(11, "cafe")]),
  ])
  expect sources_of(history) == ["a0 b0"] and history.possible_repeats == []
}

test "a row whose amount changes when it becomes final is paired by its lasting fields" {
  history = join_two([pending(8, "diner", 2000)], [paid(11, "diner", 2400)])
  expect rows_of(history) == [paid(11, "diner", 2400)] and history.disagreements == []
}

test "an exact match isn't broken up to make two loose ones" {
  history = join_two(
    [pending(2, "diner", 1000), pending(8, "diner", 2000)],
    [paid(9, "diner", 2000), paid(14, "diner", 3000)],
  )
  expect sources_of(history) == ["a0", "a1 b0", "b1"]
}

test "an exact match goes to the provisional row that can't have been the one with the tip" {
  (untipped, tipped) = (paid(7, "diner", 2000), paid(6, "diner", 2400))
  history = stitch.join([
    download("a", days(1, 5), [pending(4, "diner", 2000), pending(5, "diner", 2000)]),
    download("b", days(1, 6), [pending(4, "diner", 2000), tipped]),
    download("c", days(1, 9), [tipped, untipped]),
  ])
  expect rows_of(history) == [tipped, untipped] and history.disagreements == []
  expect sources_of(history) == ["a1 b1 c0", "a0 b0 c1"]
}

test "an exact match leaves its nearest provisional row to a loose one that has no other choice" {
  history = join_two(
    [pending(3, "diner", 2000), pending(8, "diner", 2000)],
    [paid(10, "diner", 2000), paid(14, "diner", 2400)],
  )
  expect sources_of(history) == ["a0 b0", "a1 b1"] and history.disagreements == []
}

fn dinner(day: Int, cents: Int, card: Int?, is_pending: Bool = false) -> Payment {
  Payment { day, payee: "diner", cents, card, is_pending }
}

// Card 2 has holds of 900 in a and c, and charges of 900 and 350 in d. Either hold could take the
// 900 and leave the 350 to the other, and both ways make as many pairs. The rows of 100 are too far
// apart to pair, whatever their card.
fn sources_in_tie(bystander_card: Int?) -> List<Text> {
  last_rows = [
    dinner(1, 900, 2),
    dinner(2, 900, 1),
    dinner(4, 100, bystander_card, true),
    dinner(2, 350, 2),
  ]
  exports = [
    download("a", days(1, 1), [dinner(1, 900, 2, true)]),
    download("b", days(1, 1), [dinner(4, 900, none, true), dinner(1, 100, bystander_card)]),
    download("c", days(1, 1), [dinner(2, 900, 2, true)]),
    download("d", days(1, 1), last_rows),
  ]

  sources_of(stitch.join(exports, Window { days_before: 2, days_after: 1 }))
}

test "if either of two holds could take an exact match, rows that can't pair don't decide which" {
  expect sources_in_tie(bystander_card: 3) == sources_in_tie(bystander_card: none)
}

test "a final row that has replaced an exact match can't replace a loose one too" {
  history = stitch.join([
    download("a", days(1, 7), [pending(7, "diner", 1000)]),
    download("b", days(8, 9), [pending(8, "diner", 2000)]),
    download("c", days(10, 15), [paid(11, "diner", 2000)]),
  ])
  expect sources_of(history) == ["a0", "b0 c0"]
}

test "yesterday's row isn't taken for today's, if it's in an export that ended yesterday" {
  history = stitch.join(
    [download("a", days(1, 7), [paid(7, "cafe")]), download("b", days(8, 9), [pending(8, "cafe")])],
    Window { days_before: 1 },
  )
  expect sources_of(history) == ["a0", "b0"] and reports_nothing(history)
}

test "a row that's still provisional isn't replaced by one that was final in an older download" {
  history = stitch.join(
    [
      download("a", days(1, 8, ends_partway: true), [paid(7, "cafe")]),
      download("b", days(8, each(8, 12), ends_partway: true), [pending(8, "cafe")]),
    ],
    Window { days_before: 1 },
  )
  expect rows_of(history) == [paid(7, "cafe"), pending(8, "cafe")]
}

test "a final row that vanishes is reported, even if a later download has a provisional one" {
  history = stitch.join([
    download("a", days(9, 10, ends_partway: true), [paid(9, "cafe")]),
    download("b", days(1, 12, ends_partway: true), [pending(8, "cafe")]),
  ])
  expect sources_of(history) == ["b0", "a0"] and history.disagreements == [missing(1, "b")]
}

test "a final row still replaces a provisional one in a download that's given next but ends sooner" {
  history = stitch.join([
    download("a", days(1, 15, ends_partway: true), [paid(8, "cafe")]),
    download("b", days(1, 10, ends_partway: true), [pending(8, "cafe")]),
  ])
  expect sources_of(history) == ["a0 b0"]
}

test "ending partway plays no part in which export is later" {
  history = stitch.join([
    download("a", days(1, 9, ends_partway: each(false, true)), [paid(8, "cafe")]),
    download("b", days(1, each(9, 10), ends_partway: each(false, true)), [pending(8, "cafe")]),
  ])
  expect sources_of(history) == ["a0", "b0"]
}

test "a final row that vanishes is reported, even if neither export ends partway" {
  (posted, held) = (paid(9, "diner", 5000), pending(9, "diner", 1200))
  history = stitch.join([download("a", days(1, 10), [posted]), download("b", days(1, 20), [held])])
  expect rows_of(history) == [posted, held] and history.unconfirmed_pairs == []
  expect history.disagreements == [missing(0, "b"), missing(1, "a")]
}

test "an export that's given after another is later than it, unless it ends sooner" {
  first = download("a", days(1, 20), [paid(9, "cafe")])

  sooner = stitch.join([first, download("b", days(1, 10), [pending(8, "cafe")])])
  expect rows_of(sooner) == [paid(9, "cafe")] and reports_nothing(sooner)

  later = stitch.join([first, download("b", days(1, 20), [pending(8, "cafe")])])
  expect sources_of(later) == ["b0", "a0"]
  expect later.disagreements == [missing(0, "a"), missing(1, "b")]
}

test "a statement that ends before a provisional row's date doesn't stop it from being replaced" {
  held = download("a", days(1, 8, ends_partway: true), [pending(8, "cafe")])
  posted = download("b", days(1, 12), [paid(7, "cafe")])
  statement = download("c", days(1, 7), [paid(7, "cafe")])
  window = Window { days_before: 1 }

  history = stitch.join([held, posted, statement], window)
  expect rows_of(history) == [paid(7, "cafe")] and sources_of(history) == ["a0 b0 c0"]
  expect reports_nothing(history)

  alone = stitch.join([held, statement], window)
  expect sources_of(alone) == ["a0 c0"] and alone.disagreements == []
  expect alone.gaps == [Gap { first: march(8), last: march(8), is_partly_covered: true }]
  expect alone.unconfirmed_pairs == [0]
}

test "only the first export that lists a final row decides whether it came first" {
  history = stitch.join([
    download("a", days(1, 20), [paid(9, "cafe")]),
    download("b", days(1, 10), [paid(9, "cafe")]),
    download("c", days(1, 15), [pending(8, "cafe")]),
  ])
  expect sources_of(history) == ["a0 b0 c0"] and reports_nothing(history)
}

data Fee { reference: Int?, is_open: Bool }

Fee is stitch.Record {
  fn date(self) -> Date { march(8) }
  fn stable_fields(self) -> Int? { @reference }
  fn is_provisional(self) -> Bool { @is_open }
}

test "rows whose one stable field is absent still match exactly" {
  history = stitch.join([
    Export { name: "a", period: days(1, 10), rows: [Fee { reference: none, is_open: true }] },
    Export { name: "b", period: days(1, 20), rows: [Fee { reference: none, is_open: false }] },
  ])
  expect sources_of(history) == ["a0 b0"]
}

data Invoice { day: Int, is_open: Bool }

Invoice is stitch.Record {
  fn date(self) -> Date { Date.from_day_number(@day) }
  fn stable_fields(self) -> Int { 0 }
  fn is_provisional(self) -> Bool { @is_open }
}

test "the widest window reaches exactly as far as it says, in both directions" {
  delay = each(-65_536, -65_535, 65_535, 65_536)
  period = Period(Date.from_day_number(-70_000), Date.from_day_number(70_000))
  history = stitch.join(
    [
      Export { name: "a", period, rows: List.filled(3, Invoice { day: 0, is_open: true }) },
      Export { name: "b", period, rows: List.filled(3, Invoice { day: delay, is_open: false }) },
    ],
    Window { days_before: 65_535, days_after: 65_535 },
  )
  expect history.entries.size == if delay.abs() == 65_535 { 3 } else { 6 }
}
