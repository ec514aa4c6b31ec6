// Times join and settle on large inputs of several shapes, and checks the size of each result.

import random
import stitch { Decision, Export }
import ./harness { Row, date, days, is_too_slow, timed }

fn download(first: Int, last: Int, take rows: List<Row>) -> Export<Row> {
  Export { name: "days {first} to {last}", period: days(first, last), rows }
}

// Every `step` days, the last `length` days are downloaded. Rows are pending for two days.
fn rolling(day_count: Int, step: Int, length: Int, rows_per_day: Int) -> List<Export<Row>> {
  List.filled_by(day_count / step, nth => {
    last = (nth + 1) * step - 1
    first = max(0, last - length + 1)
    var rows = List<Row>()
    for day in first..=last {
      for at in 0..rows_per_day {
        rows.push(Row { day: date(day), payee: "shop {at % 40}", is_pending: last - day < 2 })
      }
    }

    download(first, last, rows)
  })
}

// One day's rows, which differ only in their balances.
fn look_alikes(count: Size, first_balance: Int, is_pending: Bool = false) -> List<Row> {
  List.filled_by(count, at => Row {
    day: date(0),
    payee: "toll",
    balance: first_balance + at,
    is_pending,
  })
}

// One day is downloaded again and again, and each time one more of its look-alikes has become
// final.
fn polled(count: Size) -> List<Export<Row>> {
  day = date(0)
  List.filled_by(count + 1, final_count => Export {
    name: "poll {final_count}",
    period: days(-final_count, 0),
    rows: List.filled_by(count, at => Row { day, payee: "toll", is_pending: at >= final_count }),
  })
}

// Every other download lacks all of the rows. They're given newest first, so none is later than
// another, and only a look at every export that lists a row shows that it didn't arrive late.
fn flickering(downloads: Size, rows: Size) -> List<Export<Row>> {
  List.filled_by(
    downloads,
    nth => download(0, downloads - nth, look_alikes(if nth % 2 == 0 { rows } else { 0 }, 0)),
  )
}

// Look-alikes whose balances are all 0, then all 1, and then half of each. In the last download,
// each row with a 0 finds that the first half of its equals' positions are taken.
fn changed_and_changed_back(count: Size) -> List<Export<Row>> {
  List.filled_by(3, nth => {
    rows =
      List.filled_by(count, at => Row { day: date(0), balance: if nth < 2 { nth } else { at % 2 } })
    download(0, nth, rows)
  })
}

// Each shape takes a few seconds at most, so only work that grows much faster than the input gets
// here.
const time_limit = 20s

fn measure(title: Str, exports: [Export<Row>], expected_entries: Int) {
  (history, elapsed) = timed(() => stitch.join(exports))
  if history.entries.size != expected_entries or not history.disagreements.is_empty() {
    panic("the history is wrong")
  }

  rows = exports.sum(given => given.rows.size)
  Console.print("{title}: {rows.with_commas()} rows in {exports.size} exports, {elapsed.ms()} ms")
  if elapsed > time_limit { panic("joining took too long") }
}

// Ten thousand decisions, each to drop one of the first hundred rows of an export.
fn many_drops(exports: [Export<Row>]) -> List<Decision> {
  names = exports.filter(given => given.rows.size >= 100).map(given => copy given.name)
  List.filled_by(10_000, nth => Decision {
    export_name: names[nth / 100 % names.size],
    row_index: nth % 100,
    action: :drop,
  })
}

fn measure_settling(title: Str, exports: [Export<Row>], kept: Int, open: Int) {
  decisions = many_drops(exports)
  (history, joining) = timed(() => stitch.join(exports))
  (settled, settling) = timed(() => stitch.settle(exports, decisions: decisions))
  if settled.history != history or settled.kept.size != kept or settled.open.size != open {
    panic("the settlement is wrong")
  }

  rows = exports.sum(given => given.rows.size)
  Console.print(
    "{title}: {rows.with_commas()} rows, joined in {joining.ms()} ms and settled in {settling.ms()} ms"
  )

  // This leaves no room for a search per decision or disagreement.
  if is_too_slow(settling, joining, times: 3) { panic("settling took too long") }
}

// The exports have to be in date order already.
fn measure_shuffled(title: Str, exports: [Export<Row>]) {
  var rng = random.new(1), shuffled = copy exports
  rng.shuffle(edit shuffled)
  decisions = many_drops(exports)

  (as_given, in_order) = timed(() => stitch.settle(exports, decisions: decisions))
  (by_date, out_of_order) =
    timed(() => stitch.settle(shuffled, decisions: decisions, in_date_order: true))
  if by_date != as_given { panic("shuffling changed the settlement") }

  Console.print("{title}: settled in {in_order.ms()} ms in order, {out_of_order.ms()} ms shuffled")
  if is_too_slow(out_of_order, in_order, times: 2) {
    panic("putting the exports in order took too long")
  }
}

fn main() {
  measure("monthly for ten years", rolling(3600, step: 30, length: 90, rows_per_day: 100), 360_000)
  daily = rolling(3600, step: 1, length: 30, rows_per_day: 10)
  measure("daily for ten years", daily, 36_000)
  measure_shuffled("daily for ten years", daily)
  measure("look-alikes that become final one export at a time", polled(1500), 1500)

  count = 50_000
  final = download(0, 1, look_alikes(count, 0))
  measure(
    "look-alikes that become final",
    [download(0, 0, look_alikes(count, 0, is_pending: true)), final],
    count,
  )
  measure("look-alikes that all changed", [download(0, 0, look_alikes(count, count)), final], count)
  measure("look-alikes that changed back", changed_and_changed_back(500_000), 500_000)

  // The first three downloads all begin on day 0, so 200 of the decisions fall on dropped entries.
  monthly = rolling(3600, step: 30, length: 90, rows_per_day: 50)
  measure_settling("no disagreements", monthly, kept: 180_000 - 9800, open: 0)

  holds = download(0, 0, look_alikes(500_000, 0, is_pending: true))
  measure_settling("holds that are all canceled", [holds, download(0, 1, [])], kept: 0, open: 0)
  measure_settling(
    "rows that come and go",
    flickering(4000, rows: 250),
    kept: 150,
    open: 150 * 2000,
  )
}
