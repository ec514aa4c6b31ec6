// Times join on large inputs of several shapes, and checks the size of each history.

import stitch { Export, Period }
import time { Date }

data Row { day: Date, payee: Text, balance: Int = 0, is_pending: Bool = false }

Row is stitch.Record {
  fn date(self) -> Date { @day }
  fn stable_fields(self) -> Text { @payee }
  fn is_provisional(self) -> Bool { @is_pending }
}

fn download(first: Int, last: Int, take rows: List<Row>) -> Export<Row> {
  period = Period(Date.from_day_number(first), Date.from_day_number(last))
  Export { name: "days {first} to {last}", period, rows }
}

// Every `step` days, the last `length` days are downloaded. Rows are pending for two days.
fn rolling(days: Int, step: Int, length: Int, rows_per_day: Int) -> List<Export<Row>> {
  List.filled_by(days / step, nth => {
    last = (nth + 1) * step - 1
    first = max(0, last - length + 1)
    var rows = List<Row>()
    for day in first..=last {
      for at in 0..rows_per_day {
        rows.push(Row {
          day: Date.from_day_number(day),
          payee: "shop {at % 40}",
          is_pending: last - day < 2,
        })
      }
    }

    download(first, last, rows)
  })
}

// One day's rows, which differ only in their balances.
fn look_alikes(count: Size, first_balance: Int, is_pending: Bool = false) -> List<Row> {
  List.filled_by(count, at => Row {
    day: Date.from_day_number(0),
    payee: "toll",
    balance: first_balance + at,
    is_pending,
  })
}

// One day is downloaded again and again, and each time one more of its look-alikes has become
// final.
fn polled(count: Size) -> List<Export<Row>> {
  day = Date.from_day_number(0)
  List.filled_by(count + 1, final_count => Export {
    name: "poll {final_count}",
    period: Period { first: Date.from_day_number(-final_count), last: day },
    rows: List.filled_by(count, at => Row { day, payee: "toll", is_pending: at >= final_count }),
  })
}

// Each shape takes a few seconds at most, so only work that grows much faster than the input gets
// here.
const time_limit = 20s

fn measure(title: Str, exports: [Export<Row>], expected_entries: Int) {
  start = Clock.monotonic()
  history = stitch.join(exports)
  elapsed = Clock.monotonic() - start
  if history.entries.size != expected_entries or not history.disagreements.is_empty() {
    panic("the history is wrong")
  }

  rows = exports.sum(given => given.rows.size)
  Console.print("{title}: {rows.with_commas()} rows in {exports.size} exports, {elapsed.ms()} ms")
  if elapsed > time_limit { panic("joining took too long") }
}

fn main() {
  measure("monthly for ten years", rolling(3600, step: 30, length: 90, rows_per_day: 100), 360_000)
  measure("daily for ten years", rolling(3600, step: 1, length: 30, rows_per_day: 10), 36_000)
  measure("look-alikes that become final one export at a time", polled(1500), 1500)

  count = 50_000
  final = download(0, 1, look_alikes(count, 0))
  measure(
    "look-alikes that become final",
    [download(0, 0, look_alikes(count, 0, is_pending: true)), final],
    count,
  )
  measure("look-alikes that all changed", [download(0, 0, look_alikes(count, count)), final], count)
}
