// Times settle on many small downloads.

import stitch { Decision, Export, Period }
import time { Date }

data Row { day: Date, payee: Text = "Diner", balance: Int = 0, is_pending: Bool = false }

Row is stitch.Record {
  fn date(self) -> Date { @day }
  fn stable_fields(self) -> Text { @payee }
  fn is_provisional(self) -> Bool { @is_pending }
}

fn date(day: Int) -> Date { Date.from_day_number(day) }

// There are 24 downloads a day, each of the last 5 days. The account has one row a day, so 23 of
// them are repeats.
fn hourly(nth: Int) -> Export<Row> {
  today = nth / 24
  first = max(0, today - 4)
  Export {
    name: "download {nth}",
    period: Period { first: date(first), last: date(today), ends_partway: true },
    rows: List.filled_by(today - first + 1, at => Row { day: date(first + at) }),
  }
}

fn settle_ten_years(in_date_order: Bool) {
  exports = List.filled_by(24 * 3650, hourly)
  last = Decision { export_name: exports[exports.size - 1].name, row_index: 4, action: :drop }

  start = Clock.monotonic()
  all = stitch.settle(exports, in_date_order: in_date_order)
  elapsed = Clock.monotonic() - start
  Console.print("hourly for ten years: {elapsed.ms()} ms")
  if elapsed > 5s { panic("settling took too long") }

  decided = stitch.settle(exports, decisions: [last], in_date_order: in_date_order)
  if all.history.entries.size != 3650 or all.kept.size != 3650 or decided.kept != all.kept[..3649] {
    panic("the settlement is wrong")
  }
}

fn main() {
  for in_date_order in [false, true] { settle_ten_years(in_date_order) }
}
