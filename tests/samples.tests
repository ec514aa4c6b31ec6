// Short ways to write the tests' inputs.

import stitch { Decision, Disagreement, Dropped, Export, History, Period, Window }
import time { Date }
import ../columns { Layout, Marker }

pub fn march(day: Int) -> Date { Date.of(2026, 3, day) else panic("March has no such day") }

pub fn days(
  first: Int,
  last: Int,
  starts_partway: Bool = false,
  ends_partway: Bool = false,
) -> Period {
  Period { first: march(first), last: march(last), starts_partway, ends_partway }
}

// The memo is the field that may change between exports.
pub data Payment {
  day: Int,
  payee: Text,
  cents: Int,
  card: Int? = 1111,
  memo: Text = "",
  is_pending: Bool = false,
}

pub Payment is stitch.Record {
  fn date(self) -> Date { march(@day) }
  fn stable_fields(self) -> (Text, Int) { (@payee, @cents) }
  fn is_provisional(self) -> Bool { @is_pending }

  // Only the diner adds tips, and its rows are then known by their cards.
  fn lasting_fields(self) -> Int? {
    if @payee == "diner" { @card } else { none }
  }
}

pub fn paid(day: Int, payee: Str, cents: Int = 350, memo: Str = "") -> Payment {
  Payment { day, payee, cents, memo }
}

pub fn pending(day: Int, payee: Str, cents: Int = 350) -> Payment {
  Payment { day, payee, cents, is_pending: true }
}

pub fn download(name: Str, period: Period, take rows: List<Payment>) -> Export<Payment> {
  Export { name, period, rows }
}

// The columns of a bank's CSV file.
pub fn bank() -> Layout {
  Layout {
    date: "Date",
    stable: ["Payee", "Amount"],
    provisional: Marker { column: "Status", value: "Pending" },
    lasting: ["Payee"],
  }
}

pub fn rows_of(history: History<Payment>) -> List<Payment> {
  history.entries.map(entry => entry.row)
}

// Each entry's sources, where "a0 b2" means row 0 of export a and row 2 of export b.
pub fn sources_of<Row: stitch.Record>(history: History<Row>) -> List<Text> {
  history.entries.map(entry => entry.sources.map(s => "{s.export_name}{s.row_index}").join(" "))
}

pub fn missing(entry_index: Size, export_name: Str) -> Disagreement {
  Disagreement { entry_index, export_name, kind: :missing }
}

pub fn hold() -> Payment { pending(8, "hotel", 10_000) }

pub fn keep(export_name: Str, row_index: Int) -> Decision {
  Decision { export_name, row_index, action: :keep }
}

pub fn drop(export_name: Str, row_index: Int) -> Decision {
  Decision { export_name, row_index, action: :drop }
}

pub fn decided(entry_index: Size, decision_index: Size) -> Dropped {
  Dropped { entry_index, reason: :decision(decision_index) }
}

pub fn withdrawn(entry_index: Size, export_name: Str) -> Dropped {
  Dropped { entry_index, reason: :withdrawn(export_name) }
}

// A settlement without its history.
pub data Outcome {
  kept: List<Size> = [],
  dropped: List<Dropped> = [],
  open: List<Disagreement> = [],
  lapsed: List<Size> = [],
}

// Settles the exports, and checks that the history is the one that joining gives.
pub fn outcome_of(
  exports: [Export<Payment>],
  decisions: [Decision] = [],
  withdraw_final: Bool = false,
  in_date_order: Bool = false,
) -> Outcome {
  settled = stitch.settle(exports, Window {}, decisions, withdraw_final, in_date_order)
  expect settled.history == stitch.join(exports, Window {}, in_date_order)
  Outcome {
    kept: settled.kept,
    dropped: settled.dropped,
    open: settled.open,
    lapsed: settled.lapsed,
  }
}
