// Writes arbitrary payments as CSV in several styles, and reads them back by their columns' names.

import csv
import random
import stitch { Export }
import ../columns { Layout, LayoutError, Marker }
import ./arbitrary { Drawn, join_drawn }
import ./samples { Payment, days, decided, drop, hold, march, paid, withdrawn }

const header: List<Text> = ["Date", "Payee", "Amount", "Status", "Kind", "Memo"]

// Only the diner adds tips, so any other kind of payment includes its amount. The odd cells show
// that case matters, and that a marker has to be the whole cell.
fn cells_of(edit rng: random.Rng, payment: Payment) -> List<Text> {
  final_statuses: List<Text> = ["Posted", "", "pending", "Pending no more"]
  is_diner = payment.payee == "diner"
  tipped = payment.card.map(card => "tipped on {card}") else ""
  [
    "{march(payment.day)}",
    if is_diner { "JO'S, \"EAT\"" } else { "Jo's, \"eat\"" },
    "{payment.cents}",
    if payment.is_pending { "Pending" } else { final_statuses[rng.below(4)] },
    if is_diner { tipped } else { "exactly {payment.cents}" },
    payment.memo,
  ]
}

fn padded(edit rng: random.Rng, text: Str) -> Text {
  "{" ".repeat(rng.below(2))}{text}{" ".repeat(rng.below(3))}"
}

fn layout(edit rng: random.Rng) -> Layout {
  Layout {
    date: padded(edit rng, "Date"),
    stable: [padded(edit rng, "Payee"), padded(edit rng, "Amount")],
    provisional: Marker { column: padded(edit rng, "Status"), value: padded(edit rng, "Pending") },
    lasting: [padded(edit rng, "Kind")],
  }
}

// Each file has its own order of columns, and its own spaces.
fn file_of(edit rng: random.Rng, lines: [List<Text>], separator: csv.Separator = ',') -> Text {
  var order = List.filled_by(header.size, at => at), text = ""
  rng.shuffle(edit order)
  for cells in lines {
    csv.add_exact_row(edit text, order.map(at => padded(edit rng, cells[at])), separator)
  }

  text
}

test "rows that are read from CSV join just as the caller's own type does" (
  drawn: Drawn,
  seed: u64,
) {
  var rng = random.new(seed)
  run = join_drawn(drawn)
  exports = run.exports.map(given => {
    separator: csv.Separator = if rng.below(2) == 0 { ',' } else { ';' }
    lines = [header] + given.rows.map(row => cells_of(edit rng, row))
    text = file_of(edit rng, lines, separator)
    rows = columns.read_csv(text, layout(edit rng), separator)
    Export { name: given.name, period: given.period, rows }
  })

  history = stitch.join(exports, run.window)
  expect history.entries.size == run.history.entries.size
  expect summary(history) == summary(run.history)
  for at, given in exports {
    for row_index, row in given.rows {
      payment = run.exports[at].rows[row_index]
      expect row.date == march(payment.day) and row.is_provisional == payment.is_pending
      expect row.get(padded(edit rng, "Memo"))?.trim() == payment.memo
      expect row.get("memo") is none
    }
  }
}

// Each entry's day and the exports that list it. This leaves out which look-alike was merged with
// which, since that depends on every cell.
fn summary<Row: stitch.Record>(history: stitch.History<Row>) -> List<(Int, List<(Text, Bool)>)> {
  history.entries
    .map(
      entry => (
        Int(entry.row.date().day),
        entry.sources.map(source => (copy source.export_name, source.is_provisional)),
      )
    )
    .sorted()
}

test "rows that are read from CSV can be settled, and row 0 is the one below the header" (
  seed: u64,
) {
  var rng = random.new(seed)
  lines =
    [header] + [paid(5, "cafe"), paid(6, "cafe", 400), hold()].map(row => cells_of(edit rng, row))
  before = columns.read_csv(file_of(edit rng, lines), layout(edit rng))
  after = columns.read_csv(file_of(edit rng, lines[..3]), layout(edit rng))
  exports = [
    Export { name: "a", period: days(1, 10), rows: before },
    Export { name: "b", period: days(1, 20), rows: after },
  ]

  settled = stitch.settle(exports, decisions: [drop("b", 0)])
  expect settled.dropped == [decided(0, 0), withdrawn(2, "b")]
  expect settled.kept_rows() == [after[1]]
}

test "one bad date refuses the whole file, and is named with its line" (
  before: u8,
  after: u8,
  seed: u64,
) {
  var rng = random.new(seed)
  good = cells_of(edit rng, paid(7, "cafe"))
  var lines = [header] + List.filled(Int(before) + 1 + after, good)
  lines[Int(before) + 1][0] = "2026-03-32"
  text = file_of(edit rng, lines)
  _ = columns.read_csv(text, layout(edit rng)) catch LayoutError(problem) {
    expect problem is :bad_date(line, cell)
      and line == Int(before) + 2
      and cell.trim() == "2026-03-32"
    return
  }

  panic("the file was accepted")
}

test "a named column that's in another case refuses the file, whatever it's named for" (seed: u64) {
  var rng = random.new(seed), names = copy header
  at = each(0..5)
  names[at] = header[at].lower_ascii()
  text = file_of(edit rng, [names])
  _ = columns.read_csv(text, layout(edit rng)) catch LayoutError(problem) {
    expect problem is :no_column(name) and name.trim() == header[at]
    return
  }

  panic("the file was accepted")
}

test "rows with different amounts are paired just if their lasting cells agree and say something" {
  lasting = each<List<Text>>([], ["Payee"], ["Memo"], ["Payee", "Memo"])
  layout = Layout {
    date: "Date",
    stable: ["Amount"],
    provisional: Marker { column: "Amount", value: "1" },
    lasting,
  }

  exports = [1, 2].map(amount => {
    cells = "2026-03-08,{amount},{each("", " ", "Cafe", "Bus")},{each("", " ", "tea")}"
    rows = columns.read_csv("Date,Amount,Payee,Memo\n{cells}", layout)
    Export { name: "{amount}", period: days(1, 9), rows }
  })

  said =
    exports.map(given => lasting.map(name => copy given.rows[0].get(name)?.trim() else "").join(""))
  is_same_thing = said[0] == said[1] and not said[0].is_empty()
  expect stitch.join(exports).entries.size == if is_same_thing { 1 } else { 2 }
}
