// A layout's `same_sign` keeps a refund from replacing a charge.

import stitch { Export, History }
import ../columns { Layout, LayoutError }
import ./samples { bank, days, missing, sources_of }

fn with_signs() -> Layout { Layout { ..bank(), same_sign: "Amount" } }

const header = "Date,Payee,Amount,Status\n"

// Joins a file that has one pending amount with a later one that has one posted amount.
fn join_amounts(
  pending: Str,
  posted: Str,
  payee: Str = "Diner",
  layout: Layout = with_signs(),
) -> History<columns.Row> {
  earlier = columns.read_csv("{header}2026-03-09,{payee},{pending},Pending", layout)
  later = columns.read_csv("{header}2026-03-11,{payee},{posted},Posted", layout)
  stitch.join([
    Export { name: "a", period: days(1, 10), rows: earlier },
    Export { name: "b", period: days(1, 20), rows: later },
  ])
}

test "a pending charge isn't replaced by a refund, or by a row with no amount" {
  history = join_amounts("20.00", each("-15.00", "15.00-", "(15.00)", ""))
  expect sources_of(history) == ["a0", "b0"] and history.disagreements == [missing(0, "b")]
}

test "an amount may change if it keeps its sign" {
  expect sources_of(join_amounts("20.00", "24.00")) == ["a0 b0"]
  expect sources_of(join_amounts("-20.00", "(24.00)")) == ["a0 b0"]
}

test "the sign alone doesn't pair two rows" {
  expect join_amounts("20.00", "24.00", payee: "").entries.size == 2

  layout = Layout { ..with_signs(), lasting: each<List<Text>?>(none, []) }
  expect join_amounts("20.00", "24.00", layout: layout).entries.size == 2
}

test "a file without the sign's column is refused, even if there are no lasting columns" {
  layout = Layout { ..with_signs(), same_sign: "Amt", lasting: each(with_signs().lasting, none) }
  row = each("", "2026-03-09,Diner,20.00,Pending", "2026-03-11,Diner,24.00,Posted")
  _ = columns.read_csv("{header}{row}", layout) catch LayoutError(problem) {
    expect "{problem}" == "there's no column called Amt"
    return
  }

  panic("the file was accepted")
}

// Cells of each kind: blank, negative, and anything else.
const kinds: List<List<Text>> = [
  ["", "  "],
  ["-1.00", " 2.00- ", "−3.00", "€4.00−", "(5.00)", "$ (6.00", "-"],
  ["7.00", "+8.00", "0", "9.00 CR", "10.00)", "€11.00", "\u{2013}12.00"],
]

test "with the option, rows are paired just if their cells are of one kind, and without it always" {
  (pending_kind, posted_kind) = (each(0..3), each(0..3))
  for pending in kinds[pending_kind] {
    for posted in kinds[posted_kind] {
      expect join_amounts(pending, posted).entries.size
        == if pending_kind == posted_kind { 1 } else { 2 }
      expect join_amounts(pending, posted, layout: bank()).entries.size == 1
    }
  }
}

test "the sign is a lasting field, so a charge and a refund are two rows even if it isn't stable" {
  layout = Layout { ..with_signs(), stable: ["Payee"] }
  amount = each("24.00", "-20.00")
  exports = ["20.00", amount].map(cell => Export {
    name: cell,
    period: days(1, 10),
    rows: columns.read_csv("{header}2026-03-09,Diner,{cell},Posted", layout),
  })

  expect stitch.join(exports).entries.size == if amount == "24.00" { 1 } else { 2 }
}

test "an exact match ignores the sign" {
  layout = Layout { ..with_signs(), stable: ["Payee"], same_sign: " Amount " }
  history = join_amounts(kinds[each(0..3)][0], kinds[each(0..3)][0], layout: layout)
  expect sources_of(history) == ["a0 b0"]
}
