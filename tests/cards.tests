// Rows whose lasting fields differ aren't copies of one row. Here, they're on different cards.

import stitch { Export, Period, Settlement }
import ../columns { Layout }
import ./samples { bank, days, march, missing, sources_of }

fn held(day: Int, amount: Int, card: Str, memo: Str = "") -> Text {
  "{march(day)},Diner,{amount},Pending,{card},{memo}\n"
}

fn posted(day: Int, amount: Int, card: Str, memo: Str = "") -> Text {
  "{march(day)},Diner,{amount},Posted,{card},{memo}\n"
}

fn with_cards() -> Layout { Layout { ..bank(), lasting: ["Payee", "Card"] } }

fn file(
  name: Str,
  period: Period,
  lines: [Text],
  layout: Layout = with_cards(),
) -> Export<columns.Row> {
  rows = columns.read_csv("Date,Payee,Amount,Status,Card,Memo\n{lines.join("")}", layout)
  Export { name, period, rows }
}

// The kept rows, as they'd be written in a file.
fn lines_of(settled: Settlement<columns.Row>) -> List<Text> {
  settled.kept_rows().map(row => "{row.cells.join(",")}\n")
}

fn is_undisputed(settled: Settlement<columns.Row>) -> Bool {
  settled.dropped == []
    and settled.open == []
    and settled.lapsed == []
    and settled.history.disagreements == []
    and settled.history.possible_repeats == []
}

test "equal holds on three cards are three purchases" {
  (first, second, third) = (posted(9, 24, "1111"), posted(9, 25, "2222"), posted(11, 26, "3333"))
  a = file("a", days(1, 8, ends_partway: true), [held(8, 20, "1111"), held(8, 20, "2222")])
  b = file("b", days(1, 10), [held(8, 20, "3333"), first, second])
  c = file("c", days(9, 20), [first, second, third])

  all = stitch.settle([a, b, c])
  expect lines_of(all) == [first, second, third]
  expect sources_of(all.history) == ["a0 b1 c0", "a1 b2 c1", "b0 c2"]
  expect is_undisputed(all) and all.history.unconfirmed_pairs == [2]

  two = stitch.settle([a, b])
  expect lines_of(two) == [held(8, 20, "3333"), first, second]
  expect sources_of(two.history) == ["b0", "a0 b1", "a1 b2"]
  expect is_undisputed(two) and two.history.unconfirmed_pairs == []
}

test "a hold that gains a memo stays on its own card" {
  (first, second) = (posted(9, 24, "1111"), posted(11, 25, "2222"))
  noted = held(8, 20, "2222", memo: each("lunch", ""))
  a = file("a", days(1, 8), [held(8, 20, "1111"), held(8, 20, "2222")])
  b = file("b", days(1, 10), [noted, first])
  c = file("c", days(9, 20), [first, second])

  all = stitch.settle([a, b, c])
  expect lines_of(all) == [first, second]
  expect sources_of(all.history) == ["a0 b1 c0", "a1 b0 c1"]
  expect is_undisputed(all) and all.history.unconfirmed_pairs == [1]

  two = stitch.settle([a, b])
  expect lines_of(two) == [noted, first]
  expect sources_of(two.history) == ["a1 b0", "a0 b1"]
  expect is_undisputed(two) and two.history.unconfirmed_pairs == []
}

test "a posted row that gains a memo stays on its own card" {
  finals = [posted(9, 24, "2222"), posted(9, 24, "1111", memo: "lunch")]
  settled = stitch.settle([
    file("a", days(1, 9, ends_partway: true), [held(8, 20, "2222"), posted(9, 24, "1111")]),
    file("b", days(9, 20), finals),
  ])
  expect lines_of(settled) == finals
  expect sources_of(settled.history) == ["a0 b0", "a1 b1"]
  expect is_undisputed(settled) and settled.history.unconfirmed_pairs == [0]
}

test "rows on different cards are two entries, and so are one with a card and one without" {
  (layout, card) = each((with_cards(), "1111"), (Layout { ..with_cards(), lasting: ["Card"] }, ""))
  (first, second) = (posted(5, 20, card), posted(5, 20, "2222"))
  settled = stitch.settle([
    file("a", days(1, 10), [first], layout),
    file("b", days(1, 20), [second], layout),
  ])
  expect lines_of(settled) == [first, second]
  expect sources_of(settled.history) == ["a0", "b0"]
  expect settled.history.disagreements == [missing(0, "b"), missing(1, "a")]
  expect settled.open == [missing(0, "b")] and settled.dropped == [] and settled.lapsed == []
  expect settled.history.possible_repeats == [] and settled.history.unconfirmed_pairs == []
}

fn across_cards(layout: Layout) -> Settlement<columns.Row> {
  stitch.settle([
    file("a", days(1, 10), [held(8, 20, "1111")], layout),
    file("b", days(1, 20), [posted(9, 20, "2222")], layout),
  ])
}

test "an exact match crosses cards, unless the card is stable too" {
  settled = across_cards(with_cards())
  expect lines_of(settled) == [posted(9, 20, "2222")] and sources_of(settled.history) == ["a0 b0"]
  expect is_undisputed(settled) and settled.history.unconfirmed_pairs == []

  by_card = across_cards(Layout { ..with_cards(), stable: ["Payee", "Amount", "Card"] })
  expect sources_of(by_card.history) == ["a0", "b0"]
}

// The tip makes the first card's amount equal to the second card's hold.
fn tipped_on_two_cards(layout: Layout) -> Settlement<columns.Row> {
  stitch.settle([
    file("a", days(1, 8), [held(7, 20, "1111"), held(8, 24, "2222")], layout),
    file("b", days(8, 20), [posted(9, 24, "1111"), posted(10, 28, "2222")], layout),
  ])
}

test "an exact match across cards leaves a hold beside its charge, unless the card is stable too" {
  charges: List<Text> = [posted(9, 24, "1111"), posted(10, 28, "2222")]
  crossed = tipped_on_two_cards(with_cards())
  expect lines_of(crossed) == [held(7, 20, "1111")] + charges
  expect sources_of(crossed.history) == ["a0", "a1 b0", "b1"]
  expect is_undisputed(crossed) and crossed.history.unconfirmed_pairs == []

  by_card = tipped_on_two_cards(Layout { ..with_cards(), stable: ["Payee", "Amount", "Card"] })
  expect lines_of(by_card) == charges and sources_of(by_card.history) == ["a0 b0", "a1 b1"]
  expect is_undisputed(by_card) and by_card.history.unconfirmed_pairs == [0]
  expect crossed.history.gaps == [] and by_card.history.gaps == []
}
