// Which look-alike is merged with which.

import stitch { Export, Period }
import ./samples { Payment, days, download, drop, sources_of }

fn snacks(name: Str, period: Period, memos: [Text]) -> Export<Payment> {
  rows = memos.map(memo => Payment { day: 5, payee: "diner", cents: 400, card: none, memo })
  download(name, period, rows)
}

fn morning() -> Export<Payment> { snacks("m", days(1, 5, ends_partway: true), ["tea"]) }
fn bun_and_tea() -> Export<Payment> { snacks("a", days(1, 10), ["bun", "tea"]) }

// Each entry's memo and sources, after joining the morning, the bun and tea, and these.
fn joined_with(memos: [Text]) -> List<Text> {
  history = stitch.join([morning(), bun_and_tea(), snacks("b", days(1, 20), memos)])
  sources = sources_of(history)
  List.filled_by(sources.size, at => "{history.entries[at].row.memo} {sources[at]}")
}

test "rows that changed are merged in their files' order, whatever was lined up before them" {
  expect joined_with(["Bun.", "Tea."]) == ["Bun. a0 b0", "Tea. m0 a1 b1"]
  expect joined_with(["Bun.", "Tea.", "Pie."]) == ["Bun. a0 b0", "Tea. m0 a1 b1", "Pie. b2"]
  expect joined_with(["tea", "Bun."]) == ["tea m0 a1 b0", "Bun. a0 b1"]
}

test "saved decisions drop the same purchases after a download is added" {
  exports = [morning(), bun_and_tea(), snacks("b", days(1, 20), ["Bun.", "Tea."])]
  expect stitch.settle(exports[each(0, 1)..], decisions: [drop("a", 0), drop("b", 1)]).kept == []
}
