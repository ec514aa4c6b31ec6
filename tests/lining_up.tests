// Which look-alike is merged with which.

import random
import stitch { Export, Period, Source }
import ./arbitrary { Joined }
import ./samples { Payment, days, download, drop, missing, paid, rows_of, sources_of }

test "among look-alikes, rows that are equal in every field are merged with each other" {
  tea = paid(8, "cafe", memo: "tea")
  bun = paid(8, "cafe", memo: "bun")
  history = stitch.join([
    download("a", days(1, 10), [tea, bun]),
    download("b", days(8, 15, starts_partway: true), [bun]),
  ])
  expect rows_of(history) == [tea, bun]
  expect sources_of(history) == ["a0", "a1 b0"]
}

test "equal rows are merged even if an export between them has other versions" {
  tea = paid(8, "cafe", memo: "tea")
  bun = paid(8, "cafe", memo: "bun")
  history = stitch.join([
    download("a", days(1, 10), [bun]),
    download("b", days(1, 11), [paid(8, "cafe"), paid(8, "cafe")]),
    download("c", days(1, 12), [tea, bun]),
  ])
  expect rows_of(history) == [tea, bun]
  expect sources_of(history) == ["b1 c0", "a0 b0 c1"]
  expect history.disagreements == [missing(0, "a")]
}

test "look-alikes are told apart by their memos, in any order and among exports without any" (
  seed: u64,
) {
  var rng = random.new(seed), exports = List<Export<Payment>>(), count = 1
  for nth in 0..6 {
    count += rng.below(2)
    has_memos = rng.below(3) > 0
    var rows =
      List.filled_by(count, at => paid(8, "cafe", memo: if has_memos { "{at}" } else { "" }))
    rng.shuffle(edit rows)
    exports.push(download("{nth}", days(1, 10 + nth), rows))
  }

  run = Joined(exports)
  for entry in run.history.entries {
    memos = entry.sources.map(source => run.row(source).memo).filter(memo => not memo.is_empty())
    expect Set.of(memos).size <= 1
  }
}

fn snacks(name: Str, period: Period, memos: [Text]) -> Export<Payment> {
  rows = memos.map(memo => Payment { day: 5, payee: "diner", cents: 400, card: none, memo })
  download(name, period, rows)
}

fn morning() -> Export<Payment> { snacks("m", days(1, 5, ends_partway: true), ["tea"]) }
fn bun_and_tea() -> Export<Payment> { snacks("a", days(1, 10), ["bun", "tea"]) }

// Each entry's memo and sources, after joining the morning, the bun and tea, and these.
fn entries_with(memos: [Text]) -> List<Text> {
  history = stitch.join([morning(), bun_and_tea(), snacks("b", days(1, 20), memos)])
  sources = sources_of(history)
  List.filled_by(sources.size, at => "{history.entries[at].row.memo} {sources[at]}")
}

test "rows that changed are merged in their files' order, whatever was lined up before them" {
  expect entries_with(["Bun.", "Tea."]) == ["Bun. a0 b0", "Tea. m0 a1 b1"]
  expect entries_with(["Bun.", "Tea.", "Pie."]) == ["Bun. a0 b0", "Tea. m0 a1 b1", "Pie. b2"]
  expect entries_with(["tea", "Bun."]) == ["tea m0 a1 b0", "Bun. a0 b1"]
}

test "saved decisions drop the same purchases after a download is added" {
  exports = [morning(), bun_and_tea(), snacks("b", days(1, 20), ["Bun.", "Tea."])]
  expect stitch.settle(exports[each(0, 1)..], decisions: [drop("a", 0), drop("b", 1)]).kept == []
}

test "a row finds its equal in an early export, though an export between couldn't" {
  history = stitch.join([
    snacks("a", days(1, 10), ["tea", "bun"]),
    snacks("b", days(1, 11), ["pie", "bun"]),
    snacks("c", days(1, 12), ["pie", "tea"]),
    snacks("d", days(1, 13), ["egg", "tea", "tea"]),
  ])
  expect sources_of(history) == ["d0", "a1 b1 c1 d1", "a0 b0 c0 d2"]
}

// Look-alikes with few memos, so that some are equal, some are twins and some come and go.
fn drawn_exports(edit rng: random.Rng) -> List<Export<Payment>> {
  List.filled_by(2 + rng.below(5), nth => {
    memos = List.filled_by(1 + rng.below(5), _ => "{rng.below(6)}")
    snacks("{nth}", days(1, 10 + nth), memos)
  })
}

// The index of the entry that has each of the export's rows.
fn entries_of(run: Joined, given: Export<Payment>) -> List<Int> {
  List.filled_by(given.rows.size, row_index => {
    source = Source { export_name: given.name, row_index, is_provisional: false }
    run.history.entries.find_where(entry => entry.sources.has(source)) else panic("no row is lost")
  })
}

// Whether one of these exports lists the entry with a row that's equal to this one.
fn lists_equal(run: Joined, exports: [Export<Payment>], entry_index: Int, row: Payment) -> Bool {
  run.history.entries[entry_index].sources.any(
    source => exports.has(run.export_of(source)) and run.row(source) == row
  )
}

test "equal rows are merged first, and the rest in the order of their files" (seed: u64) {
  var rng = random.new(seed)
  for _ in 0..30 {
    run = Joined(drawn_exports(edit rng))
    lined_up = run.exports.sorted_by(given => given.rows.size)
    for at in 1..lined_up.size {
      (earlier, rows) = (lined_up[..at], lined_up[at].rows)
      (before, now) = (entries_of(run, lined_up[at - 1]), entries_of(run, lined_up[at]))
      row_in = Map.of_pairs(List.filled_by(rows.size, nth => (now[nth], copy rows[nth])))

      // The first row left goes with the first left in the export before, and any over are new.
      left = now.filter(entry => not lists_equal(run, earlier, entry, row_in[entry]))
      left_before = before.filter(entry => left.has(entry))
      expect before.all(entry => now.has(entry)) and left[..left_before.size] == left_before

      // No row that's left has an equal that it could have been merged with.
      for entry in left {
        expect not left.any(other => lists_equal(run, earlier, other, row_in[entry]))
      }

      // Identical rows take their twins in the export before, first with first.
      for nth, row in lined_up[at - 1].rows {
        twins_before = lined_up[at - 1].rows[..nth].count(other => other == row)
        if now.filter(entry => row_in[entry] == row).get(twins_before) is some(entry) {
          expect entry == before[nth]
        }
      }
    }
  }
}
