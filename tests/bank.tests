// Downloads exports from a simulated bank, and compares the history with what really happened.
// Unlike rules.tests, this knows nothing about how exports are joined.

import random
import stitch { Export, Window }
import ./arbitrary { Joined }
import ./samples { Payment, days, download, paid, pending, rows_of }

// Times are hours, such that hour / 24 is the day of the month.
data Purchase { made: Int, settled: Int, provisional: Payment, final: Payment }

fn purchase(edit rng: random.Rng, is_redated: Bool, everyone_tips: Bool = true) -> Purchase {
  made = 24 + rng.below(20 * 24)
  settled = made + rng.below(4 * 24)
  (payee, tip) = if rng.below(3) == 0 {
    ("diner", if everyone_tips or rng.below(2) == 0 { 50 } else { 0 })
  } else {
    ("cafe", 0)
  }

  cents = 300 + 100 * rng.below(2)
  final_day = (if is_redated { settled } else { made }) / 24
  Purchase {
    made,
    settled,
    provisional: pending(made / 24, payee, cents),
    final: paid(final_day, payee, cents + tip),
  }
}

fn statement(purchases: [Purchase], first_day: Int, now: Int) -> Export<Payment> {
  rows = purchases
    .filter(bought => bought.made <= now)
    .map(bought => if bought.settled <= now { bought.final } else { bought.provisional })
    .filter(row => row.day >= first_day)
  download("hour {now}", days(first_day, now / 24, ends_partway: true), rows)
}

fn counts(rows: [Payment]) -> Map<Payment, Int> {
  var counted = Map<Payment, Int>()
  for row in rows { counted.increment(row) }
  counted
}

test "after each download, the history has each purchase once, as the bank now shows it" {
  var rng = random.new(u64(each(0..150)))
  (is_redated, everyone_tips) = each((false, true), (true, true), (true, false))
  purchases = List.filled_by(rng.below(150), _ => purchase(edit rng, is_redated, everyone_tips))

  var exports = List<Export<Payment>>(), now = 24
  while now < 26 * 24 {
    // Each download reaches back far enough to see what became of the last one's pending rows.
    first_day = max(1, now / 24 - 4 - rng.below(5))
    now += 1 + rng.below(5 * 24)
    exports.push(statement(purchases, first_day, now))

    run = Joined(exports)
    history = run.history
    expect counts(rows_of(history)) == counts(statement(purchases, 1, now).rows)
    expect history.disagreements == [] and history.possible_repeats == []

    // A pair within one day is confirmed by the first download after that day.
    for at, entry in history.entries {
      if entry.row.is_pending { continue }
      if entry.sources.any(
        source => source.is_provisional and run.row(source).day == entry.row.day
      ) {
        expect history.unconfirmed_pairs.has(at) == (entry.row.day == now / 24)
      }
    }
  }
}

// Every dinner is tipped, since an exact match may cross cards.
test "when cards share amounts and memos come and go, each purchase is kept once, on its own card" (
  seed: u64,
  is_redated: Bool,
) {
  var rng = random.new(seed)
  var purchases = List.filled_by(rng.below(300), _ => purchase(edit rng, is_redated))
  purchases.retain(bought => bought.final.payee == "diner")
  for edit bought in purchases {
    bought.provisional.card = rng.below(4)
    bought.final.card = bought.provisional.card
  }

  var exports = List<Export<Payment>>(), now = 24
  while now < 26 * 24 {
    first_day = max(1, now / 24 - 4 - rng.below(5))
    now += 1 + rng.below(3 * 24)
    var latest = statement(purchases, first_day, now)
    for edit row in latest.rows {
      row.memo = if rng.below(3) == 0 { "lunch" } else { "" }
    }

    exports.push(latest)

    settled = stitch.settle(exports)
    expect counts(settled.kept_rows().map(row => Payment { ..row, memo: "" }))
      == counts(statement(purchases, 1, now).rows)
    expect settled.history.disagreements == []
  }
}

test "however little the downloads overlap, each row of the latest is shown as it's listed there" (
  seed: u64,
  is_redated: Bool,
) {
  var rng = random.new(seed)
  purchases = List.filled_by(rng.below(60), _ => purchase(edit rng, is_redated))
  window = Window { days_before: u16(rng.below(4)), days_after: u16(rng.below(10)) }

  var exports = List<Export<Payment>>(), now = 24
  while now < 26 * 24 {
    now += 1 + rng.below(3 * 24)
    latest = statement(purchases, max(1, now / 24 - rng.below(5)), now)
    exports.push(latest)

    shown = counts(rows_of(stitch.join(exports, window)))
    for row, count in counts(latest.rows) { expect (shown.get(row) else 0) >= count }
  }
}

test "however little the downloads overlap, there's an unconfirmed pair for each lost purchase" (
  seed: u64,
  is_redated: Bool,
) {
  var rng = random.new(seed)
  purchases = List.filled_by(rng.below(60), _ => purchase(edit rng, is_redated))

  var exports = List<Export<Payment>>(), exported = Set<Int>(), now = 24
  while now < 26 * 24 {
    now += 1 + rng.below(3 * 24)
    first_day = max(1, now / 24 - rng.below(5))
    exports.push(statement(purchases, first_day, now))
    for at, bought in purchases {
      if not statement([bought], first_day, now).rows.is_empty() { exported.add(at) }
    }

    history = stitch.join(exports)
    expect exported.size - history.entries.size <= history.unconfirmed_pairs.size
  }
}

test "when the bank cancels holds, the kept rows of each finished day are the ones it now shows" (
  seed: u64,
  is_redated: Bool,
  withdraw_final: Bool,
) {
  var rng = random.new(seed)
  purchases = List.filled_by(rng.below(60), _ => purchase(edit rng, is_redated))
  holds = List.filled_by(rng.below(20), _ => purchase(edit rng, is_redated))

  var exports = List<Export<Payment>>(), now = 24
  while now < 26 * 24 {
    first_day = max(1, now / 24 - 4 - rng.below(5))
    now += 1 + rng.below(5 * 24)

    // A hold vanishes at the hour when it would have posted.
    shown = purchases + holds.filter(held => now < held.settled)
    exports.push(statement(shown, first_day, now))

    settled = stitch.settle(exports, withdraw_final: withdraw_final)
    expect counts(settled.kept_rows().filter(row => row.day < now / 24))
      == counts(statement(shown, 1, now).rows.filter(row => row.day < now / 24))
    expect settled.open == []
  }
}

test "in date order, a shuffled folder of downloads gives the rows that the bank now shows" (
  seed: u64,
  is_redated: Bool,
) {
  var rng = random.new(seed)
  purchases = List.filled_by(rng.below(60), _ => purchase(edit rng, is_redated))
  holds = List.filled_by(rng.below(20), _ => purchase(edit rng, is_redated))

  var folder = List<Export<Payment>>(), now = 24
  while now < 26 * 24 {
    // There's at most one download a day, so the names don't have to say which is newer.
    first_day = max(1, now / 24 - 4 - rng.below(5))
    now += 24 + rng.below(4 * 24)
    shown = purchases + holds.filter(held => now < held.settled)
    folder.push(statement(shown, first_day, now))
    rng.shuffle(edit folder)

    settled = stitch.settle(folder, in_date_order: true)
    expect counts(settled.kept_rows().filter(row => row.day < now / 24))
      == counts(statement(shown, 1, now).rows.filter(row => row.day < now / 24))
    expect settled.open == []
  }
}
