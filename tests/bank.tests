// Downloads exports from a simulated bank, and compares the history with what really happened.
// Unlike rules.tests, this knows nothing about how exports are joined.

import random
import stitch { Export, Window }
import ./arbitrary { Joined }
import ./samples { Payment, days, download, paid, pending, rows_of }

// Times are in hours, such that time / one_day is the day of the month.
const one_day = 24
const start_of_month = one_day
const most_days_pending = 4

// Purchases are made on the first 20 days, and downloads go on until all of them have posted.
const shopping_days = 20
const end_of_downloads = 26 * one_day

data Purchase { made: Int, settled: Int, provisional: Payment, final: Payment }

fn purchase(edit rng: random.Rng, is_redated: Bool, everyone_tips: Bool = true) -> Purchase {
  made = start_of_month + rng.below(shopping_days * one_day)
  settled = made + rng.below(most_days_pending * one_day)
  (payee, tip) = if rng.below(3) == 0 {
    ("diner", if everyone_tips or rng.below(2) == 0 { 50 } else { 0 })
  } else {
    ("cafe", 0)
  }

  cents = 300 + 100 * rng.below(2)
  final_day = (if is_redated { settled } else { made }) / one_day
  Purchase {
    made,
    settled,
    provisional: pending(made / one_day, payee, cents),
    final: paid(final_day, payee, cents + tip),
  }
}

// How someone downloads their statements.
data Habit {
  // The wait before each download is from `least_wait` hours up to `most_days_apart` days.
  least_wait: Int = 1,
  most_days_apart: Int,
  // Whether each download reaches back far enough to see what became of the last one's pending
  // rows. Either way, it starts up to `most_extra_days` sooner than it has to.
  sees_pending_rows: Bool,
}

const most_extra_days = 4

const careful = Habit { most_days_apart: 5, sees_pending_rows: true }
const careless = Habit { most_days_apart: 3, sees_pending_rows: false }

// A download at the time `now`, of the rows from `first_day` on.
data Visit { first_day: Int, now: Int }

fn Habit.visits(self, edit rng: random.Rng) -> List<Visit> {
  var visits = List<Visit>(), now = start_of_month
  while now < end_of_downloads {
    (before, extra_days) = (now, rng.below(most_extra_days + 1))
    now += @least_wait + rng.below(@most_days_apart * one_day - @least_wait + 1)
    oldest = if @sees_pending_rows { before - most_days_pending * one_day } else { now }
    visits.push(Visit { first_day: max(1, oldest / one_day - extra_days), now })
  }

  visits
}

fn Visit.today(self) -> Int { @now / one_day }

fn Visit.statement(self, purchases: [Purchase]) -> Export<Payment> {
  rows = @all_rows(purchases).filter(row => row.day >= @first_day)
  download("hour {@now}", days(@first_day, @today(), ends_partway: true), rows)
}

// What the bank now shows for the whole month.
fn Visit.all_rows(self, purchases: [Purchase]) -> List<Payment> {
  purchases
    .filter(bought => bought.made <= @now)
    .map(bought => if bought.settled <= @now { bought.final } else { bought.provisional })
}

// A hold that's canceled vanishes at the hour when it would have posted.
fn Visit.still_held(self, canceled: [Purchase]) -> List<Purchase> {
  canceled.filter(held => @now < held.settled)
}

fn Visit.on_finished_days(self, rows: [Payment]) -> Map<Payment, Int> {
  counts(rows.filter(row => row.day < @today()))
}

fn counts(rows: [Payment]) -> Map<Payment, Int> {
  var counted = Map<Payment, Int>()
  for row in rows { counted.increment(row) }
  counted
}

test "after each download, the history has each purchase once, as the bank now shows it" {
  var rng = random.new(u64(each(0..150)))
  (is_redated, everyone_tips) = each((false, true), (true, true), (true, false))
  purchases = List.filled_by(rng.below(150), _ => purchase(edit rng, is_redated, everyone_tips))

  var exports = List<Export<Payment>>()
  for visit in careful.visits(edit rng) {
    exports.push(visit.statement(purchases))

    run = Joined(exports)
    history = run.history
    expect counts(rows_of(history)) == counts(visit.all_rows(purchases))
    expect history.disagreements == [] and history.possible_repeats == []

    // A pair within one day is confirmed by the first download after that day.
    for at, entry in history.entries {
      if entry.row.is_pending { continue }
      if entry.sources.any(
        source => source.is_provisional and run.row(source).day == entry.row.day
      ) {
        expect history.unconfirmed_pairs.has(at) == (entry.row.day == visit.today())
      }
    }
  }
}

// Every dinner is tipped, since an exact match may cross cards.
test "when cards share amounts and memos come and go, each purchase is kept once, on its own card" (
  seed: u64,
  is_redated: Bool,
) {
  var rng = random.new(seed)
  var purchases = List.filled_by(rng.below(300), _ => purchase(edit rng, is_redated))
  purchases.retain(bought => bought.final.payee == "diner")
  for edit bought in purchases {
    bought.provisional.card = rng.below(4)
    bought.final.card = bought.provisional.card
  }

  var exports = List<Export<Payment>>()
  for visit in Habit { ..careful, most_days_apart: 3 }.visits(edit rng) {
    var latest = visit.statement(purchases)
    for edit row in latest.rows {
      row.memo = if rng.below(3) == 0 { "lunch" } else { "" }
    }

    exports.push(latest)

    settled = stitch.settle(exports)
    expect counts(settled.kept_rows().map(row => Payment { ..row, memo: "" }))
      == counts(visit.all_rows(purchases))
    expect settled.history.disagreements == []
  }
}

test "however little the downloads overlap, each row of the latest is shown as it's listed there" (
  seed: u64,
  is_redated: Bool,
) {
  var rng = random.new(seed)
  purchases = List.filled_by(rng.below(60), _ => purchase(edit rng, is_redated))
  window = Window { days_before: u16(rng.below(4)), days_after: u16(rng.below(10)) }

  var exports = List<Export<Payment>>()
  for visit in careless.visits(edit rng) {
    latest = visit.statement(purchases)
    exports.push(latest)

    shown = counts(rows_of(stitch.join(exports, window)))
    for row, count in counts(latest.rows) { expect (shown.get(row) else 0) >= count }
  }
}

test "however little the downloads overlap, there's an unconfirmed pair for each lost purchase" (
  seed: u64,
  is_redated: Bool,
) {
  var rng = random.new(seed)
  purchases = List.filled_by(rng.below(60), _ => purchase(edit rng, is_redated))

  var exports = List<Export<Payment>>(), exported = Set<Int>()
  for visit in careless.visits(edit rng) {
    exports.push(visit.statement(purchases))
    for at, bought in purchases {
      if not visit.statement([bought]).rows.is_empty() { exported.add(at) }
    }

    history = stitch.join(exports)
    expect exported.size - history.entries.size <= history.unconfirmed_pairs.size
  }
}

test "when the bank cancels holds, the kept rows of each finished day are the ones it now shows" (
  seed: u64,
  is_redated: Bool,
  withdraw_final: Bool,
) {
  var rng = random.new(seed)
  purchases = List.filled_by(rng.below(60), _ => purchase(edit rng, is_redated))
  holds = List.filled_by(rng.below(20), _ => purchase(edit rng, is_redated))

  var exports = List<Export<Payment>>()
  for visit in careful.visits(edit rng) {
    shown = purchases + visit.still_held(holds)
    exports.push(visit.statement(shown))

    settled = stitch.settle(exports, withdraw_final: withdraw_final)
    expect visit.on_finished_days(settled.kept_rows())
      == visit.on_finished_days(visit.all_rows(shown))
    expect settled.open == []
  }
}

test "in date order, a shuffled folder of downloads gives the rows that the bank now shows" (
  seed: u64,
  is_redated: Bool,
) {
  var rng = random.new(seed)
  purchases = List.filled_by(rng.below(60), _ => purchase(edit rng, is_redated))
  holds = List.filled_by(rng.below(20), _ => purchase(edit rng, is_redated))

  // There's at most one download a day, so the names don't have to say which is newer.
  habit = Habit { ..careful, least_wait: one_day }
  var folder = List<Export<Payment>>()
  for visit in habit.visits(edit rng) {
    shown = purchases + visit.still_held(holds)
    folder.push(visit.statement(shown))
    rng.shuffle(edit folder)

    settled = stitch.settle(folder, in_date_order: true)
    expect visit.on_finished_days(settled.kept_rows())
      == visit.on_finished_days(visit.all_rows(shown))
    expect settled.open == []
  }
}
