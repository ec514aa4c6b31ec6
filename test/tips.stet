// Times settle on years of daily downloads whose amounts change when they post.

import random
import stitch { Export, Window }
import ./harness { Row, date, is_too_slow, timed }

data Account {
  seed: u64 = 1,
  days: Int = 3650,
  most_a_day: Int = 100,
  largest_amount: Int = 19,
  tipped_percent: Int = 20,
  is_payee_lasting: Bool = true,
  window: Window = Window {},
}

// Returns the number of purchases, and each day's download of the last 5 days.
fn Account.downloads(self) -> (Int, List<Export<Row>>) {
  var rng = random.new(@seed), purchases = 0
  var exports = List.filled_by(@days, last => Export {
    name: "day {last}",
    period: harness.days(last - 4, last),
    rows: List<Row>(),
  })

  for made in 0..exports.size {
    for _ in 0..rng.below(@most_a_day + 1) {
      purchases += 1
      held = Row {
        day: date(made),
        amount: 1 + rng.below(@largest_amount),
        is_pending: true,
        is_payee_lasting: @is_payee_lasting,
      }

      (posted, tip) = (made + 1 + rng.below(4), 1 + rng.below(3))
      amount = held.amount + if rng.below(100) < @tipped_percent { tip } else { 0 }
      final = Row { ..held, day: date(posted), amount, is_pending: false }
      for day in made..min(posted + 5, exports.size) {
        exports[day].rows.push(if day < posted { held } else { final })
      }
    }
  }

  (purchases, exports)
}

fn Account.time_to_settle(self) -> Duration {
  (purchases, exports) = @downloads()
  (settled, elapsed) = timed(() => stitch.settle(exports, @window))
  Console.print("{self}: {elapsed.ms()} ms")
  if settled.kept.size != purchases { panic("a purchase was lost or counted twice") }
  elapsed
}

// Returns the time with tips.
fn compare_with_no_tips(account: Account) -> Duration {
  untipped = Account { ..account, tipped_percent: 0 }.time_to_settle()
  tipped = account.time_to_settle()
  if is_too_slow(tipped, untipped, times: 3) { panic("tips made settling too slow") }
  tipped
}

// The account has about 60,000 purchases, which may be crowded into days or spread over decades.
fn drawn_account(seed: u64) -> Account {
  var rng = random.new(seed)
  days = 10 << (Int(seed) % 11)
  Account {
    seed,
    days,
    most_a_day: 120_000 / days,
    largest_amount: 4 << rng.below(16),
    tipped_percent: 10 + rng.below(91),
    is_payee_lasting: rng.below(4) > 0,
    window: Window { days_before: u16(rng.below(3)), days_after: u16(4 + rng.below(27)) },
  }
}

fn main() {
  for days_after in [u16(7), 30] {
    for is_payee_lasting in [true, false] {
      account = Account { is_payee_lasting, window: Window { days_after } }
      whole = compare_with_no_tips(account)
      quarter = Account { ..account, days: account.days / 4 }.time_to_settle()
      if is_too_slow(whole, quarter, times: 8) {
        panic("the time grew much faster than the history")
      }
    }
  }

  for seed in 0..11 { _ = compare_with_no_tips(drawn_account(u64(seed))) }
}
