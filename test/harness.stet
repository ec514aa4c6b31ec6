// What the scripts that time the package have in common.

import stitch { Period }
import time { Date }

// The balance is the field that may change between exports.
pub data Row {
  day: Date,
  payee: Text = "Diner",
  amount: Int = 0,
  balance: Int = 0,
  is_pending: Bool = false,
  is_payee_lasting: Bool = false,
}

pub Row is stitch.Record {
  fn date(self) -> Date { @day }
  fn stable_fields(self) -> (Text, Int) { (@payee, @amount) }
  fn is_provisional(self) -> Bool { @is_pending }

  fn lasting_fields(self) -> Text? {
    if @is_payee_lasting { @payee } else { none }
  }
}

pub fn date(day: Int) -> Date { Date.from_day_number(day) }

pub fn days(first: Int, last: Int) -> Period { Period { first: date(first), last: date(last) } }

// Returns the work's result, and how long it took.
pub fn timed<T: Owned, E>(work: fn() -> T fails E) -> (T, Duration) fails E {
  start = Clock.monotonic()
  result = work()
  (result, Clock.monotonic() - start)
}

// The gate runs the scripts side by side, so a comparison of two times has this much room.
const busy_machine_allowance = 2s

// Whether something took more than `times` as long as the baseline did.
pub fn is_too_slow(elapsed: Duration, baseline: Duration, times: Int) -> Bool {
  elapsed > baseline * times + busy_machine_allowance
}
