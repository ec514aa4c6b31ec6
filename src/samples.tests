// Short ways to write the tests' inputs.

import time { Date }
import ./period { Period }

pub fn march(day: Int) -> Date { Date.of(2026, 3, day) else panic("March has no such day") }

pub fn days(
  first: Int,
  last: Int,
  starts_partway: Bool = false,
  ends_partway: Bool = false,
) -> Period {
  Period { first: march(first), last: march(last), starts_partway, ends_partway }
}
