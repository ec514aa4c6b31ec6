import system { FakeLog, FakeStdout }

test "the demo keeps both coffees, pairs the dinner, withdraws the hotel and questions the gym" {
  var stdout = FakeStdout.new()
  code = with Console = edit stdout, Log = FakeLog.new() { main() }
  expect code == 0
  expect stdout.out.utf8_lossy().lines() == [
    "2026-03-02 Rent 900.00 (posted) from early[0]",
    "2026-03-06 Cafe 3.50 (posted) from early[1], middle[0]",
    "2026-03-06 Cafe 3.50 (posted) from early[2], middle[1]",
    "2026-03-08 Hotel 100.00 (pending) from early[3]",
    "2026-03-09 Shop 40.00 (posted) from early[5]",
    "2026-03-09 Gym 30.00 (posted) from early[6]",
    "2026-03-09 Shop 39.00 (posted) from middle[2]",
    "2026-03-10 Bus 2.00 (posted) from middle[3]",
    "2026-03-11 Diner 24.00 (posted) from early[4], middle[4]",
    "2026-03-27 Cafe 3.50 (posted) from middle[5], late[0]",
    "Not covered: 2026-03-21 to 2026-03-24",
    "Missing from middle: 2026-03-08 Hotel 100.00 (pending)",
    "Missing from middle: 2026-03-09 Shop 40.00 (posted)",
    "Missing from middle: 2026-03-09 Gym 30.00 (posted)",
    "Missing from early: 2026-03-09 Shop 39.00 (posted)",
    "May have replaced a different pending payment: 2026-03-27 Cafe 3.50 (posted)",
    "",
    "Withdrawn by middle: 2026-03-08 Hotel 100.00 (pending)",
    "Dropped by decision 0: 2026-03-09 Shop 40.00 (posted)",
    "Still open: Missing from middle: 2026-03-09 Gym 30.00 (posted)",
    "Total: 1005.50",
  ]
}
