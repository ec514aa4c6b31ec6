import ../tests/samples { days, march }

fn parts_from_2_to_6(period: Period) -> List<DayPart> {
  march(2).through(march(6)).map(date => covered_part(period, date.day_number()))
}

test "only a boundary day can be partly covered" {
  expect parts_from_2_to_6(days(3, 5)) == [:nothing, :whole, :whole, :whole, :nothing]
  expect parts_from_2_to_6(days(3, 5, starts_partway: true, ends_partway: true))
    == [:nothing, :end, :whole, :beginning, :nothing]
  expect parts_from_2_to_6(days(4, 4, starts_partway: true, ends_partway: true))
    == [:nothing, :nothing, :middle, :nothing, :nothing]
}

test "a period may be one day long, but can't run backward" {
  expect Period(march(3), march(3), ends_partway: true) == days(3, 3, ends_partway: true)
  expect Period(march(3), march(2)) fails BackwardPeriod { .. }
}
