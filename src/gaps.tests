import ../tests/samples { days, march }

fn gaps_of(periods: [Period]) -> List<Gap> { find_gaps(Coverage(periods)) }

fn gap(first: Int, last: Int, is_partly_covered: Bool = false) -> Gap {
  Gap { first: march(first), last: march(last), is_partly_covered }
}

test "periods that meet, overlap or nest leave no gap" {
  expect gaps_of([]) == []
  expect gaps_of([days(1, 5), days(6, 9)]) == []
  expect gaps_of([days(15, 25), days(1, 20), days(3, 4)]) == []
}

test "the days between periods are gaps" {
  expect gaps_of([days(20, 25), days(1, 5), days(7, 9)]) == [gap(6, 6), gap(10, 19)]
}

test "a partly covered day is a gap of its own" {
  expect gaps_of([days(1, 5, ends_partway: true), days(9, 12)])
    == [gap(5, 5, is_partly_covered: true), gap(6, 8)]
}

test "two parts of a day aren't known to make a whole" {
  morning = days(1, 5, ends_partway: true)
  expect gaps_of([morning, days(5, 9, starts_partway: true)])
    == [gap(5, 5, is_partly_covered: true)]
  expect gaps_of([morning, days(5, 9)]) == []
}

test "periods may reach the ends of the calendar" {
  first = Date { year: 0, month: 1, day: 1 }
  last = Date { year: 9999, month: 12, day: 31 }
  expect gaps_of([Period { first, last, starts_partway: true, ends_partway: true }]) == [
    Gap { first, last: first, is_partly_covered: true },
    Gap { first: last, last, is_partly_covered: true },
  ]
}

type Day = Int where 1 <= it <= 15

test "gaps agree with a look at each day, and are as long as they can be" (
  drawn: List<(Day, Day, Bool, Bool)>,
) {
  periods = drawn.map(((a, b, starts, ends)) => days(min(a, b), max(a, b), starts, ends))
  var expected = List<Gap>()
  for day in 1..=15 {
    is_inside = periods.any(p => p.first.day <= day) and periods.any(p => day <= p.last.day)
    touching = periods.filter(p => p.first.day <= day <= p.last.day)
    are_all_partial = touching.all(
      p => (p.starts_partway and p.first.day == day) or (p.ends_partway and p.last.day == day)
    )
    if not is_inside or not are_all_partial { continue }

    var next = gap(day, day, is_partly_covered: not touching.is_empty())
    if expected.last() is some(last)
        and last.last.day == day - 1
        and last.is_partly_covered == next.is_partly_covered {
      next.first = last.first
      _ = expected.pop()
    }

    expected.push(next)
  }

  expect gaps_of(periods) == expected
}
