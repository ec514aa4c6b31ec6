import ../tests/samples { days, download, paid }

// Each group lists the rows of one event, out of a single export of two rows.
fn is_accepted(groups: [List<Size>]) -> Bool {
  events = groups.map(group => {
    places = group.map(row_index => Place { export_index: 0, row_index })
    Event { shown: places[0], places }
  })

  accounts_for_every_row([download("a", days(1, 9), [paid(8, "cafe"), paid(8, "cafe")])], events)
}

test "the check notices a row that's lost, counted twice or merged with its twin" {
  expect is_accepted([[0], [1]])
  expect not is_accepted([[0]])
  expect not is_accepted([[0], [1], [1]])
  expect not is_accepted([[0, 1]])
}
