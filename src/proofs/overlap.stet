// Terms and lemmas that only the proofs in overlap.stet use.

part of overlap

// Events that look alike are all shown from one export, so there can't be more of them than it
// lists.
pub spec fn are_shown_together<Row: Record>(exports: [Export<Row>], events: [Event]) -> Bool {
  every a in events {
    every b in events {
      if are_alike(exports, a.shown, b.shown) { a.shown.export_index == b.shown.export_index }
    }
  }
}

spec fn are_shown_from_one_export(events: [Event]) -> Bool {
  every a in events {
    every b in events { a.shown.export_index == b.shown.export_index }
  }
}

spec fn identity_at<Row: Record>(
  exports: [Export<Row>],
  place: Place,
) -> (Int, Bool, Row.Stable, Row.Lasting?) {
  require is_place(exports, place)

  identity(row_of(exports, place))
}

pub spec fn are_distinct_places(places: [Place]) -> Bool { places.all_distinct(place => place) }

spec fn lists_from<Row: Record>(
  exports: [Export<Row>],
  event: Event,
  row: Row,
  export_index: Int,
) -> Bool {
  any place in event.places {
    place.export_index == export_index
      and is_place(exports, place)
      and look_alike(row_of(exports, place), row)
  }
}

// The index of the event's row in this export, or -1 if it has none.
spec fn row_index_in(event: Event, export_index: Int) -> Int {
  claim result == -1
    or event.places.any(place => place.export_index == export_index and place.row_index == result)
  claim if is_well_formed(event) {
    every place in event.places {
      place.export_index != export_index or place.row_index == result
    }
  }

  found = event.places.first_where(place => place.export_index == export_index) else return -1
  found.row_index
}

proof fn export_count_is_preserved<Row: Record>(
  exports: [Export<Row>],
  events: [Event],
  row: Row,
  export_index: Size,
) {
  require export_index < exports.size
  require has_each_row_once(exports, events) and every event in events { is_well_formed(event) }

  claim events.count(event => lists_from(exports, event, row, export_index))
    == count_like(exports[export_index], row)

  rows = exports[export_index].rows
  prove every row_index in 0..rows.size {
    events.count(event => row_index_in(event, export_index) == row_index) == 1
  } by {
    place = Place { export_index, row_index }
    prove events_with(events, place) == 1
    count_same(
      events,
      event => row_index_in(event, export_index) == row_index,
      event => event.places.has(place),
    )
  }

  count_by_holder(
    events,
    rows,
    event => row_index_in(event, export_index),
    other => look_alike(other, row),
  )
  count_same(
    events,
    event => lists_from(exports, event, row, export_index),
    event => is_wanted_at(rows, row_index_in(event, export_index), other => look_alike(other, row)),
  )
}

proof fn largest_count_is_preserved<Row: Record>(
  exports: [Export<Row>],
  events: [Event],
  row: Row,
) {
  require exports.size <= 1 << 48
  require has_each_row_once(exports, events) and are_shown_together(exports, events)
  require every event in events { is_plain(exports, event) }

  claim is_largest_count(exports, row, events_like(exports, events, row))

  prove every at, given in exports {
    count_like(given, row) <= events_like(exports, events, row)
  } by {
    export_count_is_preserved(exports, events, row, at)
  }

  if events.first_where(event => lists(exports, event, row)) is some(first) {
    fullest = first.shown.export_index
    export_count_is_preserved(exports, events, row, fullest)
    prove every event in events {
      lists(exports, event, row) == are_alike(exports, event.shown, first.shown)
    }

    count_same(
      events,
      event => lists(exports, event, row),
      event => lists_from(exports, event, row, fullest),
    )
    prove count_like(exports[fullest], row) == events_like(exports, events, row)
  }
}
