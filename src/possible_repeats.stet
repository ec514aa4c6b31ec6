// Finds the entries that may each be several rows, because they were merged from different parts of
// a day that no export fully covers.

import ./coverage { Days, part_of_day }
import ./exports { Export, Record }
import ./overlap { Event, row_at }
import ./pairing { replaced_row }
import ./period { DayPart }

pub fn find_possible_repeats<Row: Record>(
  exports: [Export<Row>],
  whole: Days,
  events: [Event],
) -> List<Size> {
  var found = List<Size>()
  for at, event in events {
    if may_be_repeat(exports, whole, event) { found.push(at) }
  }

  found
}

// A paired event's provisional rows may have been merged on another day than the one it's shown on.
fn may_be_repeat<Row: Record>(exports: [Export<Row>], whole: Days, event: Event) -> Bool {
  shown = row_at(exports, event.shown)
  if is_merged_in_doubt(exports, whole, event, shown) { return true }
  replaced_row(exports, event) is some(replaced)
    and is_merged_in_doubt(exports, whole, event, replaced)
}

// Whether the event's rows with this row's date may be from parts of that day that don't overlap.
fn is_merged_in_doubt<Row: Record>(
  exports: [Export<Row>],
  whole: Days,
  event: Event,
  row: Row,
) -> Bool {
  if whole.has(row.date().day_number()) { return false }
  same_day = event.places.filter(place => row_at(exports, place).date() == row.date())
  parts = same_day.map(place => part_of_day(exports[place.export_index], row))
  not must_nest(parts)
}

// Whether one of these parts of a day is sure to contain the others, so that its count is right for
// them all.
fn must_nest(parts: [DayPart]) -> Bool {
  parts.size <= 1
    or parts.has(:whole)
    or parts.all(part => part is :beginning)
    or parts.all(part => part is :end)
}
