// What the caller gets back: one history, with the sources of each row.

import ./exports { Export, Record }
import ./gaps { Gap, find_gaps }
import ./overlap { Event, row_at }

pub data History<Row> {
  // In order of date.
  entries: List<Entry<Row>>,
  // The days that no export fully covers, between the first that any covers and the last.
  gaps: List<Gap>,
}

// One thing that happened. Its sources are in the order in which their exports were given.
pub data Entry<Row> { row: Row, sources: List<Source> }

// A row of an export. The index counts from 0.
pub data Source { export_name: Text, row_index: Size }

pub fn history_of<Row: Record>(exports: [Export<Row>], take events: List<Event>) -> History<Row> {
  events.sort_by(event => (event.shown.export_index, event.shown.row_index))
  events.sort_by_int(event => row_at(exports, event.shown).date().day_number())
  History {
    entries: events.map(event => entry_of(exports, event)),
    gaps: find_gaps(exports.map(given => given.period)),
  }
}

fn entry_of<Row: Record>(exports: [Export<Row>], event: Event) -> Entry<Row> {
  sources = event.places.sorted_by(place => place.export_index).map(place => Source {
    export_name: exports[place.export_index].name,
    row_index: place.row_index,
  })

  Entry { row: row_at(exports, event.shown), sources }
}
