// Puts the events in the history's order, and makes an entry of each.

part proofs/entries

import ./exports { Export, Record, have_distinct_names, is_largest_count, look_alike }
import ./history { Entry, Source }
import ./overlap { Event, Place, row_at }
import ./pairing { Window, is_one_thing }
import ./proofs/counting { count_in_step }
import ./rules
import ./unconfirmed { lacks_confirmation }

// Events go by date, and then by where they're shown from. Each one's rows go by export.
pub fn put_in_order<Row: Record>(
  exports: [Export<Row>],
  edit events: List<Event>,
  window: ProofOnly<Window>,
) {
  claim if are_events_of(exports, old events, window) { are_events_of(exports, events, window) }

  events.sort_by(event => (event.shown.export_index, event.shown.row_index))
  events.sort_by_int(event => row_at(exports, event.shown).date().day_number())

  spec by_date = events
  for at in 0..events.size { events[at].places.sort_by_int(place => place.export_index) }

  prove if are_events_of(exports, by_date, window) { are_events_of(exports, events, window) } by {
    order_of_places_is_ignored(exports, by_date, events, window)
  }
}

pub fn entries_of<Row: Record>(exports: [Export<Row>], events: [Event]) -> List<Entry<Row>> {
  claim result.size == events.size
    and every at, entry in result { is_entry_of(exports, events[at], entry) }

  events.map(event => entry_of(exports, event))
}

fn entry_of<Row: Record>(exports: [Export<Row>], event: Event) -> Entry<Row> {
  claim is_entry_of(exports, event, result)

  sources = event.places.map(place => Source {
    export_name: exports[place.export_index].name,
    row_index: place.row_index,
    is_provisional: row_at(exports, place).is_provisional(),
  })

  Entry { row: row_at(exports, event.shown), sources }
}
