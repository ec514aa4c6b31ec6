// Finds the pairs that may each be two things, because no export shows what became of the
// provisional row.

import ./coverage { part_of_day }
import ./exports { Export, Record }
import ./overlap { Event, row_at }
import ./pairing { replaced_row }
import ./period { fully_covers }

pub fn find_unconfirmed<Row: Record>(exports: [Export<Row>], events: [Event]) -> List<Size> {
  claim every nth in 1..result.size { result[nth - 1] < result[nth] }
  claim every at: Size {
    result.has(at) == (at < events.size and lacks_confirmation(exports, events[at]))
  }

  var found = List<Size>()
  for at, event in events {
    invariant every done: Size {
      found.has(done) == (done < at and lacks_confirmation(exports, events[done]))
    }

    if is_unconfirmed_pair(exports, event) { found.push(at) }
  }

  found
}

// An export that has all of the provisional row's day would show that row if it were a different
// thing from the final one. One that lacks some of that day wouldn't.
fn is_unconfirmed_pair<Row: Record>(exports: [Export<Row>], event: Event) -> Bool {
  claim result == lacks_confirmation(exports, event)

  replaced = replaced_row(exports, event) else return false
  not event.places.any(
    place => not row_at(exports, place).is_provisional()
      and part_of_day(exports[place.export_index], replaced) is :whole
  )
}

// What `rules.is_unconfirmed` says of an entry, said of its event.
pub spec fn lacks_confirmation<Row: Record>(exports: [Export<Row>], event: Event) -> Bool {
  event.is_paired
    and event.places.first_where(place => overlap.is_provisional_at(exports, place))
      is some(replaced)
    and every place in event.places {
      day = overlap.row_of(exports, replaced).date().day_number()
      not (overlap.is_final_at(exports, place)
        and fully_covers(exports[place.export_index].period, day))
    }
}
