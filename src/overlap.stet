// Removes the overlap between exports by comparing how often each one lists a row.

import ./exports { Export, Record }

// A row's position in a list of exports.
pub data Place { export_index: Size, row_index: Size }

// One thing that happened, and the rows that list it, of which each export has at most one. The
// history shows the row at `shown`, which is one of them. It `is_paired` once its provisional rows
// have joined its final ones.
pub data Event { shown: Place, places: List<Place>, is_paired: Bool = false }

pub fn row_at<Row: Record>(exports: [Export<Row>], place: Place) -> read Row {
  exports[place.export_index].rows[place.row_index]
}

// Whether each row is in exactly one event, and no event has two rows of one export.
pub fn accounts_for_every_row<Row: Record>(exports: [Export<Row>], events: [Event]) -> Bool {
  var uses_of = exports.map(given => List.filled(given.rows.size, 0))
  for event in events {
    if Set.of(event.places.map(place => place.export_index)).size < event.places.size {
      return false
    }

    for place in event.places { uses_of[place.export_index][place.row_index] += 1 }
  }

  uses_of.all(counts => counts.all(count => count == 1))
}

pub fn find_events<Row: Record>(exports: [Export<Row>]) -> List<Event> {
  var events = List<Event>()
  for _, places in all_places(exports).group_by(place => identity(row_at(exports, place))) {
    var listings = places.group_by(place => place.export_index).values()
    listings.sort_by_int(listing => listing.size)
    line_up(exports, edit listings)
    events.append(merge_listings(listings))
  }

  events
}

fn all_places<Row: Record>(exports: [Export<Row>]) -> List<Place> {
  var places = List<Place>()
  for export_index, given in exports {
    for row_index in 0..given.rows.size { places.push(Place { export_index, row_index }) }
  }

  places
}

// Rows with the same identity are look-alikes, and only counting can tell how many there were.
fn identity<Row: Record>(row: Row) -> (Int, Bool, Row.Stable) {
  (row.date().day_number(), row.is_provisional(), row.stable_fields())
}

// Reorders each export's look-alikes, so that rows that are equal in every field have the same
// position. This decides which rows are merged, and never how many.
fn line_up<Row: Record>(exports: [Export<Row>], edit listings: List<List<Place>>) {
  if listings.all(listing => listing.size == 1) { return }
  var outdated = Map<Row, List<Int>>()
  for at in 1..listings.size {
    var latest = Map<Row, List<Int>>()
    for nth, place in reverse listings[at - 1] {
      latest.get_or_insert(row_at(exports, place), []).push(nth)
    }

    listings[at] = lined_up(exports, listings[at], edit latest, edit outdated)

    // A version of a row that this export doesn't have may be back in the next.
    if at + 1 < listings.size {
      for row, positions in latest {
        if not positions.is_empty() { outdated.get_or_insert(row, []).extend(positions) }
      }
    }
  }
}

// A row takes the position of its equal in the latest listing, or else in an earlier one. The
// others fill the remaining positions in order.
fn lined_up<Row: Record>(
  exports: [Export<Row>],
  listing: [Place],
  edit latest: Map<Row, List<Int>>,
  edit outdated: Map<Row, List<Int>>,
) -> List<Place> {
  var slots = List<Place?>.filled(listing.size, none)
  changed = place_equals(exports, listing, edit latest, edit slots)
  others = place_equals(exports, changed, edit outdated, edit slots)
  filled_in(slots, others)
}

// Puts each row in a free slot where it's wanted, and returns those that have none.
fn place_equals<Row: Record>(
  exports: [Export<Row>],
  places: [Place],
  edit wanted_at: Map<Row, List<Int>>,
  edit slots: List<Place?>,
) -> List<Place> {
  var others = List<Place>()
  for place in places {
    if edit wanted_at.get(row_at(exports, place)) is some(positions)
        and pop_free(edit positions, slots) is some(at) {
      slots[at] = place
    } else {
      others.push(place)
    }
  }

  others
}

fn pop_free(edit positions: List<Int>, slots: [Place?]) -> Int? {
  while positions.pop() is some(at) {
    if slots[at] is none { return at }
  }

  none
}

fn filled_in(slots: [Place?], others: [Place]) -> List<Place> {
  var places = List<Place>(), used = 0
  for slot in slots {
    places.push(slot else others[used])
    if slot is none { used += 1 }
  }

  places
}

// Each listing has one export's look-alikes, and the shortest listing comes first. The nth rows of
// all the listings are one event. Every event is shown from the last listing, since mixing two
// exports' rows could show two versions of one event and none of another.
fn merge_listings(listings: [List<Place>]) -> List<Event> {
  longest = listings.last() else return []
  List.filled_by(longest.size, nth => Event {
    shown: longest[nth],
    places: listings.filter_map(listing => listing.get(nth)),
  })
}
