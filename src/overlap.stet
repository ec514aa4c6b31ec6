// Removes the overlap between exports by comparing how often each one lists a row.

part proofs/overlap

import ./exports { Export, Record, count_like, is_largest_count, look_alike }
import ./lining_up { are_listings, line_up }
import ./proofs/counting { at_most_one, count_by_holder, is_wanted_at }

// A row's position in a list of exports.
pub data Place { export_index: Size, row_index: Size }

// One thing that happened, and the rows that list it, of which each export has at most one. The
// history shows the row at `shown`, which is one of them. It `is_paired` once its provisional rows
// have joined its final ones.
pub data Event { shown: Place, places: List<Place>, is_paired: Bool = false }

pub fn row_at<Row: Record>(exports: [Export<Row>], place: Place) -> read Row {
  exports[place.export_index].rows[place.row_index]
}

// Whether each row is in exactly one event, and no event has two rows of one export.
pub fn accounts_for_every_row<Row: Record>(exports: [Export<Row>], events: [Event]) -> Bool {
  var uses_of = exports.map(given => List.filled(given.rows.size, 0))
  for event in events {
    if Set.of(event.places.map(place => place.export_index)).size < event.places.size {
      return false
    }

    for place in event.places { uses_of[place.export_index][place.row_index] += 1 }
  }

  uses_of.all(counts => counts.all(count => count == 1))
}

pub fn find_events<Row: Record>(exports: [Export<Row>]) -> List<Event> {
  claim has_each_row_once(exports, result)
  claim every event in result { is_plain(exports, event) and not event.is_paired }
  claim every row: Row {
    is_largest_count(exports, row, events_like(exports, result, row))
  }

  var events = List<Event>()
  groups = look_alikes(exports)
  for at, places in groups {
    invariant every place: Place {
      events_with(events, place) == groups[..at].count(group => group.has(place))
    }

    invariant every event in events {
      any done in 0..at { groups[done].has(event.shown) }
    }

    invariant are_shown_together(exports, events)

    events.append(merge_group(exports, places))
  }

  prove every row: Row {
    is_largest_count(exports, row, events_like(exports, events, row))
  } by {
    largest_count_is_preserved(exports, events, row)
  }

  events
}

fn look_alikes<Row: Record>(exports: [Export<Row>]) -> List<List<Place>> {
  claim every place: Place {
    result.count(group => group.has(place)) == Int(is_place(exports, place))
  }

  claim every group in result { are_distinct_places(group) }
  claim every i, group in result {
    every j, other in result {
      every a in group {
        every b in other { are_alike(exports, a, b) == (i == j) }
      }
    }
  }

  places = all_places(exports)
  var by_identity = Map<(Int, Bool, Row.Stable, Row.Lasting?), List<Place>>()
  for at, place in places {
    invariant every done in places[..at] { by_identity.has(identity_at(exports, done)) }
    invariant every _, group in by_identity { are_distinct_places(group) }
    invariant every key, group in by_identity {
      every one: Place {
        group.has(one) == (places[..at].has(one) and identity_at(exports, one) == key)
      }
    }

    prove not places[..at].has(place)
    by_identity.get_or_insert(identity(row_at(exports, place)), []).push(place)
  }

  groups = by_identity.values()
  spec entries = by_identity.entry_list()
  prove every i, group in groups {
    every place: Place {
      group.has(place)
        == (is_place(exports, place) and identity_at(exports, place) == entries[i].key)
    }
  }

  prove every place in places { groups.any(group => group.has(place)) }
  prove every place: Place { groups.count(group => group.has(place)) <= 1 } by {
    at_most_one(groups, group => group.has(place))
  }

  groups
}

fn merge_group<Row: Record>(exports: [Export<Row>], places: [Place]) -> List<Event> {
  spec is_group = are_distinct_places(places) and every a in places {
    every b in places { are_alike(exports, a, b) }
  }

  claim if is_group {
    every place: Place { events_with(result, place) == Int(places.has(place)) }
  }

  claim if is_group {
    every event in result {
      is_plain(exports, event) and not event.is_paired and places.has(event.shown)
    }
  }

  claim if is_group { are_shown_from_one_export(result) }

  merge_listings(line_up(exports, places))
}

fn all_places<Row: Record>(exports: [Export<Row>]) -> List<Place> {
  claim are_distinct_places(result)
  claim every place: Place { result.has(place) == is_place(exports, place) }

  var places = List<Place>()
  for export_index, given in exports {
    for row_index in 0..given.rows.size {
      invariant every place: Place {
        is_done = place.export_index < export_index
          or (place.export_index == export_index and place.row_index < row_index)
        places.has(place) == (is_place(exports, place) and is_done)
      }

      places.push(Place { export_index, row_index })
    }
  }

  places
}

// Rows with the same identity are look-alikes, and only counting can tell how many there were.
fn identity<Row: Record>(row: Row) -> (Int, Bool, Row.Stable, Row.Lasting?) {
  (row.date().day_number(), row.is_provisional(), row.stable_fields(), row.lasting_fields())
}

// Each listing has one export's look-alikes, and the shortest listing comes first. The nth rows of
// all the listings are one event. Every event is shown from the last listing, since mixing two
// exports' rows could show two versions of one event and none of another.
fn merge_listings(listings: [List<Place>]) -> List<Event> {
  claim if are_listings(listings) {
    every place: Place {
      events_with(result, place) == Int(listings.any(listing => listing.has(place)))
    }
  }

  claim if are_listings(listings) {
    every event in result { is_well_formed(event) and not event.is_paired }
  }

  claim every event in result {
    every place in event.places { listings.any(listing => listing.has(place)) }
  }

  claim if are_listings(listings) { are_shown_from_one_export(result) }

  longest = listings.last() else return []
  events = List.filled_by(longest.size, nth => Event {
    shown: longest[nth],
    places: nth_rows(listings, nth),
  })

  prove every place: Place {
    if are_listings(listings) { events_with(events, place) <= 1 }
  } by {
    at_most_one(events, event => event.places.has(place))
  }

  events
}

fn nth_rows(listings: [List<Place>], nth: Int) -> List<Place> {
  claim every place: Place {
    result.has(place) == listings.any(listing => listing.get(nth) == place)
  }

  claim if are_listings(listings) { result.all_distinct(place => place.export_index) }

  listings.filter_map(listing => listing.get(nth))
}

pub spec fn is_place<Row: Record>(exports: [Export<Row>], place: Place) -> Bool {
  place.export_index < exports.size and place.row_index < exports[place.export_index].rows.size
}

pub spec fn row_of<Row: Record>(exports: [Export<Row>], place: Place) -> Row {
  require is_place(exports, place)

  exports[place.export_index].rows[place.row_index]
}

pub spec fn is_provisional_at<Row: Record>(exports: [Export<Row>], place: Place) -> Bool {
  is_place(exports, place) and row_of(exports, place).is_provisional()
}

pub spec fn is_final_at<Row: Record>(exports: [Export<Row>], place: Place) -> Bool {
  is_place(exports, place) and not row_of(exports, place).is_provisional()
}

pub spec fn are_alike<Row: Record>(exports: [Export<Row>], a: Place, b: Place) -> Bool {
  is_place(exports, a)
    and is_place(exports, b)
    and look_alike(row_of(exports, a), row_of(exports, b))
}

pub spec fn events_with(events: [Event], place: Place) -> Int {
  events.count(event => event.places.has(place))
}

pub spec fn has_each_row_once<Row: Record>(exports: [Export<Row>], events: [Event]) -> Bool {
  every place: Place { events_with(events, place) == Int(is_place(exports, place)) }
}

pub spec fn is_well_formed(event: Event) -> Bool {
  event.places.has(event.shown) and event.places.all_distinct(place => place.export_index)
}

// Whether all of an event's rows look like the one that's shown.
pub spec fn is_plain<Row: Record>(exports: [Export<Row>], event: Event) -> Bool {
  is_well_formed(event) and every place in event.places { are_alike(exports, place, event.shown) }
}

pub spec fn lists<Row: Record>(exports: [Export<Row>], event: Event, row: Row) -> Bool {
  any place in event.places {
    is_place(exports, place) and look_alike(row_of(exports, place), row)
  }
}

pub spec fn events_like<Row: Record>(exports: [Export<Row>], events: [Event], row: Row) -> Int {
  events.count(event => lists(exports, event, row))
}
