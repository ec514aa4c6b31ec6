// Removes the overlap between exports by comparing how often each one lists a row.

part proofs/overlap

import ./exports { Export, Record, count_like, is_largest_count, look_alike }
import ./proofs/counting { at_most_one, count_by_holder, is_wanted_at }

// A row's position in a list of exports.
pub data Place { export_index: Size, row_index: Size }

// One thing that happened, and the rows that list it, of which each export has at most one. The
// history shows the row at `shown`, which is one of them. It `is_paired` once its provisional rows
// have joined its final ones.
pub data Event { shown: Place, places: List<Place>, is_paired: Bool = false }

pub fn row_at<Row: Record>(exports: [Export<Row>], place: Place) -> read Row {
  exports[place.export_index].rows[place.row_index]
}

// Whether each row is in exactly one event, and no event has two rows of one export.
pub fn accounts_for_every_row<Row: Record>(exports: [Export<Row>], events: [Event]) -> Bool {
  var uses_of = exports.map(given => List.filled(given.rows.size, 0))
  for event in events {
    if Set.of(event.places.map(place => place.export_index)).size < event.places.size {
      return false
    }

    for place in event.places { uses_of[place.export_index][place.row_index] += 1 }
  }

  uses_of.all(counts => counts.all(count => count == 1))
}

pub fn find_events<Row: Record>(exports: [Export<Row>]) -> List<Event> {
  claim has_each_row_once(exports, result)
  claim every event in result { is_plain(exports, event) and not event.is_paired }
  claim every row: Row {
    is_largest_count(exports, row, events_like(exports, result, row))
  }

  var events = List<Event>()
  groups = look_alikes(exports)
  for at, places in groups {
    invariant every place: Place {
      events_with(events, place) == groups[..at].count(group => group.has(place))
    }

    invariant every event in events {
      any done in 0..at { groups[done].has(event.shown) }
    }

    invariant are_shown_together(exports, events)

    events.append(merge_group(exports, places))
  }

  prove every row: Row {
    is_largest_count(exports, row, events_like(exports, events, row))
  } by {
    largest_count_is_kept(exports, events, row)
  }

  events
}

fn look_alikes<Row: Record>(exports: [Export<Row>]) -> List<List<Place>> {
  claim every place: Place {
    result.count(group => group.has(place)) == Int(is_place(exports, place))
  }

  claim every group in result { has_no_repeats(group) }
  claim every i, group in result {
    every j, other in result {
      every a in group {
        every b in other { are_alike(exports, a, b) == (i == j) }
      }
    }
  }

  places = all_places(exports)
  var by_identity = Map<(Int, Bool, Row.Stable, Row.Lasting?), List<Place>>()
  for at, place in places {
    invariant every done in places[..at] { by_identity.has(identity_at(exports, done)) }
    invariant every _, group in by_identity { has_no_repeats(group) }
    invariant every key, group in by_identity {
      every one: Place {
        group.has(one) == (places[..at].has(one) and identity_at(exports, one) == key)
      }
    }

    prove not places[..at].has(place)
    by_identity.get_or_insert(identity(row_at(exports, place)), []).push(place)
  }

  groups = by_identity.values()
  spec entries = by_identity.entry_list()
  prove every i, group in groups {
    every place: Place {
      group.has(place)
        == (is_place(exports, place) and identity_at(exports, place) == entries[i].key)
    }
  }

  prove every place in places { groups.any(group => group.has(place)) }
  prove every place: Place { groups.count(group => group.has(place)) <= 1 } by {
    at_most_one(groups, group => group.has(place))
  }

  groups
}

fn merge_group<Row: Record>(exports: [Export<Row>], places: [Place]) -> List<Event> {
  spec is_group = has_no_repeats(places) and every a in places {
    every b in places { are_alike(exports, a, b) }
  }

  claim if is_group {
    every place: Place { events_with(result, place) == Int(places.has(place)) }
  }

  claim if is_group {
    every event in result {
      is_plain(exports, event) and not event.is_paired and places.has(event.shown)
    }
  }

  claim if is_group { are_shown_from_one_export(result) }

  var listings = listings_of(places)
  spec unaligned = listings
  line_up(exports, edit listings)
  prove if is_group { are_listings_of(listings, places) } by {
    reordering_keeps_listings(unaligned, listings, places)
  }

  merge_listings(listings)
}

// Splits look-alikes by their exports, with the shortest listing first.
fn listings_of(places: [Place]) -> List<List<Place>> {
  claim if has_no_repeats(places) { are_listings_of(result, places) }

  by_export = places.group_by(place => place.export_index)
  var listings = by_export.values()

  prove if has_no_repeats(places) {
    every listing in listings {
      has_no_repeats(listing)
        and every place in listing { place.export_index == export_of(listing) }
    }
  }

  listings.sort_by_int(listing => listing.size)
  listings
}

fn all_places<Row: Record>(exports: [Export<Row>]) -> List<Place> {
  claim has_no_repeats(result)
  claim every place: Place { result.has(place) == is_place(exports, place) }

  var places = List<Place>()
  for export_index, given in exports {
    for row_index in 0..given.rows.size {
      invariant every place: Place {
        is_done = place.export_index < export_index
          or (place.export_index == export_index and place.row_index < row_index)
        places.has(place) == (is_place(exports, place) and is_done)
      }

      places.push(Place { export_index, row_index })
    }
  }

  places
}

// Rows with the same identity are look-alikes, and only counting can tell how many there were.
fn identity<Row: Record>(row: Row) -> (Int, Bool, Row.Stable, Row.Lasting?) {
  (row.date().day_number(), row.is_provisional(), row.stable_fields(), row.lasting_fields())
}

// Reorders each export's look-alikes, so that rows that are equal in every field have the same
// position. This decides which rows are merged, and never how many.
fn line_up<Row: Record>(exports: [Export<Row>], edit listings: List<List<Place>>) {
  claim are_reordered(listings, old listings)

  if listings.all(listing => listing.size == 1) { return }
  var outdated = Map<Row, List<Int>>()
  for at in 1..listings.size {
    // The previous listing's positions aren't in its file's order, since it was lined up too. These
    // lists are popped, so they have the first row's position last.
    previous = listings[at - 1]
    var vacancies = List.filled_by(listings[at].size, nth => nth)
    vacancies[..previous.size].sort_by_int(nth => previous[nth].row_index)
    vacancies.reverse()

    var latest = Map<Row, List<Int>>()
    for nth in vacancies.last_items(previous.size) {
      latest.get_or_insert(row_at(exports, previous[nth]), []).push(nth)
    }

    listings[at] = lined_up(exports, listings[at], edit latest, edit outdated, vacancies)

    // A version of a row that this export doesn't have may be back in the next.
    if at + 1 < listings.size {
      for row, positions in latest {
        if not positions.is_empty() { outdated.get_or_insert(row, []).extend(positions) }
      }
    }
  }
}

// A row takes the position of its equal in the latest listing, or else in an earlier one. The
// others fill the vacancies that remain.
fn lined_up<Row: Record>(
  exports: [Export<Row>],
  listing: [Place],
  edit latest: Map<Row, List<Int>>,
  edit outdated: Map<Row, List<Int>>,
  take vacancies: List<Int>,
) -> List<Place> {
  claim is_permutation(result, listing)

  var slots = List<Place?>.filled(listing.size, none)
  changed = place_equals(exports, listing, edit latest, edit slots)
  others = place_equals(exports, changed, edit outdated, edit slots)
  filled_in(slots, others, vacancies)
}

// Puts each row in a free slot where it's wanted, and returns those that have none.
fn place_equals<Row: Record>(
  exports: [Export<Row>],
  places: [Place],
  edit wanted_at: Map<Row, List<Int>>,
  edit slots: List<Place?>,
) -> List<Place> {
  claim every place: Place {
    slots.count_of(some(place)) + result.count_of(place)
      == (old slots).count_of(some(place)) + places.count_of(place)
  }

  var others = List<Place>(), passed = List<(Place, Int)>()
  for done, place in places {
    invariant every one: Place {
      slots.count_of(some(one)) + others.count_of(one)
        == (old slots).count_of(some(one)) + places[..done].count_of(one)
    }

    if edit wanted_at.get(row_at(exports, place)) is some(positions)
        and pop_free(edit positions, slots, taken => passed.push((place, taken))) is some(at) {
      slots[at] = place
    } else {
      others.push(place)
    }
  }

  // A slot that's taken in this listing may be free in the next.
  for (place, at) in reverse passed { wanted_at[row_at(exports, place)].push(at) }

  others
}

fn pop_free(edit positions: List<Int>, slots: [Place?], on_taken: fn(Int)) -> Int? {
  claim if result is some(at) { 0 <= at < slots.size and slots[at] is none }

  while positions.pop() is some(at) {
    if slots[at] is none { return at }
    on_taken(at)
  }

  none
}

fn filled_in(take slots: List<Place?>, others: [Place], take vacancies: List<Int>) -> List<Place> {
  claim every place: Place {
    result.count_of(place) == (old slots).count_of(some(place)) + others.count_of(place)
  }

  for done, place in others {
    invariant every one: Place {
      slots.count_of(some(one)) == (old slots).count_of(some(one)) + others[..done].count_of(one)
    }

    at = pop_free(edit vacancies, slots, _ => {}) else panic("there's a slot for each row")
    slots[at] = place
  }

  var places = List<Place>()
  for at, slot in slots {
    invariant every one: Place { places.count_of(one) == slots[..at].count_of(some(one)) }

    places.push(slot else panic("there's a row for each slot"))
  }

  places
}

// Each listing has one export's look-alikes, and the shortest listing comes first. The nth rows of
// all the listings are one event. Every event is shown from the last listing, since mixing two
// exports' rows could show two versions of one event and none of another.
fn merge_listings(listings: [List<Place>]) -> List<Event> {
  claim if are_listings(listings) {
    every place: Place {
      events_with(result, place) == Int(listings.any(listing => listing.has(place)))
    }
  }

  claim if are_listings(listings) {
    every event in result { is_well_formed(event) and not event.is_paired }
  }

  claim every event in result {
    every place in event.places { listings.any(listing => listing.has(place)) }
  }

  claim if are_listings(listings) { are_shown_from_one_export(result) }

  longest = listings.last() else return []
  events = List.filled_by(longest.size, nth => Event {
    shown: longest[nth],
    places: nth_rows(listings, nth),
  })

  prove every place: Place {
    if are_listings(listings) { events_with(events, place) <= 1 }
  } by {
    at_most_one(events, event => event.places.has(place))
  }

  events
}

fn nth_rows(listings: [List<Place>], nth: Int) -> List<Place> {
  claim every place: Place {
    result.has(place) == listings.any(listing => listing.get(nth) == place)
  }

  claim if are_listings(listings) { result.all_distinct(place => place.export_index) }

  listings.filter_map(listing => listing.get(nth))
}

pub spec fn is_place<Row: Record>(exports: [Export<Row>], place: Place) -> Bool {
  place.export_index < exports.size and place.row_index < exports[place.export_index].rows.size
}

pub spec fn row_of<Row: Record>(exports: [Export<Row>], place: Place) -> Row {
  require is_place(exports, place)

  exports[place.export_index].rows[place.row_index]
}

pub spec fn is_provisional_at<Row: Record>(exports: [Export<Row>], place: Place) -> Bool {
  is_place(exports, place) and row_of(exports, place).is_provisional()
}

pub spec fn is_final_at<Row: Record>(exports: [Export<Row>], place: Place) -> Bool {
  is_place(exports, place) and not row_of(exports, place).is_provisional()
}

pub spec fn are_alike<Row: Record>(exports: [Export<Row>], a: Place, b: Place) -> Bool {
  is_place(exports, a)
    and is_place(exports, b)
    and look_alike(row_of(exports, a), row_of(exports, b))
}

pub spec fn events_with(events: [Event], place: Place) -> Int {
  events.count(event => event.places.has(place))
}

pub spec fn has_each_row_once<Row: Record>(exports: [Export<Row>], events: [Event]) -> Bool {
  every place: Place { events_with(events, place) == Int(is_place(exports, place)) }
}

pub spec fn is_well_formed(event: Event) -> Bool {
  event.places.has(event.shown) and event.places.all_distinct(place => place.export_index)
}

// Whether all of an event's rows look like the one that's shown.
pub spec fn is_plain<Row: Record>(exports: [Export<Row>], event: Event) -> Bool {
  is_well_formed(event) and every place in event.places { are_alike(exports, place, event.shown) }
}

pub spec fn lists<Row: Record>(exports: [Export<Row>], event: Event, row: Row) -> Bool {
  any place in event.places {
    is_place(exports, place) and look_alike(row_of(exports, place), row)
  }
}

pub spec fn events_like<Row: Record>(exports: [Export<Row>], events: [Event], row: Row) -> Int {
  events.count(event => lists(exports, event, row))
}
