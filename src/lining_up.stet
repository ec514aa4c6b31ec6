// Guesses which look-alike is merged with which. This never changes how many there are.
//
// A *listing* is one export's look-alikes. Lining up reorders each listing, so that the rows to be
// merged have the same *position* in all of them.

part proofs/lining_up

import ./exports { Export, Record }
import ./overlap { Place, are_distinct_places, row_at }

// Exports are lined up one at a time, from the one with the fewest of these look-alikes.
pub fn line_up<Row: Record>(exports: [Export<Row>], look_alikes: [Place]) -> List<List<Place>> {
  claim if are_distinct_places(look_alikes) { are_listings_of(result, look_alikes) }

  var listings = listings_of(look_alikes)
  if listings.all(listing => listing.size == 1) { return listings }

  spec originals = listings
  var seen = Map<Row, Sightings>()
  for at in 1..listings.size {
    listing = replace(edit listings[at], [])
    listings[at] = lined_up(exports, listing, listings[at - 1], edit seen)
  }

  prove if are_distinct_places(look_alikes) { are_listings_of(listings, look_alikes) } by {
    reordering_keeps_listings(originals, listings, look_alikes)
  }

  listings
}

// Splits look-alikes by their exports, with the shortest listing first.
fn listings_of(places: [Place]) -> List<List<Place>> {
  claim if are_distinct_places(places) { are_listings_of(result, places) }

  by_export = places.group_by(place => place.export_index)
  var listings = by_export.values()

  prove if are_distinct_places(places) {
    every listing in listings {
      are_distinct_places(listing)
        and every place in listing { place.export_index == export_of(listing) }
    }
  }

  listings.sort_by_int(listing => listing.size)
  listings
}

// Lines a listing up with the previous one, which is added to what's been `seen`.
fn lined_up<Row: Record>(
  exports: [Export<Row>],
  take listing: List<Place>,
  previous: [Place],
  edit seen: Map<Row, Sightings>,
) -> List<Place> {
  claim is_permutation(result, old listing)

  file_order = positions_in_file_order(previous, listing.size)
  previous_export = previous[0].export_index
  for position in reverse file_order[..previous.size] {
    sighting = Sighting { export_index: previous_export, position }
    seen.get_or_insert(row_at(exports, previous[position]), Sightings {}).add_first(sighting)
  }

  // Rows that are equal in every field are merged first. All of them look in the previous export
  // before any looks in the earlier ones.
  var lineup = Lineup { slots: List.filled(listing.size, none), waiting: listing }
  lineup.place_equals(exports, edit seen, only_from: previous_export)
  lineup.place_equals(exports, edit seen, only_from: none)

  // Then the first row left goes with the first row left in the previous file, and so on. Any over
  // get the positions past its end, and so are new entries.
  lineup.place_the_rest(file_order)
  lineup.listing()
}

// Returns the positions below `size`, in the order that the previous listing's rows have in their
// file. The two differ because that listing was lined up too. Positions that it lacks come last.
fn positions_in_file_order(previous: [Place], size: Size) -> List<Int> {
  var positions = List.filled_by(size, position => position)
  positions[..previous.size].sort_by_int(position => previous[position].row_index)
  positions
}

// A listing that's partly lined up.
type Lineup {
  // The row that has each position.
  slots: List<Place?>,
  // The rows that have no position yet, in their file's order.
  waiting: List<Place>,
}

// Gives each waiting row a position that its equal had, if one is free. `only_from` limits that to
// the equals in one export, which has to be the last that was seen.
fn Lineup.place_equals<Row: Record>(
  edit self,
  exports: [Export<Row>],
  edit seen: Map<Row, Sightings>,
  only_from: Size?,
) {
  claim @has_rows_of(old self)

  rows = replace(edit @waiting, [])
  for done, place in rows {
    invariant every one: Place {
      @count_of(one) == (old @slots).count_of(some(one)) + rows[..done].count_of(one)
    }

    if edit seen.get(row_at(exports, place)) is some(sightings)
        and sightings.take_first_free(@slots, only_from) is some(position) {
      @slots[position] = place
    } else {
      @waiting.push(place)
    }
  }
}

// Gives the free positions to the waiting rows, in this order.
fn Lineup.place_the_rest(edit self, order: [Int]) {
  claim @has_rows_of(old self) and @waiting.is_empty()

  rows = replace(edit @waiting, [])
  var next = 0
  for place in rows {
    while @slots[order[next]] is not none { next += 1 }
    @slots[order[next]] = place
  }
}

fn Lineup.listing(self) -> List<Place> {
  claim every place: Place { result.count_of(place) == @slots.count_of(some(place)) }

  var listing = List<Place>()
  listing.reserve(@slots.size)
  for slot in @slots { listing.push(slot else panic("there's a row for each slot")) }

  listing
}

// An export had a row at this position.
data Sighting { export_index: Size, position: Int }

// Where one version of a row has been, even if it's since been gone for a while.
type Sightings {
  // From the export that was lined up last to the first, and within one, in its file's order.
  untried: Deque<Sighting> = Deque(),
  // Those whose positions other rows have, in the listing that's being lined up. They're set apart
  // so that thousands of identical rows don't each have to try them.
  blocked: List<Sighting> = [],
}

// Adds a sighting from a finished listing, whose rows therefore no longer block any other.
fn Sightings.add_first(edit self, sighting: Sighting) {
  for earlier in reverse @blocked { @untried.push_front(earlier) }
  @blocked.clear()
  @untried.push_front(sighting)
}

fn Sightings.take_first_free(edit self, slots: [Place?], only_from: Size?) -> Int? {
  claim if result is some(position) { 0 <= position < slots.size and slots[position] is none }

  while @untried.first() is some(next) and (only_from is none or only_from == next.export_index) {
    @untried.pop_front()
    if slots[next.position] is none { return next.position }
    @blocked.push(next)
  }

  none
}
