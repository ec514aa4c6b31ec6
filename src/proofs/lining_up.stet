// Terms and lemmas for the proof that lining up only reorders each export's rows.

part of lining_up

spec fn export_of(listing: [Place]) -> Int {
  if listing.size == 0 { -1 } else { listing[0].export_index }
}

pub spec fn are_listings(listings: [List<Place>]) -> Bool {
  listings.all_distinct(listing => export_of(listing)) and every listing in listings {
    are_distinct_places(listing)
      and listing.size <= listings[listings.size - 1].size
      and every place in listing { place.export_index == export_of(listing) }
  }
}

spec fn are_listings_of(listings: [List<Place>], places: [Place]) -> Bool {
  are_listings(listings) and every place: Place {
    places.has(place) == listings.any(listing => listing.has(place))
  }
}

spec fn are_reordered(listings: [List<Place>], originals: [List<Place>]) -> Bool {
  listings.size == originals.size
    and every at, listing in listings { is_permutation(listing, originals[at]) }
}

proof fn reordering_keeps_listings(
  originals: [List<Place>],
  listings: [List<Place>],
  places: [Place],
) {
  require are_listings_of(originals, places) and are_reordered(listings, originals)

  claim are_listings_of(listings, places)

  prove every at, listing in listings { export_of(listing) == export_of(originals[at]) }
}

spec fn Lineup.count_of(self, place: Place) -> Int {
  @slots.count_of(some(place)) + @waiting.count_of(place)
}

spec fn Lineup.has_rows_of(self, other: Lineup) -> Bool {
  every place: Place { @count_of(place) == other.count_of(place) }
}
