// Carries what's known about the events over to the entries that are made from them.

part of entries

pub spec fn are_events_of<Row: Record>(
  exports: [Export<Row>],
  events: [Event],
  window: Window,
) -> Bool {
  overlap.has_each_row_once(exports, events)
    and (every event in events { is_one_thing(exports, event, window) })
    and every row: Row {
      is_largest_count(exports, row, overlap.events_like(exports, events, row))
    }
}

spec fn is_reordered(event: Event, original: Event) -> Bool {
  event.shown == original.shown
    and event.is_paired == original.is_paired
    and is_permutation(event.places, original.places)
}

proof fn order_of_places_is_ignored<Row: Record>(
  exports: [Export<Row>],
  originals: [Event],
  events: [Event],
  window: Window,
) {
  require are_events_of(exports, originals, window)
  require events.size == originals.size
    and every at, event in events { is_reordered(event, originals[at]) }

  claim are_events_of(exports, events, window)

  prove every at, event in events {
    is_one_thing(exports, event, window) and has_same_rows(exports, event, originals[at])
  } by {
    reordered_event_is_the_same(exports, originals[at], event, window)
  }

  prove every place: Place {
    overlap.events_with(events, place) == overlap.events_with(originals, place)
  }
}

spec fn has_same_rows<Row: Record>(exports: [Export<Row>], a: Event, b: Event) -> Bool {
  (every place: Place { a.places.has(place) == b.places.has(place) }) and every row: Row {
    overlap.lists(exports, a, row) == overlap.lists(exports, b, row)
  }
}

proof fn reordered_event_is_the_same<Row: Record>(
  exports: [Export<Row>],
  original: Event,
  event: Event,
  window: Window,
) {
  require is_one_thing(exports, original, window) and is_reordered(event, original)

  claim is_one_thing(exports, event, window) and has_same_rows(exports, event, original)
}

pub spec fn is_entry_of<Row: Record>(
  exports: [Export<Row>],
  event: Event,
  entry: Entry<Row>,
) -> Bool {
  overlap.is_place(exports, event.shown)
    and entry.row == overlap.row_of(exports, event.shown)
    and entry.sources.size == event.places.size
    and every at, place in event.places { is_source_of(exports, place, entry.sources[at]) }
}

spec fn is_source_of<Row: Record>(exports: [Export<Row>], place: Place, source: Source) -> Bool {
  overlap.is_place(exports, place)
    and source.export_name == exports[place.export_index].name
    and source.row_index == place.row_index
    and source.is_provisional == overlap.row_of(exports, place).is_provisional()
}

spec fn has_rows_of<Row: Record>(exports: [Export<Row>], event: Event, entry: Entry<Row>) -> Bool {
  (every place: Place {
    if overlap.is_place(exports, place) {
      event.places.has(place)
        == rules.has_source(entry, exports[place.export_index].name, place.row_index)
    }
  })
    and every row: Row {
      is_listed = overlap.lists(exports, event, row)
      is_listed == rules.has_source_like(exports, entry, row)
        and (row.is_provisional() or is_listed == look_alike(entry.row, row))
    }
}

proof fn entry_obeys_the_rules<Row: Record>(
  exports: [Export<Row>],
  event: Event,
  entry: Entry<Row>,
  window: Window,
) {
  require have_distinct_names(exports) and is_one_thing(exports, event, window)
  require is_entry_of(exports, event, entry)

  claim rules.has_true_sources(exports, entry)
  claim rules.keeps_twins_apart(entry)
  claim rules.merges_only_matches(exports, entry, window)
  claim rules.replaces_no_later_row(exports, entry)
  claim rules.keeps_lasting_fields_apart(exports, entry)
  claim rules.is_unconfirmed(exports, entry) == lacks_confirmation(exports, event)
  claim has_rows_of(exports, event, entry)

  prove every at, source in entry.sources { is_source_of(exports, event.places[at], source) }
  prove every at, source in entry.sources {
    rules.source_row(exports, source) == overlap.row_of(exports, event.places[at])
  }

  prove every at, given in exports {
    rules.lists_final_row(given, entry) == any place in event.places {
      place.export_index == at and overlap.is_final_at(exports, place)
    }
  }

  prove every at, given in exports {
    rules.lists_provisional_row(given, entry) == any place in event.places {
      place.export_index == at and overlap.is_provisional_at(exports, place)
    }
  }

  prove every place in event.places {
    if pairing.replaces(exports, event, place, window) {
      rules.has_replaced(exports, entry, overlap.row_of(exports, place), window)
    }
  }
}

pub proof fn entries_obey_the_rules<Row: Record>(
  exports: [Export<Row>],
  events: [Event],
  entries: [Entry<Row>],
  window: Window,
) {
  require exports.size <= 1 << 48
  require have_distinct_names(exports) and are_events_of(exports, events, window)
  require entries.size == events.size
    and every at, entry in entries { is_entry_of(exports, events[at], entry) }

  claim rules.are_obeyed(exports, entries, window)
  claim every at, entry in entries {
    rules.is_unconfirmed(exports, entry) == lacks_confirmation(exports, events[at])
  }

  prove every at, entry in entries {
    rules.has_true_sources(exports, entry)
      and rules.keeps_twins_apart(entry)
      and rules.merges_only_matches(exports, entry, window)
      and rules.replaces_no_later_row(exports, entry)
      and rules.keeps_lasting_fields_apart(exports, entry)
      and rules.is_unconfirmed(exports, entry) == lacks_confirmation(exports, events[at])
      and has_rows_of(exports, events[at], entry)
  } by {
    entry_obeys_the_rules(exports, events[at], entry, window)
  }

  prove every export_index, given in exports {
    every row_index in 0..given.rows.size {
      entries.count(entry => rules.has_source(entry, given.name, row_index)) == 1
    }
  } by {
    place = Place { export_index, row_index }
    count_in_step(
      events,
      entries,
      event => event.places.has(place),
      entry => rules.has_source(entry, given.name, row_index),
    )
  }

  prove every row: Row {
    if not row.is_provisional() {
      overlap.events_like(exports, events, row)
        == entries.count(entry => look_alike(entry.row, row))
    }
  }
}
