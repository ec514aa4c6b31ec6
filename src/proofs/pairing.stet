// Terms and lemmas that only the proofs in pairing.stet use.

part of pairing

// Whether rows that are equal in these fields may be paired.
spec fn only_matches<Row: Record, Fields: Key + Copy + Owned>(
  fields_of: fn(Row) -> Fields?,
) -> Bool {
  every a: Row {
    every b: Row {
      if fields_of(a) is not none and fields_of(a) == fields_of(b) { fields_match(a, b) }
    }
  }
}

spec fn shown_row<Row: Record>(exports: [Export<Row>], events: [Event], at: Int) -> Row? {
  if 0 <= at < events.size and is_place(exports, events[at].shown) {
    row_of(exports, events[at].shown)
  } else {
    none
  }
}

spec fn fields_at<Row: Record, Fields: Key + Copy + Owned>(
  exports: [Export<Row>],
  events: [Event],
  at: Int,
  fields_of: fn(Row) -> Fields?,
) -> Fields? {
  fields_of(try shown_row(exports, events, at))
}

spec fn is_candidate<Row: Record, Fields: Key + Copy + Owned>(
  exports: [Export<Row>],
  events: [Event],
  at: Int,
  is_provisional: Bool,
  fields_of: fn(Row) -> Fields?,
  fields: Fields,
) -> Bool {
  shown_row(exports, events, at) is some(row)
    and not events[at].is_paired
    and row.is_provisional() == is_provisional
    and fields_of(row) == fields
}

spec fn has_each_event_once(group: Group) -> Bool {
  group.provisionals.all_distinct(index => index) and group.finals.all_distinct(index => index)
}

spec fn is_group_of<Row: Record, Fields: Key + Copy + Owned>(
  exports: [Export<Row>],
  events: [Event],
  group: Group,
  fields_of: fn(Row) -> Fields?,
  fields: Fields,
) -> Bool {
  has_each_event_once(group)
    and (every at in group.provisionals {
      is_candidate(exports, events, at, true, fields_of, fields)
    })
    and every at in group.finals { is_candidate(exports, events, at, false, fields_of, fields) }
}

spec fn share_no_export(a: Event, b: Event) -> Bool {
  every one in a.places {
    every other in b.places { one.export_index != other.export_index }
  }
}

// Whether none of the provisional event's exports is later than the final one's first.
spec fn may_precede<Row: Record>(exports: [Export<Row>], provisional: Event, final: Event) -> Bool {
  any first in final.places {
    (every place in final.places { first.export_index <= place.export_index })
      and every place in provisional.places {
        not is_later(exports, place.export_index, first.export_index)
      }
  }
}

spec fn are_near_and_apart<Row: Record>(
  exports: [Export<Row>],
  events: [Event],
  pair: Pair,
  window: Window,
) -> Bool {
  shown_row(exports, events, pair.provisional) is some(provisional)
    and shown_row(exports, events, pair.final) is some(final)
    and window.allows(provisional.date().day_number(), final.date().day_number())
    and share_no_export(events[pair.provisional], events[pair.final])
    and may_precede(exports, events[pair.provisional], events[pair.final])
}

spec fn is_pair<Row: Record>(
  exports: [Export<Row>],
  events: [Event],
  pair: Pair,
  window: Window,
) -> Bool {
  0 <= pair.provisional < events.size
    and 0 <= pair.final < events.size
    and can_pair(exports, events[pair.provisional], events[pair.final], window)
}

spec fn can_pair<Row: Record>(
  exports: [Export<Row>],
  provisional: Event,
  final: Event,
  window: Window,
) -> Bool {
  not provisional.is_paired
    and not final.is_paired
    and is_place(exports, provisional.shown)
    and is_place(exports, final.shown)
    and may_become(row_of(exports, provisional.shown), row_of(exports, final.shown), window)
    and share_no_export(provisional, final)
    and may_precede(exports, provisional, final)
}

spec fn share_no_event(pairs: [Pair]) -> Bool {
  pairs.all_distinct(pair => pair.provisional) and pairs.all_distinct(pair => pair.final)
}

// Whether the event at this index may be in a batch with this day and these exports.
spec fn belongs<Row: Record>(
  exports: [Export<Row>],
  events: [Event],
  at: Int,
  day: Int,
  export_indexes: [Size],
) -> Bool {
  shown_row(exports, events, at) is some(row)
    and row.date().day_number() == day
    and every place in events[at].places { export_indexes.has(place.export_index) }
    and (export_indexes.size == 0
      or any first in events[at].places { first.export_index == export_indexes[0] })
}

spec fn are_batches_of<Row: Record>(
  exports: [Export<Row>],
  events: [Event],
  batches: [Batch],
  chosen: [Int],
) -> Bool {
  every batch in batches {
    every at in batch.event_indexes {
      chosen.has(at) and belongs(exports, events, at, batch.day, batch.export_indexes)
    }
  }
}

spec fn are_disjoint(batches: [Batch]) -> Bool {
  (every batch in batches { batch.event_indexes.all_distinct(index => index) })
    and every i, a in batches {
      every j, b in batches {
        i == j or every index in a.event_indexes { not b.event_indexes.has(index) }
      }
    }
}

spec fn are_in_order(batches: [Batch]) -> Bool {
  every j in 0..batches.size {
    every i in 0..j { batches[i].day <= batches[j].day }
  }
}

// Whether this event is behind its batch's count of used events, so that it can't be used again.
spec fn is_used(batches: [Batch], used: [Int], event_index: Int) -> Bool {
  used.size == batches.size and every at, batch in batches {
    every nth, index in batch.event_indexes { index != event_index or nth < used[at] }
  }
}

spec fn can_link<Row: Record>(
  exports: [Export<Row>],
  provisional: Batch,
  final: Batch,
  window: Window,
) -> Bool {
  window.allows(provisional.day, final.day)
    and final.export_indexes.size > 0
    and every index in provisional.export_indexes {
      not final.export_indexes.has(index) and not is_later(exports, index, final.export_indexes[0])
    }
}

spec fn is_link<Row: Record>(
  exports: [Export<Row>],
  provisionals: [Batch],
  finals: [Batch],
  link: Link,
  window: Window,
) -> Bool {
  0 <= link.provisional_batch < provisionals.size
    and 0 <= link.final_batch < finals.size
    and can_link(exports, provisionals[link.provisional_batch], finals[link.final_batch], window)
}

// Whether the pair's events are in the link's batches.
spec fn Pool.joins(self, link: Link, pair: Pair) -> Bool {
  0 <= link.provisional_batch < @provisionals.size
    and 0 <= link.final_batch < @finals.size
    and @provisionals[link.provisional_batch].event_indexes.has(pair.provisional)
    and @finals[link.final_batch].event_indexes.has(pair.final)
}

spec fn have_same_rows<Row: Record>(exports: [Export<Row>], a: [Event], b: [Event]) -> Bool {
  (every place: Place { events_with(a, place) == events_with(b, place) })
    and every row: Row { events_like(exports, a, row) == events_like(exports, b, row) }
}

spec fn are_single_things<Row: Record>(
  exports: [Export<Row>],
  events: [Event],
  window: Window,
) -> Bool {
  every event in events { is_one_thing(exports, event, window) }
}

// Whether `both` is one thing, and has just the rows of the other two events.
spec fn is_union<Row: Record>(
  exports: [Export<Row>],
  provisional: Event,
  final: Event,
  both: Event,
  window: Window,
) -> Bool {
  is_one_thing(exports, both, window)
    and (every place: Place {
      Int(both.places.has(place))
        == Int(provisional.places.has(place)) + Int(final.places.has(place))
    })
    and every row: Row {
      Int(lists(exports, both, row))
        == Int(lists(exports, provisional, row)) + Int(lists(exports, final, row))
    }
}

proof fn a_pair_is_one_thing<Row: Record>(
  exports: [Export<Row>],
  provisional: Event,
  final: Event,
  both: Event,
  window: Window,
) {
  require is_one_thing(exports, provisional, window) and is_one_thing(exports, final, window)
  require can_pair(exports, provisional, final, window)
  require both.is_paired
    and both.shown == final.shown
    and both.places == final.places + provisional.places

  claim is_union(exports, provisional, final, both, window)
}

proof fn empty_events_have_no_rows<Row: Record>(
  exports: [Export<Row>],
  events: [Event],
  remaining: [Event],
) {
  require remaining == events.filter(event => not event.places.is_empty())

  claim have_same_rows(exports, remaining, events)
}
