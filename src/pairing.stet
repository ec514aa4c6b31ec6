// Pairs provisional rows with their final forms.

part set_aside, proofs/pairing

import ./exports { Export, Record, is_later, look_alike }
import ./flow { Edge, Supply, cheapest_flow }
import ./overlap {
  Event, Place, are_alike, events_like, events_with, is_final_at, is_place, is_plain,
  is_well_formed, lists, row_at, row_of,
}

// How far a final row's date may be from that of the provisional row that it replaces.
pub data Window { days_before: u16 = 0, days_after: u16 = 7 }

// The unpaired events that match each other in some fields, by their indexes.
data Group { provisionals: List<Int> = [], finals: List<Int> = [] }

// Events that pairing can't tell apart. Treating them as one node keeps a thousand look-alikes on
// each side from needing a million edges.
data Batch { day: Int, export_indexes: List<Size>, event_indexes: List<Int> }
  where export_indexes.is_sorted()

// A group whose events are in batches. Each list of them is in order of day.
data Pool { provisionals: List<Batch>, finals: List<Batch>, links: List<Link> }

// Two batches of a pool whose events may be paired, by their indexes in it.
data Link { provisional_batch: Int, final_batch: Int }

// Two events, by their indexes.
data Pair { provisional: Int, final: Int }

// These two return the fields that rows have to share, to match exactly and to match loosely.

fn exact_fields<Row: Record>(row: Row) -> Row.Stable? { some(row.stable_fields()) }

fn loose_fields<Row: Record>(row: Row) -> Row.Lasting? { row.lasting_fields() }

// Folds each provisional event that has a final form into that form. Exact matches are made first,
// so that a looser match can't break one up, but they leave it the events that they can spare.
pub fn replace_provisional<Row: Record>(
  exports: [Export<Row>],
  edit events: List<Event>,
  window: Window,
) {
  claim if are_single_things(exports, old events, window) {
    are_single_things(exports, events, window) and have_same_rows(exports, events, old events)
  }

  for_loose_pairs = set_aside(exports, events, window)
  replace_by(exports, edit events, window, exact_fields, for_loose_pairs)
  replace_by(exports, edit events, window, loose_fields)
}

fn replace_by<Row: Record, Fields: Key + Copy + Owned>(
  exports: [Export<Row>],
  edit events: List<Event>,
  window: Window,
  fields_to_match: fn(Row) -> Fields?,
  left_out: Set<Int> = Set(),
) {
  spec is_sound = are_single_things(exports, old events, window) and only_matches(fields_to_match)

  claim if is_sound { are_single_things(exports, events, window) }
  claim if is_sound { have_same_rows(exports, events, old events) }

  pairs = find_pairs(exports, events, window, fields_to_match, left_out)
  for at, pair in pairs {
    invariant if is_sound {
      every later in at..pairs.size {
        events[pairs[later].provisional] == (old events)[pairs[later].provisional]
          and events[pairs[later].final] == (old events)[pairs[later].final]
      }
    }

    invariant if is_sound {
      every event in events {
        event.places.size == 0 or is_one_thing(exports, event, window)
      }
    }

    invariant if is_sound { have_same_rows(exports, events, old events) }

    spec provisional = events[pair.provisional]
    spec final = events[pair.final]
    places = replace(edit events[pair.provisional].places, [])
    events[pair.final].places.append(places)
    events[pair.final].is_paired = true
    prove if is_sound {
      is_union(exports, provisional, final, events[pair.final], window)
    } by {
      a_pair_is_one_thing(exports, provisional, final, events[pair.final], window)
    }
  }

  spec emptied = events
  events.retain(event => not event.places.is_empty())
  proof empty_events_have_no_rows(exports, emptied, events)
}

fn find_pairs<Row: Record, Fields: Key + Copy + Owned>(
  exports: [Export<Row>],
  events: [Event],
  window: Window,
  fields_to_match: fn(Row) -> Fields?,
  left_out: Set<Int> = Set(),
) -> List<Pair> {
  spec is_sound = only_matches(fields_to_match)

  claim every pair in result {
    if is_sound { is_pair(exports, events, pair, window) }
  }

  claim share_no_event(result)

  groups = groups_by(exports, events, fields_to_match, left_out)
  var pairs = List<Pair>()
  for fields, group in groups {
    invariant every pair in pairs {
      fields_at(exports, events, pair.provisional, fields_to_match) is some(done)
        and fields_at(exports, events, pair.final, fields_to_match) == done
        and not _rest.has(done)
    }

    found = pair_events(exports, events, group, window)
    prove every pair in found {
      is_candidate(exports, events, pair.provisional, true, fields_to_match, fields)
        and is_candidate(exports, events, pair.final, false, fields_to_match, fields)
    }

    pairs.append(found)
  }

  pairs
}

// Returns a group for each value of these fields that both provisional and final events have.
fn groups_by<Row: Record, Fields: Key + Copy + Owned>(
  exports: [Export<Row>],
  events: [Event],
  fields_to_match: fn(Row) -> Fields?,
  left_out: Set<Int> = Set(),
) -> Map<Fields, Group> {
  claim every fields, group in result {
    is_group_of(exports, events, group, fields_to_match, fields)
  }

  var groups = Map<Fields, Group>()
  for at, event in events {
    invariant every fields, group in groups {
      is_group_of(exports, events, group, fields_to_match, fields)
        and group.provisionals.all(index => index < at)
        and group.finals.is_empty()
    }

    row = row_at(exports, event.shown)
    if event.is_paired or not row.is_provisional() or left_out.has(at) { continue }
    fields = fields_to_match(row) else continue
    groups.get_or_insert(fields, Group {}).provisionals.push(at)
  }

  for at, event in events {
    invariant every fields, group in groups {
      is_group_of(exports, events, group, fields_to_match, fields)
        and group.finals.all(index => index < at)
    }

    row = row_at(exports, event.shown)
    if event.is_paired or row.is_provisional() or left_out.has(at) { continue }
    fields = fields_to_match(row) else continue
    if edit groups.get(fields) is some(group) { group.finals.push(at) }
  }

  groups.retain((_, group) => not group.finals.is_empty())
  groups
}

fn pair_events<Row: Record>(
  exports: [Export<Row>],
  events: [Event],
  group: Group,
  window: Window,
) -> List<Pair> {
  claim if has_each_event_once(group) { share_no_event(result) }
  claim every pair in result {
    group.provisionals.has(pair.provisional)
      and group.finals.has(pair.final)
      and are_near_and_apart(exports, events, pair, window)
  }

  pool_of(exports, events, group, window).closest_pairs()
}

fn pool_of<Row: Record>(
  exports: [Export<Row>],
  events: [Event],
  group: Group,
  window: Window,
) -> Pool {
  claim if has_each_event_once(group) {
    are_disjoint(result.provisionals) and are_disjoint(result.finals)
  }

  claim are_batches_of(exports, events, result.provisionals, group.provisionals)
  claim are_batches_of(exports, events, result.finals, group.finals)
  claim every link in result.links {
    is_link(exports, result.provisionals, result.finals, link, window)
  }

  provisionals = batches(exports, events, group.provisionals)
  finals = batches(exports, events, group.finals)
  links = possible_links(exports, provisionals, finals, window)
  Pool { provisionals, finals, links }
}

// Returns the batches of the chosen events, in order of day.
fn batches<Row: Record>(exports: [Export<Row>], events: [Event], chosen: [Int]) -> List<Batch> {
  spec are_distinct = chosen.all_distinct(index => index)

  claim if are_distinct { are_disjoint(result) }
  claim are_in_order(result)
  claim are_batches_of(exports, events, result, chosen)

  var groups = Map<(Int, List<Size>), List<Int>>()
  for done, at in chosen {
    invariant every _, group in groups {
      if are_distinct { group.all_distinct(index => index) }
    }

    invariant every key, group in groups {
      every index in group {
        chosen[..done].has(index) and belongs(exports, events, index, key.0, key.1)
      }
    }

    invariant every key, group in groups {
      every other_key, other in groups {
        if are_distinct and key != other_key {
          every index in group { not other.has(index) }
        }
      }
    }

    day = row_at(exports, events[at].shown).date().day_number()
    export_indexes = events[at].places.map(place => place.export_index).sorted()
    prove belongs(exports, events, at, day, export_indexes)
    prove if are_distinct { not chosen[..done].has(at) }
    groups.get_or_insert((day, export_indexes), []).push(at)
  }

  var found = List<Batch>()
  for at, group in groups.entry_list() {
    invariant found.size == at
    invariant every i, batch in found {
      entry = groups.entry_list()[i]
      batch.day == entry.key.0
        and batch.export_indexes == entry.key.1
        and batch.event_indexes == entry.value
    }

    (day, export_indexes) = group.key
    found.push(Batch { day, export_indexes, event_indexes: group.value })
  }

  prove if are_distinct { are_disjoint(found) }
  found.sort_by_int(batch => batch.day)
  found
}

// Returns as many pairs of events as there can be, and of those, the closest in time. Giving each
// provisional row the nearest final one wouldn't do, as that may be another's only choice.
fn Pool.closest_pairs(self) -> List<Pair> {
  spec is_sound = are_disjoint(@provisionals) and are_disjoint(@finals)

  claim if is_sound { share_no_event(result) }
  claim every pair in result { @links.any(link => @joins(link, pair)) }

  counts = @pairs_per_link()

  var pairs = List<Pair>()
  var provisionals_used = List.filled(@provisionals.size, 0)
  var finals_used = List.filled(@finals.size, 0)
  for at, link in @links {
    invariant if is_sound { share_no_event(pairs) }
    invariant every pair in pairs { @links.any(done => @joins(done, pair)) }
    invariant if is_sound {
      every pair in pairs {
        is_used(@provisionals, provisionals_used, pair.provisional)
          and is_used(@finals, finals_used, pair.final)
      }
    }

    (from, to) = (link.provisional_batch, link.final_batch)
    for _ in 0..counts[at] {
      pairs.push(Pair {
        provisional: @provisionals[from].event_indexes[provisionals_used[from]],
        final: @finals[to].event_indexes[finals_used[to]],
      })

      provisionals_used[from] += 1
      finals_used[to] += 1
    }
  }

  pairs
}

fn possible_links<Row: Record>(
  exports: [Export<Row>],
  provisionals: [Batch],
  finals: [Batch],
  window: Window,
) -> List<Link> {
  claim if are_in_order(finals) {
    every link in result { is_link(exports, provisionals, finals, link, window) }
  }

  var links = List<Link>()
  for provisional_batch, batch in provisionals {
    invariant if are_in_order(finals) {
      every link in links { is_link(exports, provisionals, finals, link, window) }
    }

    earliest = batch.day - window.days_before
    latest = batch.day + window.days_after
    start = finals.partition_point(other => other.day < earliest)
    end = finals.partition_point(other => other.day <= latest)
    for final_batch in start..end {
      if not are_separate(exports, batch, finals[final_batch]) {
        links.push(Link { provisional_batch, final_batch })
      }
    }
  }

  links
}

// Two rows are separate things if the provisional one is in a later export than the first that has
// the final one, or if an export has both. An export that's taken after another but ends sooner
// isn't later, since it may be an old download.
fn are_separate<Row: Record>(exports: [Export<Row>], provisional: Batch, final: Batch) -> Bool {
  first = final.export_indexes[0]
  first_end = exports[first].period.last
  provisional.exports_from(first)
    .any(index => exports[index].period.last >= first_end or final.is_in(index))
}

fn Batch.is_in(self, export_index: Size) -> Bool {
  claim result == @export_indexes.has(export_index)

  at = @export_indexes.partition_point(index => index < export_index)
  @export_indexes.get(at) == export_index
}

// Skips the batch's earlier exports, of which there may be thousands, and it's asked for every
// link.
fn Batch.exports_from(self, first: Int) -> [Size] {
  claim every index in @export_indexes { index < first or result.has(index) }

  @export_indexes[@export_indexes.partition_point(index => index < first)..]
}

// Finds the cheapest maximum flow from the provisional batches to the final ones. A link costs the
// square of its delay, so that look-alikes become final in the order in which they happened.
fn Pool.pairs_per_link(self) -> List<Int> {
  first_final = @provisionals.size
  sink = first_final + @finals.size

  var edges = @links.map(link => {
    delay = @finals[link.final_batch].day - @provisionals[link.provisional_batch].day
    Edge {
      from: link.provisional_batch,
      to: first_final + link.final_batch,
      capacity: @provisionals[link.provisional_batch].event_indexes.size,
      cost: delay * delay,
    }
  })

  // Room for one more pair takes at most one new link from each batch, so it costs less than this.
  unpaired_cost = 1 + @provisionals.size * (edges.map(edge => edge.cost).max() else 0)
  var supplies = List<Supply>()
  for at, batch in @provisionals {
    amount = batch.event_indexes.size
    supplies.push(Supply { node: at, amount })
    edges.push(Edge { from: at, to: sink, capacity: amount, cost: unpaired_cost })
  }

  for at, batch in @finals {
    edges.push(Edge { from: first_final + at, to: sink, capacity: batch.event_indexes.size })
  }

  // In order of day, each batch would join the end of a queue that may be years long, and have to
  // search all of it. Reversing the days' bits scatters them, so only the last few meet long ones.
  supplies.sort_by_int(supply => u32.wrap(@provisionals[supply.node].day).reverse_bits())
  cheapest_flow(sink + 1, edges, supplies, sink)[..@links.size]
}

// Returns the provisional row that the event's final one replaced, if there is one.
pub fn replaced_row<Row: Record>(exports: [Export<Row>], event: Event) -> read Row? {
  if not event.is_paired { return none }
  row_at(exports, try event.places.first_where(place => row_at(exports, place).is_provisional()))
}

// Whether the final row matches the provisional one, and is close enough in time to replace it.
pub spec fn may_become<Row: Record>(provisional: Row, final: Row, window: Window) -> Bool {
  provisional.is_provisional()
    and not final.is_provisional()
    and fields_match(provisional, final)
    and window.allows(provisional.date().day_number(), final.date().day_number())
}

spec fn fields_match<Row: Record>(a: Row, b: Row) -> Bool {
  a.stable_fields() == b.stable_fields()
    or (a.lasting_fields() is not none and a.lasting_fields() == b.lasting_fields())
}

spec fn Window.allows(self, provisional_day: Int, final_day: Int) -> Bool {
  provisional_day - @days_before <= final_day <= provisional_day + @days_after
}

// Whether each of an event's rows looks like the one that's shown, or like a single provisional row
// that may become it and that no later export lists.
pub spec fn is_one_thing<Row: Record>(
  exports: [Export<Row>],
  event: Event,
  window: Window,
) -> Bool {
  if not event.is_paired { return is_plain(exports, event) }
  is_well_formed(event)
    and any replaced in event.places { replaces(exports, event, replaced, window) }
    and any first in event.places { stays_final_from(exports, event, first) }
}

// Whether this is the first of the event's final rows, and no later export has a provisional one.
pub spec fn stays_final_from<Row: Record>(
  exports: [Export<Row>],
  event: Event,
  first: Place,
) -> Bool {
  is_final_at(exports, first) and every place in event.places {
    if is_final_at(exports, place) {
      first.export_index <= place.export_index
    } else {
      not is_later(exports, place.export_index, first.export_index)
    }
  }
}

pub spec fn replaces<Row: Record>(
  exports: [Export<Row>],
  event: Event,
  replaced: Place,
  window: Window,
) -> Bool {
  is_place(exports, replaced)
    and is_place(exports, event.shown)
    and may_become(row_of(exports, replaced), row_of(exports, event.shown), window)
    and every place in event.places {
      are_alike(exports, place, event.shown) or are_alike(exports, place, replaced)
    }
}
