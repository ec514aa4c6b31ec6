// Pairs provisional rows with their final forms.

import graph
import ./exports { Export, Record }
import ./overlap { Event, row_at }

// How far a final row's date may be from that of the provisional row that it replaces.
pub data Window { days_before: u16 = 0, days_after: u16 = 7 }

// Events that pairing can't tell apart. Treating them as one node keeps a thousand look-alikes on
// each side from needing a million edges.
data Batch {
  day: Int,
  // The earliest day on which an export that lists them could have been downloaded.
  known_by: Int,
  export_indexes: List<Size>,
  event_indexes: List<Int>,
}

// The indexes of two events, or of two batches.
data Pair { provisional: Int, final: Int }

// Folds each provisional event that has a final form into that form. Exact matches are made first,
// so that a looser match can't break one up.
pub fn replace_provisional<Row: Record>(
  exports: [Export<Row>],
  edit events: List<Event>,
  window: Window,
) {
  merge_pairs(edit events, find_pairs(exports, events, window, row => some(row.stable_fields())))
  merge_pairs(edit events, find_pairs(exports, events, window, row => row.lasting_fields()))
}

fn merge_pairs(edit events: List<Event>, pairs: [Pair]) {
  var is_replaced = List.filled(events.size, false)
  for pair in pairs {
    events[pair.final].places.append(events[pair.provisional].places)
    events[pair.final].is_paired = true
    is_replaced[pair.provisional] = true
  }

  for at, event in take replace(edit events, []) {
    if not is_replaced[at] { events.push(event) }
  }
}

fn find_pairs<Row: Record, Fields: Key + Copy + Owned>(
  exports: [Export<Row>],
  events: [Event],
  window: Window,
  fields_to_match: fn(Row) -> Fields?,
) -> List<Pair> {
  var provisionals = Map<Fields, List<Int>>(), finals = Map<Fields, List<Int>>()
  for at, event in events {
    if event.is_paired { continue }
    row = row_at(exports, event.shown)
    fields = fields_to_match(row) else continue
    edit side = if row.is_provisional() { provisionals } else { finals }
    side.get_or_insert(fields, []).push(at)
  }

  var pairs = List<Pair>()
  for fields, waiting in provisionals {
    candidates = finals.get(fields) else continue
    pairs.append(
      pair_batches(batches(exports, events, waiting), batches(exports, events, candidates), window)
    )
  }

  pairs
}

// Returns the batches of the chosen events, in order of day.
fn batches<Row: Record>(exports: [Export<Row>], events: [Event], chosen: [Int]) -> List<Batch> {
  groups = chosen.group_by(
    at => (
      row_at(exports, events[at].shown).date().day_number(),
      events[at].places.map(place => place.export_index).sorted(),
    )
  )
  unsorted = groups.map(((day, export_indexes), event_indexes) => {
    first_end = export_indexes.map(index => exports[index].period.last.day_number()).min()
      else panic("an event is in some export")
    Batch { day, known_by: max(day, first_end), export_indexes, event_indexes }
  })

  unsorted.sorted_by(batch => batch.day)
}

// Returns as many pairs of events as there can be, and of those, the closest in time. Giving each
// provisional row the nearest final one wouldn't do, as that may be another's only choice.
fn pair_batches(provisionals: [Batch], finals: [Batch], window: Window) -> List<Pair> {
  links = possible_links(provisionals, finals, window)
  counts = pairs_per_link(provisionals, finals, links)

  var pairs = List<Pair>()
  var provisionals_used = List.filled(provisionals.size, 0)
  var finals_used = List.filled(finals.size, 0)
  for at, link in links {
    for _ in 0..counts[at] {
      pairs.push(Pair {
        provisional: provisionals[link.provisional].event_indexes[provisionals_used[link.provisional]],
        final: finals[link.final].event_indexes[finals_used[link.final]],
      })

      provisionals_used[link.provisional] += 1
      finals_used[link.final] += 1
    }
  }

  pairs
}

// Returns the pairs of batches whose events may be paired.
fn possible_links(provisionals: [Batch], finals: [Batch], window: Window) -> List<Pair> {
  var links = List<Pair>()
  for provisional, batch in provisionals {
    start = finals.partition_point(other => other.day < batch.day - window.days_before)
    end = finals.partition_point(other => other.day <= batch.day + window.days_after)
    for final in start..end {
      if not are_separate(batch, finals[final]) { links.push(Pair { provisional, final }) }
    }
  }

  links
}

// Two rows are separate things if one export lists both, or if the final one may have been exported
// before the provisional one happened.
fn are_separate(provisional: Batch, final: Batch) -> Bool {
  final.known_by < provisional.day
    or provisional.export_indexes.any(index => final.export_indexes.has(index))
}

// Finds the cheapest maximum flow from the provisional batches to the final ones. A link costs the
// square of its delay, so that look-alikes become final in the order in which they happened.
fn pairs_per_link(provisionals: [Batch], finals: [Batch], links: [Pair]) -> List<u32> {
  first_final = provisionals.size
  source = first_final + finals.size
  sink = source + 1

  var edges = links.map(link => {
    delay = finals[link.final].day - provisionals[link.provisional].day
    Edge {
      from: link.provisional,
      to: first_final + link.final,
      capacity: provisionals[link.provisional].event_indexes.size,
      cost: delay * delay,
    }
  })

  for at, batch in provisionals {
    edges.push(Edge { from: source, to: at, capacity: batch.event_indexes.size })
  }

  for at, batch in finals {
    edges.push(Edge { from: first_final + at, to: sink, capacity: batch.event_indexes.size })
  }

  network = graph.Network.from_edges(sink + 1, edges.map(edge => (edge.from, edge.to)))
    else panic("the network has fewer than 2^30 edges")
  flow = network.min_cost_flow(
    source,
    sink,
    capacities: edges.map(edge => u32(edge.capacity)),
    costs: edges.map(edge => u32(edge.cost)),
    max_total: Int.max_value(),
  )
  flow.edge_flows[..links.size]
}

data Edge { from: Int, to: Int, capacity: Int, cost: Int = 0 }
