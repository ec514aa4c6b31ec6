// Chooses the events to pair by their lasting fields. Exact matches are made first, but there's
// often a choice of them, and the wrong one could take a loose match's only partner.

part of pairing

// A flow network whose first nodes are the events.
data Routes { node_count: Int, edges: List<Edge> = [] }

// Returns the events that are paired loosely in a pairing that has the most exact pairs, and then
// the most pairs. As few of them as possible are taken from the closest exact pairs.
fn set_aside<Row: Record>(exports: [Export<Row>], events: [Event], window: Window) -> Set<Int> {
  sink = events.size
  var routes = Routes { node_count: events.size + 1 }
  routes.add_matches(exports, events, window, loose_fields)
  loose_edges = routes.edges.size
  if loose_edges == 0 { return Set() }
  routes.add_matches(exports, events, window, exact_fields)

  // The flow starts from the closest exact pairs, so each has an edge that takes it back.
  var is_matched = List.filled(events.size, false)
  for pair in find_pairs(exports, events, window, exact_fields) {
    is_matched[pair.provisional] = true
    is_matched[pair.final] = true
    routes.edges.push(Edge { from: pair.final, to: pair.provisional, capacity: 1 })
  }

  // Breaking up an exact pair can gain at most two loose ones, so it has to be worth more than
  // both. Against leaving a row unpaired, it saves three units, and a loose pair saves one. A unit
  // outweighs every move from the closest exact pairs, which costs 1 for each event.
  unit = events.size + 1
  for edit edge in routes.edges[..loose_edges] {
    if event_on(edge, events) is some(at) { edge.cost = unit + Int(is_matched[at]) }
  }

  var unmatched = Map<Int, List<Int>>()
  for at, event in events {
    row = row_at(exports, event.shown)
    if row.is_provisional() {
      routes.edges.push(Edge { from: at, to: sink, capacity: 1, cost: 3 * unit })
      if not is_matched[at] {
        unmatched.get_or_insert(row.date().day_number(), []).push(at)
      }
    } else if not is_matched[at] {
      routes.edges.push(Edge { from: at, to: sink, capacity: 1 })
    }
  }

  // A day's events share a supply, so that they share its searches. On a long history, the latest
  // day first is several times as fast as the earliest first.
  var supplies = List<Supply>()
  for day in reverse unmatched.keys().sorted() {
    node = routes.node_count
    routes.node_count += 1
    supplies.push(Supply { node, amount: unmatched[day].size })
    for at in unmatched[day] { routes.edges.push(Edge { from: node, to: at, capacity: 1 }) }
  }

  flows = cheapest_flow(routes.node_count, routes.edges, supplies, sink)
  var chosen = Set<Int>()
  for nth, edge in routes.edges[..loose_edges] {
    if flows[nth] > 0 and event_on(edge, events) is some(at) { chosen.add(at) }
  }

  chosen
}

// Returns the event that this edge joins to its batch, or none if it links two batches.
fn event_on(edge: Edge, events: [Event]) -> Int? {
  node = min(edge.from, edge.to)
  if node < events.size { node } else { none }
}

// Adds a route from each provisional event to each final one that it may pair with by these fields.
// It goes through their batches, and ignores the delay, since weighing that here is far slower.
fn Routes.add_matches<Row: Record, Fields: Key + Copy + Owned>(
  edit self,
  exports: [Export<Row>],
  events: [Event],
  window: Window,
  fields_to_match: fn(Row) -> Fields?,
) {
  for _, group in groups_by(exports, events, fields_to_match) {
    Pool { provisionals, finals, links } = pool_of(exports, events, group, window)
    first_provisional = @node_count
    first_final = first_provisional + provisionals.size
    @node_count = first_final + finals.size

    for link in links {
      @edges.push(Edge {
        from: first_provisional + link.provisional_batch,
        to: first_final + link.final_batch,
        capacity: provisionals[link.provisional_batch].event_indexes.size,
      })
    }

    for nth, batch in provisionals {
      for at in batch.event_indexes {
        @edges.push(Edge { from: at, to: first_provisional + nth, capacity: 1 })
      }
    }

    for nth, batch in finals {
      for at in batch.event_indexes {
        @edges.push(Edge { from: first_final + nth, to: at, capacity: 1 })
      }
    }
  }
}
