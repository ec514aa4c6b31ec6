// Chooses the events to pair by their lasting fields. Exact matches are made first, but there's
// often a choice of them, and the wrong one could take a loose match's only partner.
//
// The choice is the cheapest flow through a network. It starts from the closest exact pairs, and
// each provisional event that they leave out sends one unit to the sink. That unit may go to a
// final event, which pairs them, and on to that event's old partner, which then needs another.

part of pairing

// Returns the events that are paired loosely in a pairing that has the most exact pairs, and then
// the most pairs. As few of them as possible are taken from the closest exact pairs.
fn set_aside<Row: Record>(exports: [Export<Row>], events: [Event], window: Window) -> Set<Int> {
  loose_groups = groups_by(exports, events, loose_fields)
  if loose_groups.is_empty() { return Set() }

  closest = find_pairs(exports, events, window, exact_fields)
  var routes = Routes(events.size, closest)
  for _, group in take loose_groups {
    routes.add_matches(pool_of(exports, events, group, window), :loose)
  }

  for _, group in groups_by(exports, events, exact_fields) {
    routes.add_matches(pool_of(exports, events, group, window), :exact)
  }

  routes.add_ways_back(closest)
  routes.add_ways_out(exports, events)
  routes.add_supplies(exports, events)
  routes.loosely_paired()
}

type MatchKind = exact | loose

// A provisional event that's left unpaired costs three steps. An exact pair costs none, so it saves
// three, and a loose pair costs a step for each of its events, so it saves one. Breaking up an
// exact pair can gain at most two loose ones, and so never pays.
type Costs {
  // Whether each event is in one of the closest exact pairs.
  is_matched: List<Bool>,
}

// Moving an event out of the closest exact pairs costs 1, and a step outweighs all such moves.
fn Costs.step(self) -> Int { @is_matched.size + 1 }

fn Costs.of_no_pair(self) -> Int { 3 * @step() }

fn Costs.of_pairing(self, event_index: Int, kind: MatchKind) -> Int {
  match kind {
    :exact => 0
    :loose => @step() + Int(@is_matched[event_index])
  }
}

// The network. An event's node is its index, and the sink comes next.
type Routes {
  costs: Costs,
  sink: Size,
  node_count: Size,
  edges: List<Edge> = [],
  supplies: List<Supply> = [],
  loose_edges: List<LooseEdge> = [],
}

// If this edge carries anything, this event is paired loosely.
data LooseEdge { edge_index: Int, event_index: Int }

fn Routes.new(event_count: Size, closest: [Pair]) -> Routes {
  var is_matched = List.filled(event_count, false)
  for pair in closest {
    is_matched[pair.provisional] = true
    is_matched[pair.final] = true
  }

  Routes { costs: Costs { is_matched }, sink: event_count, node_count: event_count + 1 }
}

// Returns the first of the new nodes.
fn Routes.add_nodes(edit self, count: Size) -> Size {
  replace(edit @node_count, @node_count + count)
}

// Adds a route from each provisional event of the pool to each final one that it may pair with. It
// goes through their batches, and ignores the delay, since weighing that here is far slower.
fn Routes.add_matches(edit self, pool: Pool, kind: MatchKind) {
  first_provisional = @add_nodes(pool.provisionals.size)
  first_final = @add_nodes(pool.finals.size)
  for link in pool.links {
    @edges.push(Edge {
      from: first_provisional + link.provisional_batch,
      to: first_final + link.final_batch,
      capacity: pool.provisionals[link.provisional_batch].event_indexes.size,
    })
  }

  for nth, batch in pool.provisionals {
    for at in batch.event_indexes {
      @join_to_batch(at, kind, from: at, to: first_provisional + nth)
    }
  }

  for nth, batch in pool.finals {
    for at in batch.event_indexes { @join_to_batch(at, kind, from: first_final + nth, to: at) }
  }
}

fn Routes.join_to_batch(edit self, event_index: Int, kind: MatchKind, from: Size, to: Size) {
  if kind is :loose {
    @loose_edges.push(LooseEdge { edge_index: @edges.size, event_index })
  }

  @edges.push(Edge { from, to, capacity: 1, cost: @costs.of_pairing(event_index, kind) })
}

// Each of the pairs that the flow starts from has an edge that breaks it up.
fn Routes.add_ways_back(edit self, closest: [Pair]) {
  for pair in closest {
    @edges.push(Edge { from: pair.final, to: pair.provisional, capacity: 1 })
  }
}

// A route ends at a final event that has no partner, or by leaving a provisional one unpaired.
fn Routes.add_ways_out<Row: Record>(edit self, exports: [Export<Row>], events: [Event]) {
  for at, event in events {
    if row_at(exports, event.shown).is_provisional() {
      @edges.push(Edge { from: at, to: @sink, capacity: 1, cost: @costs.of_no_pair() })
    } else if not @costs.is_matched[at] {
      @edges.push(Edge { from: at, to: @sink, capacity: 1 })
    }
  }
}

// A day's unmatched provisional events share a supply, so that they share its searches. On a long
// history, the latest day first is several times as fast as the earliest first.
fn Routes.add_supplies<Row: Record>(edit self, exports: [Export<Row>], events: [Event]) {
  var by_day = Map<Int, List<Int>>()
  for at, event in events {
    if @costs.is_matched[at] { continue }
    row = row_at(exports, event.shown)
    if row.is_provisional() { by_day.get_or_insert(row.date().day_number(), []).push(at) }
  }

  for day in reverse by_day.keys().sorted() {
    node = @add_nodes(1)
    @supplies.push(Supply { node, amount: by_day[day].size })
    for at in by_day[day] { @edges.push(Edge { from: node, to: at, capacity: 1 }) }
  }
}

fn Routes.loosely_paired(self) -> Set<Int> {
  flows = cheapest_flow(@node_count, @edges, @supplies, @sink)
  used = @loose_edges.filter(loose => flows[loose.edge_index] > 0)
  Set.of(used.map(loose => loose.event_index))
}
