// Finds the cheapest way to send each node's supply to a sink.
//
// `graph`'s `min_cost_flow` isn't used, since its time grows much faster than a history does. This
// searches from one supply at a time, and stops at the nearest way out, which is mostly close by.

pub data Edge { from: Size, to: Size, capacity: Size, cost: Int = 0 }
  where capacity > 0 and cost >= 0

pub data Supply { node: Size, amount: Size }

// Returns how much each edge carries. The edges need room to take every supply to the sink. The
// supplies are sent in the order given, which decides the speed and any ties, but not the cost.
pub fn cheapest_flow(node_count: Size, edges: [Edge], supplies: [Supply], sink: Size) -> List<Int> {
  var network = Network(node_count, edges)
  for supply in supplies {
    var left: Int = supply.amount
    while left > 0 {
      network.search(supply.node, sink)
      left -= network.send(supply.node, sink, left)
      network.forget_search()
    }
  }

  List.filled_by(edges.size, at => network.rooms[2 * at + 1])
}

// A way to send more. Edge n is the arc with the id 2n, and arc 2n + 1 takes back what it carries.
data Arc { to: u32, id: u32, cost: Int }

const unreached = Int.max_value()

data Node {
  // With its end's price added and its start's taken off, no arc with room costs less than nothing.
  // That lets a search go by Dijkstra's method, and keeps the flow so far the cheapest.
  price: Int = 0,
  // The best way here that the search has found: its length, its last node and that node's arc.
  distance: Int = unreached,
  previous: u32 = 0,
  arc_index: u32 = 0,
  // Counts up from 1 as the nodes' distances become certain.
  rank: u32 = 0,
  is_improved: Bool = false,
}

data Visit { node: Int, distance: Int }

// Without the node, a tie would fall by whatever else is on the heap.
fn is_nearer(a: Visit, b: Visit) -> Bool { (a.distance, a.node) < (b.distance, b.node) }

type Network {
  nodes: List<Node>,
  // Each node's arcs that have room.
  arcs: List<List<Arc>>,
  // How much more each arc can take, by its id.
  rooms: List<Int>,

  // The rest belongs to one search.
  reached: List<Int> = [],
  ranked: List<Int> = [],
  // A node that has no rank yet may be improved many times, so it waits here to go on the heap.
  improved: List<Int> = [],
  visits: Heap<Visit> = Heap(),
  // For each node, the index of the arc that `send` tries next.
  next_arcs: List<Int>,
}

fn Network.new(node_count: Size, edges: [Edge]) -> Network {
  var arcs = List.filled(node_count, List<Arc>()), rooms = List.filled(2 * edges.size, 0)
  for at, edge in edges {
    arcs[edge.from].push(Arc { to: u32(edge.to), id: u32(2 * at), cost: edge.cost })
    rooms[2 * at] = edge.capacity
  }

  nodes = List.filled(node_count, Node {})
  Network { nodes, arcs, rooms, next_arcs: List.filled(node_count, 0) }
}

// Ranks the nodes by their distance as far as the sink, and raises their prices so that the
// cheapest paths cost nothing.
fn Network.search(edit self, start: Int, sink: Int) {
  @nodes[start].distance = 0
  @reached.push(start)
  rank(start, edit @nodes, edit @ranked)

  var distance = 0, done = 0
  while @nodes[sink].rank == 0 {
    if done < @ranked.size {
      @follow_arcs(@ranked[done], distance)
      done += 1
    } else {
      distance = @rank_nearest()
    }
  }

  for node in @ranked { @nodes[node].price += distance - @nodes[node].distance }

  // One such path is known, so `send` needn't look for it.
  var node = sink
  while node != start {
    Node { previous, arc_index, .. } = @nodes[node]
    @next_arcs[previous] = arc_index
    node = previous
  }
}

// This isn't a method of Network, since that couldn't be called during a loop over its arcs.
fn rank(node: Int, edit nodes: List<Node>, edit ranked: List<Int>) {
  ranked.push(node)
  nodes[node].rank = u32(ranked.size)
}

fn Network.follow_arcs(edit self, node: Int, distance: Int) {
  so_far = distance - @nodes[node].price
  for at, arc in @arcs[node] {
    edit next = @nodes[arc.to]
    total = so_far + arc.cost + next.price
    if total >= next.distance { continue }

    if next.distance == unreached { @reached.push(arc.to) }
    next.distance = total
    next.previous = u32(node)
    next.arc_index = u32(at)
    if total == distance {
      rank(arc.to, edit @nodes, edit @ranked)
    } else if not next.is_improved {
      next.is_improved = true
      @improved.push(arc.to)
    }
  }
}

// Ranks the nearest nodes that have no rank, and returns their distance.
fn Network.rank_nearest(edit self) -> Int {
  for node in @improved {
    edit found = @nodes[node]
    found.is_improved = false
    if found.rank == 0 {
      @visits.push(Visit { node, distance: found.distance }, is_nearer)
    }
  }

  @improved.clear()
  nearest = @visits.peek()?.distance else panic("there's room for every supply")
  while @visits.peek() is some(Visit { node, distance }) and distance == nearest {
    if @nodes[node].rank == 0 { rank(node, edit @nodes, edit @ranked) }
    @visits.pop(is_nearer)
  }

  nearest
}

// Sends up to `most` along paths that cost nothing, and returns how much that was. One search has
// to serve many paths, since a busy day's rows would otherwise each search all of the others.
fn Network.send(edit self, start: Int, sink: Int, most: Int) -> Int {
  var sent = 0, path: List<Int> = [start]
  while sent < most and path.last() is some(node) {
    if node == sink {
      sent += @send_along(path[..path.size - 1], most - sent)
      path.truncate(1)
    } else if @arcs[node].get(@next_arcs[node]) is some(arc) {
      (here, there) = (@nodes[node], @nodes[arc.to])

      // Going up in rank keeps a path from going round in a circle.
      leads_on =
        arc.to == sink or (there.rank > here.rank and @next_arcs[arc.to] < @arcs[arc.to].size)
      if leads_on and arc.cost + there.price == here.price {
        path.push(arc.to)
      } else {
        @next_arcs[node] += 1
      }
    } else {
      _ = path.pop()
    }
  }

  sent
}

// Sends up to `most` along the next arc of each of these nodes, and returns how much that was.
fn Network.send_along(edit self, path: [Int], most: Int) -> Int {
  var amount = most
  for node in path {
    amount = min(amount, @rooms[@arcs[node][@next_arcs[node]].id])
  }

  for node in path {
    arc = @arcs[node][@next_arcs[node]]
    back = Arc { to: u32(node), id: arc.id ^ 1, cost: -arc.cost }
    if @rooms[back.id] == 0 { @arcs[arc.to].push(back) }
    @rooms[back.id] += amount
    @rooms[arc.id] -= amount
    if @rooms[arc.id] == 0 { _ = @arcs[node].swap_remove(@next_arcs[node]) }
  }

  amount
}

fn Network.forget_search(edit self) {
  for node in @reached {
    @nodes[node] = Node { price: @nodes[node].price }
    @next_arcs[node] = 0
  }

  @reached.clear()
  @ranked.clear()
  @improved.clear()
  @visits.clear()
}
