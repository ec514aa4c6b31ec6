import graph
import random

// Few costs make many ties, and a few nodes with many edges need several turns each.
test "the flow is a true one, and costs what the cheapest from `graph` does" (seed: u64) {
  var rng = random.new(seed)
  for _ in 0..10 {
    sink = 1 + rng.below(1 << rng.below(7))
    costs = 1 + rng.below(1 << rng.below(7))
    var edges = List.filled_by(rng.below(1 << rng.below(11)), _ => Edge {
      from: rng.below(1 + rng.below(sink + 1)),
      to: rng.below(sink + 1),
      capacity: 1 + rng.below(3),
      cost: rng.below(costs),
    })

    supplies =
      List.filled_by(rng.below(40), _ => Supply { node: rng.below(sink), amount: 1 + rng.below(6) })

    for Supply { node, amount } in supplies {
      edges.push(Edge { from: node, to: sink, capacity: amount, cost: rng.below(5 * costs) })
    }

    flows = cheapest_flow(sink + 1, edges, supplies, sink)
    var left = List.filled(sink + 1, 0), total = 0
    for supply in supplies { left[supply.node] += supply.amount }
    for at, edge in edges {
      expect 0 <= flows[at] <= edge.capacity
      left[edge.from] -= flows[at]
      left[edge.to] += flows[at]
      total += flows[at] * edge.cost
    }

    expect left[..sink].all(amount => amount == 0)
    expect total == least_cost(edges, supplies, sink)
  }
}

fn least_cost(edges: [Edge], supplies: [Supply], sink: Size) -> Int {
  source = sink + 1
  all = edges + supplies.map(given => Edge { from: source, to: given.node, capacity: given.amount })
  network = graph.Network.from_edges(source + 1, all.map(edge => (Int(edge.from), Int(edge.to))))
    else panic("the edges are between the nodes")
  (capacities, costs) = (all.map(edge => u32(edge.capacity)), all.map(edge => u32(edge.cost)))
  Int(network.min_cost_flow(source, sink, capacities, costs, Int.max_value()).cost(costs))
}
