// Dijkstra's search, for the cheapest way from one node to all the others.
part of detour

// How a node is best reached. Only the start has no last link.
data Arrival { cost: Int, last_link: Int? }

// The best ways from one start. A node that can't be reached has no arrival.
data Ways { arrivals: List<Arrival?> }

data Visit { node: Int, cost: Int }

fn is_nearer(first: Visit, second: Visit) -> Bool { first.cost < second.cost }

// No price may be negative.
fn Graph.search(self, start: Int) -> Ways {
  var arrivals = List<Arrival?>.filled(@node_count, none), queue = Heap<Visit>()
  arrivals[start] = Arrival { cost: 0, last_link: none }
  queue.push(Visit { node: start, cost: 0 }, is_nearer)

  while queue.pop(is_nearer) is some(visit) {
    // A better way to this node was found after this visit was queued.
    if arrivals[visit.node]?.cost != visit.cost { continue }

    for number in @links_at[visit.node] {
      link = @links[number]
      node = link.other_end(visit.node)
      cost = visit.cost + link.price
      if arrivals[node] is some(known) and known.cost <= cost { continue }
      arrivals[node] = Arrival { cost, last_link: number }
      queue.push(Visit { node, cost }, is_nearer)
    }
  }

  Ways { arrivals }
}

// The links that lead from a node back to the start. The node has to be one that was reached.
fn Ways.links_back(self, links: [Link], from: Int) -> List<Int> {
  var path = List<Int>(), node = from
  while @arrivals[node]?.last_link is some(number) {
    path.push(number)
    node = links[number].other_end(node)
  }

  path
}
