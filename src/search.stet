// Dijkstra's search, for the cheapest way from one node to all the others.
part of detour

// Ways are compared by cost, then by their links off a given route, and then by their links on it.
// So every link lengthens a way, even a free one, and a route that's among the cheapest is strictly
// the shortest. Detours rely on both. With cost alone, a tie could send one round a loop, or back
// over the link that failed.
data Length { cost: Int = 0, off_route: Int = 0, on_route: Int = 0 }

Length is Ordered

fn Length.plus(self, price: Int, is_on_route: Bool) -> Length {
  Length {
    cost: @cost + price,
    off_route: @off_route + Int(not is_on_route),
    on_route: @on_route + Int(is_on_route),
  }
}

// How a node is best reached. Only the start has no last link.
data Arrival { length: Length, last_link: Int? }

// The best ways from one start. A node that can't be reached has no arrival.
data Ways { arrivals: List<Arrival?> }

data Visit { node: Int, length: Length }

fn is_nearer(first: Visit, second: Visit) -> Bool { first.length < second.length }

// No price may be negative.
fn Graph.search(self, start: Int, is_on_route: [Bool]) -> Ways {
  var arrivals = List<Arrival?>.filled(@node_count, none), queue = Heap<Visit>()
  arrivals[start] = Arrival { length: Length {}, last_link: none }
  queue.push(Visit { node: start, length: Length {} }, is_nearer)

  while queue.pop(is_nearer) is some(visit) {
    // A better way to this node was found after this visit was queued.
    if arrivals[visit.node]?.length != visit.length { continue }

    for number in @links_at[visit.node] {
      link = @links[number]
      node = link.other_end(visit.node)
      length = visit.length.plus(link.price, is_on_route[number])
      if arrivals[node] is some(known) and known.length <= length { continue }
      arrivals[node] = Arrival { length, last_link: number }
      queue.push(Visit { node, length }, is_nearer)
    }
  }

  Ways { arrivals }
}

fn Ways.length_to(self, node: Int) -> Length {
  @arrivals[node]?.length else panic("the node is connected to the start")
}

// The links that lead from a node back to the start. The node has to be one that was reached.
fn Ways.links_back(self, links: [Link], from: Int) -> List<Int> {
  var path = List<Int>(), node = from
  while @arrivals[node]?.last_link is some(number) {
    path.push(number)
    node = links[number].other_end(node)
  }

  path
}
