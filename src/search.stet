// Dijkstra's search, for the cheapest way from one node to all the others.
part of detour

// Ways are compared by cost, then by their links off a given route, and then by their links on it.
// So every link lengthens a way, even a free one, and a route that's among the cheapest is strictly
// the shortest. Detours rely on both. With cost alone, a tie could send one round a loop, or back
// over the link that failed.
data Length { cost: Int = 0, off_route: Int = 0, on_route: Int = 0 }

Length is Ordered

fn Length.plus(self, price: Int, is_on_route: Bool) -> Length {
  Length {
    cost: @cost + price,
    off_route: @off_route + Int(not is_on_route),
    on_route: @on_route + Int(is_on_route),
  }
}

// How a node is best reached. Only the start has no last link.
data Arrival { length: Length, last_link: Int? }

// The best ways from one start. A node that can't be reached has no arrival.
data Ways { arrivals: List<Arrival?> }

data Visit { node: Int, length: Length }

fn is_nearer(first: Visit, second: Visit) -> Bool { first.length < second.length }

// No price may be negative.
fn Graph.search(self, start: Int, is_on_route: [Bool]) -> Ways {
  claim result.are_from(@links, start) and result.arrivals.size == @node_count

  var arrivals = List<Arrival?>.filled(@node_count, none), queue = Heap<Visit>()
  arrivals[start] = Arrival { length: Length {}, last_link: none }
  queue.push(Visit { node: start, length: Length {} }, is_nearer)

  while queue.pop(is_nearer) is some(visit) {
    invariant arrivals.size == @node_count and is_within(arrivals, start, 0)
    invariant every node in 0..@node_count {
      is_queued(arrivals, queue.items(), node) or is_relaxed(arrivals, @links, node)
    }

    // A better way to this node was found after this visit was queued.
    if arrivals[visit.node]?.length != visit.length { continue }

    for at, number in @links_at[visit.node] {
      invariant arrivals.size == @node_count and is_within(arrivals, start, 0)
      invariant every other in 0..@node_count {
        is_queued(arrivals, queue.items(), other)
          or is_relaxed(arrivals, @links, other)
          or (other == visit.node and arrivals[other]?.length == visit.length)
      }

      invariant every done in @links_at[visit.node][..at] {
        is_within(
          arrivals,
          @links[done].other_end(visit.node),
          visit.length.cost + @links[done].price,
        )
      }

      link = @links[number]
      node = link.other_end(visit.node)
      length = visit.length.plus(link.price, is_on_route[number])
      if arrivals[node] is some(known) and known.length <= length { continue }
      arrivals[node] = Arrival { length, last_link: number }
      queue.push(Visit { node, length }, is_nearer)
    }
  }

  Ways { arrivals }
}

fn Ways.length_to(self, node: Int) -> Length {
  @arrivals[node]?.length else panic("the node is connected to the start")
}

// The links that lead from a node back to the start. The node has to be one that was reached.
fn Ways.links_back(self, links: [Link], from: Int) -> List<Int> {
  var path = List<Int>(), node = from
  while @arrivals[node]?.last_link is some(number) {
    path.push(number)
    node = links[number].other_end(node)
  }

  path
}

// Whether a node has been reached, for no more than this cost.
spec fn is_within(arrivals: [Arrival?], node: Int, cost: Int) -> Bool {
  arrivals.get(node) is some(some(arrival)) and arrival.length.cost <= cost
}

spec fn is_queued(arrivals: [Arrival?], queue: [Visit], node: Int) -> Bool {
  arrivals.get(node) is some(some(arrival)) and queue.has(Visit { node, length: arrival.length })
}

// Whether none of a node's links gives a cheaper way to its other end.
spec fn is_relaxed(arrivals: [Arrival?], links: [Link], node: Int) -> Bool {
  some(some(arrival)) = arrivals.get(node) else return true
  every link in links {
    not link.touches(node)
      or is_within(arrivals, link.other_end(node), arrival.length.cost + link.price)
  }
}

// Whether the search from `start` has left nothing to improve.
spec fn Ways.are_from(self, links: [Link], start: Int) -> Bool {
  is_within(@arrivals, start, 0)
    and every node in 0..@arrivals.size { is_relaxed(@arrivals, links, node) }
}
