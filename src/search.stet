// Dijkstra's search, for the cheapest way from one node to all the others.
part of detour

// Ways are compared by cost, then by their links off a given route, and then by their links on it.
// So every link lengthens a way, even a free one, and a route that's among the cheapest is strictly
// the shortest. Detours rely on both. With cost alone, a tie could send one round a loop, or back
// over the link that failed.
data Length { cost: Int = 0, off_route: Int = 0, on_route: Int = 0 }

Length is Ordered

fn Length.plus(self, price: Int, is_on_route: Bool) -> Length {
  proved require fits(@cost + price) and fits(@off_route + 1) and fits(@on_route + 1)

  Length {
    cost: @cost + price,
    off_route: @off_route + Int(not is_on_route),
    on_route: @on_route + Int(is_on_route),
  }
}

// How a node is best reached. Only the start has no last link.
data Arrival { length: Length, last_link: Int? }

// The best ways from one start. A node that can't be reached has no arrival.
data Ways { arrivals: List<Arrival?> }

data Visit { node: Int, length: Length }

fn is_nearer(first: Visit, second: Visit) -> Bool { first.length < second.length }

fn Graph.search(self, start: Int, is_on_route: [Bool]) -> Ways {
  proved require @allows_trip(start, start) and is_on_route.size == @links.size
  claim terminates
  claim result.are_best(@links, is_on_route, start) and result.arrivals.size == @node_count

  var ways = Ways { arrivals: List.filled(@node_count, none) }, queue = Heap<Visit>()
  ways.arrivals[start] = Arrival { length: Length {}, last_link: none }
  queue.push(Visit { node: start, length: Length {} }, is_nearer)

  spec var frontier = Length {}
  while queue.pop(is_nearer) is some(visit) {
    // Every way that's been found is real, though it may not be the best yet.
    invariant ways.arrivals.size == @node_count and ways.are_sound(@links, is_on_route, start)
    invariant is_heap(queue.items(), is_nearer)
      and ways.have_frontier(@links, queue.items(), frontier)
    invariant every node in 0..@node_count {
      ways.is_queued(queue.items(), node) or ways.is_relaxed(@links, is_on_route, node)
    }

    decreases ways.room_to_improve() + queue.size

    spec frontier = visit.length

    // A better way to this node was found after this visit was queued.
    if ways.arrivals[visit.node]?.length != visit.length { continue }

    for at, number in @links_at[visit.node] {
      // The same holds between one link and the next.
      invariant ways.arrivals.size == @node_count and ways.are_sound(@links, is_on_route, start)
      invariant is_heap(queue.items(), is_nearer)
        and ways.have_frontier(@links, queue.items(), frontier)
      invariant ways.reach(visit.node) and ways.length(visit.node) == visit.length
      invariant every other in 0..@node_count {
        other == visit.node
          or ways.is_queued(queue.items(), other)
          or ways.is_relaxed(@links, is_on_route, other)
      }

      invariant every done in @links_at[visit.node][..at] {
        ways.is_link_relaxed(@links, is_on_route, visit.node, done)
      }

      link = @links[number]
      node = link.other_end(visit.node)
      proof way_fits(ways, @links, is_on_route, start, visit.node)
      length = visit.length.plus(link.price, is_on_route[number])
      prove length.weight() == visit.length.weight() + link_weight(@links, is_on_route, number)
      if ways.arrivals[node] is some(known) and known.length <= length { continue }
      spec before = ways
      ways.arrivals[node] = Arrival { length, last_link: number }
      proof improving_keeps_ways(
        before, ways, @links, is_on_route, start, visit.node, number, length,
      )
      queue.push(Visit { node, length }, is_nearer)
    }
  }

  ways
}

fn Ways.length_to(self, node: Int) -> Length {
  proved require @reach(node)

  @arrivals[node]?.length else panic("the node is connected to the start")
}

// The links that lead from a node back to the start. The node has to be one that was reached.
fn Ways.links_back(self, links: [Link], from: Int) -> List<Int> {
  proved require @lead_back(links) and @reach(from)
  claim terminates
  claim result == @links_to(links, from).reversed()

  var path = List<Int>(), node = from
  while @arrivals[node]?.last_link is some(number) {
    invariant @reach(node) and @links_to(links, from) == @links_to(links, node) + path.reversed()
    decreases max(@weight(node), 0)

    path.push(number)
    node = links[number].other_end(node)
  }

  path
}
