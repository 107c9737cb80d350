// Why the search's ways are real, and the best that there are.
part of detour

// A length as one exact number, in the same order. Its effort leaves out the links on the route.
spec fn Length.weight(self) -> Int { (@effort() << 66) + @on_route }

spec fn Length.effort(self) -> Int { (@cost << 66) + @off_route }

spec fn link_weight(links: [Link], is_on_route: [Bool], number: Int) -> Int {
  (link_effort(links, is_on_route, number) << 66) + Int(is_on_route.get(number) == true)
}

spec fn link_effort(links: [Link], is_on_route: [Bool], number: Int) -> Int {
  (price_of(links, number) << 66) + Int(is_on_route.get(number) != true)
}

spec fn Ways.reach(self, node: Int) -> Bool { @arrivals.get(node) is some(some(_)) }

spec fn Ways.length(self, node: Int) -> Length {
  if @arrivals.get(node) is some(some(arrival)) { arrival.length } else { Length {} }
}

spec fn Ways.weight(self, node: Int) -> Int { @length(node).weight() }

spec fn Ways.last_link(self, node: Int) -> Int? {
  if @arrivals.get(node) is some(some(arrival)) { arrival.last_link } else { none }
}

spec fn is_end(links: [Link], number: Int, node: Int) -> Bool {
  links.get(number) is some(link) and (node == link.a or node == link.b)
}

spec fn across(links: [Link], number: Int, node: Int) -> Int {
  link = links.get(number) else return node
  if node == link.a { link.b } else { link.a }
}

// The links of the way from the start to a node.
spec fn Ways.links_to(self, links: [Link], node: Int) -> [Int] {
  decreases max(@weight(node), 0)

  last = @last_link(node) else return []
  previous = across(links, last, node)
  if 0 <= @weight(previous) < @weight(node) { @links_to(links, previous) + [last] } else { [] }
}

// Whether each last link leads to a node that's nearer the start.
spec fn Ways.lead_back(self, links: [Link]) -> Bool {
  every node in 0..@arrivals.size {
    if @last_link(node) is some(last) {
      is_end(links, last, node)
        and @reach(across(links, last, node))
        and 0 <= @weight(across(links, last, node)) < @weight(node)
    }
  }
}

// Whether a node's length is that of the node before it, and one link more.
spec fn Ways.adds_up(self, links: [Link], is_on_route: [Bool], start: Int, node: Int) -> Bool {
  here = @length(node)
  last = @last_link(node) else return node == start and here == Length {}
  previous = across(links, last, node)
  there = @length(previous)
  node != start
    and is_end(links, last, node)
    and @reach(previous)
    and there.cost >= 0
    and there.off_route >= 0
    and there.on_route >= 0
    and here.cost == there.cost + price_of(links, last)
    and here.off_route == there.off_route + Int(is_on_route.get(last) != true)
    and here.on_route == there.on_route + Int(is_on_route.get(last) == true)
}

// Whether every way that has been found is real, and as long as it says.
spec fn Ways.are_sound(self, links: [Link], is_on_route: [Bool], start: Int) -> Bool {
  @reach(start) and (every link in links { link.price >= 0 }) and every node in 0..@arrivals.size {
    not @reach(node) or @adds_up(links, is_on_route, start, node)
  }
}

// Whether a link gives no better way from a node to its other end.
spec fn Ways.is_link_relaxed(
  self,
  links: [Link],
  is_on_route: [Bool],
  node: Int,
  number: Int,
) -> Bool {
  @reach(across(links, number, node))
    and @weight(across(links, number, node))
      <= @weight(node) + link_weight(links, is_on_route, number)
}

spec fn Ways.is_relaxed(self, links: [Link], is_on_route: [Bool], node: Int) -> Bool {
  not @reach(node) or every number in 0..links.size {
    not is_end(links, number, node) or @is_link_relaxed(links, is_on_route, node, number)
  }
}

// Whether the search from `start` has left nothing to improve.
spec fn Ways.are_best(self, links: [Link], is_on_route: [Bool], start: Int) -> Bool {
  @are_sound(links, is_on_route, start)
    and every node in 0..@arrivals.size { @is_relaxed(links, is_on_route, node) }
}

spec fn Ways.is_queued(self, queue: [Visit], node: Int) -> Bool {
  @reach(node) and queue.has(Visit { node, length: @length(node) })
}

// Whether no visit is nearer than the frontier, and no way passes through a node beyond it. Such a
// node is never improved, so the ways through it keep their lengths.
spec fn Ways.have_frontier(self, links: [Link], queue: [Visit], frontier: Length) -> Bool {
  (every visit in queue {
    @reach(visit.node) and visit.length.weight() >= frontier.weight()
  })
    and every node in 0..@arrivals.size {
      if @last_link(node) is some(last) { @weight(across(links, last, node)) <= frontier.weight() }
    }
}

// Falls whenever a way is found or improved, which is the only time that a visit is queued.
spec fn Ways.room_to_improve(self) -> Int {
  claim result >= 0

  @arrivals.sum(arrival => if arrival is some(known) {
    max(known.length.weight(), 0)
  } else {
    1 << 200
  })
}

proof fn improving_keeps_ways(
  before: Ways,
  after: Ways,
  links: [Link],
  is_on_route: [Bool],
  start: Int,
  from: Int,
  number: Int,
  length: Length,
) {
  spec to = across(links, number, from)

  require before.are_sound(links, is_on_route, start),
    before.reach(from),
    is_end(links, number, from)
  require before.have_frontier(links, [], before.length(from))
  require length.cost == before.length(from).cost + price_of(links, number)
  require length.off_route == before.length(from).off_route + Int(is_on_route.get(number) != true)
  require length.on_route == before.length(from).on_route + Int(is_on_route.get(number) == true)
  require 0 <= to < before.arrivals.size,
    not before.reach(to) or length.weight() < before.weight(to)
  require after.arrivals == before.arrivals.with_item_at(to, Arrival { length, last_link: number })

  claim after.are_sound(links, is_on_route, start) and to != from
  claim after.room_to_improve() < before.room_to_improve()
  claim after.have_frontier(links, [], before.length(from))
  claim every node in 0..after.arrivals.size {
    node == to
      or not before.is_relaxed(links, is_on_route, node)
      or after.is_relaxed(links, is_on_route, node)
  }

  prove before.adds_up(links, is_on_route, start, from)
}

proof fn sound_ways_lead_back(ways: Ways, links: [Link], is_on_route: [Bool], start: Int) {
  require ways.are_sound(links, is_on_route, start)
  claim ways.lead_back(links)
}

spec fn effort_of(links: [Link], is_on_route: [Bool], plan: [Int]) -> Int {
  plan.sum(number => link_effort(links, is_on_route, number))
}

// A way is a route that passes no node twice, since each of its nodes is further than the last.
proof fn way_is_route(ways: Ways, links: [Link], is_on_route: [Bool], start: Int, node: Int) {
  require ways.are_sound(links, is_on_route, start), ways.reach(node)

  spec way = ways.links_to(links, node)
  claim is_simple_route(links, start, node, way)
  claim cost_of(links, way) == ways.length(node).cost
  claim effort_of(links, is_on_route, way) == ways.length(node).effort()
  claim every stop in stops_of(links, start, way) {
    ways.reach(stop) and ways.weight(stop) <= ways.weight(node)
  }

  decreases max(ways.weight(node), 0)

  prove ways.adds_up(links, is_on_route, start, node)
  if ways.last_link(node) is some(last) {
    previous = across(links, last, node)
    before = ways.links_to(links, previous)
    way_is_route(ways, links, is_on_route, start, previous)
    route_has_stops(links, start, previous, before)
    prove way == before + [last] and way[..way.size - 1] == before
    prove stops_of(links, start, way) == stops_of(links, start, before) + [node]
  }
}

// No route is cheaper than the way that a finished search has found.
proof fn way_is_cheapest(
  ways: Ways,
  links: [Link],
  is_on_route: [Bool],
  start: Int,
  node: Int,
  other: [Int],
) {
  require ways.are_best(links, is_on_route, start), is_route(links, start, node, other)
  claim ways.reach(node) and ways.length(node).cost <= cost_of(links, other)
  claim ways.length(node).effort() <= effort_of(links, is_on_route, other)
  decreases other.size

  if other.last() is some(last) {
    before = across(links, last, node)
    way_is_cheapest(ways, links, is_on_route, start, before, other[..other.size - 1])
  }
}

proof fn way_there_is_shortest(
  ways: Ways,
  links: [Link],
  is_on_route: [Bool],
  from: Int,
  to: Int,
  route: [Int],
) {
  require ways.are_best(links, is_on_route, from), is_route(links, from, to, route)
  claim ways.lead_back(links) and ways.reach(to) and ways.length(to).cost <= cost_of(links, route)
  claim is_simple_route(links, from, to, ways.links_to(links, to))
  claim cost_of(links, ways.links_to(links, to)) == ways.length(to).cost
  claim is_least_cost(links, from, to, ways.length(to).cost)

  way_is_cheapest(ways, links, is_on_route, from, to, route)
  way_is_route(ways, links, is_on_route, from, to)
  prove every other: List<Int> {
    if is_route(links, from, to, other) { ways.length(to).cost <= cost_of(links, other) }
  } by {
    way_is_cheapest(ways, links, is_on_route, from, to, other)
  }
}

// The same for a search that began at the route's end.
proof fn way_back_is_shortest(ways: Ways, links: [Link], is_on_route: [Bool], from: Int, to: Int) {
  require ways.are_best(links, is_on_route, to)

  spec way = ways.links_to(links, from).reversed()
  claim ways.lead_back(links)
  claim if ways.reach(from) {
    is_simple_route(links, from, to, way) and cost_of(links, way) == ways.length(from).cost
  }

  claim every other: List<Int> {
    if is_route(links, from, to, other) {
      ways.reach(from) and ways.length(from).cost <= cost_of(links, other)
    }
  }

  if ways.reach(from) {
    way_is_route(ways, links, is_on_route, to, from)
    route_reverses(links, to, from, ways.links_to(links, from))
  }

  prove every other: List<Int> {
    if is_route(links, from, to, other) {
      ways.reach(from) and ways.length(from).cost <= cost_of(links, other)
    }
  } by {
    route_reverses(links, from, to, other)
    way_is_cheapest(ways, links, is_on_route, to, from, other.reversed())
  }
}

// A route that takes a link again could have kept to either end of it for less.
proof fn repeats_are_wasted(
  ways: Ways,
  links: [Link],
  is_on_route: [Bool],
  start: Int,
  node: Int,
  other: [Int],
  link: Int,
) {
  require ways.are_best(links, is_on_route, start),
    is_route(links, start, node, other),
    other.has(link)

  spec needed = cost_of(links, other) - (other.count_of(link) - 1) * price_of(links, link)
  claim ways.length(node).cost <= needed
  claim links.get(link) is some(ends)
    and ways.length(ends.a).cost <= needed
    and ways.length(ends.b).cost <= needed

  decreases other.size

  last = other.last() else return
  before = across(links, last, node)
  so_far = other[..other.size - 1]
  way_is_cheapest(ways, links, is_on_route, start, before, so_far)
  prove ways.is_link_relaxed(links, is_on_route, before, last)
  prove other.count_of(link) == so_far.count_of(link) + Int(last == link)
  if so_far.has(link) {
    repeats_are_wasted(ways, links, is_on_route, start, before, so_far, link)
  }
}
