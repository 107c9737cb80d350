// Why the detour by a bridge is a real route, which avoids the failed link and passes no node
// twice.
part of detour

// How much nearer a node is to the end than to the start. This rises with each of the route's
// links, and never falls on a best way from the start, or on one to the end.
spec fn Detours.progress(self, node: Int) -> Int { @outward.weight(node) - @homeward.weight(node) }

// The way to a node keeps to the route as far as the node's place, and never comes back to it.
proof fn way_in_leaves_route(detours: Detours, route: [Int], node: Int) {
  spec stops = stops_of(detours.links, detours.from, route)

  require detours.have_accepted(route), detours.outward.reach(node)

  spec place = detours.place(node)
  claim 0 <= place <= route.size and detours.homeward.reach(node)
  claim every at, number in route { detours.way_in(node).has(number) == (at < place) }
  claim every at in 0..place { detours.progress(node) > detours.progress(stops[at]) }

  decreases max(detours.outward.weight(node), 0)

  links = detours.links
  prove detours.outward.adds_up(links, detours.is_on_route, detours.from, node)
  last = detours.outward.last_link(node) else return
  previous = across(links, last, node)
  way_in_leaves_route(detours, route, previous)
  prove detours.way_in(node) == detours.way_in(previous) + [last]
  prove detours.homeward.is_link_relaxed(links, detours.is_on_route, previous, last)
  prove detours.progress(node) >= detours.progress(previous)
  if route.find(last) is some(at) { prove previous == stops[at] and node == stops[at + 1] }
}

// The way home from a node that's past a stop doesn't go back to it.
proof fn way_home_avoids(detours: Detours, route: [Int], at: Int, node: Int) {
  spec stops = stops_of(detours.links, detours.from, route)

  require detours.have_accepted(route), 0 <= at < route.size
  require detours.outward.reach(node), detours.homeward.reach(node)
  require detours.progress(node) > detours.progress(stops[at])

  claim not detours.way_home(node).has(route[at])

  decreases max(detours.homeward.weight(node), 0)

  links = detours.links
  prove detours.homeward.adds_up(links, detours.is_on_route, detours.to, node)
  last = detours.homeward.last_link(node) else return
  next = across(links, last, node)
  prove detours.outward.is_link_relaxed(links, detours.is_on_route, node, last)
  prove detours.outward.is_link_relaxed(links, detours.is_on_route, next, last)

  // The step is a link's length nearer the end, and at most that much nearer the start.
  prove detours.progress(next) >= detours.progress(node)
  way_home_avoids(detours, route, at, next)
}

// The way to a node that another way passes is a part of that way.
proof fn way_has_earlier_ways(
  ways: Ways,
  links: [Link],
  is_on_route: [Bool],
  start: Int,
  node: Int,
  stop: Int,
) {
  require ways.are_sound(links, is_on_route, start), ways.reach(node)
  require stops_of(links, start, ways.links_to(links, node)).has(stop)
  claim ways.reach(stop) and ways.length(stop).effort() <= ways.length(node).effort()
  claim every number in ways.links_to(links, stop) { ways.links_to(links, node).has(number) }
  decreases max(ways.weight(node), 0)

  if stop == node { return }
  last = ways.last_link(node) else return
  previous = across(links, last, node)
  before = ways.links_to(links, previous)
  way_is_route(ways, links, is_on_route, start, previous)
  route_has_stops(links, start, previous, before)
  way_has_earlier_ways(ways, links, is_on_route, start, previous, stop)
}

// If the ways to and from the best bridge met at a node, turning off there would be better still.
proof fn ways_dont_meet(
  detours: Detours,
  route: [Int],
  cost: Int,
  at: Int,
  finding: Finding,
  bridge: Int,
  node: Int,
) {
  spec links = detours.links
  spec passage = detours.in_route_order(bridge)

  require detours.have_accepted(route), 0 <= at < route.size, detours.is_finding(cost, at, finding)
  require finding.fallback is :replaced(found) and found.bridge == bridge
  require detours.homeward.reach(passage.far)
  require not detours.way_in(passage.near).has(route[at])
  require not detours.way_home(passage.far).has(route[at])

  claim not detours.meet_at(passage, node)

  if not detours.meet_at(passage, node) { return }
  (is_on_route, from, to) = (detours.is_on_route, detours.from, detours.to)
  way_has_earlier_ways(detours.outward, links, is_on_route, from, passage.near, node)
  way_has_earlier_ways(detours.homeward, links, is_on_route, to, passage.far, node)
  way_is_route(detours.outward, links, is_on_route, from, node)
  way_is_route(detours.homeward, links, is_on_route, to, node)
  route_reverses(links, to, node, detours.way_home(node))
  routes_join(links, from, node, to, detours.way_in(node), detours.way_home(node).reversed())

  other = detours.way_in(node) + detours.way_home(node).reversed()
  prove effort_of(links, is_on_route, other)
    == detours.outward.length(node).effort() + detours.homeward.length(node).effort()
  prove detours.homeward.adds_up(links, is_on_route, to, to)
  gap_is_crossed(detours, route, cost, at, finding, to, other)
}

// Whether the route through the finding's bridge, if it has one, can be spelled out and is its
// detour.
spec fn Detours.have_detour(self, route: [Int], finding: Finding) -> Bool {
  :replaced(found) = finding.fallback else return true
  passage = @in_route_order(found.bridge)
  @is_bypass(found.bridge)
    and @can_go_through(passage)
    and finding.has_detour(@links, @from, @to, route, @links_through(passage))
}

proof fn detour_is_real(detours: Detours, route: [Int], at: Int, finding: Finding, bridge: Int) {
  spec links = detours.links
  spec cost = cost_of(links, route)
  spec passage = detours.in_route_order(bridge)
  spec detour = detours.links_through(passage)

  require detours.have_accepted(route), 0 <= at < route.size, detours.is_finding(cost, at, finding)
  require finding.link == route[at], finding.fallback is :replaced(found) and found.bridge == bridge

  claim detours.have_detour(route, finding)

  (is_on_route, from, to) = (detours.is_on_route, detours.from, detours.to)
  way_in_leaves_route(detours, route, passage.near)
  way_in_leaves_route(detours, route, passage.far)
  way_home_avoids(detours, route, at, passage.far)
  prove not detour.has(route[at])
  prove every node: Int { not detours.meet_at(passage, node) } by {
    ways_dont_meet(detours, route, cost, at, finding, bridge, node)
  }

  route_through_is_real(detours, route, passage)
  effort_counts_new_links(links, is_on_route, route, detour)
  prove detours.homeward.adds_up(links, is_on_route, to, to)
  prove every other: List<Int> {
    if is_route(links, from, to, other) and not other.has(finding.link) {
      cost_of(links, other) > cost_of(links, detour)
        or count_new_links(route, other) >= count_new_links(route, detour)
    }
  } by {
    gap_is_crossed(detours, route, cost, at, finding, to, other)
  }
}

proof fn detours_are_real(detours: Detours, route: [Int], cost: Int, findings: [Finding]) {
  require detours.have_accepted(route), detours.are_findings(route, cost, findings)
  require cost == cost_of(detours.links, route)
  claim every finding in findings { detours.have_detour(route, finding) }

  prove every at, finding in findings { detours.have_detour(route, finding) } by {
    if finding.fallback is :replaced(found) {
      detour_is_real(detours, route, at, finding, found.bridge)
    }
  }
}
