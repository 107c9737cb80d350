// Why the detour by a bridge is a real route, which avoids the failed link and passes no node
// twice.
part of detour

spec fn Detours.way_in(self, node: Int) -> [Int] { @outward.links_to(@links, node) }

// The best way between a node and the route's end, beginning at that end.
spec fn Detours.way_home(self, node: Int) -> [Int] { @homeward.links_to(@links, node) }

spec fn Detours.links_by(self, bridge: Int) -> [Int] {
  @way_in(@near(bridge)) + [bridge] + @way_home(@far(bridge)).reversed()
}

spec fn Detours.can_take(self, bridge: Int) -> Bool {
  @outward.lead_back(@links)
    and @homeward.lead_back(@links)
    and @is_bypass(bridge)
    and @homeward.reach(@far(bridge))
}

// How much nearer a node is to the end than to the start. This rises with each of the route's
// links, and never falls on a best way from the start, or on one to the end.
spec fn Detours.progress(self, node: Int) -> Int { @outward.weight(node) - @homeward.weight(node) }

// The way to a node keeps to the route as far as the node's place, and never comes back to it.
proof fn way_in_leaves_route(detours: Detours, route: [Int], node: Int) {
  spec stops = stops_of(detours.links, detours.from, route)

  require detours.have_accepted(route), detours.outward.reach(node)

  spec place = detours.place(node)
  claim 0 <= place <= route.size and detours.homeward.reach(node)
  claim every at, number in route { detours.way_in(node).has(number) == (at < place) }
  claim every at in 0..place { detours.progress(node) > detours.progress(stops[at]) }

  decreases max(detours.outward.weight(node), 0)

  links = detours.links
  prove detours.outward.adds_up(links, detours.is_on_route, detours.from, node)
  last = detours.outward.last_link(node) else return
  previous = across(links, last, node)
  way_in_leaves_route(detours, route, previous)
  prove detours.way_in(node) == detours.way_in(previous) + [last]
  prove detours.homeward.is_link_relaxed(links, detours.is_on_route, previous, last)
  prove detours.progress(node) >= detours.progress(previous)
  if route.find(last) is some(at) { prove previous == stops[at] and node == stops[at + 1] }
}

// The way home from a node that's past a stop doesn't go back to it.
proof fn way_home_avoids(detours: Detours, route: [Int], at: Int, node: Int) {
  spec stops = stops_of(detours.links, detours.from, route)

  require detours.have_accepted(route), 0 <= at < route.size
  require detours.outward.reach(node), detours.homeward.reach(node)
  require detours.progress(node) > detours.progress(stops[at])

  claim not detours.way_home(node).has(route[at])

  decreases max(detours.homeward.weight(node), 0)

  links = detours.links
  prove detours.homeward.adds_up(links, detours.is_on_route, detours.to, node)
  last = detours.homeward.last_link(node) else return
  next = across(links, last, node)
  prove detours.outward.is_link_relaxed(links, detours.is_on_route, node, last)
  prove detours.outward.is_link_relaxed(links, detours.is_on_route, next, last)

  // The step is a link's length nearer the end, and at most that much nearer the start.
  prove detours.progress(next) >= detours.progress(node)
  way_home_avoids(detours, route, at, next)
}

// The way to a node that another way passes is a part of that way.
proof fn way_has_earlier_ways(
  ways: Ways,
  links: [Link],
  is_on_route: [Bool],
  start: Int,
  node: Int,
  stop: Int,
) {
  require ways.are_sound(links, is_on_route, start), ways.reach(node)
  require stops_of(links, start, ways.links_to(links, node)).has(stop)
  claim ways.reach(stop) and ways.length(stop).effort() <= ways.length(node).effort()
  claim every number in ways.links_to(links, stop) { ways.links_to(links, node).has(number) }
  decreases max(ways.weight(node), 0)

  if stop == node { return }
  last = ways.last_link(node) else return
  previous = across(links, last, node)
  before = ways.links_to(links, previous)
  way_is_route(ways, links, is_on_route, start, previous)
  route_has_stops(links, start, previous, before)
  way_has_earlier_ways(ways, links, is_on_route, start, previous, stop)
}

// If the ways to and from the best bridge met at a node, turning off there would be better still.
proof fn ways_dont_meet(
  detours: Detours,
  route: [Int],
  cost: Int,
  at: Int,
  finding: Finding,
  bridge: Int,
  node: Int,
) {
  spec links = detours.links
  spec way_in = detours.way_in(detours.near(bridge))
  spec way_home = detours.way_home(detours.far(bridge))

  require detours.have_accepted(route), 0 <= at < route.size, detours.is_finding(cost, at, finding)
  require finding.fallback is :replaced(found) and found.bridge == bridge
  require detours.homeward.reach(detours.far(bridge)),
    not way_in.has(route[at]),
    not way_home.has(route[at])

  claim not (stops_of(links, detours.from, way_in).has(node)
    and stops_of(links, detours.to, way_home).has(node))

  if not stops_of(links, detours.from, way_in).has(node) { return }
  if not stops_of(links, detours.to, way_home).has(node) { return }
  (is_on_route, from, to) = (detours.is_on_route, detours.from, detours.to)
  way_has_earlier_ways(detours.outward, links, is_on_route, from, detours.near(bridge), node)
  way_has_earlier_ways(detours.homeward, links, is_on_route, to, detours.far(bridge), node)
  way_is_route(detours.outward, links, is_on_route, from, node)
  way_is_route(detours.homeward, links, is_on_route, to, node)
  route_reverses(links, to, node, detours.way_home(node))
  routes_join(links, from, node, to, detours.way_in(node), detours.way_home(node).reversed())

  rival = detours.way_in(node) + detours.way_home(node).reversed()
  prove effort_of(links, is_on_route, rival)
    == detours.outward.length(node).effort() + detours.homeward.length(node).effort()
  prove detours.homeward.adds_up(links, is_on_route, to, to)
  gap_is_crossed(detours, route, cost, at, finding, to, rival)
}

// Two routes that share no node make one when a link joins their ends.
proof fn bridged_route_is_simple(
  links: [Link],
  from: Int,
  to: Int,
  near: Int,
  bridge: Int,
  way_in: [Int],
  way_home: [Int],
) {
  spec far = across(links, bridge, near)

  require is_end(links, bridge, near)
  require is_simple_route(links, from, near, way_in), is_simple_route(links, to, far, way_home)
  require every node in stops_of(links, from, way_in) {
    not stops_of(links, to, way_home).has(node)
  }

  claim is_simple_route(links, from, to, way_in + [bridge] + way_home.reversed())

  route_reverses(links, to, far, way_home)
  route_has_stops(links, from, near, way_in)
  stops = stops_of(links, from, way_in) + stops_of(links, far, way_home.reversed())
  stops_make_route(links, from, to, way_in + [bridge] + way_home.reversed(), stops)
  prove stops.all_distinct(node => node)
}

proof fn effort_counts_new_links(links: [Link], is_on_route: [Bool], route: [Int], plan: [Int]) {
  require marks_just(links, is_on_route, route), every number in route { 0 <= number < links.size }
  claim effort_of(links, is_on_route, plan)
    == (cost_of(links, plan) << 66) + count_new_links(route, plan)
  decreases plan.size

  if plan.size > 0 {
    effort_counts_new_links(links, is_on_route, route, plan[..plan.size - 1])
  }
}

proof fn detour_is_real(detours: Detours, route: [Int], at: Int, finding: Finding, bridge: Int) {
  spec links = detours.links
  spec cost = cost_of(links, route)
  spec detour = detours.links_by(bridge)

  require detours.have_accepted(route), 0 <= at < route.size, detours.is_finding(cost, at, finding)
  require finding.link == route[at], finding.fallback is :replaced(found) and found.bridge == bridge

  claim finding.has_detour(links, detours.from, detours.to, route, detour)
  claim detours.can_take(bridge)

  (is_on_route, from, to) = (detours.is_on_route, detours.from, detours.to)
  (near, far) = (detours.near(bridge), detours.far(bridge))
  sound_ways_lead_back(detours.outward, links, is_on_route, from)
  sound_ways_lead_back(detours.homeward, links, is_on_route, to)
  way_in_leaves_route(detours, route, near)
  way_in_leaves_route(detours, route, far)
  way_home_avoids(detours, route, at, far)
  prove not detour.has(route[at])

  way_is_route(detours.outward, links, is_on_route, from, near)
  way_is_route(detours.homeward, links, is_on_route, to, far)
  prove every node in stops_of(links, from, detours.way_in(near)) {
    not stops_of(links, to, detours.way_home(far)).has(node)
  } by {
    ways_dont_meet(detours, route, cost, at, finding, bridge, node)
  }

  bridged_route_is_simple(
    links,
    from,
    to,
    near,
    bridge,
    detours.way_in(near),
    detours.way_home(far),
  )
  prove cost_of(links, detour) == detours.cost_by(bridge)
  prove effort_of(links, is_on_route, detour) == detours.effort_by(bridge)
  effort_counts_new_links(links, is_on_route, route, detour)
  prove detours.homeward.adds_up(links, is_on_route, to, to)
  prove every rival: List<Int> {
    if is_route(links, from, to, rival) and not rival.has(finding.link) {
      cost_of(links, rival) > cost_of(links, detour)
        or count_new_links(route, rival) >= count_new_links(route, detour)
    }
  } by {
    gap_is_crossed(detours, route, cost, at, finding, to, rival)
    effort_counts_new_links(links, is_on_route, route, rival)
  }
}

proof fn detours_are_real(detours: Detours, route: [Int], cost: Int, findings: [Finding]) {
  require detours.have_accepted(route), detours.are_findings(route, cost, findings)
  require cost == cost_of(detours.links, route)
  claim every finding in findings {
    if finding.fallback is :replaced(found) {
      detours.can_take(found.bridge)
        and finding.has_detour(
          detours.links,
          detours.from,
          detours.to,
          route,
          detours.links_by(found.bridge),
        )
    }
  }

  prove every at, finding in findings {
    if finding.fallback is :replaced(found) {
      detours.can_take(found.bridge)
        and finding.has_detour(
          detours.links,
          detours.from,
          detours.to,
          route,
          detours.links_by(found.bridge),
        )
    }
  } by {
    if finding.fallback is :replaced(found) {
      detour_is_real(detours, route, at, finding, found.bridge)
    }
  }
}
