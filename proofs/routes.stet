// Why no route is cheaper than a report says.
part of detour

// Whether each link of a route joins one stop to the next.
spec fn are_stops(links: [Link], from: Int, to: Int, route: [Int], stops: [Int]) -> Bool {
  stops.size == route.size + 1
    and stops[0] == from
    and stops[route.size] == to
    and every at, number in route {
      is_end(links, number, stops[at]) and across(links, number, stops[at]) == stops[at + 1]
    }
}

proof fn route_has_stops(links: [Link], from: Int, to: Int, route: [Int]) {
  require is_route(links, from, to, route)
  claim are_stops(links, from, to, route, stops_of(links, from, route))
  decreases route.size

  if route.last() is some(last) {
    route_has_stops(links, from, across(links, last, to), route[..route.size - 1])
  }
}

proof fn stops_make_route(links: [Link], from: Int, to: Int, route: [Int], stops: [Int]) {
  require are_stops(links, from, to, route, stops)
  claim is_route(links, from, to, route) and stops_of(links, from, route) == stops
  decreases route.size

  if route.size > 0 {
    stops_make_route(
      links,
      from,
      stops[route.size - 1],
      route[..route.size - 1],
      stops[..route.size],
    )
  }
}

proof fn route_reverses(links: [Link], from: Int, to: Int, route: [Int]) {
  require is_route(links, from, to, route)
  claim is_route(links, to, from, route.reversed())
  claim stops_of(links, to, route.reversed()) == stops_of(links, from, route).reversed()
  claim cost_of(links, route.reversed()) == cost_of(links, route)
  claim if is_simple_route(links, from, to, route) {
    is_simple_route(links, to, from, route.reversed())
  }

  route_has_stops(links, from, to, route)
  stops_make_route(links, to, from, route.reversed(), stops_of(links, from, route).reversed())
}

proof fn routes_join(links: [Link], from: Int, middle: Int, to: Int, first: [Int], second: [Int]) {
  require is_route(links, from, middle, first), is_route(links, middle, to, second)
  claim is_route(links, from, to, first + second)
  decreases second.size

  if second.last() is some(last) {
    routes_join(links, from, middle, across(links, last, to), first, second[..second.size - 1])
  }
}

proof fn below_on_route(parents: [Int], place: Int, cut: Int) {
  require every each in 1..parents.size { parents[each] == each - 1 }
  require 0 <= place < parents.size, cut >= 0
  claim is_below(parents, place, cut) == (cut <= place)
  decreases place

  if place > cut { below_on_route(parents, place - 1, cut) }
}

// Whether a link that isn't the route's joins two places.
spec fn Detours.is_bypass(self, number: Int) -> Bool {
  passage = @in_route_order(number)
  0 <= number < @links.size
    and @is_on_route.get(number) == false
    and @outward.reach(passage.near)
    and @outward.reach(passage.far)
    and @place(passage.near) < @place(passage.far)
}

// Whether it could be the bridge for the route's link at `at`.
spec fn Detours.spans_gap(self, number: Int, at: Int) -> Bool {
  passage = @in_route_order(number)
  @is_bypass(number) and @place(passage.near) <= at < @place(passage.far)
}

spec fn Detours.is_offer(self, offer: Offer) -> Bool {
  passage = @in_route_order(offer.link)
  @is_bypass(offer.link)
    and offer.a == @place(passage.near)
    and offer.b == @place(passage.far)
    and offer.cost == @cost_through(passage)
    and offer.tie_break
      == @outward.length(passage.near).off_route + @homeward.length(passage.far).off_route
}

// Whether a bridge's detour costs no more than another link's, takes no more effort, and if they
// tie, has the lower bridge.
spec fn Detours.prefer(self, bridge: Int, other: Int) -> Bool {
  (ours, theirs) = (@in_route_order(bridge), @in_route_order(other))
  @cost_through(ours) <= @cost_through(theirs)
    and @effort_through(ours) <= @effort_through(theirs)
    and (bridge <= other or @effort_through(ours) < @effort_through(theirs))
}

// Whether the finding has the best bridge for the route's link at `at`, and the lowest of those.
spec fn Detours.is_finding(self, cost: Int, at: Int, finding: Finding) -> Bool {
  finding.has_full_range(@links, 0)
    and (if finding.fallback is :replaced(found) {
      @spans_gap(found.bridge, at)
        and cost + found.extra_cost == @cost_through(@in_route_order(found.bridge))
    } else {
      true
    })
    and every number in 0..@links.size {
      if @spans_gap(number, at) {
        finding.fallback is :replaced(best) and @prefer(best.bridge, number)
      }
    }
}

spec fn Detours.are_findings(self, route: [Int], cost: Int, findings: [Finding]) -> Bool {
  findings.size == route.size and every at, finding in findings {
    finding.link == route[at] and @is_finding(cost, at, finding)
  }
}

// Whether these are the searches that accepted a route: both are finished, both keep to it, and
// it costs what the best way does.
spec fn Detours.have_accepted(self, route: [Int]) -> Bool {
  stops = stops_of(@links, @from, route)
  are_stops(@links, @from, @to, route, stops)
    and marks_just(@links, @is_on_route, route)
    and @outward.are_best(@links, @is_on_route, @from)
    and @homeward.are_best(@links, @is_on_route, @to)
    and @outward.follow(@links, route, stops)
    and @outward.length(@to).cost == cost_of(@links, route)
    and (every stop in stops { @homeward.reach(stop) })
    and every at in 0..route.size {
      @homeward.weight(stops[at]) > @homeward.weight(stops[at + 1])
    }
}

proof fn searches_follow_route(detours: Detours, route: [Int]) {
  spec links = detours.links
  spec stops = stops_of(links, detours.from, route)

  require are_stops(links, detours.from, detours.to, route, stops)
  require detours.outward.are_along(links, detours.is_on_route, route, stops)
  require detours.homeward.are_best(links, detours.is_on_route, detours.to)
  require detours.outward.length(detours.to).cost == cost_of(links, route)

  claim detours.have_accepted(route)

  search_follows_route(
    detours.outward, links, detours.is_on_route, detours.from, detours.to, route, stops,
  )

  // The way home from the start, turned round, is a route. So it's no cheaper than this one.
  stops_make_route(links, detours.from, detours.to, route, stops)
  route_reverses(links, detours.from, detours.to, route)
  way_is_cheapest(
    detours.homeward,
    links,
    detours.is_on_route,
    detours.to,
    detours.from,
    route.reversed(),
  )
  way_back_is_shortest(detours.homeward, links, detours.is_on_route, detours.from, detours.to)
  way = detours.homeward.links_to(links, detours.from).reversed()
  way_is_cheapest(detours.outward, links, detours.is_on_route, detours.from, detours.to, way)

  back = stops.reversed()
  search_follows_route(
    detours.homeward,
    links,
    detours.is_on_route,
    detours.to,
    detours.from,
    route.reversed(),
    back,
  )

  prove every at in 0..route.size {
    detours.homeward.weight(stops[at]) > detours.homeward.weight(stops[at + 1])
  } by {
    prove back[route.size - at - 1] == stops[at + 1]
      and route.reversed()[route.size - at - 1] == route[at]
  }
}

// A route that gets past the gap without the failed link has crossed it by some bridge. It paid at
// least the best way to that bridge, and no step since has brought it closer to the end than it
// cost.
proof fn gap_is_crossed(
  detours: Detours,
  route: [Int],
  cost: Int,
  at: Int,
  finding: Finding,
  node: Int,
  other: [Int],
) {
  spec links = detours.links

  require detours.have_accepted(route), 0 <= at < route.size, detours.is_finding(cost, at, finding)
  require is_route(links, detours.from, node, other), not other.has(route[at])
  require detours.place(node) > at, detours.homeward.reach(node)

  spec rest = detours.homeward.length(node)
  claim finding.fallback is :replaced(found)
    and detours.cost_through(detours.in_route_order(found.bridge))
      <= cost_of(links, other) + rest.cost
    and detours.effort_through(detours.in_route_order(found.bridge))
      <= effort_of(links, detours.is_on_route, other) + rest.effort()

  decreases other.size

  last = other.last() else return
  before = across(links, last, node)
  so_far = other[..other.size - 1]
  way_is_cheapest(detours.outward, links, detours.is_on_route, detours.from, before, so_far)
  prove detours.homeward.is_link_relaxed(links, detours.is_on_route, node, last)
  if detours.place(before) > at {
    gap_is_crossed(detours, route, cost, at, finding, before, so_far)
  } else {
    // This step crosses the gap, which no other link of the route does, so it's a bridge.
    prove not route.has(last)
    prove detours.in_route_order(last) == Passage { near: before, link: last, far: node }
    prove detours.spans_gap(last, at)
  }
}

proof fn route_report_is_right(
  detours: Detours,
  route: [Int],
  findings: [Finding],
  report: Report,
) {
  require detours.have_accepted(route), is_route(detours.links, detours.from, detours.to, route)
  require detours.are_findings(route, report.plan.cost, findings)
  require report.plan.links == route, report.plan.cost == cost_of(detours.links, route)
  require is_permutation(report.ranked, findings)
  claim every finding in report.ranked { finding.has_full_range(detours.links, 0) }
  claim every other: List<Int> {
    if is_route(detours.links, detours.from, detours.to, other) {
      report.holds_against(detours.links, other)
    }
  }

  links = detours.links
  prove every later in 0..route.size {
    every earlier in 0..later { route[earlier] != route[later] }
  }

  prove every other: List<Int> {
    if is_route(links, detours.from, detours.to, other) { report.holds_against(links, other) }
  } by {
    way_is_cheapest(detours.outward, links, detours.is_on_route, detours.from, detours.to, other)
    prove every at, finding in findings { finding.holds_against(links, route, other) } by {
      if not other.has(finding.link) {
        gap_is_crossed(detours, route, report.plan.cost, at, finding, detours.to, other)
      } else {
        repeats_are_wasted(
          detours.outward, links, detours.is_on_route, detours.from, detours.to, other,
          finding.link,
        )
      }

      range_is_safe(links, route, other, finding, 0)
    }
  }
}
