// Why no route is cheaper than a report says.
part of detour

// Whether each link of a route joins one stop to the next.
spec fn are_stops(links: [Link], from: Int, to: Int, route: [Int], stops: [Int]) -> Bool {
  stops.size == route.size + 1
    and stops[0] == from
    and stops[route.size] == to
    and every at, number in route {
      0 <= number < links.size
        and links[number].touches(stops[at])
        and links[number].other_end(stops[at]) == stops[at + 1]
    }
}

proof fn route_has_stops(links: [Link], from: Int, to: Int, route: [Int]) {
  require is_route(links, from, to, route)
  claim are_stops(links, from, to, route, stops_of(links, from, route))
  decreases route.size

  if route.last() is some(last) {
    route_has_stops(links, from, links[last].other_end(to), route[..route.size - 1])
  }
}

// A finished search knows a way to `from` that's as cheap as going to `to` and back along a route.
proof fn way_back_is_cheapest(
  links: [Link],
  ways: Ways,
  start: Int,
  from: Int,
  to: Int,
  route: [Int],
  cost: Int,
) {
  require ways.are_from(links, start),
    is_route(links, from, to, route),
    is_within(ways.arrivals, to, cost)
  claim is_within(ways.arrivals, from, cost + cost_of(links, route))
  decreases route.size

  if route.last() is some(last) {
    link = links[last]
    way_back_is_cheapest(
      links,
      ways,
      start,
      from,
      link.other_end(to),
      route[..route.size - 1],
      cost + link.price,
    )
  }
}

proof fn way_there_is_cheapest(links: [Link], ways: Ways, from: Int, to: Int, route: [Int]) {
  require ways.are_from(links, from), is_route(links, from, to, route)
  claim is_within(ways.arrivals, to, cost_of(links, route))
  decreases route.size

  if route.last() is some(last) {
    before = links[last].other_end(to)
    way_there_is_cheapest(links, ways, from, before, route[..route.size - 1])
  }
}

proof fn below_on_route(parents: [Int], place: Int, cut: Int) {
  require every each in 1..parents.size { parents[each] == each - 1 }
  require 0 <= place < parents.size, cut >= 0
  claim is_below(parents, place, cut) == (cut <= place)
  decreases place

  if place > cut { below_on_route(parents, place - 1, cut) }
}

spec fn Ways.length(self, node: Int) -> Length? {
  if @arrivals.get(node) is some(some(arrival)) { arrival.length } else { none }
}

// Whether there's an offer for going from `near` to `far` at this price, if that leads onward.
spec fn Detours.is_step_offered(self, offers: [Offer], near: Int, far: Int, price: Int) -> Bool {
  way_in = @outward.length(near) else return true
  beyond = @outward.length(far) else return true
  way_in.on_route >= beyond.on_route
    or (@homeward.length(far) is some(way_out) and any offer in offers {
      offer.a == way_in.on_route
        and offer.b == beyond.on_route
        and offer.cost == way_in.cost + price + way_out.cost
    })
}

spec fn Detours.is_offered(self, offers: [Offer], link: Link) -> Bool {
  @is_step_offered(offers, link.a, link.b, link.price)
    and @is_step_offered(offers, link.b, link.a, link.price)
}

// Whether the finding's replacement costs no more than getting to a node for `spent`, and going on
// by the best way to the end.
spec fn Detours.is_no_worse(self, cost: Int, finding: Finding, node: Int, spent: Int) -> Bool {
  finding.fallback is :replaced(found)
    and @homeward.length(node) is some(way_out)
    and cost + found.extra_cost <= spent + way_out.cost
}

// The same for a step from `near` to `far`, if that crosses the gap of the route's link at `at`.
spec fn Detours.covers_step(
  self,
  cost: Int,
  at: Int,
  finding: Finding,
  near: Int,
  far: Int,
  price: Int,
) -> Bool {
  way_in = @outward.length(near) else return true
  beyond = @outward.length(far) else return true
  not way_in.on_route <= at < beyond.on_route
    or @is_no_worse(cost, finding, far, way_in.cost + price)
}

spec fn Detours.is_finding(
  self,
  is_on_route: [Bool],
  cost: Int,
  at: Int,
  finding: Finding,
) -> Bool {
  finding.has_full_range(@links, 0) and every number, link in @links {
    is_on_route.get(number) == true
      or (@covers_step(cost, at, finding, link.a, link.b, link.price)
        and @covers_step(cost, at, finding, link.b, link.a, link.price))
  }
}

spec fn Detours.are_findings(
  self,
  route: [Int],
  is_on_route: [Bool],
  cost: Int,
  findings: [Finding],
) -> Bool {
  findings.size == route.size and every at, finding in findings {
    finding.link == route[at] and @is_finding(is_on_route, cost, at, finding)
  }
}

// What's known once a route has been accepted.
spec fn Detours.follow(self, route: [Int], stops: [Int], is_on_route: [Bool]) -> Bool {
  @outward.are_from(@links, @from)
    and @homeward.are_from(@links, @to)
    and are_stops(@links, @from, @to, route, stops)
    and (every place, stop in stops { @outward.length(stop)?.on_route == place })
    and is_on_route.size == @links.size
    and every number in 0..@links.size { is_on_route[number] == route.has(number) }
}

// A rival that gets past the gap without the failed link has crossed it by some bridge. It paid at
// least the best way to that bridge, and no step since has brought it closer to the end than it
// cost.
proof fn gap_is_crossed(
  detours: Detours,
  route: [Int],
  stops: [Int],
  is_on_route: [Bool],
  cost: Int,
  at: Int,
  finding: Finding,
  node: Int,
  rival: [Int],
) {
  require detours.follow(route, stops, is_on_route), 0 <= at < route.size
  require detours.is_finding(is_on_route, cost, at, finding)
  require is_route(detours.links, detours.from, node, rival), not rival.has(route[at])
  require detours.outward.length(node) is some(here) and here.on_route > at
  claim detours.is_no_worse(cost, finding, node, cost_of(detours.links, rival))
  decreases rival.size

  links = detours.links
  last = rival.last() else return
  before = links[last].other_end(node)
  so_far = rival[..rival.size - 1]
  way_there_is_cheapest(links, detours.outward, detours.from, before, so_far)
  if detours.outward.length(before) is some(there) and there.on_route > at {
    gap_is_crossed(detours, route, stops, is_on_route, cost, at, finding, before, so_far)
    prove is_relaxed(detours.homeward.arrivals, links, node)
  } else {
    // This step crosses the gap, which no other link of the route does, so it's a bridge.
    prove not route.has(last)
  }
}

proof fn route_report_is_right(
  detours: Detours,
  route: [Int],
  stops: [Int],
  is_on_route: [Bool],
  findings: [Finding],
  report: Report,
) {
  require detours.follow(route, stops, is_on_route),
    is_route(detours.links, detours.from, detours.to, route)
  require detours.are_findings(route, is_on_route, report.plan.cost, findings)
  require detours.outward.length(detours.to)?.cost == report.plan.cost
  require report.plan.links == route, report.plan.cost >= cost_of(detours.links, route)
  require is_permutation(report.ranked, findings)
  claim report.plan.cost == cost_of(detours.links, route)
  claim is_permutation(report.ranked.map(finding => finding.link), route)
  claim every finding in report.ranked { finding.has_full_range(detours.links, 0) }
  claim every rival: List<Int> {
    if is_route(detours.links, detours.from, detours.to, rival) {
      report.withstands(detours.links, rival)
    }
  }

  links = detours.links
  prove every later in 0..route.size {
    every earlier in 0..later { route[earlier] != route[later] }
  }

  prove every rival: List<Int> {
    if is_route(links, detours.from, detours.to, rival) { report.withstands(links, rival) }
  } by {
    way_there_is_cheapest(links, detours.outward, detours.from, detours.to, rival)
    prove every at, finding in findings { finding.withstands(links, route, rival) } by {
      if not rival.has(finding.link) {
        gap_is_crossed(
          detours, route, stops, is_on_route, report.plan.cost, at, finding, detours.to, rival,
        )
      }

      range_is_safe(links, route, rival, finding, 0)
    }
  }
}
