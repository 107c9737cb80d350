// Why no route is cheaper than a report says.
part of detour

// Whether each link of a route joins one stop to the next.
spec fn are_stops(links: [Link], from: Int, to: Int, route: [Int], stops: [Int]) -> Bool {
  stops.size == route.size + 1
    and stops[0] == from
    and stops[route.size] == to
    and every at, number in route {
      is_end(links, number, stops[at]) and across(links, number, stops[at]) == stops[at + 1]
    }
}

proof fn route_has_stops(links: [Link], from: Int, to: Int, route: [Int]) {
  require is_route(links, from, to, route)
  claim are_stops(links, from, to, route, stops_of(links, from, route))
  decreases route.size

  if route.last() is some(last) {
    route_has_stops(links, from, across(links, last, to), route[..route.size - 1])
  }
}

proof fn stops_make_route(links: [Link], from: Int, to: Int, route: [Int], stops: [Int]) {
  require are_stops(links, from, to, route, stops)
  claim is_route(links, from, to, route) and stops_of(links, from, route) == stops
  decreases route.size

  if route.size > 0 {
    stops_make_route(
      links,
      from,
      stops[route.size - 1],
      route[..route.size - 1],
      stops[..route.size],
    )
  }
}

proof fn route_reverses(links: [Link], from: Int, to: Int, route: [Int]) {
  require is_route(links, from, to, route)
  claim is_route(links, to, from, route.reversed())
  claim stops_of(links, to, route.reversed()) == stops_of(links, from, route).reversed()
  claim cost_of(links, route.reversed()) == cost_of(links, route)
  claim if is_simple_route(links, from, to, route) {
    is_simple_route(links, to, from, route.reversed())
  }

  route_has_stops(links, from, to, route)
  stops_make_route(links, to, from, route.reversed(), stops_of(links, from, route).reversed())
}

proof fn below_on_route(parents: [Int], place: Int, cut: Int) {
  require every each in 1..parents.size { parents[each] == each - 1 }
  require 0 <= place < parents.size, cut >= 0
  claim is_below(parents, place, cut) == (cut <= place)
  decreases place

  if place > cut { below_on_route(parents, place - 1, cut) }
}

spec fn Ways.known_length(self, node: Int) -> Length? {
  if @reach(node) { @length(node) } else { none }
}

// Whether there's an offer for going from `near` to `far` at this price, if that leads onward.
spec fn Detours.is_step_offered(self, offers: [Offer], near: Int, far: Int, price: Int) -> Bool {
  way_in = @outward.known_length(near) else return true
  beyond = @outward.known_length(far) else return true
  way_in.on_route >= beyond.on_route
    or (@homeward.known_length(far) is some(way_out) and any offer in offers {
      offer.a == way_in.on_route
        and offer.b == beyond.on_route
        and offer.cost == way_in.cost + price + way_out.cost
    })
}

spec fn Detours.is_offered(self, offers: [Offer], link: Link) -> Bool {
  @is_step_offered(offers, link.a, link.b, link.price)
    and @is_step_offered(offers, link.b, link.a, link.price)
}

// Whether the finding's replacement costs no more than getting to a node for `spent`, and going on
// by the best way to the end.
spec fn Detours.is_no_worse(self, cost: Int, finding: Finding, node: Int, spent: Int) -> Bool {
  finding.fallback is :replaced(found)
    and @homeward.known_length(node) is some(way_out)
    and cost + found.extra_cost <= spent + way_out.cost
}

// The same for a step from `near` to `far`, if that crosses the gap of the route's link at `at`.
spec fn Detours.covers_step(
  self,
  cost: Int,
  at: Int,
  finding: Finding,
  near: Int,
  far: Int,
  price: Int,
) -> Bool {
  way_in = @outward.known_length(near) else return true
  beyond = @outward.known_length(far) else return true
  not way_in.on_route <= at < beyond.on_route
    or @is_no_worse(cost, finding, far, way_in.cost + price)
}

spec fn Detours.is_finding(
  self,
  is_on_route: [Bool],
  cost: Int,
  at: Int,
  finding: Finding,
) -> Bool {
  finding.has_full_range(@links, 0) and every number, link in @links {
    is_on_route.get(number) == true
      or (@covers_step(cost, at, finding, link.a, link.b, link.price)
        and @covers_step(cost, at, finding, link.b, link.a, link.price))
  }
}

spec fn Detours.are_findings(
  self,
  route: [Int],
  is_on_route: [Bool],
  cost: Int,
  findings: [Finding],
) -> Bool {
  findings.size == route.size and every at, finding in findings {
    finding.link == route[at] and @is_finding(is_on_route, cost, at, finding)
  }
}

// What's known once a route has been accepted.
spec fn Detours.follow(self, route: [Int], stops: [Int], is_on_route: [Bool]) -> Bool {
  @outward.are_best(@links, is_on_route, @from)
    and @homeward.are_best(@links, is_on_route, @to)
    and are_stops(@links, @from, @to, route, stops)
    and (every place, stop in stops { @outward.known_length(stop)?.on_route == place })
    and is_on_route.size == @links.size
    and every number in 0..@links.size { is_on_route[number] == route.has(number) }
}

// A rival that gets past the gap without the failed link has crossed it by some bridge. It paid at
// least the best way to that bridge, and no step since has brought it closer to the end than it
// cost.
proof fn gap_is_crossed(
  detours: Detours,
  route: [Int],
  stops: [Int],
  is_on_route: [Bool],
  cost: Int,
  at: Int,
  finding: Finding,
  node: Int,
  rival: [Int],
) {
  require detours.follow(route, stops, is_on_route), 0 <= at < route.size
  require detours.is_finding(is_on_route, cost, at, finding)
  require is_route(detours.links, detours.from, node, rival), not rival.has(route[at])
  require detours.outward.known_length(node) is some(here) and here.on_route > at
  claim detours.is_no_worse(cost, finding, node, cost_of(detours.links, rival))
  decreases rival.size

  links = detours.links
  last = rival.last() else return
  before = across(links, last, node)
  so_far = rival[..rival.size - 1]
  way_is_cheapest(detours.outward, links, is_on_route, detours.from, before, so_far)
  if detours.outward.known_length(before) is some(there) and there.on_route > at {
    gap_is_crossed(detours, route, stops, is_on_route, cost, at, finding, before, so_far)
    prove detours.homeward.is_link_relaxed(links, is_on_route, node, last)
  } else {
    // This step crosses the gap, which no other link of the route does, so it's a bridge.
    prove not route.has(last)
  }
}

proof fn route_report_is_right(
  detours: Detours,
  route: [Int],
  stops: [Int],
  is_on_route: [Bool],
  findings: [Finding],
  report: Report,
) {
  require detours.follow(route, stops, is_on_route),
    is_route(detours.links, detours.from, detours.to, route)
  require detours.are_findings(route, is_on_route, report.plan.cost, findings)
  require detours.outward.known_length(detours.to)?.cost == report.plan.cost
  require report.plan.links == route, report.plan.cost >= cost_of(detours.links, route)
  require is_permutation(report.ranked, findings)
  claim report.plan.cost == cost_of(detours.links, route)
  claim is_permutation(report.ranked.map(finding => finding.link), route)
  claim every finding in report.ranked { finding.has_full_range(detours.links, 0) }
  claim every rival: List<Int> {
    if is_route(detours.links, detours.from, detours.to, rival) {
      report.withstands(detours.links, rival)
    }
  }

  links = detours.links
  prove every later in 0..route.size {
    every earlier in 0..later { route[earlier] != route[later] }
  }

  prove every rival: List<Int> {
    if is_route(links, detours.from, detours.to, rival) { report.withstands(links, rival) }
  } by {
    way_is_cheapest(detours.outward, links, is_on_route, detours.from, detours.to, rival)
    prove every at, finding in findings { finding.withstands(links, route, rival) } by {
      if not rival.has(finding.link) {
        gap_is_crossed(
          detours, route, stops, is_on_route, report.plan.cost, at, finding, detours.to, rival,
        )
      }

      range_is_safe(links, route, rival, finding, 0)
    }
  }
}
