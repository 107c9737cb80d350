// Shortest routes.
part of detour

pub type RouteError =
  | no_such_node(Int)
  | no_such_link(Int)
  | negative_price(Int)
  | breaks_at(Int)
  | ends_at(Int)
  | revisits(Int)

RouteError is Shown {
  fn text(self) -> Text {
    match self {
      :no_such_node(node) => "there's no node {node}"
      :no_such_link(link) => "there's no link {link}"
      :negative_price(link) => "link {link} has a negative price, which routes don't allow"
      :breaks_at(index) =>
        "the route's link at index {index} doesn't start where the route has got to"
      :ends_at(node) => "the route ends at node {node}, which isn't its destination"
      :revisits(node) => "the route passes node {node} twice"
    }
  }
}

// Returns a cheapest route, or none if the two nodes aren't connected.
pub fn Graph.shortest_route(self, from: Int, to: Int) -> Plan? fails RouteError {
  claim succeeds == @allows_trip(from, to)
  claim if succeeds and result is some(best) { is_shortest_route(@links, from, to, best) }
  claim if succeeds and result is none {
    every other: List<Int> { not is_route(@links, from, to, other) }
  }

  @check_trip(from, to)
  is_on_route = @mark_links([])
  ways = @search(to, is_on_route)
  proof way_back_is_shortest(ways, @links, is_on_route, from, to)

  arrival = try ways.arrivals[from]
  Plan { links: ways.links_back(@links, from), cost: arrival.length.cost }
}

// Says what replaces each link of a shortest route, given in order from `from` to `to`.
//
// This is the method of Malik, Mittal and Gupta. A best detour takes a best way from the start,
// crosses one bridge, and takes a best way to the end, so one search from each end prices them all.
pub fn Graph.assess_route(self, from: Int, to: Int, route: [Int]) -> Report
    fails RouteError | NotOptimal {
  claim if succeeds {
    is_simple_route(@links, from, to, route) and result.describes(@links, route)
  }

  claim if not @allows_trip(from, to) or not is_route(@links, from, to, route) {
    fails RouteError(_)
  }

  // With the last claim below, this says that a best route is never refused.
  claim if fails RouteError(_) {
    not (@allows_trip(from, to) and is_simple_route(@links, from, to, route))
  }

  // A route with a loop that costs something is refused as not optimal.
  claim if fails RouteError.revisits(_) { is_least_cost(@links, from, to, cost_of(@links, route)) }
  claim if @allows_trip(from, to) and is_route(@links, from, to, route) {
    (fails NotOptimal(_)) == not is_least_cost(@links, from, to, cost_of(@links, route))
  }

  claim if succeeds {
    every finding in result.ranked { finding.has_full_range(@links, 0) }
  }

  claim if succeeds {
    every finding in result.ranked {
      finding.has_detour(@links, from, to, route, result.links_without(finding))
        and finding.loses_above_range(@links, route, result.links_without(finding))
    }
  }

  claim if succeeds {
    every other: List<Int> {
      if is_route(@links, from, to, other) { result.holds_against(@links, other) }
    }
  }

  claim if fails NotOptimal(refusal) {
    is_shortest_route(@links, from, to, refusal.cheaper)
      and refusal.cheaper.cost < cost_of(@links, route)
  }

  // `watch_route` goes on from these searches.
  claim if succeeds {
    result.kind is :route(detours)
      and detours.links == @links
      and (detours.from, detours.to) == (from, to)
      and detours.have_accepted(route)
      and detours.fit()
  }

  @check_trip(from, to)
  stops = follow(@links, from, to, route)
  is_on_route = @mark_links(route)
  outward = @search(from, is_on_route)
  proof way_there_is_shortest(outward, @links, is_on_route, from, to, route)
  cost = outward.length_to(to).cost

  // A route that repeats its links can cost more than an Int holds.
  if cost < route.sum(number => i128(@links[number].price)) {
    fail NotOptimal { cheaper: Plan { links: outward.links_back(@links, to).reversed(), cost } }
  }

  // A loop that has got this far is free. It's refused since its links have no gap to bridge.
  var seen = Set<Int>()
  for at, stop in stops {
    invariant every node: Int { seen.has(node) == stops[..at].has(node) }
    invariant stops[..at].all_distinct(node => node)

    if not seen.add(stop) { fail RouteError.revisits(stop) }
  }

  homeward = @search(to, is_on_route)
  detours = Detours { links: @links, from, to, is_on_route, outward, homeward }
  proof searches_follow_route(detours, route)

  proof offers_fit(detours, route)
  findings = detours.findings(route, cost)
  proof detours_are_real(detours, route, cost, findings)
  prove findings.map(finding => finding.link) == route
  spec searched = detours
  spec unranked = findings
  report = Report.new(Plan { links: route, cost }, findings, :route(detours))
  proof route_report_is_right(searched, route, unranked, report)
  proof ranges_are_widest(@links, report, 0)
  report
}

fn Graph.check_trip(self, from: Int, to: Int) fails RouteError {
  claim succeeds == @allows_trip(from, to)
  claim never fails :revisits(_)

  if not 0 <= from < @node_count { fail :no_such_node(from) }
  if not 0 <= to < @node_count { fail :no_such_node(to) }

  // Going back and forth along such a link would make any route cheaper, without end.
  if @links.find_where(link => link.price < 0) is some(number) { fail :negative_price(number) }
}

// Returns the nodes that a route passes, including both its ends.
fn follow(links: [Link], from: Int, to: Int, route: [Int]) -> List<Int> fails RouteError {
  claim succeeds == is_route(links, from, to, route)
  claim never fails :revisits(_)
  claim if succeeds {
    result == stops_of(links, from, route) and are_stops(links, from, to, route, result)
  }

  proof if is_route(links, from, to, route) { route_has_stops(links, from, to, route) }

  var stops: List<Int> = [from], node = from
  for at, number in route {
    invariant is_route(links, from, node, route[..at])
      and are_stops(links, from, node, route[..at], stops)
    invariant if is_route(links, from, to, route) { node == stops_of(links, from, route)[at] }

    link = links.get(number) else fail :no_such_link(number)
    if not link.touches(node) { fail :breaks_at(at) }
    node = link.other_end(node)
    stops.push(node)
  }

  if node != to { fail :ends_at(node) }
  stops
}

// A link's ends, beginning with the one whose way leaves the route sooner.
fn Ways.in_route_order(self, link: Link) -> (Int, Int) {
  proved require @reach(link.a) and @reach(link.b)

  if @length_to(link.a).on_route <= @length_to(link.b).on_route {
    (link.a, link.b)
  } else {
    (link.b, link.a)
  }
}

// The searches from both ends of a route. A report keeps them, so that it can spell out a detour
// when it's asked for one.
data Detours {
  links: List<Link>,
  from: Int,
  to: Int,
  is_on_route: List<Bool>,
  outward: Ways,
  homeward: Ways,
}

// Returns a finding for each of the route's links, in the same order.
fn Detours.findings(self, route: [Int], cost: Int) -> List<Finding> {
  proved require @fit() and @have_places_on(route) and cost >= 0
  proved require every number in route {
    0 <= number < @links.size and price_of(@links, number) <= cost
  }

  claim @are_findings(route, cost, result)
  claim every finding in result {
    if finding.fallback is :replaced(found) { fits(cost + found.extra_cost) }
  }

  parents = List.filled_by(route.size + 1, place => max(place - 1, 0))
  offers = @offers()
  spec offered = offers
  bridges = cheapest_crossings(parents, offers)
  var findings = List<Finding>()
  for at, link in route {
    replacement = bridges[at + 1].map(offer => Replacement {
      bridge: offer.link,
      extra_cost: offer.cost - cost,
    })

    finding = Finding.new(link, @links[link].price, 0, replacement)
    prove every offer in offered {
      crosses(parents, offer.a, offer.b, at + 1) == (offer.a <= at < offer.b)
    } by {
      // On a route, an offer crosses just the cuts between its two places.
      below_on_route(parents, offer.a, at + 1)
      below_on_route(parents, offer.b, at + 1)
    }

    prove @is_finding(cost, at, finding)
    findings.push(finding)
  }

  findings
}

// A node's place is the stop where the best way to it leaves the route. A link between two places
// offers a detour round the part of the route that lies between them.
fn Detours.offers(self) -> List<Offer> {
  proved require @fit()
  claim are_in_link_order(result)
  claim every offer in result { @is_offer(offer) }
  claim every number in 0..@links.size {
    not @is_bypass(number) or any offer in result { offer.link == number }
  }

  var offers = List<Offer>()
  for number, link in @links {
    invariant every offer in offers { offer.link < number and @is_offer(offer) }

    if @is_on_route[number] or @outward.arrivals[link.a] is none { continue }
    (near, far) = @outward.in_route_order(link)
    way_in = @outward.length_to(near)
    (a, b) = (way_in.on_route, @outward.length_to(far).on_route)
    if a == b { continue }

    way_out = @homeward.length_to(far)
    cost = way_in.cost + link.price + way_out.cost
    offers.push(Offer { link: number, a, b, cost, tie_break: way_in.off_route + way_out.off_route })
  }

  offers
}

fn Detours.detour(self, bridge: Int) -> List<Int> {
  proved require @can_go_through(@in_route_order(bridge))
  claim result == @links_through(@in_route_order(bridge))

  (near, far) = @outward.in_route_order(@links[bridge])
  @route_through(near, bridge, far)
}

// The best way to `near`, the link from there to `far`, and the best way on to the end.
fn Detours.route_through(self, near: Int, link: Int, far: Int) -> List<Int> {
  proved require @outward.lead_back(@links) and @outward.reach(near)
  proved require @homeward.lead_back(@links) and @homeward.reach(far)
  claim result == @links_through(Passage { near, link, far })

  way_in = @outward.links_back(@links, near).reversed()
  way_in + [link] + @homeward.links_back(@links, far)
}
