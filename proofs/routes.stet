// Why no route is cheaper than a report says.
part of detour

// Whether each link of a route joins one stop to the next.
spec fn are_stops(links: [Link], from: Int, to: Int, route: [Int], stops: [Int]) -> Bool {
  stops.size == route.size + 1
    and stops[0] == from
    and stops[route.size] == to
    and every at, number in route {
      0 <= number < links.size
        and links[number].touches(stops[at])
        and links[number].other_end(stops[at]) == stops[at + 1]
    }
}

// A finished search knows a way to `from` that's as cheap as going to `to` and back along a route.
proof fn way_back_is_cheapest(
  links: [Link],
  ways: Ways,
  start: Int,
  from: Int,
  to: Int,
  route: [Int],
  cost: Int,
) {
  require ways.are_from(links, start),
    is_route(links, from, to, route),
    is_within(ways.arrivals, to, cost)
  claim is_within(ways.arrivals, from, cost + cost_of(links, route))
  decreases route.size

  if route.last() is some(last) {
    link = links[last]
    prove is_relaxed(ways.arrivals, links, to)
    way_back_is_cheapest(
      links,
      ways,
      start,
      from,
      link.other_end(to),
      route[..route.size - 1],
      cost + link.price,
    )
  }
}
