// Why a search follows a shortest route that it's been told of, however many others tie with it.
part of detour

// Whether the way to each stop is as long as the route up to there.
spec fn Ways.follow(self, links: [Link], route: [Int], stops: [Int]) -> Bool {
  stops.size == route.size + 1
    and (every place, stop in stops {
      @reach(stop) and @length(stop).off_route == 0 and @length(stop).on_route == place
    })
    and every at, number in route {
      @length(stops[at + 1]).cost == @length(stops[at]).cost + price_of(links, number)
    }
}

// What's known of a route that passes no node twice, and a search from its start.
spec fn Ways.are_along(
  self,
  links: [Link],
  is_on_route: [Bool],
  route: [Int],
  stops: [Int],
) -> Bool {
  stops.size == route.size + 1
    and are_stops(links, stops[0], stops[route.size], route, stops)
    and stops.all_distinct(node => node)
    and marks_just(links, is_on_route, route)
    and @are_best(links, is_on_route, stops[0])
}

// No way to a later stop is longer than going along the route from an earlier one.
proof fn route_is_a_way(
  ways: Ways,
  links: [Link],
  is_on_route: [Bool],
  route: [Int],
  stops: [Int],
  first: Int,
  last: Int,
) {
  require ways.are_along(links, is_on_route, route, stops), 0 <= first <= last <= route.size
  require ways.reach(stops[first])

  spec cost = cost_of(links, route[..last]) - cost_of(links, route[..first])
  claim ways.reach(stops[last])
  claim ways.weight(stops[last]) <= ways.weight(stops[first]) + (cost << 132) + last - first
  claim ways.length(stops[last]).cost <= ways.length(stops[first]).cost + cost

  decreases last

  if last > first {
    route_is_a_way(ways, links, is_on_route, route, stops, first, last - 1)
    prove is_on_route.get(route[last - 1]) == true
    prove ways.is_link_relaxed(links, is_on_route, stops[last - 1], route[last - 1])
  }
}

// A way that keeps to the route gets only one stop further with each link.
proof fn no_stop_is_skipped(
  ways: Ways,
  links: [Link],
  is_on_route: [Bool],
  route: [Int],
  stops: [Int],
  place: Int,
) {
  require ways.are_along(links, is_on_route, route, stops), 0 <= place <= route.size
  require ways.reach(stops[place]), ways.length(stops[place]).off_route <= 0
  claim ways.length(stops[place]).on_route >= place and ways.length(stops[place]).off_route == 0
  decreases max(ways.weight(stops[place]), 0)

  prove ways.adds_up(links, is_on_route, stops[0], stops[place])

  if ways.last_link(stops[place]) is some(last) {
    at = route.find(last) else return
    before = if place == at { at + 1 } else { at }
    no_stop_is_skipped(ways, links, is_on_route, route, stops, before)
  }
}

proof fn search_follows_route(
  ways: Ways,
  links: [Link],
  is_on_route: [Bool],
  from: Int,
  to: Int,
  route: [Int],
  stops: [Int],
) {
  require are_stops(links, from, to, route, stops), ways.are_along(links, is_on_route, route, stops)
  require ways.length(to).cost >= cost_of(links, route)
  claim ways.follow(links, route, stops)

  prove every place, stop in stops {
    ways.reach(stop)
      and ways.length(stop).cost == cost_of(links, route[..place])
      and ways.length(stop).off_route == 0
      and ways.length(stop).on_route == place
  } by {
    route_is_a_way(ways, links, is_on_route, route, stops, 0, place)
    route_is_a_way(ways, links, is_on_route, route, stops, place, route.size)
    no_stop_is_skipped(ways, links, is_on_route, route, stops, place)
  }
}
