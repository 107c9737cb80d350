// The spare links of a shortest route.
part of detour

// Assesses a route as `assess_route` does, and lists its spare links too.
//
// The cheapest route by a link takes a best way from the start and a best way to the end, so the
// assessment's two searches price them all.
pub fn Graph.watch_route(self, from: Int, to: Int, route: [Int]) -> Watch
    fails RouteError | NotOptimal {
  spec problem = Problem { graph: self, trip: (from, to) }

  claim succeeds
    == (@allows_trip(from, to)
      and is_simple_route(@links, from, to, route)
      and is_least_cost(@links, from, to, cost_of(@links, route)))
  claim if succeeds {
    result.problem == problem and result.report.plan.links == route
  }

  report = @assess_route(from, to, route)
  :route(detours) = report.kind else panic("a route's report keeps its searches")
  spares = detours.spares(report.plan.cost)
  prove every spare in spares { problem.is_spare(report, spare) } by {
    route_spare_is_right(self, detours, report, spare)
  }

  Watch.new(self, report, spares)
}

// Returns an entry for each link that isn't the route's, in order of their numbers.
fn Detours.spares(self, cost: Int) -> List<Spare> {
  proved require @fit() and cost >= 0
  claim lists_unmarked(@is_on_route, result, @links.size)
  claim every spare in result { @is_spare(cost, spare) }

  var spares = List<Spare>()
  for number in 0..@links.size {
    if not @is_on_route[number] { spares.push(@spare(number, cost)) }
  }

  spares
}

// A link is a rival if the ways to and from it cost less than the route. Such ways can't meet,
// since turning off where they did would beat the route.
fn Detours.spare(self, number: Int, cost: Int) -> Spare {
  proved require @fit() and cost >= 0 and 0 <= number < @links.size
  claim result.link == number and @is_spare(cost, result)

  link = @links[number]
  if @outward.arrivals[link.a] is none { return Spare.harmless(number, 0) }

  (near, far) = @outward.in_cost_order(link)
  lowest = cost - (@outward.length_to(near).cost + @homeward.length_to(far).cost)
  if lowest <= 0 { return Spare.harmless(number, 0) }
  Spare.rival(number, link.price, lowest, none)
}

// A link's ends, beginning with the one that's cheaper to reach. Only in that direction could it
// beat the route. A bridge may be crossed the other way, so this isn't `in_route_order`.
fn Ways.in_cost_order(self, link: Link) -> (Int, Int) {
  proved require @reach(link.a) and @reach(link.b)

  if @length_to(link.a).cost <= @length_to(link.b).cost {
    (link.a, link.b)
  } else {
    (link.b, link.a)
  }
}

fn Detours.challenger(self, rival: Int) -> List<Int> {
  proved require @can_go_through(@in_cost_order(rival))
  claim result == @links_through(@in_cost_order(rival))

  (near, far) = @outward.in_cost_order(@links[rival])
  @route_through(near, rival, far)
}
