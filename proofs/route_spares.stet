// Why a route's spare link starts to win just below the price that the two searches give it.
part of detour

// A link's end that's cheaper to reach.
spec fn Detours.entry(self, number: Int) -> Int {
  link = @links.get(number) else return 0
  if @outward.length(link.a).cost <= @outward.length(link.b).cost { link.a } else { link.b }
}

spec fn Detours.exit(self, number: Int) -> Int { across(@links, number, @entry(number)) }

// The cost of the best ways to and from a link, without the link itself.
spec fn Detours.cost_around(self, number: Int) -> Int {
  @outward.length(@entry(number)).cost + @homeward.length(@exit(number)).cost
}

spec fn Detours.links_through(self, number: Int) -> [Int] {
  @way_in(@entry(number)) + [number] + @way_home(@exit(number)).reversed()
}

spec fn Detours.can_pass(self, number: Int) -> Bool {
  0 <= number < @links.size
    and @outward.lead_back(@links)
    and @homeward.lead_back(@links)
    and @outward.reach(@entry(number))
    and @outward.reach(@exit(number))
    and @homeward.reach(@exit(number))
}

spec fn Detours.is_spare(self, cost: Int, spare: Spare) -> Bool {
  link = @links.get(spare.link) else return false
  spare.has_full_range(@links, 0) and match spare.standing {
    :harmless => not @outward.reach(link.a) or @cost_around(spare.link) >= cost
    :rival(rival) => @outward.reach(link.a)
      and rival.displaces is none
      and spare.prices.lowest is some(lowest)
      and lowest == cost - @cost_around(spare.link)
  }
}

// The best ways to and from a node make a route, so they cost at least what the best does.
proof fn no_node_is_a_shortcut(detours: Detours, route: [Int], node: Int) {
  require detours.have_accepted(route), detours.outward.reach(node)
  claim detours.homeward.reach(node)
  claim detours.outward.length(node).cost + detours.homeward.length(node).cost
    >= cost_of(detours.links, route)

  (links, is_on_route, from, to) = (detours.links, detours.is_on_route, detours.from, detours.to)
  way_in_leaves_route(detours, route, node)
  way_is_route(detours.outward, links, is_on_route, from, node)
  way_is_route(detours.homeward, links, is_on_route, to, node)
  route_reverses(links, to, node, detours.way_home(node))
  routes_join(links, from, node, to, detours.way_in(node), detours.way_home(node).reversed())
  other = detours.way_in(node) + detours.way_home(node).reversed()
  way_is_cheapest(detours.outward, links, is_on_route, from, to, other)
}

// However often a route takes a link, it pays to reach the nearer end, pays the link's price, and
// then pays for all that it gains on the end that's nearer home.
proof fn link_is_paid_for(
  detours: Detours,
  route: [Int],
  number: Int,
  price: Int,
  node: Int,
  other: [Int],
) {
  spec links = detours.links

  require detours.have_accepted(route), 0 <= number < links.size, price >= 0
  require is_route(links, detours.from, node, other), other.has(number)

  spec link = links[number]
  spec way_in = min(detours.outward.length(link.a).cost, detours.outward.length(link.b).cost)
  spec way_out = min(detours.homeward.length(link.a).cost, detours.homeward.length(link.b).cost)
  spec cost = cost_at(links, other, number, price)
  claim detours.outward.reach(link.a) and detours.outward.reach(link.b)
  claim cost >= way_in + price
  claim cost + detours.homeward.length(node).cost >= way_in + price + way_out

  decreases other.size

  last = other.last() else return
  before = across(links, last, node)
  so_far = other[..other.size - 1]
  way_is_cheapest(detours.outward, links, detours.is_on_route, detours.from, before, so_far)
  way_in_leaves_route(detours, route, node)
  prove detours.homeward.is_link_relaxed(links, detours.is_on_route, node, last)
  if so_far.has(number) {
    link_is_paid_for(detours, route, number, price, before, so_far)
  }
}

// The least effort of a route that crosses a link from this end.
spec fn Detours.effort_from(self, number: Int, end: Int) -> Int {
  @outward.length(end).effort()
    + link_effort(@links, @is_on_route, number)
    + @homeward.length(across(@links, number, end)).effort()
}

proof fn link_takes_effort(detours: Detours, route: [Int], number: Int, node: Int, other: [Int]) {
  spec links = detours.links

  require detours.have_accepted(route),
    is_route(links, detours.from, node, other),
    other.has(number)

  claim effort_of(links, detours.is_on_route, other) + detours.homeward.length(node).effort()
    >= min(
      detours.effort_from(number, detours.entry(number)),
      detours.effort_from(number, detours.exit(number)),
    )

  decreases other.size

  last = other.last() else return
  before = across(links, last, node)
  so_far = other[..other.size - 1]
  if last == number {
    way_is_cheapest(detours.outward, links, detours.is_on_route, detours.from, before, so_far)
  } else {
    way_is_cheapest(detours.outward, links, detours.is_on_route, detours.from, node, other)
    way_in_leaves_route(detours, route, node)
    prove detours.homeward.is_link_relaxed(links, detours.is_on_route, node, last)
    link_takes_effort(detours, route, number, before, so_far)
  }
}

// What makes a link a rival.
spec fn Detours.is_rival(self, route: [Int], number: Int) -> Bool {
  0 <= number < @links.size
    and @outward.reach(@entry(number))
    and @outward.reach(@exit(number))
    and @cost_around(number) < cost_of(@links, route)
}

proof fn challenger_is_real(detours: Detours, route: [Int], number: Int) {
  spec links = detours.links
  spec challenger = detours.links_through(number)

  require detours.have_accepted(route), detours.is_rival(route, number)

  claim detours.can_pass(number) and is_simple_route(links, detours.from, detours.to, challenger)
  claim cost_of(links, challenger) == detours.cost_around(number) + price_of(links, number)
  claim effort_of(links, detours.is_on_route, challenger)
    == detours.effort_from(number, detours.entry(number))

  (is_on_route, from, to) = (detours.is_on_route, detours.from, detours.to)
  (near, far) = (detours.entry(number), detours.exit(number))
  sound_ways_lead_back(detours.outward, links, is_on_route, from)
  sound_ways_lead_back(detours.homeward, links, is_on_route, to)
  no_node_is_a_shortcut(detours, route, far)
  way_is_route(detours.outward, links, is_on_route, from, near)
  way_is_route(detours.homeward, links, is_on_route, to, far)

  // If the two ways met at a node, it would be a shortcut.
  prove every node in stops_of(links, from, detours.way_in(near)) {
    not stops_of(links, to, detours.way_home(far)).has(node)
  } by {
    no_node_is_a_shortcut(detours, route, node)
  }

  bridged_route_is_simple(
    links,
    from,
    to,
    near,
    number,
    detours.way_in(near),
    detours.way_home(far),
  )
}

proof fn challenger_has_fewest_new_links(
  detours: Detours,
  route: [Int],
  number: Int,
  other: [Int],
) {
  spec links = detours.links
  spec challenger = detours.links_through(number)

  require detours.have_accepted(route), detours.is_rival(route, number)
  require is_route(links, detours.from, detours.to, other), other.has(number)

  claim cost_of(links, other) > cost_of(links, challenger)
    or count_new_links(route, other) >= count_new_links(route, challenger)

  (near, far) = (detours.entry(number), detours.exit(number))
  no_node_is_a_shortcut(detours, route, near)

  // Crossing the link the other way costs more.
  prove detours.effort_from(number, near) <= detours.effort_from(number, far)

  challenger_is_real(detours, route, number)
  link_takes_effort(detours, route, number, detours.to, other)
  prove detours.homeward.adds_up(links, detours.is_on_route, detours.to, detours.to)
  effort_counts_new_links(links, detours.is_on_route, route, other)
}

proof fn route_spare_is_bounded(
  detours: Detours,
  route: [Int],
  spare: Spare,
  price: Int,
  other: [Int],
) {
  spec links = detours.links
  spec cost = cost_of(links, route)

  require detours.have_accepted(route), detours.is_spare(cost, spare), price >= 0
  require is_route(links, detours.from, detours.to, other), other.has(spare.link)

  claim spare.prices.lowest is some(lowest)
    and cost_at(links, other, spare.link, price) >= cost + price - lowest

  link_is_paid_for(detours, route, spare.link, price, detours.to, other)
  no_node_is_a_shortcut(detours, route, links[spare.link].a)
  no_node_is_a_shortcut(detours, route, links[spare.link].b)
  prove detours.homeward.adds_up(links, detours.is_on_route, detours.to, detours.to)
}

proof fn route_spare_is_right(graph: Graph, detours: Detours, report: Report, spare: Spare) {
  spec links = detours.links
  spec route = report.plan.links
  spec problem = Problem { graph, trip: (detours.from, detours.to) }

  require links == graph.links, report.kind == :route(detours)
  require detours.have_accepted(route), detours.fit()
  require report.plan.cost == cost_of(links, route), detours.is_spare(report.plan.cost, spare)

  claim problem.is_spare(report, spare)

  prove every other: List<Int> {
    if problem.is_plan(other) { problem.is_bounded(report.plan.cost, spare, other) }
  } by {
    if other.has(spare.link) and spare.prices.lowest is some(lowest) {
      prove every price: Int {
        if price >= 0 {
          cost_at(links, other, spare.link, price) >= report.plan.cost + price - lowest
        }
      } by {
        route_spare_is_bounded(detours, route, spare, price, other)
      }
    }
  }

  :rival(rival) = spare.standing else return
  prove detours.link_fits(spare.link)
  challenger_is_real(detours, route, spare.link)
  challenger = detours.links_through(spare.link)
  prove every other: List<Int> {
    if is_route(links, detours.from, detours.to, other) and other.has(spare.link) {
      cost_of(links, other) > cost_of(links, challenger)
        or count_new_links(route, other) >= count_new_links(route, challenger)
    }
  } by {
    challenger_has_fewest_new_links(detours, route, spare.link, other)
  }

  prove problem.breaks_tie(route, spare.link, rival, challenger)
}
