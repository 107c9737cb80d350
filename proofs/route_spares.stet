// Why a route's spare link starts to win just below the price that the two searches give it.
part of detour

spec fn Detours.is_spare(self, cost: Int, spare: Spare) -> Bool {
  link = @links.get(spare.link) else return false
  margin = @cost_through(@in_cost_order(spare.link)) - cost
  spare.has_full_range(@links, 0) and match spare.standing {
    :harmless => not @outward.reach(link.a) or margin >= link.price
    :rival(rival) => @outward.reach(link.a) and rival.displaces is none and rival.margin == margin
  }
}

// The best ways to and from a node make a route, so they cost at least what the best does.
proof fn no_node_is_a_shortcut(detours: Detours, route: [Int], node: Int) {
  require detours.have_accepted(route), detours.outward.reach(node)
  claim detours.homeward.reach(node)
  claim detours.outward.length(node).cost + detours.homeward.length(node).cost
    >= cost_of(detours.links, route)

  (links, is_on_route, from, to) = (detours.links, detours.is_on_route, detours.from, detours.to)
  way_in_leaves_route(detours, route, node)
  way_is_route(detours.outward, links, is_on_route, from, node)
  way_is_route(detours.homeward, links, is_on_route, to, node)
  route_reverses(links, to, node, detours.way_home(node))
  routes_join(links, from, node, to, detours.way_in(node), detours.way_home(node).reversed())
  other = detours.way_in(node) + detours.way_home(node).reversed()
  way_is_cheapest(detours.outward, links, is_on_route, from, to, other)
}

// However often a route takes a link, it pays to reach the nearer end, pays the link's price, and
// then pays for all that it gains on the end that's nearer home.
proof fn link_is_paid_for(
  detours: Detours,
  route: [Int],
  number: Int,
  price: Int,
  node: Int,
  other: [Int],
) {
  spec links = detours.links

  require detours.have_accepted(route), 0 <= number < links.size, price >= 0
  require is_route(links, detours.from, node, other), other.has(number)

  spec link = links[number]
  spec way_in = min(detours.outward.length(link.a).cost, detours.outward.length(link.b).cost)
  spec way_out = min(detours.homeward.length(link.a).cost, detours.homeward.length(link.b).cost)
  spec cost = cost_at(links, other, number, price)
  claim detours.outward.reach(link.a) and detours.outward.reach(link.b)
  claim cost >= way_in + price
  claim cost + detours.homeward.length(node).cost >= way_in + price + way_out

  decreases other.size

  last = other.last() else return
  before = across(links, last, node)
  so_far = other[..other.size - 1]
  way_is_cheapest(detours.outward, links, detours.is_on_route, detours.from, before, so_far)
  way_in_leaves_route(detours, route, node)
  prove detours.homeward.is_link_relaxed(links, detours.is_on_route, node, last)
  if so_far.has(number) {
    link_is_paid_for(detours, route, number, price, before, so_far)
  }
}

proof fn link_takes_effort(detours: Detours, route: [Int], number: Int, node: Int, other: [Int]) {
  spec links = detours.links
  spec passage = detours.in_cost_order(number)

  require detours.have_accepted(route),
    is_route(links, detours.from, node, other),
    other.has(number)

  claim effort_of(links, detours.is_on_route, other) + detours.homeward.length(node).effort()
    >= min(detours.effort_through(passage), detours.effort_through(passage.reversed()))

  decreases other.size

  last = other.last() else return
  before = across(links, last, node)
  so_far = other[..other.size - 1]
  if last == number {
    way_is_cheapest(detours.outward, links, detours.is_on_route, detours.from, before, so_far)
  } else {
    way_is_cheapest(detours.outward, links, detours.is_on_route, detours.from, node, other)
    way_in_leaves_route(detours, route, node)
    prove detours.homeward.is_link_relaxed(links, detours.is_on_route, node, last)
    link_takes_effort(detours, route, number, before, so_far)
  }
}

// Whether the route through a link would be cheaper than this one, if the link were free.
spec fn Detours.is_rival(self, route: [Int], number: Int) -> Bool {
  passage = @in_cost_order(number)
  0 <= number < @links.size
    and @outward.reach(passage.near)
    and @outward.reach(passage.far)
    and @cost_through(passage) - price_of(@links, number) < cost_of(@links, route)
}

proof fn challenger_is_real(detours: Detours, route: [Int], number: Int) {
  spec passage = detours.in_cost_order(number)

  require detours.have_accepted(route), detours.is_rival(route, number)

  claim detours.have_route_through(passage)

  // If the two ways met at a node, it would be a shortcut.
  (links, is_on_route) = (detours.links, detours.is_on_route)
  no_node_is_a_shortcut(detours, route, passage.far)
  way_is_route(detours.outward, links, is_on_route, detours.from, passage.near)
  way_is_route(detours.homeward, links, is_on_route, detours.to, passage.far)
  prove every node: Int { not detours.meet_at(passage, node) } by {
    if detours.meet_at(passage, node) { no_node_is_a_shortcut(detours, route, node) }
  }

  route_through_is_real(detours, route, passage)
}

proof fn challenger_has_fewest_new_links(
  detours: Detours,
  route: [Int],
  number: Int,
  other: [Int],
) {
  spec links = detours.links
  spec passage = detours.in_cost_order(number)
  spec challenger = detours.links_through(passage)

  require detours.have_accepted(route), detours.is_rival(route, number)
  require is_route(links, detours.from, detours.to, other), other.has(number)

  claim cost_of(links, other) > cost_of(links, challenger)
    or count_new_links(route, other) >= count_new_links(route, challenger)

  no_node_is_a_shortcut(detours, route, passage.near)

  // Crossing the link the other way costs more.
  prove detours.effort_through(passage) <= detours.effort_through(passage.reversed())

  challenger_is_real(detours, route, number)
  link_takes_effort(detours, route, number, detours.to, other)
  prove detours.homeward.adds_up(links, detours.is_on_route, detours.to, detours.to)
  effort_counts_new_links(links, detours.is_on_route, route, other)
}

proof fn route_spare_is_bounded(
  detours: Detours,
  route: [Int],
  spare: Spare,
  price: Int,
  other: [Int],
) {
  spec links = detours.links
  spec cost = cost_of(links, route)

  require detours.have_accepted(route), detours.is_spare(cost, spare), price >= 0
  require is_route(links, detours.from, detours.to, other), other.has(spare.link)

  claim spare.prices.lowest is some(lowest)
    and cost_at(links, other, spare.link, price) >= cost + price - lowest

  link_is_paid_for(detours, route, spare.link, price, detours.to, other)
  no_node_is_a_shortcut(detours, route, links[spare.link].a)
  no_node_is_a_shortcut(detours, route, links[spare.link].b)
}

proof fn route_spare_is_right(graph: Graph, detours: Detours, report: Report, spare: Spare) {
  spec links = detours.links
  spec route = report.plan.links
  spec problem = Problem { graph, trip: (detours.from, detours.to) }

  require links == graph.links, report.kind == :route(detours)
  require detours.have_accepted(route), detours.fit()
  require report.plan.cost == cost_of(links, route), detours.is_spare(report.plan.cost, spare)

  claim problem.is_spare(report, spare)

  prove every other: List<Int> {
    if problem.is_plan(other) { problem.is_bounded(report.plan.cost, spare, other) }
  } by {
    if other.has(spare.link) and spare.prices.lowest is some(lowest) {
      prove every price: Int {
        if price >= 0 {
          cost_at(links, other, spare.link, price) >= report.plan.cost + price - lowest
        }
      } by {
        route_spare_is_bounded(detours, route, spare, price, other)
      }
    }
  }

  :rival(rival) = spare.standing else return
  prove detours.link_fits(spare.link)
  challenger_is_real(detours, route, spare.link)
  challenger = detours.links_through(detours.in_cost_order(spare.link))
  prove every other: List<Int> {
    if is_route(links, detours.from, detours.to, other) and other.has(spare.link) {
      cost_of(links, other) > cost_of(links, challenger)
        or count_new_links(route, other) >= count_new_links(route, challenger)
    }
  } by {
    challenger_has_fewest_new_links(detours, route, spare.link, other)
  }

  prove problem.breaks_tie(route, spare.link, rival, challenger)
}
