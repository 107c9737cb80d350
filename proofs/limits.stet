// Why no cost or count overflows, and no index is out of range.
part of detour

spec fn fits(number: Int) -> Bool { -(1 << 63) <= number < 1 << 63 }

// A plan that has no link twice costs no more than all the links do, so its cost fits in an Int.
proof fn distinct_links_fit(links: [Link], plan: [Int]) {
  require plan.all_distinct(number => number), every number in plan { 0 <= number < links.size }
  claim -total_price(links) <= cost_of(links, plan) <= total_price(links)
  claim plan.size <= links.size
  decreases plan.size

  pigeonhole_in_range(plan, number => number, 0, links.size)
  last = plan.last() else return
  rest = plan[..plan.size - 1]
  others = links.with_item_at(last, Link { a: 0, b: 0, price: 0 })
  distinct_links_fit(others, rest)
}

proof fn mended_costs_fit(graph: Graph, tree: [Int], findings: [Finding]) {
  require tree.all_distinct(number => number), graph.is_spanning_tree(tree)
  require every finding in findings {
    if finding.fallback is :replaced(found) {
      0 <= found.bridge < graph.links.size
        and not tree.has(found.bridge)
        and price_of(graph.links, found.bridge)
          == price_of(graph.links, finding.link) + found.extra_cost
    }
  }

  claim fits(cost_of(graph.links, tree))
  claim every finding in findings {
    PlanKind.tree.can_replace(cost_of(graph.links, tree), finding)
  }

  distinct_links_fit(graph.links, tree)
}

proof fn simple_route_has_distinct_links(links: [Link], from: Int, to: Int, route: [Int]) {
  require is_simple_route(links, from, to, route)
  claim route.all_distinct(number => number) and every number in route { 0 <= number < links.size }

  route_has_stops(links, from, to, route)
}

// Each link of a way is counted once, and is the last link of the way to one of its ends.
proof fn way_counts_links(ways: Ways, links: [Link], is_on_route: [Bool], start: Int, node: Int) {
  require ways.are_sound(links, is_on_route, start), ways.reach(node)
  claim ways.length(node).off_route + ways.length(node).on_route == ways.links_to(links, node).size
  claim every number in ways.links_to(links, node) {
    links.get(number) is some(link)
      and (ways.last_link(link.a) == number or ways.last_link(link.b) == number)
  }

  decreases max(ways.weight(node), 0)

  last = ways.last_link(node) else return
  way_counts_links(ways, links, is_on_route, start, across(links, last, node))
}

spec fn Length.is_within(self, links: [Link]) -> Bool {
  0 <= @cost <= total_price(links)
    and 0 <= @off_route <= links.size
    and 0 <= @on_route <= links.size
}

proof fn way_fits(ways: Ways, links: [Link], is_on_route: [Bool], start: Int, node: Int) {
  require ways.are_sound(links, is_on_route, start), ways.reach(node)
  claim ways.length(node).is_within(links)

  way_is_route(ways, links, is_on_route, start, node)
  way_counts_links(ways, links, is_on_route, start, node)
  simple_route_has_distinct_links(links, start, node, ways.links_to(links, node))
  distinct_links_fit(links, ways.links_to(links, node))
}

// Whether both searches have reached the node, by ways that are within the limits.
spec fn Detours.node_fits(self, node: Int) -> Bool {
  @outward.reach(node)
    and @homeward.reach(node)
    and @outward.length(node).is_within(@links)
    and @homeward.length(node).is_within(@links)
}

// Whether a link's offer can be worked out.
spec fn Detours.link_fits(self, number: Int) -> Bool {
  link = @links.get(number) else return false
  0 <= link.a < @outward.arrivals.size
    and link.price >= 0
    and (not (@outward.reach(link.a) or @outward.reach(link.b))
      or (@node_fits(link.a) and @node_fits(link.b)))
    and (not @is_bypass(number)
      or @outward.length(@in_route_order(number).near).cost + link.price <= max_total_price)
}

// Whether every link's offer, or its entry in the watch list, can be worked out.
spec fn Detours.fit(self) -> Bool {
  @is_on_route.size == @links.size
    and total_price(@links) <= max_total_price
    and every number in 0..@links.size { @link_fits(number) }
}

// Whether every bypass ends at a place that the route has.
spec fn Detours.have_places_on(self, route: [Int]) -> Bool {
  every number in 0..@links.size {
    not @is_bypass(number) or @place(@in_route_order(number).far) <= route.size
  }
}

proof fn reached_node_fits(detours: Detours, route: [Int], node: Int) {
  require detours.have_accepted(route), detours.outward.reach(node)
  claim detours.node_fits(node)

  way_in_leaves_route(detours, route, node)
  way_fits(detours.outward, detours.links, detours.is_on_route, detours.from, node)
}

// A way's links that are off the route stay within one place, so the way to a bypass doesn't have
// it.
proof fn bypass_fits(detours: Detours, number: Int) {
  spec links = detours.links
  spec near = detours.in_route_order(number).near

  require detours.outward.are_sound(links, detours.is_on_route, detours.from),
    detours.is_bypass(number)

  claim detours.outward.length(near).cost + price_of(links, number) <= total_price(links)

  way_is_route(detours.outward, links, detours.is_on_route, detours.from, near)
  way_counts_links(detours.outward, links, detours.is_on_route, detours.from, near)
  simple_route_has_distinct_links(links, detours.from, near, detours.way_in(near))
  far = detours.in_route_order(number).far
  prove detours.outward.adds_up(links, detours.is_on_route, detours.from, far)
  distinct_links_fit(links, detours.way_in(near) + [number])
}

proof fn offers_fit(detours: Detours, route: [Int]) {
  spec links = detours.links

  require detours.have_accepted(route), total_price(links) <= max_total_price
  require every link in links { 0 <= link.a < detours.outward.arrivals.size }

  claim detours.fit() and detours.have_places_on(route)
  claim every number in route {
    0 <= number < links.size and price_of(links, number) <= cost_of(links, route)
  }

  prove every number, link in links { detours.link_fits(number) } by {
    if detours.outward.reach(link.a) or detours.outward.reach(link.b) {
      prove is_end(links, number, link.a) and is_end(links, number, link.b)
      reached_node_fits(detours, route, link.a)
      if detours.is_bypass(number) { bypass_fits(detours, number) }
    }
  }

  prove every number in 0..links.size {
    if detours.is_bypass(number) {
      detours.place(detours.in_route_order(number).far) <= route.size
    }
  } by {
    way_in_leaves_route(detours, route, detours.in_route_order(number).far)
  }
}
