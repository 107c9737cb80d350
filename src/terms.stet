// The terms that the package's claims are written in. None of this is compiled.
part of detour

pub spec fn price_of(links: [Link], number: Int) -> Int { links.get(number)?.price else 0 }

// The sum of all the prices, without their signs.
pub spec fn total_price(links: [Link]) -> Int { links.sum(link => max(link.price, -link.price)) }

pub spec fn cost_of(links: [Link], plan: [Int]) -> Int {
  plan.sum(number => price_of(links, number))
}

// Whether two lists of links differ in nothing but their prices.
pub spec fn have_same_ends(links: [Link], others: [Link]) -> Bool {
  links.size == others.size
    and every number, link in links { link.a == others[number].a and link.b == others[number].b }
}

// Whether these links lead from one node to the other, in order. They may pass a node twice.
pub spec fn is_route(links: [Link], from: Int, to: Int, plan: [Int]) -> Bool {
  last = plan.last() else return from == to
  link = links.get(last) else return false
  previous = if link.a == to { link.b } else if link.b == to { link.a } else { return false }
  is_route(links, from, previous, plan[..plan.size - 1])
}

// Whether both nodes are the graph's, and none of its prices is negative.
pub spec fn Graph.allows_trip(self, from: Int, to: Int) -> Bool {
  0 <= from < @node_count and 0 <= to < @node_count and every link in @links { link.price >= 0 }
}

// The nodes that a route passes, including both its ends.
pub spec fn stops_of(links: [Link], from: Int, plan: [Int]) -> [Int] {
  claim result.size == plan.size + 1

  last = plan.last() else return [from]
  before = stops_of(links, from, plan[..plan.size - 1])
  link = links.get(last) else return before + [from]
  before + [if before[plan.size - 1] == link.a { link.b } else { link.a }]
}

// Whether these links lead from one node to the other, and pass no node twice.
pub spec fn is_simple_route(links: [Link], from: Int, to: Int, plan: [Int]) -> Bool {
  is_route(links, from, to, plan) and stops_of(links, from, plan).all_distinct(node => node)
}

// Whether no route between the two nodes costs less than this.
pub spec fn is_least_cost(links: [Link], from: Int, to: Int, cost: Int) -> Bool {
  every other: List<Int> {
    if is_route(links, from, to, other) { cost <= cost_of(links, other) }
  }
}

pub spec fn is_shortest_route(links: [Link], from: Int, to: Int, plan: Plan) -> Bool {
  is_simple_route(links, from, to, plan.links)
    and plan.cost == cost_of(links, plan.links)
    and is_least_cost(links, from, to, plan.cost)
}

// A spanning tree has one link fewer than there are nodes, and however the nodes are split into two
// sides, one of its links joins them.
pub spec fn Graph.is_spanning_tree(self, plan: [Int]) -> Bool {
  plan.size == max(@node_count - 1, 0)
    and (every number in plan { 0 <= number < @links.size })
    and every sides: List<Bool> {
      if sides.size == @node_count and sides.has(true) and sides.has(false) {
        any number in plan { sides[@links[number].a] != sides[@links[number].b] }
      }
    }
}

// Whether no spanning tree costs less than this.
pub spec fn Graph.is_least_tree_cost(self, cost: Int) -> Bool {
  every other: List<Int> {
    if @is_spanning_tree(other) { cost <= cost_of(@links, other) }
  }
}

pub spec fn Graph.is_cheapest_tree(self, plan: Plan) -> Bool {
  @is_spanning_tree(plan.links)
    and plan.cost == cost_of(@links, plan.links)
    and @is_least_tree_cost(plan.cost)
}

// What a plan would cost if one link had another price.
pub spec fn cost_at(links: [Link], plan: [Int], link: Int, price: Int) -> Int {
  plan.sum(number => if number == link { price } else { price_of(links, number) })
}

// A watch's type claims rest on this. If they called `has`, which is ordinary code, an importer
// couldn't use any of the package's claims to rule out panics.
pub spec fn PriceRange.includes(self, price: Int) -> Bool {
  (@lowest else price) <= price <= (@highest else price)
}

// Whether another plan fails to show that a finding is too gloomy or its range too wide.
pub spec fn Finding.holds_against(self, links: [Link], plan: [Int], other: [Int]) -> Bool {
  @bounds_cost_of(links, plan, other) and every price: Int {
    if @prices.includes(price) {
      cost_at(links, other, @link, price) >= cost_at(links, plan, @link, price)
    }
  }
}

// If another plan does without the link, then the link isn't marked indispensable, and that plan
// costs at least what the replacement does.
pub spec fn Finding.bounds_cost_of(self, links: [Link], plan: [Int], other: [Int]) -> Bool {
  other.has(@link)
    or (@fallback is :replaced(found)
      and cost_of(links, other) >= cost_of(links, plan) + found.extra_cost)
}

// Whether the range starts at `lowest`, and ends where the replacement would cost as much as the
// plan.
pub spec fn Finding.has_full_range(self, links: [Link], lowest: Int?) -> Bool {
  @prices.lowest == lowest and match @fallback {
    :indispensable => @prices.highest is none
    :replaced(found) =>
      @prices.highest is some(highest) and highest == price_of(links, @link) + found.extra_cost
  }
}

// Whether, at every price above the range, another plan is cheaper.
pub spec fn Finding.loses_above_range(self, links: [Link], plan: [Int], instead: [Int]) -> Bool {
  highest = @prices.highest else return true
  every price: Int {
    if price > highest {
      cost_at(links, instead, @link, price) < cost_at(links, plan, @link, price)
    }
  }
}

// Whether this link would be missed more than the other, or as much and has a lower number.
pub spec fn Finding.outranks(self, other: Finding) -> Bool {
  match (@fallback, other.fallback) {
    (:indispensable, :indispensable) => @link < other.link
    (:indispensable, :replaced(_)) => true
    (:replaced(_), :indispensable) => false
    (:replaced(ours), :replaced(theirs)) => ours.extra_cost > theirs.extra_cost
      or (ours.extra_cost == theirs.extra_cost and @link < other.link)
  }
}

// Whether the report has this plan and its cost, and ranks each of its links once.
pub spec fn Report.describes(self, links: [Link], plan: [Int]) -> Bool {
  @plan.links == plan
    and @plan.cost == cost_of(links, plan)
    and is_permutation(@ranked.map(finding => finding.link), plan)
    and are_findings_ranked(@ranked)
}

pub spec fn are_findings_ranked(findings: [Finding]) -> Bool {
  every later in 0..findings.size {
    every earlier in 0..later { not findings[later].outranks(findings[earlier]) }
  }
}

// Whether another plan is no cheaper than the report's, and every finding holds against it.
pub spec fn Report.holds_against(self, links: [Link], other: [Int]) -> Bool {
  cost_of(links, other) >= @plan.cost
    and every finding in @ranked { finding.holds_against(links, @plan.links, other) }
}

// The links of the plan that a report offers in place of a finding's link.
pub spec fn Report.links_without(self, finding: Finding) -> [Int] {
  :replaced(found) = finding.fallback else return []
  match @kind {
    :tree => mended(@plan.links, finding.link, found.bridge)
    :route(detours) => detours.links_through(detours.in_route_order(found.bridge))
  }
}

pub spec fn count_new_links(route: [Int], other: [Int]) -> Int {
  other.count(number => not route.has(number))
}

// Whether the detour, if the finding has a bridge, takes that bridge and not the failed link, at
// exactly the extra cost. No such route that's as cheap has fewer new links.
pub spec fn Finding.has_detour(
  self,
  links: [Link],
  from: Int,
  to: Int,
  route: [Int],
  detour: [Int],
) -> Bool {
  :replaced(found) = @fallback else return true
  is_simple_route(links, from, to, detour)
    and not detour.has(@link)
    and detour.has(found.bridge)
    and not route.has(found.bridge)
    and cost_of(links, detour) == cost_of(links, route) + found.extra_cost
    and every other: List<Int> {
      if is_route(links, from, to, other) and not other.has(@link) {
        cost_of(links, other) > cost_of(links, detour)
          or count_new_links(route, other) >= count_new_links(route, detour)
      }
    }
}

// A tree with the bridge in place of the link that failed.
pub spec fn mended(tree: [Int], link: Int, bridge: Int) -> [Int] {
  tree.map(number => if number == link { bridge } else { number })
}

// Whether the finding's bridge, if it has one, makes a spanning tree without the link, at exactly
// the extra cost.
pub spec fn Finding.mends(self, graph: Graph, tree: [Int]) -> Bool {
  :replaced(found) = @fallback else return true
  instead = mended(tree, @link, found.bridge)
  graph.is_spanning_tree(instead)
    and not instead.has(@link)
    and cost_of(graph.links, instead) == cost_of(graph.links, tree) + found.extra_cost
}

// Whether no link with a lower number would mend the tree at the same price as the bridge.
pub spec fn Finding.has_lowest_bridge(self, graph: Graph, tree: [Int]) -> Bool {
  :replaced(found) = @fallback else return true
  every spare in 0..found.bridge {
    spare == @link
      or price_of(graph.links, spare) != price_of(graph.links, found.bridge)
      or not graph.is_spanning_tree(mended(tree, @link, spare))
  }
}
