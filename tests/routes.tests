import detour { NotOptimal, Plan, PriceRange, Replacement, RouteError, max_total_price }
import random
import ./model {
  all_routes, cost_of, expect_right_report, graph_of, least_cost, random_graph, route_bridge,
}

test "the shortest route needn't have the fewest links" {
  graph = graph_of(4, [(0, 2, 5), (1, 0, 2), (1, 2, 2)])
  expect graph.shortest_route(0, 2) == Plan { links: [1, 2], cost: 4 }
  expect graph.shortest_route(2, 2) == Plan { links: [], cost: 0 }
  expect graph.shortest_route(0, 3) is none
}

test "a route needs real nodes, and prices that aren't negative" {
  graph = graph_of(2, [(0, 1, 1), (0, 1, -1)])
  expect graph.shortest_route(-1, 1) fails :no_such_node(-1)
  expect graph.shortest_route(0, 2) fails :no_such_node(2)
  expect graph.shortest_route(0, 1) fails :negative_price(1)
}

test "a negative price anywhere refuses every question about routes" {
  // The link is beside the route, at a dead end, out of reach, or a loop in any of those places.
  negative = (each(0..5), each(0..5), -1)
  number = each(0..=2)
  var links: List<(Int, Int, Int)> = [(0, 1, 1), (1, 2, 1)]
  links.insert(number, negative)
  graph = graph_of(5, links)
  route: List<Int> = [Int(number == 0)]

  expect graph.shortest_route(0, each(0, 1, 4)) fails :negative_price(number)
  expect graph.assess_route(0, 1, route) fails RouteError.negative_price(number)
  expect graph.assess_route(0, 0, []) fails RouteError.negative_price(number)
}

test "the shortest route is the cheapest of all routes" (seed: u32) {
  var rng = random.new(seed)
  graph = random_graph(edit rng, 8, 0)
  (from, to) = (rng.below(graph.node_count), rng.below(graph.node_count))
  routes = all_routes(graph.links, from, to)
  found = graph.shortest_route(from, to)
  expect found?.cost == least_cost(graph.links, routes)
  if found is some(plan) {
    expect routes.has(plan.links) and plan.cost == cost_of(graph.links, plan.links)
  }
}

// The route 0 - 1 - 2 - 3, with a way round its first two links by node 4, and one beside the
// second.
const bypass: List<(Int, Int, Int)> = [
  (0, 1, 2),
  (1, 2, 2),
  (3, 2, 1),
  (0, 4, 5),
  (4, 2, 6),
  (2, 1, 3),
]

test "a route's links are ranked by how much they'd be missed" {
  report = graph_of(5, bypass).assess_route(0, 3, [0, 1, 2])
  expect report.plan == Plan { links: [0, 1, 2], cost: 5 }
  expect report.ranked.map(finding => finding.link) == [2, 0, 1]
  expect report.ranked.map(finding => finding.fallback) == [
    :indispensable,
    :replaced(Replacement { bridge: 4, extra_cost: 7 }),
    :replaced(Replacement { bridge: 5, extra_cost: 1 }),
  ]

  expect report.ranked[0].prices == PriceRange { lowest: 0, highest: none }
  expect report.ranked[1].prices == PriceRange { lowest: 0, highest: 9 }
}

test "a detour is spelled out from start to end" {
  report = graph_of(5, bypass).assess_route(3, 0, [2, 1, 0])
  expect report.without(0) == Plan { links: [2, 4, 3], cost: 12 }
  expect report.without(1) == Plan { links: [2, 5, 0], cost: 6 }
  expect report.without(2) is none
}

test "with free links, a detour neither loops nor goes back over the failed link" {
  // Every route costs 0, so only the tie-breaking keeps a detour straight. Each order of the links
  // breaks the ties in the search differently.
  var rng = random.new(each(0..200))
  var links: List<(Int, Int, Int)> = []
  for a in 0..5 {
    for b in 0..a {
      if rng.chance(0.7) { links.push((a, b, 0)) }
    }
  }

  rng.shuffle(edit links)
  graph = graph_of(5, links)
  routes = all_routes(graph.links, 0, 4)
  for route in routes {
    expect_right_report(graph.links, routes, route, graph.assess_route(0, 4, route))
  }
}

test "what isn't a route is refused" {
  graph = graph_of(5, bypass)
  expect graph.assess_route(0, 5, []) fails RouteError.no_such_node(5)
  expect graph.assess_route(0, 3, [0, 6]) fails RouteError.no_such_link(6)
  expect graph.assess_route(0, 3, [0, 2, 1]) fails RouteError.breaks_at(1)
  expect graph.assess_route(0, 3, [0, 1]) fails RouteError.ends_at(2)
  expect graph.assess_route(0, 3, []) fails RouteError.ends_at(0)
  expect graph_of(2, [(0, 1, -1)]).assess_route(0, 1, [0]) fails RouteError.negative_price(0)
}

test "a route with a loop is refused, with a cheaper one if the loop has a cost" {
  expect graph_of(2, [(0, 1, 0)]).assess_route(0, 1, [0, 0, 0]) fails RouteError.revisits(0)

  price = each(1, max_total_price)
  expect graph_of(2, [(0, 1, price)]).assess_route(0, 1, [0, 0, 0]) fails NotOptimal {
    cheaper: Plan { links: [0], cost: price },
  }
}

test "the largest prices don't overflow a detour's cost" {
  // All the rest of the limit goes to each link in turn: on the route, beside it, and at a dead
  // end.
  large = each(0..5)
  prices = List.filled_by(5, number => if number == large { max_total_price - 4 } else { 1 })
  graph = graph_of(5, [
    (0, 1, prices[0]),
    (1, 2, prices[1]),
    (0, 3, prices[2]),
    (3, 2, prices[3]),
    (1, 4, prices[4]),
  ])
  route = graph.shortest_route(0, 2) else panic("the graph is connected")
  detour = graph.assess_route(0, 2, route.links).without(route.links[0])
  expect detour?.cost == if large == 4 { 2 } else { max_total_price - 3 }
}

test "every best route gets the right report, and every other a cheaper route" (seed: u32) {
  var rng = random.new(seed)
  graph = random_graph(edit rng, 8, 0)
  from = rng.below(graph.node_count)
  for to in 0..graph.node_count {
    routes = all_routes(graph.links, from, to)
    for route in routes {
      report = graph.assess_route(from, to, route) catch NotOptimal(refusal) {
        cheaper = refusal.cheaper
        expect routes.has(cheaper.links) and cheaper.cost == cost_of(graph.links, cheaper.links)
        expect cheaper.cost < cost_of(graph.links, route)
        expect cheaper.cost == least_cost(graph.links, routes)
        continue
      }

      expect report.plan.cost == least_cost(graph.links, routes)
      expect_right_report(graph.links, routes, route, report)
      expect report.ranked.all(finding => finding.prices.lowest == 0)

      // Unlike a tree's, a detour's links have to be in order.
      expect route.filter_map(link => report.without(link)).all(detour => routes.has(detour.links))
    }
  }
}

test "of the cheapest detours, one with the fewest new links is taken" (seed: u32) {
  var rng = random.new(seed)
  graph = random_graph(edit rng, 8, 0)
  to = graph.node_count / 2
  route = graph.shortest_route(0, to) else return
  report = graph.assess_route(0, to, route.links)
  routes = all_routes(graph.links, 0, to)
  for failed in route.links {
    detour = report.without(failed) else continue
    ties =
      routes.filter(other => not other.has(failed) and cost_of(graph.links, other) == detour.cost)
    fewest = ties.map(other => other.count(link => not route.links.has(link))).min()
    expect detour.links.count(link => not route.links.has(link)) == fewest
  }
}

test "of two bridges that tie, a route takes the lower" {
  report = graph_of(2, [(0, 1, 1), (0, 1, 5), (0, 1, 5)]).assess_route(0, 1, [0])
  expect report.ranked[0].fallback == :replaced(Replacement { bridge: 1, extra_cost: 4 })
}

test "a route's bridge is the lowest link where a best detour crosses the gap" (seed: u32) {
  var rng = random.new(seed)
  graph = random_graph(edit rng, 7, 0)
  for to in 0..graph.node_count {
    route = graph.shortest_route(0, to) else continue
    for finding in graph.assess_route(0, to, route.links).ranked {
      bridge = if finding.fallback is :replaced(found) { some(found.bridge) } else { none }
      expect bridge == route_bridge(graph.links, 0, to, route.links, finding.link)
    }
  }
}

test "any list of numbers that's refused as a route is refused for a true reason" (seed: u32) {
  var rng = random.new(seed)
  graph = random_graph(edit rng, 3, 0)
  for _ in 0..50 {
    (from, to) = (rng.below(graph.node_count), rng.below(graph.node_count))
    var route = List<Int>()
    for _ in 0..rng.below(5) { route.push(rng.between(-1, graph.links.size)) }

    // The nodes that the list passes, for as long as it's a route.
    var stops: List<Int> = [from]
    for number in route {
      link = graph.links.get(number) else break
      node = stops[stops.size - 1]
      if node != link.a and node != link.b { break }
      stops.push(link.a + link.b - node)
    }

    is_listed = all_routes(graph.links, from, to).has(route)
    _ = graph.assess_route(from, to, route) catch e {
      followed = stops.size - 1
      match e {
        NotOptimal(_) => expect followed == route.size and stops.last() == to
        RouteError(reason) => expect not is_listed and match reason {
          :no_such_link(link) => route.get(followed) == link and graph.links.get(link) is none
          :breaks_at(index) => index == followed and graph.links.get(route[index]) is not none
          :ends_at(node) => followed == route.size and stops.last() == node and node != to
          :revisits(node) => stops.count(stop => stop == node) > 1
          :no_such_node(_) | :negative_price(_) => false
        }
      }

      continue
    }

    expect is_listed
  }
}
