// Quotes for one link.
import detour { Link, Plan, Watch, max_total_price }
import random
import ./model {
  Kind, all_routes, all_trees, cost_of, graph_of, least_cost, random_graph, repriced,
}
import ./samples { quote_of, watched_route, watched_tree }

// Tries each link at the prices round the ends of its range, and at a few others.
fn expect_right_quotes(links: [Link], plans: [List<Int>], kind: Kind, watch: Watch) {
  plan = watch.report.plan.links
  for link in 0..links.size {
    range = watch.spare(link)?.prices else watch.report.finding(link)?.prices else panic("unlisted")
    end = range.highest else range.lowest else 0
    for price in [kind.lowest_tried, end - 1, end, end + 1, links[link].price, 1_000] {
      if price < kind.lowest_tried { continue }
      (quoted, answer) = (repriced(links, link, price), watch.quote(link, price))
      expect answer.cost == least_cost(quoted, plans)
      expect answer.cost == cost_of(quoted, answer.links)
      expect quote_of(watch, [(link, price)]) == answer

      instead = if plan.has(link) { watch.report.without(link) } else { watch.challenger(link) }
      expect answer.links
        == if cost_of(quoted, plan) == answer.cost { plan } else { instead?.links }
    }
  }
}

test "quotes on a route are answered one after another, each from today's prices" {
  watch = watched_route()
  expect watch.quote(4, 3) == Plan { links: [0, 4], cost: 5 }
  expect watch.quote(4, 4) == Plan { links: [0, 1, 3], cost: 6 }
  expect watch.quote(1, 4) == Plan { links: [0, 1, 3], cost: 7 }
  expect watch.quote(1, 5) == Plan { links: [0, 4], cost: 7 }
  expect watch.quote(1, 0) == Plan { links: [0, 1, 3], cost: 3 }
  expect watch.quote(5, 0) == Plan { links: [0, 1, 3], cost: 6 }
}

test "quotes on a tree may be negative" {
  watch = watched_tree()
  expect watch.quote(5, -2) == Plan { links: [2, 1, 0], cost: 8 }
  expect watch.quote(5, -3) == Plan { links: [5, 1, 0], cost: 7 }
  expect watch.quote(6, -100) == Plan { links: [2, 1, 0], cost: 8 }
  expect watch.quote(0, 9) == Plan { links: [2, 1, 3], cost: 11 }
}

test "an indispensable link is kept at any price" {
  graph = graph_of(2, [(0, 1, 7)])
  expect graph.watch_route(0, 1, [0]).quote(0, 100) == Plan { links: [0], cost: 100 }
  expect graph.watch_tree([0]).quote(0, 100) == Plan { links: [0], cost: 100 }
}

test "a quote for a link that isn't in the graph is refused, whatever its price" {
  (link, price) = (each(6, -1, Int.min_value()), each(1, -1, Int.max_value()))
  expect watched_route().quote(link, price) fails :no_such_link(link)
  expect watched_tree().quote(7, price) fails :no_such_link(7)
}

test "a link that isn't in the graph can't be quoted, and the best plan without it is the plan" {
  graph = graph_of(2, [(0, 1, 7)])
  watch = each(graph.watch_route(0, 1, [0]), graph.watch_tree([0]))
  outside = each(1, -1)
  expect watch.report.without(0) is none
  expect watch.report.finding(outside) is none
  expect watch.report.without(outside) == Plan { links: [0], cost: 7 }
  expect watch.quote(outside, 1) fails :no_such_link(outside)
}

test "a negative quote on a route is refused as such, even if it's also too large" {
  expect watched_route().quote(each(4, 1, 5), each(-1, Int.min_value())) fails :negative_price
}

test "a quote may bring the prices up to their limit, and no further" {
  (route, tree) = (watched_route(), watched_tree())
  expect route.quote(2, (1 << 62) - 13) == Plan { links: [0, 1, 3], cost: 6 }
  expect route.quote(2, (1 << 62) - 12) fails :prices_too_large
  expect tree.quote(5, each(Int.min_value(), Int.max_value())) fails :prices_too_large

  // Link 2's price is -2, and the others come to 31 without their signs.
  room = max_total_price - 31
  expect tree.quote(2, -room) == Plan { links: [2, 1, 0], cost: 10 - room }
  expect tree.quote(2, each(room + 1, -room - 1)) fails :prices_too_large
}

test "a quote within a link's range is still held to the limit" {
  graph = graph_of(2, [(0, 1, 1), (0, 1, 1 << 61)])
  watch = each(graph.watch_route(0, 1, [0]), graph.watch_tree([0]))
  expect watch.report.finding(0)?.prices.highest == 1 << 61
  expect watch.quote(0, (1 << 61) - 1) == Plan { links: [0], cost: (1 << 61) - 1 }
  expect watch.quote(0, 1 << 61) fails :prices_too_large
}

test "a quote from one limit to the other doesn't overflow" {
  price = each(max_total_price, -max_total_price)
  expect graph_of(2, [(0, 1, -price)]).watch_tree([0]).quote(0, price)
    == Plan { links: [0], cost: price }
}

test "a quote on a route gives the cheapest of all routes at that price" (seed: u32) {
  var rng = random.new(seed)
  graph = random_graph(edit rng, 7, 0)
  for to in 0..graph.node_count {
    route = graph.shortest_route(0, to) else continue
    routes = all_routes(graph.links, 0, to)
    expect_right_quotes(graph.links, routes, :route, graph.watch_route(0, to, route.links))
  }
}

test "a quote on a tree gives the cheapest of all trees at that price" (seed: u32) {
  var rng = random.new(seed)
  graph = random_graph(edit rng, 6, -2)
  tree = graph.cheapest_tree() else return
  expect_right_quotes(graph.links, all_trees(graph), :tree, graph.watch_tree(tree.links))
}
