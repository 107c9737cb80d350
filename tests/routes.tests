import detour { Plan }
import random
import ./model { all_routes, cost_of, graph_of, least_cost, random_graph }

test "the shortest route needn't have the fewest links" {
  graph = graph_of(4, [(0, 2, 5), (1, 0, 2), (1, 2, 2)])
  expect graph.shortest_route(0, 2) == Plan { links: [1, 2], cost: 4 }
  expect graph.shortest_route(2, 2) == Plan { links: [], cost: 0 }
  expect graph.shortest_route(0, 3) is none
}

test "a route needs real nodes, and prices that aren't negative" {
  graph = graph_of(2, [(0, 1, 1), (0, 1, -1)])
  expect graph.shortest_route(-1, 1) fails :no_such_node(-1)
  expect graph.shortest_route(0, 2) fails :no_such_node(2)
  expect graph.shortest_route(0, 1) fails :negative_price(1)
}

test "the shortest route is the cheapest of all routes" (seed: u32) {
  var rng = random.new(seed)
  graph = random_graph(edit rng, 8, 0)
  (from, to) = (rng.below(graph.node_count), rng.below(graph.node_count))
  routes = all_routes(graph.links, from, to)
  found = graph.shortest_route(from, to)
  expect found?.cost == least_cost(graph.links, routes)
  if found is some(plan) {
    expect routes.has(plan.links) and plan.cost == cost_of(graph.links, plan.links)
  }
}
