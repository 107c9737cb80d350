import detour { Plan }
import random
import ./model { all_trees, cost_of, graph_of, least_cost, random_graph }

test "only a connected graph has a spanning tree" {
  links: List<(Int, Int, Int)> = [(0, 1, 3), (1, 2, 5), (2, 0, -1)]
  expect graph_of(3, links).cheapest_tree() == Plan { links: [2, 0], cost: 2 }
  expect graph_of(4, links).cheapest_tree() is none
  expect graph_of(each(0, 1), []).cheapest_tree() == Plan { links: [], cost: 0 }
}

test "the cheapest tree is the cheapest of all trees" (seed: u32) {
  var rng = random.new(seed)
  graph = random_graph(edit rng, 6, -2)
  trees = all_trees(graph)
  found = graph.cheapest_tree()
  expect found?.cost == least_cost(graph.links, trees)
  if found is some(plan) {
    expect trees.has(plan.links.sorted()) and plan.cost == cost_of(graph.links, plan.links)
  }
}
