import detour { Finding, NotOptimal, Plan, PriceRange, Replacement, TreeError, max_total_price }
import random
import ./model {
  all_trees, cost_of, expect_right_report, graph_of, is_spanning_tree, least_cost, random_graph,
}

test "only a connected graph has a spanning tree" {
  links: List<(Int, Int, Int)> = [(0, 1, 3), (1, 2, 5), (2, 0, -1)]
  expect graph_of(3, links).cheapest_tree() == Plan { links: [2, 0], cost: 2 }
  expect graph_of(4, links).cheapest_tree() is none
  expect graph_of(each(0, 1), []).cheapest_tree() == Plan { links: [], cost: 0 }
}

test "the cheapest tree is the cheapest of all trees" (seed: u32) {
  var rng = random.new(seed)
  graph = random_graph(edit rng, 6, -2)
  trees = all_trees(graph)
  found = graph.cheapest_tree()
  expect found?.cost == least_cost(graph.links, trees)
  if found is some(plan) {
    expect trees.has(plan.links.sorted()) and plan.cost == cost_of(graph.links, plan.links)
  }
}

// A triangle, with node 3 hanging from one corner.
const kite: List<(Int, Int, Int)> = [(0, 1, 1), (1, 2, 4), (2, 0, 6), (2, 3, 9)]

test "a tree's links are ranked by how much they'd be missed" {
  report = graph_of(4, kite).assess_tree([1, 0, 3])
  expect report.plan == Plan { links: [1, 0, 3], cost: 14 }

  up_to_six = PriceRange { lowest: none, highest: 6 }
  expect report.ranked == [
    Finding {
      link: 3,
      fallback: :indispensable,
      prices: PriceRange { lowest: none, highest: none },
    },
    Finding {
      link: 0,
      fallback: :replaced(Replacement { bridge: 2, extra_cost: 5 }),
      prices: up_to_six,
    },
    Finding {
      link: 1,
      fallback: :replaced(Replacement { bridge: 2, extra_cost: 2 }),
      prices: up_to_six,
    },
  ]
}

test "what isn't a spanning tree is refused" {
  graph = graph_of(4, kite)
  expect graph.assess_tree([0, 1, 4]) fails TreeError.no_such_link(4)
  expect graph.assess_tree([-1]) fails TreeError.no_such_link(-1)
  expect graph.assess_tree([0, 1, 2]) fails TreeError.leaves_out(3)
  expect graph.assess_tree([0, 0, 3]) fails TreeError.leaves_out(2)
  expect graph.assess_tree([0, 1, 3, each(2, 3)]) fails TreeError.too_many_links
  expect graph_of(1, [(0, 0, -1)]).assess_tree([0]) fails TreeError.too_many_links
}

test "a graph of one node or none has an empty tree" {
  expect graph_of(each(0, 1), []).assess_tree([]).ranked.is_empty()
}

test "the largest prices don't overflow a bridge's extra cost" {
  lowest = -max_total_price + 1
  finding = graph_of(2, [(0, 1, lowest), (0, 1, 1)]).assess_tree([0]).ranked[0]
  expect finding.fallback is :replaced(found) and found.extra_cost == max_total_price
  expect finding.prices.highest == 1
}

test "every best tree gets the right report, and every other a cheaper tree" (seed: u32) {
  var rng = random.new(seed)
  graph = random_graph(edit rng, 6, -2)
  trees = all_trees(graph)
  for in_order in trees {
    var tree = copy in_order
    rng.shuffle(edit tree)
    report = graph.assess_tree(tree) catch NotOptimal(refusal) {
      cheaper = refusal.cheaper
      expect trees.has(cheaper.links.sorted())
        and cheaper.cost == cost_of(graph.links, cheaper.links)
      expect cheaper.cost < cost_of(graph.links, tree)
      expect cheaper.cost == least_cost(graph.links, trees)
      continue
    }

    expect report.plan.cost == least_cost(graph.links, trees)
    expect_right_report(graph.links, trees, tree, report)
    expect report.ranked.all(finding => finding.prices.lowest is none)
  }
}

test "of two bridges that tie, a tree takes the lower" {
  report = graph_of(2, [(0, 1, 1), (0, 1, 5), (0, 1, 5)]).assess_tree([0])
  expect report.ranked[0].fallback == :replaced(Replacement { bridge: 1, extra_cost: 4 })
}

test "a tree's bridge is the lowest of the cheapest links that mend it" (seed: u32) {
  var rng = random.new(seed)
  graph = random_graph(edit rng, 12, -2)
  tree = graph.cheapest_tree() else return
  for finding in graph.assess_tree(tree.links).ranked {
    kept = tree.links.filter(number => number != finding.link)
    spares = List
      .filled_by(graph.links.size, number => number)
      .filter(spare => spare != finding.link and is_spanning_tree(graph, kept + [spare]))
    bridge = if finding.fallback is :replaced(found) { some(found.bridge) } else { none }
    expect bridge == spares.min_by(spare => (graph.links[spare].price, spare))
  }
}

test "any list of numbers that's refused as a tree is refused for a true reason" (seed: u32) {
  var rng = random.new(seed)
  graph = random_graph(edit rng, 4, -2)
  trees = all_trees(graph)
  for _ in 0..50 {
    var tree = List<Int>()
    for _ in 0..rng.below(5) { tree.push(rng.between(-1, graph.links.size)) }

    // The nodes that the list joins to node 0.
    var joined = Set.of([0])
    for _ in tree {
      for link in tree.filter_map(number => graph.links.get(number)) {
        if joined.has(link.a) or joined.has(link.b) { joined.extend([link.a, link.b]) }
      }
    }

    is_listed = trees.has(tree.sorted())
    _ = graph.assess_tree(tree) catch e {
      match e {
        NotOptimal(_) => expect is_listed
        TreeError(reason) => expect not is_listed and match reason {
          :no_such_link(link) => tree.has(link) and graph.links.get(link) is none
          :leaves_out(node) => 0 <= node < graph.node_count and not joined.has(node)
          :too_many_links => tree.size >= graph.node_count
        }
      }

      continue
    }

    expect is_listed
  }
}
