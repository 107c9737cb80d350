import detour { NotOptimal, Plan, PriceRange, Rival, TreeError, max_total_price }
import random
import ./model {
  all_trees, best_plans, expect_right_watch, graph_of, is_spanning_tree, random_graph, summary_of,
}
import ./samples { watched_tree }

test "a tree's rivals name the link that they'd displace, and only a loop is harmless" {
  watch = watched_tree()
  expect watch.report.plan.cost == 8
  expect summary_of(watch) == [(4, 5, 0), (3, 5, 3), (5, -2, 3), (6, none, none)]
  expect watch.spares.map(spare => spare.standing) == [
    :rival(Rival { margin: 0, displaces: 1 }),
    :rival(Rival { margin: 3, displaces: 0 }),
    :rival(Rival { margin: 3, displaces: 2 }),
    :harmless,
  ]

  expect watch.challenger(3) == Plan { links: [2, 1, 3], cost: 11 }
  expect watch.spare(6)?.prices == PriceRange { lowest: none, highest: none }
}

test "a tree with no spare link has an empty watch list" {
  expect graph_of(2, [(0, 1, 7)]).watch_tree([0]).spares.is_empty()
  expect graph_of(each(0, 1), []).watch_tree([]).spares.is_empty()
}

test "a tree that's refused gets no watch list" {
  links: List<(Int, Int, Int)> = [(0, 1, 0), (0, 1, 1)]
  expect graph_of(2, links).watch_tree([1]) fails NotOptimal {
    cheaper: Plan { links: [0], cost: 0 },
  }

  expect graph_of(2, links).watch_tree([2]) fails TreeError.no_such_link(2)
  expect graph_of(2, links).watch_tree([0, 1]) fails TreeError.too_many_links
  expect graph_of(3, links).watch_tree([0]) fails TreeError.leaves_out(2)
}

test "a tree is refused for a missing link, a node left out, its size and its cost, in turn" {
  graph = graph_of(3, [(0, 1, 1), (0, 1, 2), (1, 2, 1)])
  best = Plan { links: [0, 2], cost: 2 }
  expect graph.assess_tree([0, 1, 7, 5]) fails TreeError.no_such_link(7)
  expect graph.assess_tree([0, 1]) fails TreeError.leaves_out(2)
  expect graph.assess_tree([0, 1, 2]) fails TreeError.too_many_links
  expect graph.assess_tree([1, 2]) fails NotOptimal { cheaper: best }

  expect graph.watch_tree([0, 1, 7, 5]) fails TreeError.no_such_link(7)
  expect graph.watch_tree([0, 1]) fails TreeError.leaves_out(2)
  expect graph.watch_tree([0, 1, 2]) fails TreeError.too_many_links
  expect graph.watch_tree([1, 2]) fails NotOptimal { cheaper: best }
}

test "a tree's largest prices don't overflow" {
  lowest = -max_total_price + 1
  watch = graph_of(2, [(0, 1, lowest), (0, 1, 1), (1, 1, 0)]).watch_tree([0])
  expect summary_of(watch) == [(1, lowest, max_total_price), (2, none, none)]
  expect watch.challenger(1) == Plan { links: [1], cost: 1 }
}

test "every best tree gets the right watch list" (seed: u32) {
  var rng = random.new(seed)
  graph = random_graph(edit rng, 6, -2)
  trees = all_trees(graph)
  for in_order in best_plans(graph.links, trees) {
    var tree = copy in_order
    rng.shuffle(edit tree)
    watch = graph.watch_tree(tree)
    expect watch.report.ranked == graph.assess_tree(tree).ranked
    expect_right_watch(graph.links, trees, :tree, watch)
  }
}

test "a rival displaces the lowest of the dearest links that it could stand in for" (seed: u32) {
  var rng = random.new(seed)
  graph = random_graph(edit rng, 12, -2)
  tree = graph.cheapest_tree() else return
  watch = graph.watch_tree(tree.links)
  for spare in watch.spares {
    swappable = tree.links.filter(
      out => is_spanning_tree(graph, tree.links.filter(kept => kept != out) + [spare.link])
    )
    displaced = if spare.standing is :rival(rival) { rival.displaces } else { none }
    expect displaced == swappable.min_by(out => (-graph.links[out].price, out))
    if displaced is some(out) {
      challenger = watch.challenger(spare.link) else panic("a rival has a challenger")
      expect not challenger.links.has(out)
    }
  }
}
