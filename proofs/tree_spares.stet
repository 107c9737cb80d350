// Why a tree's spare link starts to win just below the price of the link that it displaces.
part of detour

// Whether the link of one cut would be displaced before that of another.
spec fn is_displaced_first(links: [Link], rooted: RootedTree, cut: Int, other: Int) -> Bool {
  ours = rooted.links.get(cut - 1) else return false
  theirs = rooted.links.get(other - 1) else return false
  price_of(links, ours) > price_of(links, theirs)
    or (price_of(links, ours) == price_of(links, theirs) and ours <= theirs)
}

spec fn are_by_price(links: [Link], rooted: RootedTree, cuts: [Int]) -> Bool {
  (every cut in 1..rooted.parents.size { cuts.has(cut) }) and every later in 0..cuts.size {
    every earlier in 0..=later {
      is_displaced_first(links, rooted, cuts[later], cuts[earlier])
    }
  }
}

// Whether a link crosses the cut, and no other whose link would be displaced before this one's.
spec fn is_displaced_cut(links: [Link], rooted: RootedTree, number: Int, cut: Int) -> Bool {
  1 <= cut <= rooted.links.size
    and link_crosses(links, rooted.places, rooted.parents, number, cut)
    and every other in 1..=rooted.links.size {
      not link_crosses(links, rooted.places, rooted.parents, number, other)
        or is_displaced_first(links, rooted, cut, other)
    }
}

spec fn is_tree_spare(links: [Link], rooted: RootedTree, spare: Spare) -> Bool {
  link = links.get(spare.link) else return false
  spare.has_full_range(links, none) and match spare.standing {
    :harmless => link.a == link.b
    :rival(rival) => rival.displaces is some(displaced)
      and spare.prices.lowest == price_of(links, displaced)
      and any at, used in rooted.links {
        used == displaced and is_displaced_cut(links, rooted, spare.link, at + 1)
      }
  }
}

// What's known of a tree that has been accepted, and rooted again.
spec fn is_cheapest_rooted(graph: Graph, tree: [Int], rooted: RootedTree) -> Bool {
  rooted.spans(graph)
    and rooted.links.all_distinct(number => number)
    and is_permutation(rooted.links, tree)
    and graph.is_least_tree_cost(cost_of(graph.links, tree))
}

// A link that crosses a cut can stand in for that cut's link, so it's no cheaper.
proof fn crossing_link_stands_in(
  graph: Graph,
  tree: [Int],
  rooted: RootedTree,
  number: Int,
  at: Int,
) {
  require is_cheapest_rooted(graph, tree, rooted)
  require 0 <= number < graph.links.size, 0 <= at < rooted.links.size
  require link_crosses(graph.links, rooted.places, rooted.parents, number, at + 1)

  spec instead = mended(tree, rooted.links[at], number)
  spec extra_cost = price_of(graph.links, number) - price_of(graph.links, rooted.links[at])
  claim graph.is_spanning_tree(instead) and instead.has(number)
  claim cost_of(graph.links, instead) == cost_of(graph.links, tree) + extra_cost and extra_cost >= 0

  rejoined_tree_spans(graph, rooted, instead, at + 1, number)
  distinct_count(rooted.links, at)
  mending_cost(graph.links, tree, rooted.links[at], number)
}

// At the price of the link that it displaces, a spare link still pays for each cut that it crosses.
proof fn spare_pays_floors(
  graph: Graph,
  tree: [Int],
  rooted: RootedTree,
  spare: Int,
  at: Int,
  other: [Int],
) {
  require is_cheapest_rooted(graph, tree, rooted), graph.is_spanning_tree(other)
  require 0 <= spare < graph.links.size, is_displaced_cut(graph.links, rooted, spare, at + 1)

  spec links = graph.links
  spec lowest = price_of(links, rooted.links[at])
  claim cost_at(links, other, spare, lowest) >= cost_of(links, tree)

  quoted = links.with_item_at(spare, Link { ..links[spare], price: lowest })
  floors = rooted.links.map(number => price_of(links, number))
  prove every number in other {
    every cut in 1..=floors.size {
      not link_crosses(quoted, rooted.places, rooted.parents, number, cut)
        or price_of(quoted, number) >= floors[cut - 1]
    }
  } by {
    if link_crosses(links, rooted.places, rooted.parents, number, cut) {
      crossing_link_stands_in(graph, tree, rooted, number, cut - 1)
    }
  }

  floors_add_up(graph, quoted, other, rooted.places, rooted.parents, floors, other)
}

proof fn tree_has_no_loop(graph: Graph, tree: [Int], link: Int) {
  require graph.is_spanning_tree(tree), graph.links.get(link) is some(ends) and ends.a == ends.b
  claim not tree.has(link)

  at = tree.find(link) else return
  nodes = range_list(0, graph.node_count)
  prove every node in 0..graph.node_count { nodes[node] == node and nodes.has(node) }
  places_need_links(graph, tree, nodes, graph.node_count - 1, tree.without(at))
}

proof fn tree_rival_is_right(
  graph: Graph,
  report: Report,
  rooted: RootedTree,
  spare: Spare,
  rival: Rival,
  at: Int,
) {
  spec tree = report.plan.links
  spec links = graph.links
  spec problem = Problem { graph, trip: none }

  require is_cheapest_rooted(graph, tree, rooted), report.kind is :tree
  require report.plan.cost == cost_of(links, tree)
  require 0 <= spare.link < links.size, not tree.has(spare.link), spare.has_full_range(links, none)
  require is_displaced_cut(links, rooted, spare.link, at + 1)
  require spare.standing == :rival(rival), rival.displaces == rooted.links[at]
  require spare.prices.lowest == price_of(links, rooted.links[at])

  claim problem.is_spare(report, spare)

  displaced = rooted.links[at]
  crossing_link_stands_in(graph, tree, rooted, spare.link, at)
  prove every index, used in rooted.links {
    if graph.is_spanning_tree(mended(tree, used, spare.link)) {
      is_displaced_first(links, rooted, at + 1, index + 1)
    }
  } by {
    mending_link_crosses(graph, rooted, tree, index, spare.link)
  }

  prove problem.breaks_tie(tree, spare.link, rival, mended(tree, displaced, spare.link))
  prove every other: List<Int> {
    if graph.is_spanning_tree(other) { problem.is_bounded(report.plan.cost, spare, other) }
  } by {
    spare_pays_floors(graph, tree, rooted, spare.link, at, other)
    tree_has_no_repeat(graph, other, spare.link)
    repricing(links, other, spare.link, price_of(links, displaced))
    if other.has(spare.link) { prove other.count_of(spare.link) == 1 }
  }
}

proof fn tree_spare_is_right(graph: Graph, report: Report, rooted: RootedTree, spare: Spare) {
  spec tree = report.plan.links

  require is_cheapest_rooted(graph, tree, rooted), report.kind is :tree
  require report.plan.cost == cost_of(graph.links, tree)
  require is_tree_spare(graph.links, rooted, spare), not tree.has(spare.link)

  claim Problem { graph, trip: none }.is_spare(report, spare)

  if spare.standing is :rival(rival) {
    prove every at, used in rooted.links {
      if rival.displaces == used and is_displaced_cut(graph.links, rooted, spare.link, at + 1) {
        Problem { graph, trip: none }.is_spare(report, spare)
      }
    } by {
      tree_rival_is_right(graph, report, rooted, spare, rival, at)
    }
  } else {
    prove every other: List<Int> {
      if graph.is_spanning_tree(other) { not other.has(spare.link) }
    } by {
      tree_has_no_loop(graph, other, spare.link)
    }
  }
}
