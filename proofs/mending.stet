// Why an accepted tree spans the graph, and still does with a bridge in place of its link.
part of detour

proof fn bridges_mend(
  graph: Graph,
  tree: [Int],
  rooted: RootedTree,
  is_in_tree: [Bool],
  findings: [Finding],
) {
  require rooted.spans(graph), tree.size == rooted.links.size
  require marks_just(graph.links, is_in_tree, tree)
  require every number in rooted.links { is_in_tree.get(number) == true }
  require are_tree_findings(graph.links, rooted, is_in_tree, findings)
  claim graph.is_spanning_tree(tree) and tree.all_distinct(number => number)
  claim findings.all_distinct(finding => finding.link)
  claim is_permutation(findings.map(finding => finding.link), tree)
  claim every finding in findings { finding.mends(graph, tree) }
  claim every finding in findings { finding.has_lowest_bridge(graph, tree) }

  distinct_subset_is_permutation(rooted.links, tree)
  prove findings.map(finding => finding.link) == rooted.links
  rejoined_tree_spans(graph, rooted, tree, 0, 0)
  prove every at, finding in findings { finding.mends(graph, tree) } by {
    if finding.fallback is :replaced(found) {
      instead = mended(tree, finding.link, found.bridge)

      // The bridge joins the two pieces that the failed link leaves.
      rejoined_tree_spans(graph, rooted, instead, at + 1, found.bridge)
      distinct_count(rooted.links, at)
      mending_cost(graph.links, tree, finding.link, found.bridge)
    }
  }

  prove every at, finding in findings { finding.has_lowest_bridge(graph, tree) } by {
    prove every spare in 0..graph.links.size {
      if spare != finding.link and graph.is_spanning_tree(mended(tree, finding.link, spare)) {
        not is_in_tree[spare]
          and link_crosses(graph.links, rooted.places, rooted.parents, spare, at + 1)
      }
    } by {
      mending_link_crosses(graph, rooted, tree, at, spare)
    }
  }
}

// No other link of the tree crosses a link's cut, so whatever mends the tree has to.
proof fn mending_link_crosses(graph: Graph, rooted: RootedTree, tree: [Int], at: Int, spare: Int) {
  require rooted.spans(graph), 0 <= at < rooted.links.size, spare != rooted.links[at]
  require every number in tree { rooted.links.has(number) }
  require graph.is_spanning_tree(mended(tree, rooted.links[at], spare))
  claim link_crosses(graph.links, rooted.places, rooted.parents, spare, at + 1)
    and not tree.has(spare)

  sides = rooted.places.map(place => is_below(rooted.parents, place, at + 1))
  if rooted.places.find(at + 1) is some(inside) and rooted.places.find(0) is some(outside) {
    prove sides[inside] and not sides[outside]
    prove sides.has(true) and sides.has(false)
    prove any number in mended(tree, rooted.links[at], spare) {
      sides[graph.links[number].a] != sides[graph.links[number].b]
    }
  }
}

proof fn mending_cost(links: [Link], tree: [Int], link: Int, bridge: Int) {
  claim cost_of(links, mended(tree, link, bridge))
    == cost_at(links, tree, link, price_of(links, bridge))
  claim if tree.count_of(link) == 1 {
    cost_of(links, mended(tree, link, bridge))
      == cost_of(links, tree) + price_of(links, bridge) - price_of(links, link)
  }

  repricing(links, tree, link, price_of(links, bridge))
}

// A plan spans the graph if it has all the tree's links but a cut's, and a bridge across that cut.
// Cut 0 stands for no cut.
proof fn rejoined_tree_spans(graph: Graph, rooted: RootedTree, plan: [Int], cut: Int, bridge: Int) {
  require rooted.spans(graph), 0 <= cut <= rooted.links.size, plan.size == rooted.links.size
  require every number in plan { 0 <= number < graph.links.size }
  require every at, number in rooted.links { at + 1 == cut or plan.has(number) }
  require cut == 0
    or (plan.has(bridge) and link_crosses(graph.links, rooted.places, rooted.parents, bridge, cut))
  claim graph.is_spanning_tree(plan)

  links = graph.links
  prove every sides: List<Bool> {
    if sides.size == graph.node_count
        and every number in plan { sides[links[number].a] == sides[links[number].b] } {
      every node in 0..sides.size { sides[node] == side_at(rooted, sides, 0) }
    }
  } by {
    prove every node in 0..sides.size {
      sides[node] == side_at(rooted, sides, top_of(rooted.parents, rooted.places[node], cut))
    } by {
      sides_follow_tree(graph, rooted, sides, cut, node)
    }
  }
}

spec fn side_at(rooted: RootedTree, sides: [Bool], place: Int) -> Bool {
  sides.get(rooted.places.find(place) else 0) else false
}

// The highest place in the same piece, once the tree has been cut.
spec fn top_of(parents: [Int], place: Int, cut: Int) -> Int {
  if is_below(parents, place, cut) { cut } else { 0 }
}

proof fn sides_follow_tree(graph: Graph, rooted: RootedTree, sides: [Bool], cut: Int, node: Int) {
  require rooted.spans(graph), sides.size == graph.node_count, 0 <= node < sides.size, cut >= 0
  require every at, number in rooted.links {
    at + 1 == cut or sides[graph.links[number].a] == sides[graph.links[number].b]
  }

  claim sides[node] == side_at(rooted, sides, top_of(rooted.parents, rooted.places[node], cut))
  decreases rooted.places[node]

  place = rooted.places[node]
  if place != 0 and place != cut {
    link = graph.links[rooted.links[place - 1]]
    sides_follow_tree(graph, rooted, sides, cut, link.other_end(node))
  }
}

// No marked link leads from the nodes that have a place to those that don't.
proof fn unplaced_node_is_cut_off(graph: Graph, is_in_tree: [Bool], places: [Int], outside: Int) {
  require places.size == graph.node_count, places.get(0) == 0, places.get(outside) == unplaced
  require every node, place in places {
    place == unplaced or is_explored(graph.links, is_in_tree, places, node)
  }

  claim every plan: List<Int> {
    if every number in plan { is_in_tree.get(number) == true } { not graph.is_spanning_tree(plan) }
  }

  prove every plan: List<Int> {
    if graph.is_spanning_tree(plan) {
      any number in plan { is_in_tree.get(number) != true }
    }
  } by {
    leaf_is_reached(graph, plan, places, unplaced)
  }
}
