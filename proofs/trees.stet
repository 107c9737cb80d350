// Why no spanning tree is cheaper than a report says.
part of detour

// Whether a link crosses a cut, when each node is at the place that `places` gives it.
spec fn link_crosses(links: [Link], places: [Int], parents: [Int], number: Int, cut: Int) -> Bool {
  crosses(parents, place_a(links, places, number), place_b(links, places, number), cut)
}

spec fn place_a(links: [Link], places: [Int], number: Int) -> Int {
  places.get(links.get(number)?.a else 0) else 0
}

spec fn place_b(links: [Link], places: [Int], number: Int) -> Int {
  places.get(links.get(number)?.b else 0) else 0
}

spec fn is_tree_offer(links: [Link], places: [Int], offer: Offer) -> Bool {
  0 <= offer.link < links.size
    and offer.cost == price_of(links, offer.link)
    and offer.tie_break == 0
    and offer.a == place_a(links, places, offer.link)
    and offer.b == place_b(links, places, offer.link)
}

// Whether a finding is about the tree's link at `at`, and has the cheapest spare link across its
// cut, and the lowest of those.
spec fn is_tree_finding(
  links: [Link],
  rooted: RootedTree,
  is_in_tree: [Bool],
  at: Int,
  finding: Finding,
) -> Bool {
  rooted.links.get(at) == finding.link
    and finding.has_full_range(links, none)
    and (if finding.fallback is :replaced(found) {
      is_in_tree.get(found.bridge) == false
        and link_crosses(links, rooted.places, rooted.parents, found.bridge, at + 1)
        and price_of(links, found.bridge) == price_of(links, finding.link) + found.extra_cost
    } else {
      true
    })
    and every spare in 0..links.size {
      if is_in_tree.get(spare) == false
          and link_crosses(links, rooted.places, rooted.parents, spare, at + 1) {
        finding.fallback is :replaced(best)
          and price_of(links, spare) >= price_of(links, finding.link) + best.extra_cost
          and (spare >= best.bridge or price_of(links, spare) > price_of(links, best.bridge))
      }
    }
}

spec fn are_tree_findings(
  links: [Link],
  rooted: RootedTree,
  is_in_tree: [Bool],
  findings: [Finding],
) -> Bool {
  findings.size == rooted.links.size
    and every at, finding in findings { is_tree_finding(links, rooted, is_in_tree, at, finding) }
}

// What's known once a tree has been accepted.
spec fn is_assessed(
  graph: Graph,
  rooted: RootedTree,
  is_in_tree: [Bool],
  findings: [Finding],
) -> Bool {
  rooted.spans(graph)
    and marks_just(graph.links, is_in_tree, rooted.links)
    and are_tree_findings(graph.links, rooted, is_in_tree, findings)
    and every finding in findings { not finding.is_saving() }
}

proof fn tree_report_is_right(
  graph: Graph,
  tree: [Int],
  rooted: RootedTree,
  is_in_tree: [Bool],
  findings: [Finding],
  report: Report,
) {
  require rooted.spans(graph), tree.size == rooted.links.size
  require marks_just(graph.links, is_in_tree, tree)
  require every number in rooted.links { is_in_tree.get(number) == true }
  require are_tree_findings(graph.links, rooted, is_in_tree, findings)
  require every finding in findings { not finding.is_saving() }
  require is_permutation(report.ranked, findings)
  require report.plan.links == tree, report.plan.cost == cost_of(graph.links, tree)
  claim every finding in report.ranked { finding.has_full_range(graph.links, none) }
  claim every other: List<Int> {
    if graph.is_spanning_tree(other) { report.holds_against(graph.links, other) }
  }

  links = graph.links
  distinct_subset_is_permutation(rooted.links, tree)
  prove every other: List<Int> {
    if graph.is_spanning_tree(other) { report.holds_against(links, other) }
  } by {
    no_tree_is_missed(graph, rooted, is_in_tree, findings, other)
    prove every at, finding in findings { finding.holds_against(links, tree, other) } by {
      distinct_count(rooted.links, at)
      tree_has_no_repeat(graph, other, finding.link)
      range_is_safe(links, tree, other, finding, none)
    }
  }
}

// Any link that crosses a cut is the tree's own, or costs at least what the replacement does.
proof fn crossing_is_no_cheaper(
  graph: Graph,
  rooted: RootedTree,
  is_in_tree: [Bool],
  findings: [Finding],
  number: Int,
  at: Int,
) {
  require is_assessed(graph, rooted, is_in_tree, findings)
  require 0 <= number < graph.links.size, 0 <= at < findings.size
  claim if link_crosses(graph.links, rooted.places, rooted.parents, number, at + 1) {
    number == rooted.links[at]
      or (findings[at].fallback is :replaced(found)
        and found.extra_cost >= 0
        and price_of(graph.links, number)
          >= price_of(graph.links, rooted.links[at]) + found.extra_cost)
  }
}

// A cut's floor can be the price of its link. For a tree without that link, it can be the price of
// the replacement, or anything at all if there's none.
proof fn other_tree_pays_floors(
  graph: Graph,
  rooted: RootedTree,
  is_in_tree: [Bool],
  findings: [Finding],
  other: [Int],
  floors: [Int],
) {
  require is_assessed(graph, rooted, is_in_tree, findings), graph.is_spanning_tree(other)
  require floors.size == findings.size
  require every at, link in rooted.links {
    floors[at] == price_of(graph.links, link)
      or (not other.has(link) and match findings[at].fallback {
        :indispensable => true
        :replaced(found) => floors[at] == price_of(graph.links, link) + found.extra_cost
      })
  }

  claim cost_of(graph.links, other) >= floors.sum()

  links = graph.links
  prove every number in other {
    every cut in 1..=floors.size {
      not link_crosses(links, rooted.places, rooted.parents, number, cut)
        or price_of(links, number) >= floors[cut - 1]
    }
  } by {
    crossing_is_no_cheaper(graph, rooted, is_in_tree, findings, number, cut - 1)
  }

  floors_add_up(graph, links, other, rooted.places, rooted.parents, floors, other)
}

proof fn no_tree_is_missed(
  graph: Graph,
  rooted: RootedTree,
  is_in_tree: [Bool],
  findings: [Finding],
  other: [Int],
) {
  require is_assessed(graph, rooted, is_in_tree, findings), graph.is_spanning_tree(other)
  claim cost_of(graph.links, other) >= cost_of(graph.links, rooted.links)
  claim every finding in findings { finding.bounds_cost_of(graph.links, rooted.links, other) }

  links = graph.links
  prices = rooted.links.map(number => price_of(links, number))
  other_tree_pays_floors(graph, rooted, is_in_tree, findings, other, prices)
  prove every at, finding in findings {
    if not other.has(finding.link) { finding.bounds_cost_of(links, rooted.links, other) }
  } by {
    // With no replacement, a floor above that tree's whole cost shows that there's no such tree.
    rise = match finding.fallback {
      :indispensable => cost_of(links, other) - prices.sum() + 1
      :replaced(found) => found.extra_cost
    }

    floors = prices.with_item_at(at, prices[at] + rise)
    other_tree_pays_floors(graph, rooted, is_in_tree, findings, other, floors)
  }
}

// Whether each of a plan's links costs at least the floor of every cut that it crosses. The floor
// of cut c is floors[c - 1].
spec fn is_above_floors(
  links: [Link],
  places: [Int],
  parents: [Int],
  floors: [Int],
  plan: [Int],
) -> Bool {
  every number in plan {
    every cut in 1..=floors.size {
      not link_crosses(links, places, parents, number, cut)
        or price_of(links, number) >= floors[cut - 1]
    }
  }
}

// A spanning tree that's above the floors costs at least their sum. `links` are the graph's, but
// may have other prices.
//
// The last place is a leaf, and the tree's cheapest link to it pays for its cut. That link is then
// shrunk to a point, which leaves the same problem with one place fewer. `left` is the links that
// haven't been shrunk.
proof fn floors_add_up(
  graph: Graph,
  links: [Link],
  tree: [Int],
  places: [Int],
  parents: [Int],
  floors: [Int],
  left: [Int],
) {
  require have_same_ends(graph.links, links)
  require graph.is_spanning_tree(tree), places.size == graph.node_count, left.size == floors.size
  require every place in places { 0 <= place <= floors.size }
  require every place in 1..=floors.size { places.has(place) and places.has(0) }
  require every number in tree {
    left.has(number) or place_a(links, places, number) == place_b(links, places, number)
  }

  require is_above_floors(links, places, parents, floors, left)
  claim cost_of(links, left) >= floors.sum()
  decreases floors.size

  if floors.size == 0 { return }
  leaf = floors.size
  leaf_is_reached(graph, tree, places, leaf)
  at = cheapest_to_leaf(links, places, left, leaf)
  paid = left[at]
  neighbor = place_a(links, places, paid) + place_b(links, places, paid) - leaf
  prove link_crosses(links, places, parents, paid, leaf)

  // Another link to the leaf now ends at the neighbor. Any cut that it newly crosses is one that
  // the paid link crossed, and that link was no dearer.
  merged = places.map(place => if place == leaf { neighbor } else { place })
  rest = left.without(at)
  prove every number in rest { left.has(number) }

  floors_add_up(graph, links, tree, merged, parents, floors[..leaf - 1], rest)
}

spec fn leads_to_leaf(links: [Link], places: [Int], number: Int, leaf: Int) -> Bool {
  (place_a(links, places, number) == leaf) != (place_b(links, places, number) == leaf)
}

proof fn leaf_is_reached(graph: Graph, tree: [Int], places: [Int], leaf: Int) {
  require graph.is_spanning_tree(tree), places.size == graph.node_count
  require leaf != 0, places.has(leaf), places.has(0)
  claim any number in tree { leads_to_leaf(graph.links, places, number, leaf) }

  sides = places.map(place => place == leaf)
  if places.find(leaf) is some(inside) and places.find(0) is some(outside) {
    prove sides[inside] and not sides[outside]
    prove sides.has(true) and sides.has(false)
    prove any number in tree { sides[graph.links[number].a] != sides[graph.links[number].b] }
  }
}

// The index of a plan's cheapest link to the leaf, or -1 if it has none.
spec fn cheapest_to_leaf(links: [Link], places: [Int], plan: [Int], leaf: Int) -> Int {
  claim -1 <= result < plan.size
  claim result == -1 or leads_to_leaf(links, places, plan[result], leaf)
  claim every number in plan {
    if leads_to_leaf(links, places, number, leaf) {
      result >= 0 and price_of(links, plan[result]) <= price_of(links, number)
    }
  }

  last = plan.last() else return -1
  best = cheapest_to_leaf(links, places, plan[..plan.size - 1], leaf)
  is_better = best == -1 or price_of(links, last) < price_of(links, plan[best])
  if leads_to_leaf(links, places, last, leaf) and is_better { plan.size - 1 } else { best }
}

// It takes a link to join each place after the first. As in floors_add_up, one that reaches the
// last place is shrunk to a point.
proof fn places_need_links(graph: Graph, tree: [Int], places: [Int], leaf: Int, left: [Int]) {
  require graph.is_spanning_tree(tree), places.size == graph.node_count
  require every place in places { 0 <= place <= leaf }
  require every place in 1..=leaf { places.has(place) and places.has(0) }
  require every number in tree {
    left.has(number) or place_a(graph.links, places, number) == place_b(graph.links, places, number)
  }

  claim left.size >= leaf
  decreases max(leaf, 0)

  if leaf <= 0 { return }
  links = graph.links
  leaf_is_reached(graph, tree, places, leaf)
  at = cheapest_to_leaf(links, places, left, leaf)
  neighbor = place_a(links, places, left[at]) + place_b(links, places, left[at]) - leaf
  merged = places.map(place => if place == leaf { neighbor } else { place })
  rest = left.without(at)
  places_need_links(graph, tree, merged, leaf - 1, rest)
}

proof fn tree_has_no_repeat(graph: Graph, tree: [Int], link: Int) {
  require graph.is_spanning_tree(tree)
  claim tree.count_of(link) <= 1

  if tree.count_of(link) <= 1 { return }
  at = tree.find(link) else return
  rest = tree.without(at)
  nodes = range_list(0, graph.node_count)
  prove every node in 0..graph.node_count { nodes[node] == node and nodes.has(node) }
  places_need_links(graph, tree, nodes, graph.node_count - 1, rest)
}
