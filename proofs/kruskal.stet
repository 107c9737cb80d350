// Why Kruskal's algorithm finds a cheapest spanning tree.
//
// A piece is named by its root, which is its lowest node. When two pieces merge, the higher root
// hangs from the lower, so the merges form a rooted tree whose cuts are the pieces as they were. No
// link leaves such a piece for less than its merge cost, so those costs are floors for any tree.
part of detour

// The cost of merging node n's piece into its parent's is floors[n - 1]. It's 0 while n is a root.
spec data Merges { roots: [Int], parents: [Int], floors: [Int] }

spec fn no_merges(node_count: Int) -> Merges {
  nodes = range_list(0, node_count)
  Merges { roots: nodes, parents: nodes, floors: range_list(1, max(node_count, 1)).map(_ => 0) }
}

spec fn Merges.root(self, node: Int) -> Int { @roots.get(node) else 0 }

spec fn Merges.after(self, link: Link) -> Merges {
  low = min(@root(link.a), @root(link.b))
  high = max(@root(link.a), @root(link.b))
  if not (0 <= low < high < @parents.size and high <= @floors.size) { return self }
  Merges {
    roots: @roots.map(root => if root == high { low } else { root }),
    parents: @parents.with_item_at(high, low),
    floors: @floors.with_item_at(high - 1, link.price),
  }
}

// Whether the nodes below each root are just those of its piece.
spec fn Merges.have_pieces(self, node_count: Int) -> Bool {
  @roots.size == node_count
    and @parents.size == node_count
    and @floors.size == max(node_count - 1, 0)
    and (every node, root in @roots { 0 <= root <= node and @parents[root] == root })
    and (every node, parent in @parents { 0 <= parent <= node })
    and every top in 0..node_count {
      if @parents[top] == top {
        every node, root in @roots { is_below(@parents, node, top) == (root == top) }
      }
    }
}

spec fn Merges.have_floors(self, links: [Link]) -> Bool {
  every cut in 1..@parents.size {
    if @parents[cut] == cut {
      @floors.get(cut - 1) == 0
    } else {
      every link in links {
        not crosses(@parents, link.a, link.b, cut) or link.price >= (@floors.get(cut - 1) else 0)
      }
    }
  }
}

// Whether the tree's links join each node to its root.
spec fn Merges.are_joined(self, links: [Link], tree: [Int]) -> Bool {
  every sides: List<Bool> {
    if sides.size == @roots.size and keeps_sides(links, tree, sides) {
      every node, root in @roots { sides.get(node) == sides.get(root) }
    }
  }
}

spec fn keeps_sides(links: [Link], plan: [Int], sides: [Bool]) -> Bool {
  every number in plan {
    links.get(number) is some(link) and sides.get(link.a) == sides.get(link.b)
  }
}

spec fn Merges.count(self) -> Int {
  range_list(0, @parents.size).count(node => @parents.get(node) != node)
}

// What's known once the links in `done` have been tried, and those in `tree` taken.
spec fn Merges.are_sound(self, graph: Graph, tree: [Int], done: [Int]) -> Bool {
  @have_pieces(graph.node_count)
    and @have_floors(graph.links)
    and @are_joined(graph.links, tree)
    and @floors.sum() == cost_of(graph.links, tree)
    and @count() == tree.size
    and tree.all_distinct(number => number)
    and (every number in tree { done.has(number) })
    and every number in done {
      graph.links.get(number) is some(link) and @root(link.a) == @root(link.b)
    }
}

proof fn merging_starts(graph: Graph, by_price: [Int]) {
  claim no_merges(graph.node_count).are_sound(graph, [], by_price[..0])
}

proof fn below_after_merge(parents: [Int], low: Int, high: Int, node: Int, cut: Int) {
  require 0 <= low < high < parents.size, parents[low] == low, parents[high] == high
  claim is_below(parents.with_item_at(high, low), node, cut)
    == (is_below(parents, node, cut) or (cut == low and is_below(parents, node, high)))
  decreases max(node, 0)

  if 0 < node < parents.size and 0 <= parents[node] < node {
    below_after_merge(parents, low, high, parents[node], cut)
  }
}

proof fn merging_goes_on(graph: Graph, merges: Merges, tree: [Int], done: [Int], number: Int) {
  require merges.are_sound(graph, tree, done), 0 <= number < graph.links.size
  require every other in 0..graph.links.size {
    done.has(other) or graph.links[other].price >= graph.links[number].price
  }

  spec link = graph.links[number]
  spec taken = if merges.root(link.a) == merges.root(link.b) { tree } else { tree + [number] }
  claim merges.after(link).are_sound(graph, taken, done + [number])

  low = min(merges.root(link.a), merges.root(link.b))
  high = max(merges.root(link.a), merges.root(link.b))
  if low == high { return }

  next = merges.after(link)
  prove every node in 0..graph.node_count {
    every cut in 0..graph.node_count {
      is_below(next.parents, node, cut)
        == (is_below(merges.parents, node, cut) or (cut == low and merges.roots[node] == high))
    }
  } by {
    below_after_merge(merges.parents, low, high, node, cut)
  }

  prove next.have_pieces(graph.node_count)
  prove next.have_floors(graph.links)
  prove next.are_joined(graph.links, taken)
  count_differs_at(
    range_list(0, graph.node_count),
    high,
    node => merges.parents.get(node) != node,
    node => next.parents.get(node) != node,
  )
}

proof fn merging_ends(graph: Graph, merges: Merges, tree: [Int], done: [Int]) {
  require merges.are_sound(graph, tree, done)
  require every number in 0..graph.links.size { done.has(number) }
  claim if tree.size >= graph.node_count - 1 { graph.is_spanning_tree(tree) }
  claim every other: List<Int> {
    if graph.is_spanning_tree(other) {
      tree.size >= graph.node_count - 1
        and cost_of(graph.links, other) >= cost_of(graph.links, tree)
    }
  }

  if graph.node_count == 0 { return }
  nodes = range_list(0, graph.node_count)
  count_differs_at(
    nodes,
    0,
    node => merges.parents.get(node) != node,
    node => node == 0 or merges.parents.get(node) != node,
  )
  if nodes.first_where(node => node != 0 and merges.parents[node] == node) is some(top) {
    // A second piece is left, which no link leaves.
    prove tree.size < graph.node_count - 1
    prove merges.roots[top] == top and merges.roots[0] == 0
    prove every number in 0..graph.links.size {
      not leads_to_leaf(graph.links, merges.roots, number, top)
    }

    prove every other: List<Int> { not graph.is_spanning_tree(other) } by {
      if graph.is_spanning_tree(other) { leaf_is_reached(graph, other, merges.roots, top) }
    }
  } else {
    prove tree.size == graph.node_count - 1
    prove every node in 1..graph.node_count { nodes[node] == node and merges.parents[node] != node }
    prove every root in merges.roots { root == 0 }
    prove every sides: List<Bool> {
      if sides.size == graph.node_count and keeps_sides(graph.links, tree, sides) {
        every side in sides { side == sides[0] }
      }
    }

    prove graph.is_spanning_tree(tree)
    prove every other: List<Int> {
      if graph.is_spanning_tree(other) { cost_of(graph.links, other) >= merges.floors.sum() }
    } by {
      prove every node in 0..graph.node_count { nodes[node] == node and nodes.has(node) }
      floors_add_up(graph, graph.links, other, nodes, merges.parents, merges.floors, other)
    }
  }
}
