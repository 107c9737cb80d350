// Minimum spanning trees.
part of detour

pub type TreeError = no_such_link(Int) | leaves_out(Int) | too_many_links

TreeError is Shown {
  fn text(self) -> Text {
    match self {
      :no_such_link(link) => "there's no link {link}"
      :leaves_out(node) => "the tree doesn't join node {node} to node 0"
      :too_many_links => "the tree has a cycle, or lists a link twice"
    }
  }
}

// Returns a cheapest spanning tree, or none if the graph isn't connected. This is Kruskal's
// algorithm, so the links come cheapest first.
pub fn Graph.cheapest_tree(self) -> Plan? {
  claim if result is some(best) { @is_cheapest_tree(best) }
  claim if result is none {
    every other: List<Int> { not @is_spanning_tree(other) }
  }

  var by_price = List.filled_by(@links.size, number => number)
  prove every number in 0..@links.size { by_price[number] == number and by_price.has(number) }
  by_price.sort_by_int(number => @links[number].price)

  var pieces = UnionFind.new(), tree = Plan { links: [], cost: 0 }
  spec var merges = no_merges(@node_count)
  proof merging_starts(self, by_price)
  for at, number in by_price {
    invariant merges.are_sound(self, tree.links, by_price[..at])
    invariant every node, root in merges.roots { pieces.smallest_in_set(node) == root }
    invariant tree.cost == cost_of(@links, tree.links)

    link = @links[number]
    prove every other in 0..@links.size {
      by_price[..at].has(other) or @links[other].price >= link.price
    }

    proof merging_goes_on(self, merges, tree.links, by_price[..at], number)
    proof if merges.root(link.a) != merges.root(link.b) {
      distinct_links_fit(@links, tree.links + [number])
    }

    spec merges = merges.after(link)
    if pieces.union(link.a, link.b) {
      tree.links.push(number)
      tree.cost += link.price
    }
  }

  proof merging_ends(self, merges, tree.links, by_price)
  if tree.links.size < @node_count - 1 { none } else { tree }
}

// Says what replaces each link of a minimum spanning tree. The links may be in any order.
pub fn Graph.assess_tree(self, tree: [Int]) -> Report fails TreeError | NotOptimal {
  claim if succeeds { @is_spanning_tree(tree) and result.describes(@links, tree) }
  claim if succeeds { result.kind is :tree }
  claim if succeeds {
    every finding in result.ranked {
      finding.mends(self, tree) and finding.has_lowest_bridge(self, tree)
    }
  }

  // Together, these two say that a cheapest tree is never refused.
  claim (fails TreeError(_)) == not @is_spanning_tree(tree)
  claim if fails NotOptimal(refusal) {
    @is_cheapest_tree(refusal.cheaper) and refusal.cheaper.cost < cost_of(@links, tree)
  }

  claim if succeeds {
    every finding in result.ranked {
      if finding.fallback is :replaced(found) {
        result.links_without(finding) == mended(tree, finding.link, found.bridge)
          and finding.loses_above_range(@links, tree, result.links_without(finding))
      }
    }
  }

  claim if succeeds {
    every finding in result.ranked { finding.has_full_range(@links, none) }
  }

  claim if succeeds {
    every other: List<Int> {
      if @is_spanning_tree(other) { result.holds_against(@links, other) }
    }
  }

  if tree.find_where(number => not @has_link(number)) is some(at) {
    fail TreeError.no_such_link(tree[at])
  }

  is_in_tree = @mark_links(tree)
  rooted = @root_tree(is_in_tree)
  if tree.size != rooted.links.size { fail TreeError.too_many_links }

  findings = @tree_findings(rooted, is_in_tree)
  proof bridges_mend(self, tree, rooted, is_in_tree, findings)

  // A tree is a cheapest one exactly when no single swap improves it.
  if findings.any(finding => finding.is_saving()) {
    fail NotOptimal { cheaper: @cheapest_tree() else panic("a graph with a tree is connected") }
  }

  proof mended_costs_fit(self, tree, findings)

  // Summed in an i128, so that only the total has to be shown to fit.
  plan = Plan { links: tree, cost: Int(tree.sum(number => i128(@links[number].price))) }
  spec unranked = findings
  report = Report.new(plan, findings, :tree)
  proof tree_report_is_right(self, tree, rooted, is_in_tree, unranked, report)
  proof ranges_are_widest(@links, report, none)
  report
}

// Returns a finding for each of the tree's links, in the same order.
fn Graph.tree_findings(self, rooted: RootedTree, is_in_tree: [Bool]) -> List<Finding> {
  proved require rooted.spans(self) and is_in_tree.size == @links.size
  claim are_tree_findings(@links, rooted, is_in_tree, result)

  offers = @tree_offers(rooted, is_in_tree)
  bridges = cheapest_crossings(rooted.parents, offers)
  var findings = List<Finding>()
  for at, link in rooted.links {
    invariant findings.size == at

    price = @links[link].price
    replacement = bridges[at + 1].map(offer => Replacement {
      bridge: offer.link,
      extra_cost: offer.cost - price,
    })

    finding = Finding.new(link, price, none, replacement)
    findings.push(finding)
  }

  findings
}

// A spanning tree that hangs from node 0, in the form that cuts.stet works on. Node n is at
// places[n], and links[p - 1] joins place p to parents[p].
data RootedTree { places: List<Int>, parents: List<Int>, links: List<Int> }

// Whether each node has a place of its own, and each link joins a place to its parent.
spec fn RootedTree.spans(self, graph: Graph) -> Bool {
  @places.size == graph.node_count
    and @parents.size == graph.node_count
    and @links.size == max(graph.node_count - 1, 0)
    and is_rooted(@parents)
    and (every place in @places { 0 <= place < @parents.size })
    and (every place in 0..@parents.size { @places.has(place) })
    and (every a in 0..@places.size {
      every b in 0..a { @places[a] != @places[b] }
    })
    and every at, number in @links {
      has_ends_at(graph.links, @places, number, at + 1, @parents[at + 1])
    }
}

// Whether a link's ends are at these two places, either way round.
spec fn has_ends_at(links: [Link], places: [Int], number: Int, first: Int, second: Int) -> Bool {
  link = links.get(number) else return false
  a = places.get(link.a) else return false
  b = places.get(link.b) else return false
  (a == first and b == second) or (a == second and b == first)
}

// Whether `nodes` has the node at each place that's been given out.
spec fn are_inverse(places: [Int], nodes: [Int]) -> Bool {
  (every place, node in nodes { places.get(node) == place })
    and every node, place in places { place == unplaced or nodes.get(place) == node }
}

// Whether each marked link at a node leads to one that has a place.
spec fn is_explored(links: [Link], is_in_tree: [Bool], places: [Int], node: Int) -> Bool {
  every number in 0..links.size {
    is_in_tree.get(number) != true
      or not is_end(links, number, node)
      or (places.get(across(links, number, node)) is some(place) and place != unplaced)
  }
}

const unplaced = -1

// Numbers the nodes breadth first, along the marked links. A link that closes a cycle is left out.
fn Graph.root_tree(self, is_in_tree: [Bool]) -> RootedTree fails TreeError {
  proved require is_in_tree.size == @links.size
  claim terminates
  claim if fails {
    every plan: List<Int> {
      if every number in plan { is_in_tree.get(number) == true } { not @is_spanning_tree(plan) }
    }
  }

  claim if succeeds { result.spans(self) }
  claim if succeeds {
    every number in result.links { is_in_tree.get(number) == true }
  }

  if @node_count == 0 { return RootedTree { places: [], parents: [], links: [] } }

  var places = List.filled(@node_count, unplaced), nodes: List<Int> = [0]
  var parents: List<Int> = [0], links = List<Int>(), parent = 0
  places[0] = 0
  while parent < nodes.size {
    invariant places.size == @node_count and are_inverse(places, nodes)
    invariant parents.size == nodes.size and links.size == nodes.size - 1 and is_rooted(parents)
    invariant every at, number in links {
      is_in_tree.get(number) == true
        and has_ends_at(@links, places, number, at + 1, parents[at + 1])
    }

    invariant every other, place in places {
      not 0 <= place < parent or is_explored(@links, is_in_tree, places, other)
    }

    decreases places.count_of(unplaced) + nodes.size - parent

    node = nodes[parent]
    spec work_left = places.count_of(unplaced) + nodes.size
    for at, number in @links_at[node] {
      invariant places.count_of(unplaced) + nodes.size == work_left

      invariant every done in @links_at[node][..at] {
        is_in_tree.get(done) != true or places[@links[done].other_end(node)] != unplaced
      }

      if not is_in_tree[number] { continue }
      child = @links[number].other_end(node)
      if places[child] != unplaced { continue }
      places[child] = nodes.size
      nodes.push(child)
      parents.push(parent)
      links.push(number)
    }

    parent += 1
  }

  if places.find(unplaced) is some(node) {
    proof unplaced_node_is_cut_off(self, is_in_tree, places, node)
    fail :leaves_out(node)
  }

  proof pigeonhole_in_range(places, place => place, 0, nodes.size)
  proof pigeonhole_in_range(nodes, node => node, 0, places.size)
  RootedTree { places, parents, links }
}

// Each link outside the tree offers to stand in, at its own price.
fn Graph.tree_offers(self, rooted: RootedTree, is_in_tree: [Bool]) -> List<Offer> {
  proved require rooted.places.size == @node_count and is_in_tree.size == @links.size
  claim are_in_link_order(result)
  claim every offer in result {
    is_in_tree.get(offer.link) == false and is_tree_offer(@links, rooted.places, offer)
  }

  claim every number in 0..@links.size {
    is_in_tree.get(number) == true or any offer in result { offer.link == number }
  }

  var offers = List<Offer>()
  for number, link in @links {
    if is_in_tree[number] { continue }
    (a, b) = (rooted.places[link.a], rooted.places[link.b])
    offers.push(Offer { link: number, a, b, cost: link.price })
  }

  offers
}
