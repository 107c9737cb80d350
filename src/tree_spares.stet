// The spare links of a minimum spanning tree.
part of detour

// Assesses a tree as `assess_tree` does, and lists its spare links too.
pub fn Graph.watch_tree(self, tree: [Int]) -> Watch fails TreeError | NotOptimal {
  spec problem = Problem { graph: self, trip: none }

  claim succeeds == (@is_spanning_tree(tree) and @is_least_tree_cost(cost_of(@links, tree)))
  claim if succeeds {
    result.problem == problem and result.report.plan.links == tree
  }

  report = @assess_tree(tree)

  // A report doesn't keep the rooted tree, which most callers would have no use for.
  is_in_tree = @mark_links(tree)
  rooted = @root_tree(is_in_tree)
  proof distinct_subset_is_permutation(rooted.links, tree)
  spares = @tree_spares(rooted, is_in_tree)
  prove every spare in spares { problem.is_spare(report, spare) } by {
    tree_spare_is_right(self, report, rooted, spare)
  }

  Watch.new(self, report, spares)
}

// Returns an entry for each link that isn't the tree's, in order of their numbers.
fn Graph.tree_spares(self, rooted: RootedTree, is_in_tree: [Bool]) -> List<Spare> {
  proved require rooted.spans(self) and is_in_tree.size == @links.size
  claim lists_unmarked(is_in_tree, result, @links.size)
  claim every spare in result { is_tree_spare(@links, rooted, spare) }

  joins = Joins.new(rooted.parents, @cuts_by_price(rooted))
  var spares = List<Spare>()
  for number in 0..@links.size {
    if not is_in_tree[number] { spares.push(@tree_spare(rooted, joins, number)) }
  }

  spares
}

// A spare link closes a cycle, and would displace the dearest of the tree's links on it. Only a
// loop has none to displace.
fn Graph.tree_spare(self, rooted: RootedTree, joins: Joins, number: Int) -> Spare {
  proved require rooted.spans(self) and 0 <= number < @links.size
  proved require joins.parents == rooted.parents and are_by_price(@links, rooted, joins.order)
  claim result.link == number and is_tree_spare(@links, rooted, result)

  link = @links[number]
  cut = joins.last_between(rooted.places[link.a], rooted.places[link.b])
    else return Spare.harmless(number, none)
  prove is_displaced_cut(@links, rooted, number, cut)

  displaced = rooted.links[cut - 1]
  Spare.rival(number, link.price, @links[displaced].price, displaced)
}

// The tree's cuts by the rising price of their links. Of links that tie, the lowest comes last.
fn Graph.cuts_by_price(self, rooted: RootedTree) -> List<Int> {
  proved require rooted.spans(self)
  claim lists_cuts(rooted.parents, result) and are_by_price(@links, rooted, result)

  var cuts = List.filled_by(rooted.links.size, at => at + 1)
  prove every cut in 1..=cuts.size { cuts[cut - 1] == cut and cuts.has(cut) }
  cuts.sort_by_int(cut => -rooted.links[cut - 1])
  cuts.sort_by_int(cut => @links[rooted.links[cut - 1]].price)
  cuts
}
