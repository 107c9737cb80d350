// The spare links of a minimum spanning tree.
part of detour

// Assesses a tree as `assess_tree` does, and lists its spare links too.
pub fn Graph.watch_tree(self, tree: [Int]) -> Watch fails TreeError | NotOptimal {
  report = @assess_tree(tree)

  // A report doesn't keep the rooted tree, which most callers would have no use for.
  is_in_tree = @mark_links(tree)
  rooted = @root_tree(is_in_tree)
  spares = @tree_spares(rooted, is_in_tree)
  Watch.new(self, report, spares)
}

// Returns an entry for each link that isn't the tree's, in order of their numbers.
//
// A spare link closes a cycle, and would displace the dearest of the tree's links on it. Only a
// loop has none to displace.
fn Graph.tree_spares(self, rooted: RootedTree, is_in_tree: [Bool]) -> List<Spare> {
  joins = Joins.new(rooted.parents, @cuts_by_price(rooted))
  var spares = List<Spare>()
  for number, link in @links {
    if is_in_tree[number] { continue }
    if joins.last_between(rooted.places[link.a], rooted.places[link.b]) is some(cut) {
      displaced = rooted.links[cut - 1]
      spares.push(Spare.rival(number, link.price, @links[displaced].price, displaced))
    } else {
      spares.push(Spare.harmless(number, none))
    }
  }

  spares
}

// The tree's cuts by the rising price of their links. Of links that tie, the lowest comes last.
fn Graph.cuts_by_price(self, rooted: RootedTree) -> List<Int> {
  var cuts = List.filled_by(rooted.links.size, at => at + 1)
  cuts.sort_by_int(cut => -rooted.links[cut - 1])
  cuts.sort_by_int(cut => @links[rooted.links[cut - 1]].price)
  cuts
}
