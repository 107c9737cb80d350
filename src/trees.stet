// Minimum spanning trees.
part of detour

// Returns a cheapest spanning tree, or none if the graph isn't connected. This is Kruskal's
// algorithm, so the links come cheapest first.
pub fn Graph.cheapest_tree(self) -> Plan? {
  var by_price = List.filled_by(@links.size, number => number)
  by_price.sort_by_int(number => @links[number].price)

  var pieces = UnionFind.new(), tree = Plan { links: [], cost: 0 }
  for number in by_price {
    link = @links[number]
    if pieces.union(link.a, link.b) {
      tree.links.push(number)
      tree.cost += link.price
    }
  }

  if tree.links.size < @node_count - 1 { none } else { tree }
}
