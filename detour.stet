// Says, for each link on a shortest route or a minimum spanning tree, what replaces it when it
// fails and how far its price can move first. For each link that the plan doesn't use, it says how
// far the price can fall before another plan wins.

pub module

must not panic
must terminate

import graph { UnionFind }

part src/graphs, src/reports, src/search, src/cuts, src/routes, src/trees
part src/watches, src/route_spares, src/joins, src/tree_spares, src/quotes
part src/terms, src/watch_terms, src/former_terms, proofs/plans, proofs/limits
part proofs/search, proofs/following, proofs/passages, proofs/routes, proofs/detours
part proofs/trees, proofs/mending, proofs/kruskal
part proofs/watches, proofs/route_spares, proofs/joins, proofs/tree_spares, proofs/quotes
