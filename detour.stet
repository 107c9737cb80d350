// Says, for each link on a shortest route or a minimum spanning tree, what replaces it when it
// fails and how far its price can move first.

pub module

import graph { UnionFind }

part src/graphs, src/search, src/routes, src/trees
