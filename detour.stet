// Says, for each link on a shortest route or a minimum spanning tree, what replaces it when it
// fails and how far its price can move first.

pub module

part src/graphs, src/search, src/routes
