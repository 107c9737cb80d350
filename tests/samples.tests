// The two watches that the worked examples share, and a short way to quote several links.
import detour { NewPrice, Plan, Watch }
import ./model { graph_of }

// The route 0 - 1 - 2 - 3. Links 2 and 4 each skip one of its nodes, and link 5 is a dead end.
pub fn watched_route() -> Watch {
  graph = graph_of(5, [(0, 1, 2), (1, 2, 3), (0, 2, 9), (2, 3, 1), (1, 3, 5), (1, 4, 1)])
  graph.watch_route(0, 3, [0, 1, 3])
}

// The tree 0 - 1 - 2 - 3. Links 3 and 4 each skip one of its nodes, link 5 is beside link 2, and
// link 6 is a loop.
pub fn watched_tree() -> Watch {
  graph =
    graph_of(4, [(0, 1, 5), (1, 2, 5), (2, 3, -2), (0, 2, 8), (1, 3, 5), (3, 2, 1), (3, 3, -7)])
  graph.watch_tree([2, 1, 0])
}

// Each pair is a link and its new price.
pub fn quote_of(watch: Watch, prices: [(Int, Int)]) -> Plan {
  watch.quote_several(prices.map(((link, price)) => NewPrice { link, price }))
}
