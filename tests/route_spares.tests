import detour { NotOptimal, Plan, Rival, RouteError, max_total_price }
import random
import ./model {
  all_routes, best_plans, cost_and_new_links, expect_right_watch, graph_of, random_graph,
  summary_of,
}
import ./samples { quote_of, watched_route }

test "a route's rivals are listed by rising margin, and then its harmless links" {
  watch = watched_route()
  expect watch.report.plan == Plan { links: [0, 1, 3], cost: 6 }
  expect summary_of(watch) == [(4, 4, 1), (2, 5, 4), (5, 0, none)]
  expect watch.spare(4)?.standing == :rival(Rival { margin: 1, displaces: none })
  expect watch.challenger(4) == Plan { links: [0, 4], cost: 7 }
  expect watch.challenger(2) == Plan { links: [2, 3], cost: 10 }
  expect watch.challenger(5) is none
  expect watch.spare(each(1, 6, -1)) is none
}

test "a link that ties today is a rival, and one that only ties when it's free is harmless" {
  graph = graph_of(3, [(0, 1, 4), (0, 2, 4), (2, 1, 3), (1, 0, 4)])
  watch = graph.watch_route(0, 1, [0])
  expect summary_of(watch) == [(3, 4, 0), (1, 1, 3), (2, 0, none)]
  expect watch.challenger(1) == Plan { links: [1, 2], cost: 7 }
  expect summary_of(graph.watch_route(0, 0, []))
    == [(0, 0, none), (1, 0, none), (2, 0, none), (3, 0, none)]
}

test "a link that can't be reached is harmless, and its price still can't be negative" {
  watch = graph_of(4, [(0, 1, 3), (2, 3, 1), (0, 1, 5), (1, 1, 2)]).watch_route(0, 1, [0])
  expect summary_of(watch) == [(2, 3, 2), (1, 0, none), (3, 0, none)]
  expect watch.quote(1, 0) == Plan { links: [0], cost: 3 }
  expect watch.quote(1, -1) fails :negative_price
  expect quote_of(watch, [(1, 0), (2, 2)]) == Plan { links: [2], cost: 2 }
}

test "a route with no spare link has an empty watch list" {
  expect graph_of(2, [(0, 1, 7)]).watch_route(0, 1, [0]).spares.is_empty()
}

test "a challenger may cross its link against the way that a detour does" {
  // Node 3 is best reached from the start, and node 1 along the route. Yet a cheap link 4 would be
  // taken from 1 to 3.
  graph = graph_of(4, [(0, 1, 1), (1, 2, 9), (0, 3, 9), (3, 2, 2), (3, 1, 20)])
  watch = graph.watch_route(0, 2, [0, 1])
  expect watch.spare(4)?.prices.lowest == 7
  expect watch.challenger(4) == Plan { links: [0, 4, 3], cost: 23 }
}

test "a route that's refused gets no watch list" {
  graph = graph_of(3, [(0, 1, 0), (0, 1, 1)])
  expect graph.watch_route(0, 1, [1]) fails NotOptimal { cheaper: Plan { links: [0], cost: 0 } }
  expect graph.watch_route(0, 1, [0, 0, 0]) fails RouteError.revisits(0)
  expect graph.watch_route(0, 2, [0]) fails RouteError.ends_at(1)
  expect graph_of(3, [(0, 1, 1), (2, 2, -1)])
    .watch_route(0, 1, [0]) fails RouteError.negative_price(1)
}

test "a route is refused for its start, then its end, and then a negative price" {
  graph = graph_of(2, [(0, 1, 1), (0, 1, -1)])
  expect graph.assess_route(5, 7, [9]) fails RouteError.no_such_node(5)
  expect graph.assess_route(0, 7, [9]) fails RouteError.no_such_node(7)
  expect graph.assess_route(0, 1, [9]) fails RouteError.negative_price(1)

  expect graph.watch_route(5, 7, [9]) fails RouteError.no_such_node(5)
  expect graph.watch_route(0, 7, [9]) fails RouteError.no_such_node(7)
  expect graph.watch_route(0, 1, [9]) fails RouteError.negative_price(1)
}

test "a route's largest prices don't overflow" {
  large = max_total_price - 1
  expect summary_of(graph_of(2, [(0, 1, 1), (0, 1, large)]).watch_route(0, 1, [0]))
    == [(1, 1, large - 1)]

  // The ways to and from the loop both take the dear link.
  expect summary_of(graph_of(3, [(0, 1, 1), (1, 2, large), (2, 2, 0)]).watch_route(0, 1, [0]))
    == [(1, 0, none), (2, 0, none)]
}

test "every best route gets the right watch list" (seed: u32) {
  var rng = random.new(seed)
  graph = random_graph(edit rng, 8, 0)
  from = rng.below(graph.node_count)
  for to in 0..graph.node_count {
    routes = all_routes(graph.links, from, to)
    for route in best_plans(graph.links, routes) {
      watch = graph.watch_route(from, to, route)
      expect watch.report.ranked == graph.assess_route(from, to, route).ranked
      expect_right_watch(graph.links, routes, :route, watch)

      // A challenger's links are in order, and as few as can be are off the route.
      for spare in watch.spares {
        challenger = watch.challenger(spare.link) else continue
        users = routes.filter(other => other.has(spare.link))
        expect users.has(challenger.links)
        expect cost_and_new_links(graph.links, route, challenger.links)
          == users.map(other => cost_and_new_links(graph.links, route, other)).min()
      }
    }
  }
}
