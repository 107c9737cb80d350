// Quotes for several links at once.
import detour { Link, Plan, Watch }
import random
import ./model {
  Kind, all_routes, all_trees, any_best, cost_of, graph_of, least_cost, random_graph, random_prices,
  repriced_all,
}
import ./samples { quote_of, watched_route, watched_tree }

// Asks one watch many quotes, each in two orders. `plans` has all that there are, and a tree's
// links are in order of their numbers.
fn expect_right_quotes_of_several(
  edit rng: random.Rng,
  links: [Link],
  plans: [List<Int>],
  kind: Kind,
  watch: Watch,
) {
  plan = watch.report.plan
  for _ in 0..10 {
    var prices = random_prices(edit rng, links, kind.lowest_tried)
    (quoted, answer) = (repriced_all(links, prices), watch.quote_several(prices))
    expect plans.has(if kind is :tree { answer.links.sorted() } else { answer.links })
    expect answer.cost == least_cost(quoted, plans) and answer.cost == cost_of(quoted, answer.links)
    expect answer.links == plan.links or answer.cost < cost_of(quoted, plan.links)

    rng.shuffle(edit prices)
    expect watch.quote_several(prices) == answer
  }

  expect watch.quote_several([]) == plan
}

test "a quote for several links gives the route itself while that's best, even if another ties" {
  watch = watched_route()
  expect quote_of(watch, [(0, 3), (2, 8)]) == Plan { links: [0, 1, 3], cost: 7 }
  expect quote_of(watch, [(1, 4), (5, 0)]) == Plan { links: [0, 1, 3], cost: 7 }
  expect quote_of(watch, []) == Plan { links: [0, 1, 3], cost: 6 }
}

test "a quote for several links that leaves their ranges gives the best route" {
  watch = watched_route()
  expect quote_of(watch, [(1, 5), (2, 5)]) == Plan { links: [2, 3], cost: 6 }
  expect quote_of(watch, [(2, 5), (1, 5)]) == Plan { links: [2, 3], cost: 6 }
  expect quote_of(watch, [(1, 5), (4, 6)]) == Plan { links: [0, 1, 3], cost: 8 }
  expect quote_of(watch, [(4, 3)]) == Plan { links: [0, 4], cost: 5 }
}

test "quotes for several of a tree's links are each answered from today's prices" {
  watch = watched_tree()
  answer = quote_of(watch, [(0, 9), (4, 4), (5, -3)])
  expect answer.links.sorted() == [3, 4, 5] and answer.cost == 9
  expect quote_of(watch, [(0, 6), (2, -4)]) == Plan { links: [2, 1, 0], cost: 7 }
}

test "prices that are each within range give another plan, if together they make it cheaper" {
  (route, tree) = (watched_route(), watched_tree())
  expect route.quote(each(1, 4), 4).links == [0, 1, 3]
  expect quote_of(route, [(1, 4), (4, 4)]) == Plan { links: [0, 4], cost: 6 }

  expect tree.quote(each(0, 3), each(6, 7)).links == [2, 1, 0]
  answer = quote_of(tree, [(0, 7), (3, 6)])
  expect answer.links.sorted() == [1, 2, 3] and answer.cost == 9
}

test "links that are each harmless can beat a route together" {
  watch = graph_of(3, [(0, 1, 4), (0, 2, 4), (2, 1, 4)]).watch_route(0, 1, [0])
  plan = Plan { links: [0], cost: 4 }
  link = each(1, 2)
  expect watch.spare(link)?.standing == :harmless and watch.quote(link, 0) == plan
  expect quote_of(watch, [(1, 2), (2, 2)]) == plan
  expect quote_of(watch, [(1, 1), (2, 1)]) == Plan { links: [1, 2], cost: 2 }
}

test "a quote for several links is refused for the first reason that applies" {
  watch = watched_route()
  expect quote_of(watch, [(4, -1), (9, 1), (6, 1)]) fails :no_such_link(6)
  expect quote_of(watch, [(4, -1), (4, 3)]) fails :named_twice(4)
  expect quote_of(watch, [(4, 5), (4, 5)]) fails :named_twice(4)
  expect quote_of(watch, [(2, 1 << 62), (4, -1)]) fails :negative_price
}

test "a refusal names the lowest link that's missing, or else the lowest that's named twice" {
  watch = each(watched_route(), watched_tree())
  expect quote_of(watch, [(0, 1), (0, 1), (9, 1), (9, 1)]) fails :no_such_link(9)
  expect quote_of(watch, [(Int.max_value(), 1), (-1, 1), (Int.min_value(), 1)]) fails :no_such_link(
    Int.min_value()
  )
  expect quote_of(watch, [(4, 1), (4, 2), (2, 1), (0, 1), (2, 1)]) fails :named_twice(2)
}

test "the limit is judged with all the new prices in place" {
  (route, tree) = (watched_route(), watched_tree())
  expect quote_of(route, [(2, (1 << 62) - 12), (5, 0)]) == Plan { links: [0, 1, 3], cost: 6 }
  expect quote_of(route, [(2, (1 << 62) - 13), (5, 2)]) fails :prices_too_large

  price = each(Int.min_value(), Int.max_value())
  expect quote_of(tree, [(5, price), (6, price)]) fails :prices_too_large
}

test "a plan with no links is the answer to any quote that's allowed" {
  nothing = Plan { links: [], cost: 0 }
  loops = graph_of(1, [(0, 0, 1), (0, 0, 2)])
  expect quote_of(loops.watch_route(0, 0, []), [(0, 0), (1, 0)]) == nothing
  expect quote_of(loops.watch_tree([]), [(0, -5), (1, 0)]) == nothing
  expect quote_of(graph_of(0, []).watch_tree([]), []) == nothing
}

test "a quote that names one link is refused as it is alone" {
  watch = watched_route()
  expect quote_of(watch, [(6, -1)]) fails :no_such_link(6)
  expect quote_of(watch, [(4, Int.min_value())]) fails :negative_price
  expect quote_of(watch, [(2, (1 << 62) - 12)]) fails :prices_too_large
}

test "a quote for several links gives the cheapest of all routes, in any order" (seed: u32) {
  var rng = random.new(seed)
  graph = random_graph(edit rng, 7, 0)
  for to in 0..graph.node_count {
    routes = all_routes(graph.links, 0, to)
    route = any_best(edit rng, graph.links, routes) else continue
    watch = graph.watch_route(0, to, route)
    expect_right_quotes_of_several(edit rng, graph.links, routes, :route, watch)
  }
}

test "a quote for several links gives the cheapest of all trees, in any order" (seed: u32) {
  var rng = random.new(seed)
  graph = random_graph(edit rng, 6, -2)
  trees = all_trees(graph)
  tree = any_best(edit rng, graph.links, trees) else return
  expect_right_quotes_of_several(edit rng, graph.links, trees, :tree, graph.watch_tree(tree))
}
