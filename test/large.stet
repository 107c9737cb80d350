// Runs large graphs through the package, and prints how long each takes. The shapes are the ones
// that would take hours if each link were solved again by itself, or each cut were climbed afresh.
import detour { Graph, Link, NewPrice, Plan, Report, Rival, Watch }
import random

// Two rails that are joined by rungs, so that the route is long and the tree is deep. Each link
// that jumps from one end towards the other crosses most of the cuts.
fn ladder(edit rng: random.Rng, node_count: Size) -> Graph {
  var links = List<Link>()
  for node in 0..node_count - 2 {
    links.push(Link { a: node, b: node + 2, price: rng.between(1, 9) })
    if node % 2 == 0 {
      links.push(Link { a: node, b: node + 1, price: rng.between(10, 99) })
    }

    if node % 2 == 1 {
      links.push(Link { a: node / 4, b: node_count - 1 - node / 4, price: 9 * node_count })
    }
  }

  Graph(node_count, links)
}

fn grid(edit rng: random.Rng, side: Size, highest_price: Int) -> Graph {
  var links = List<Link>()
  for node in 0..side * side {
    if node % side > 0 {
      links.push(Link { a: node - 1, b: node, price: rng.between(0, highest_price) })
    }

    if node >= side {
      links.push(Link { a: node - side, b: node, price: rng.between(0, highest_price) })
    }
  }

  Graph(side * side, links)
}

// The graph with one link turned into a loop, which no plan uses, so the others keep their numbers.
fn broken(graph: Graph, link: Int) -> Graph {
  var links = copy graph.links
  links[link].b = links[link].a
  Graph(graph.node_count, links)
}

fn check_cost(report: Report, link: Int, solved_again: Plan?) {
  if report.without(link)?.cost != solved_again?.cost {
    panic("solving again without link {link} gives another cost")
  }
}

fn repriced(graph: Graph, link: Int, price: Int) -> Graph {
  var links = copy graph.links
  links[link].price = price
  Graph(graph.node_count, links)
}

// The link that's closest to beating the plan, and a price at which it does.
fn discount(watch: Watch) -> (Int, Int) {
  closest = watch.spares[0]
  lowest = closest.prices.lowest else panic("the graph has no loops")
  (closest.link, if closest.standing is :rival(_) { lowest - 1 } else { lowest })
}

fn measure_watches(graph: Graph, route: [Int], tree: [Int]) {
  last = graph.node_count - 1
  start = Clock.monotonic()
  route_watch = graph.watch_route(0, last, route)
  middle = Clock.monotonic()
  tree_watch = graph.watch_tree(tree)
  end = Clock.monotonic()

  (shortcut, route_price) = discount(route_watch)
  (swap_in, tree_price) = discount(tree_watch)
  new_route = repriced(graph, shortcut, route_price).shortest_route(0, last)
  new_tree = repriced(graph, swap_in, tree_price).cheapest_tree()
  if route_watch.quote(shortcut, route_price).cost != new_route?.cost
      or tree_watch.quote(swap_in, tree_price).cost != new_tree?.cost {
    panic("solving again at the quoted price gives another cost")
  }

  Console.print("  their watch lists took {(middle - start).ms()} and {(end - middle).ms()} ms")
}

fn measure(name: Str, graph: Graph) {
  last = graph.node_count - 1
  route = graph.shortest_route(0, last) else panic("the graph is connected")
  tree = graph.cheapest_tree() else panic("the graph is connected")

  start = Clock.monotonic()
  route_report = graph.assess_route(0, last, route.links)
  middle = Clock.monotonic()
  tree_report = graph.assess_tree(tree.links)
  end = Clock.monotonic()

  // The links that would be missed most are checked by solving again.
  (on_route, in_tree) = (route_report.ranked[0].link, tree_report.ranked[0].link)
  check_cost(route_report, on_route, broken(graph, on_route).shortest_route(0, last))
  check_cost(tree_report, in_tree, broken(graph, in_tree).cheapest_tree())

  Console.print("{name}, with {graph.node_count} nodes and {graph.links.size} links:")
  Console.print("  a route of {route.links.size} links took {(middle - start).ms()} ms")
  Console.print("  a tree of {tree.links.size} links took {(end - middle).ms()} ms")
  measure_watches(graph, route.links, tree.links)
}

// A line of a million nodes, which is both the route and the tree. Its links come first, and then
// the spare links, each of which spans half of it.
fn long_line() -> Graph {
  Graph(
    1_000_000,
    List.filled_by(999_999, a => Link { a, b: a + 1, price: 1 })
      + List.filled_by(500_000, a => Link { a, b: a + 500_000, price: 600_000 }),
  )
}

// Times the line's watches as a route and as a tree, checks every entry, and returns them.
fn measure_line_watches(graph: Graph, line: [Int]) -> (Watch, Watch) {
  start = Clock.monotonic()
  route_watch = graph.watch_route(0, 999_999, line)
  middle = Clock.monotonic()
  tree_watch = graph.watch_tree(line)
  end = Clock.monotonic()
  Console.print("A line's watch lists took {(middle - start).ms()} and {(end - middle).ms()} ms")

  if max(middle - start, end - middle) >= 10s { panic("a watch list took 10 seconds") }
  if route_watch.spares.size != 500_000 or tree_watch.spares.size != 500_000 {
    panic("a watch list doesn't have every spare link")
  }

  for at in 0..500_000 {
    check_spare(route_watch, at, 500_000, Rival { margin: 100_000, displaces: none })
    check_spare(tree_watch, at, 1, Rival { margin: 599_999, displaces: at })
  }

  (route_watch, tree_watch)
}

fn check_spare(watch: Watch, at: Int, lowest: Int, rival: Rival) {
  spare = watch.spares[at]
  if spare.link != 999_999 + at
      or spare.prices.lowest != lowest
      or spare.standing != :rival(rival) {
    panic("entry {at} of the line's watch list is wrong")
  }
}

// A discount on every spare link changes the route, but not the tree.
fn measure_line_discounts(route_watch: Watch, tree_watch: Watch, line: [Int]) {
  discounts = List.filled_by(500_000, at => NewPrice { link: 999_999 + at, price: 400_000 })
  measure_quote("route", route_watch, discounts, Plan {
    links: [999_999, 499_999, 1_499_998],
    cost: 800_001,
  })

  measure_quote("tree", tree_watch, discounts, Plan { links: line, cost: 999_999 })
}

fn measure_quote(kind: Str, watch: Watch, prices: [NewPrice], expected: Plan) {
  start = Clock.monotonic()
  answer = watch.quote_several(prices)
  took = Clock.monotonic() - start
  Console.print("  a quote for {prices.size} links took {took.ms()} ms for the {kind}")

  if took >= 10s { panic("a quote took 10 seconds") }
  if answer != expected { panic("a quote for several links gives the wrong {kind}") }
}

// The answers are short, so these would take hours if each looked at the whole graph.
fn check_short_quotes(graph: Graph) {
  short = graph.watch_route(0, 1, [0])
  for link in 0..graph.links.size {
    if short.quote(link, 2).links.size != 1 { panic("link {link} changes a one-link route") }
  }
}

fn main() {
  var rng = random.new(1)
  measure("A ladder", ladder(edit rng, 1_000_000))
  measure("A grid", grid(edit rng, 1_000, 1_000_000))
  measure("A free grid", grid(edit rng, 1_000, 0))

  (graph, line) = (long_line(), List.filled_by(999_999, link => link))
  (route_watch, tree_watch) = measure_line_watches(graph, line)
  measure_line_discounts(route_watch, tree_watch, line)
  check_short_quotes(graph)
}
