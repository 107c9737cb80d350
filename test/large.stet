// Runs large graphs through the package, and prints how long each takes. The shapes are the ones
// that would take hours if each link were solved again by itself, or each cut were climbed afresh.
import detour { Graph, Link, Plan, Report }
import random

// Two rails that are joined by rungs, so that the route is long and the tree is deep. Each link
// that jumps from one end towards the other crosses most of the cuts.
fn ladder(edit rng: random.Rng, node_count: Size) -> Graph {
  var links = List<Link>()
  for node in 0..node_count - 2 {
    links.push(Link { a: node, b: node + 2, price: rng.between(1, 9) })
    if node % 2 == 0 {
      links.push(Link { a: node, b: node + 1, price: rng.between(10, 99) })
    }

    if node % 2 == 1 {
      links.push(Link { a: node / 4, b: node_count - 1 - node / 4, price: 9 * node_count })
    }
  }

  Graph(node_count, links)
}

fn grid(edit rng: random.Rng, side: Size, highest_price: Int) -> Graph {
  var links = List<Link>()
  for node in 0..side * side {
    if node % side > 0 {
      links.push(Link { a: node - 1, b: node, price: rng.between(0, highest_price) })
    }

    if node >= side {
      links.push(Link { a: node - side, b: node, price: rng.between(0, highest_price) })
    }
  }

  Graph(side * side, links)
}

// The graph with one link turned into a loop, which no plan uses, so the others keep their numbers.
fn broken(graph: Graph, link: Int) -> Graph {
  var links = copy graph.links
  links[link].b = links[link].a
  Graph(graph.node_count, links)
}

fn check_cost(report: Report, link: Int, solved_again: Plan?) {
  if report.without(link)?.cost != solved_again?.cost {
    panic("solving again without link {link} gives another cost")
  }
}

fn measure(name: Str, graph: Graph) {
  last = graph.node_count - 1
  route = graph.shortest_route(0, last) else panic("the graph is connected")
  tree = graph.cheapest_tree() else panic("the graph is connected")

  start = Clock.monotonic()
  route_report = graph.assess_route(0, last, route.links)
  middle = Clock.monotonic()
  tree_report = graph.assess_tree(tree.links)
  end = Clock.monotonic()

  // The links that would be missed most are checked by solving again.
  (on_route, in_tree) = (route_report.ranked[0].link, tree_report.ranked[0].link)
  check_cost(route_report, on_route, broken(graph, on_route).shortest_route(0, last))
  check_cost(tree_report, in_tree, broken(graph, in_tree).cheapest_tree())

  Console.print("{name}, with {graph.node_count} nodes and {graph.links.size} links:")
  Console.print("  a route of {route.links.size} links took {(middle - start).ms()} ms")
  Console.print("  a tree of {tree.links.size} links took {(end - middle).ms()} ms")
}

fn main() {
  var rng = random.new(1)
  measure("A ladder", ladder(edit rng, 1_000_000))
  measure("A grid", grid(edit rng, 1_000, 1_000_000))
  measure("A free grid", grid(edit rng, 1_000, 0))
}
