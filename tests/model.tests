// Slow, plain answers to test the package against. Nothing here calls its algorithms.
import detour { Graph, Link }
import random

pub fn graph_of(node_count: Size, links: [(Int, Int, Int)]) -> Graph {
  Graph(node_count, links.map(((a, b, price)) => Link { a, b, price }))
}

// With so few prices, ties and free links are common, and so are loops and parallel links.
pub fn random_graph(edit rng: random.Rng, max_nodes: Int, lowest_price: Int) -> Graph {
  node_count = rng.between(1, max_nodes)
  highest_price = [1, 2, 4, 50][rng.below(4)]
  var links = List<Link>()
  for _ in 0..rng.between(node_count - 1, 2 * node_count) {
    a = rng.below(node_count)

    // Most links join neighbors, which makes for long routes and deep trees.
    b = if rng.chance(0.8) { (a + rng.between(1, 2)) % node_count } else { rng.below(node_count) }
    links.push(Link { a, b, price: rng.between(lowest_price, highest_price) })
  }

  Graph(node_count, links)
}

pub fn cost_of(links: [Link], plan: [Int]) -> Int { plan.sum(number => links[number].price) }

// Every route between two nodes that visits no node twice.
pub fn all_routes(links: [Link], from: Int, to: Int, visited: [Int] = []) -> List<List<Int>> {
  if from == to { return [[]] }

  var routes = List<List<Int>>()
  for number, link in links {
    next = if link.a == from { link.b } else if link.b == from { link.a } else { continue }
    if next == from or visited.has(next) { continue }
    for rest in all_routes(links, next, to, visited + [from]) { routes.push([number] + rest) }
  }

  routes
}

pub fn least_cost(links: [Link], plans: [List<Int>]) -> Int? {
  plans.map(plan => cost_of(links, plan)).min()
}

pub fn is_spanning_tree(graph: Graph, plan: [Int]) -> Bool {
  var piece = List.filled_by(graph.node_count, node => node)
  for number in plan {
    (a, b) = (piece[graph.links[number].a], piece[graph.links[number].b])
    if a == b { return false }
    piece = piece.map(each => if each == a { b } else { each })
  }

  piece.all(each => each == piece[0])
}

// Every spanning tree, with its links in order of their numbers.
pub fn all_trees(graph: Graph) -> List<List<Int>> {
  var choices: List<List<Int>> = [[]]
  for number in 0..graph.links.size {
    choices += choices.filter(plan => plan.size < graph.node_count - 1).map(plan => plan + [number])
  }

  choices.filter(plan => is_spanning_tree(graph, plan))
}
