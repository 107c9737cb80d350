// Graphs that are too large to list every plan of are solved again without each link, or at
// new prices, by the standard library's algorithms.
import detour { Graph, Link, Plan, Watch }
import graph { Network }
import random
import ./model { cost_of, is_spanning_tree, random_graph, random_prices, repriced, repriced_all }

// The graph without one link, in the library's form.
fn network_without(whole: Graph, failed: Int) -> (Network, List<u32>) {
  var links = copy whole.links
  links.remove(failed)
  network_of(whole.node_count, links)
}

fn network_of(node_count: Size, links: [Link]) -> (Network, List<u32>) {
  network = Network.undirected(node_count, links.map(link => (link.a, link.b)))
  (network else panic("the links are a graph's"), links.map(link => u32(link.price)))
}

fn expect_route(links: [Link], from: Int, to: Int, route: [Int]) {
  var stops: List<Int> = [from]
  for number in route {
    (link, node) = (links[number], stops[stops.size - 1])
    next = link.a + link.b - node
    expect (link.a == node or link.b == node) and not stops.has(next)
    stops.push(next)
  }

  expect stops.last() == to
}

fn connected_graph(edit rng: random.Rng) -> Graph {
  pieces = random_graph(edit rng, 60, 0)

  // A random tree is added, so that the graph is connected.
  var links = copy pieces.links
  for a in 1..pieces.node_count { links.push(Link { a, b: rng.below(a), price: rng.below(9) }) }
  Graph(pieces.node_count, links)
}

// Quotes each link by itself, and then several at once. Returns the links at each quote's prices,
// with the watch's answer.
fn random_quotes(edit rng: random.Rng, links: [Link], watch: Watch) -> List<(List<Link>, Plan)> {
  var quotes = List<(List<Link>, Plan)>()
  for number, link in links {
    price = rng.between(0, 2 * link.price + 1)
    quotes.push((repriced(links, number, price), watch.quote(number, price)))
  }

  several = random_prices(edit rng, links, 0)
  quotes.push((repriced_all(links, several), watch.quote_several(several)))
  quotes
}

test "a detour costs what solving again gives" (seed: u32) {
  var rng = random.new(seed)
  whole = random_graph(edit rng, 200, 0)
  for _ in 0..4 {
    (from, to) = (rng.below(whole.node_count), rng.below(whole.node_count))
    route = whole.shortest_route(from, to) else continue
    report = whole.assess_route(from, to, route.links)
    for failed in route.links {
      (network, prices) = network_without(whole, failed)
      instead = report.without(failed)
      expect instead?.cost == network.shortest_paths([from], prices).cost(to)
      if instead is some(plan) {
        expect_route(whole.links, from, to, plan.links)
        expect not plan.links.has(failed) and plan.cost == cost_of(whole.links, plan.links)
      }
    }
  }
}

test "a mended tree costs what solving again gives" (seed: u32) {
  var rng = random.new(seed)
  whole = connected_graph(edit rng)
  tree = whole.cheapest_tree() else panic("the graph is connected")
  report = whole.assess_tree(tree.links)
  for failed in tree.links {
    (network, prices) = network_without(whole, failed)
    forest = network.minimum_spanning_tree(prices)
    instead = report.without(failed)
    expect (instead is none) == (forest.size < tree.links.size)
    if instead is some(plan) {
      expect plan.cost == forest.sum(number => Int(prices[number]))
      expect is_spanning_tree(whole, plan.links) and not plan.links.has(failed)
      expect plan.cost == cost_of(whole.links, plan.links)
    }
  }
}

test "quotes on a route, for one link or several, cost what solving again gives" (seed: u32) {
  var rng = random.new(seed)
  whole = connected_graph(edit rng)
  (from, to) = (rng.below(whole.node_count), rng.below(whole.node_count))
  route = whole.shortest_route(from, to) else panic("the graph is connected")
  watch = whole.watch_route(from, to, route.links)
  for (quoted, answer) in random_quotes(edit rng, whole.links, watch) {
    (network, prices) = network_of(whole.node_count, quoted)
    expect answer.cost == network.shortest_paths([from], prices).cost(to)
    expect answer.cost == cost_of(quoted, answer.links)
    expect_route(quoted, from, to, answer.links)
  }
}

test "quotes on a tree, for one link or several, cost what solving again gives" (seed: u32) {
  var rng = random.new(seed)
  whole = connected_graph(edit rng)
  tree = whole.cheapest_tree() else panic("the graph is connected")
  watch = whole.watch_tree(tree.links)
  for (quoted, answer) in random_quotes(edit rng, whole.links, watch) {
    (network, prices) = network_of(whole.node_count, quoted)
    expect answer.cost == network.minimum_spanning_tree(prices).sum(used => Int(prices[used]))
    expect answer.cost == cost_of(quoted, answer.links) and is_spanning_tree(whole, answer.links)
  }
}
