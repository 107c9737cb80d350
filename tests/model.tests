// Slow, plain answers to test the package against. Nothing here calls its algorithms.
import detour { Finding, Graph, Link, NewPrice, Report, Spare, Watch }
import random

// `floor` is the lowest price that a kind of plan allows. A tree has none, so the tests try a price
// that outweighs all those of any graph whose plans they list.
pub table Kind | floor: Int? | lowest_tried: Int {
  route        | 0           | 0
  tree         | none        | -10_000
}

pub fn graph_of(node_count: Size, links: [(Int, Int, Int)]) -> Graph {
  Graph(node_count, links.map(((a, b, price)) => Link { a, b, price }))
}

// With so few prices, ties and free links are common, and so are loops and parallel links.
pub fn random_graph(edit rng: random.Rng, max_nodes: Int, lowest_price: Int) -> Graph {
  node_count = rng.between(1, max_nodes)
  highest_price = [1, 2, 4, 50][rng.below(4)]
  var links = List<Link>()
  for _ in 0..rng.between(node_count - 1, 2 * node_count) {
    a = rng.below(node_count)

    // Most links join neighbors, which makes for long routes and deep trees.
    b = if rng.chance(0.8) { (a + rng.between(1, 2)) % node_count } else { rng.below(node_count) }
    links.push(Link { a, b, price: rng.between(lowest_price, highest_price) })
  }

  Graph(node_count, links)
}

pub fn cost_of(links: [Link], plan: [Int]) -> Int { plan.sum(number => links[number].price) }

// Every route between two nodes that visits no node twice.
pub fn all_routes(links: [Link], from: Int, to: Int, visited: [Int] = []) -> List<List<Int>> {
  if from == to { return [[]] }

  var routes = List<List<Int>>()
  for number, link in links {
    next = if link.a == from { link.b } else if link.b == from { link.a } else { continue }
    if next == from or visited.has(next) { continue }
    for rest in all_routes(links, next, to, visited + [from]) { routes.push([number] + rest) }
  }

  routes
}

pub fn least_cost(links: [Link], plans: [List<Int>]) -> Int? {
  plans.map(plan => cost_of(links, plan)).min()
}

// All the plans that tie for best.
pub fn best_plans(links: [Link], plans: [List<Int>]) -> List<List<Int>> {
  least = least_cost(links, plans)
  plans.filter(plan => cost_of(links, plan) == least)
}

// One of those, which may not be the one that the package would find.
pub fn any_best(edit rng: random.Rng, links: [Link], plans: [List<Int>]) -> List<Int>? {
  rng.choice(best_plans(links, plans))
}

// The bridge that NOTES.md gives a failed link of a shortest route. Of the cheapest detours, it
// looks at those with the fewest new links, and takes the lowest link by which one enters the nodes
// that are best reached through the failed link.
pub fn route_bridge(links: [Link], from: Int, to: Int, route: [Int], failed: Int) -> Int? {
  detours = all_routes(links, from, to).filter(other => not other.has(failed))
  best = try detours.map(detour => cost_and_new_links(links, route, detour)).min()

  var bridges = List<Int>()
  for detour in detours.filter(detour => cost_and_new_links(links, route, detour) == best) {
    var node = from, was_beyond = false
    for number in detour {
      node = links[number].a + links[number].b - node
      is_beyond = best_way(links, from, node, route).has(failed)
      if is_beyond and not was_beyond { bridges.push(number) }
      was_beyond = is_beyond
    }
  }

  bridges.min()
}

pub fn cost_and_new_links(links: [Link], route: [Int], way: [Int]) -> (Int, Int) {
  (cost_of(links, way), way.count(number => not route.has(number)))
}

fn best_way(links: [Link], from: Int, to: Int, route: [Int]) -> List<Int> {
  ways = all_routes(links, from, to)
  ways.min_by(way => (cost_and_new_links(links, route, way), way.size))
    else panic("a detour passes the node")
}

pub fn is_spanning_tree(graph: Graph, plan: [Int]) -> Bool {
  var piece = List.filled_by(graph.node_count, node => node)
  for number in plan {
    (a, b) = (piece[graph.links[number].a], piece[graph.links[number].b])
    if a == b { return false }
    piece = piece.map(each => if each == a { b } else { each })
  }

  piece.all(each => each == piece[0])
}

// Every spanning tree, with its links in order of their numbers.
pub fn all_trees(graph: Graph) -> List<List<Int>> {
  var choices: List<List<Int>> = [[]]
  for number in 0..graph.links.size {
    choices += choices.filter(plan => plan.size < graph.node_count - 1).map(plan => plan + [number])
  }

  choices.filter(plan => is_spanning_tree(graph, plan))
}

// Whether any plan is cheaper than this one, once a link has a new price.
fn is_beaten(links: [Link], plans: [List<Int>], plan: [Int], link: Int, price: Int) -> Bool {
  quoted = repriced(links, link, price)
  least_cost(quoted, plans) != cost_of(quoted, plan)
}

pub fn repriced(links: [Link], link: Int, price: Int) -> List<Link> {
  var quoted = copy links
  quoted[link].price = price
  quoted
}

pub fn repriced_all(links: [Link], prices: [NewPrice]) -> List<Link> {
  var quoted = copy links
  for new in prices { quoted = repriced(quoted, new.link, new.price) }
  quoted
}

// New prices for some of the links, in any order. They're near today's, so ties stay common.
pub fn random_prices(edit rng: random.Rng, links: [Link], floor: Int) -> List<NewPrice> {
  (share, spread) = (rng.float(), [1, 3, 30][rng.below(3)])
  var prices = List<NewPrice>()
  for number, link in links {
    price = rng.between(max(link.price - spread, floor), link.price + spread)
    if rng.chance(share) { prices.push(NewPrice { link: number, price }) }
  }

  rng.shuffle(edit prices)
  prices
}

// Compares a report with a list of all the plans that there are.
pub fn expect_right_report(links: [Link], plans: [List<Int>], plan: [Int], report: Report) {
  expect report.plan.links == plan and report.plan.cost == cost_of(links, plan)
  expect report.ranked.map(finding => finding.link).sorted() == plan.sorted()
  expect_ranked(report.ranked)
  for link in -1..=links.size {
    expect plan.has(link) or (report.finding(link) is none and report.without(link) == report.plan)
  }

  for finding in report.ranked {
    others = plans.filter(other => not other.has(finding.link))
    expect report.finding(finding.link) == finding
    match finding.fallback {
      :indispensable => expect others.is_empty() and report.without(finding.link) is none
      :replaced(replacement) => {
        cost = report.plan.cost + replacement.extra_cost
        expect least_cost(links, others) == cost
        expect not plan.has(replacement.bridge)
        expect least_cost(links, others.filter(other => other.has(replacement.bridge))) == cost

        instead = report.without(finding.link) else panic("a replaced link has a replacement")
        expect instead.cost == cost and instead.links.has(replacement.bridge)
        expect cost_of(links, instead.links) == cost
        expect others.any(other => other.sorted() == instead.links.sorted())
      }
    }

    // No generated graph's prices add up to 10,000.
    highest = finding.prices.highest else 10_000
    for price in [finding.prices.lowest else -10_000, highest] {
      expect finding.prices.has(price) and not is_beaten(links, plans, plan, finding.link, price)
    }

    if finding.prices.highest is not none {
      expect not finding.prices.has(highest + 1)
      expect is_beaten(links, plans, plan, finding.link, highest + 1)
    }
  }
}

fn expect_ranked(ranked: [Finding]) {
  keys = ranked.map(finding => match finding.fallback {
    :indispensable => (Int.min_value(), finding.link)
    :replaced(replacement) => (-replacement.extra_cost, finding.link)
  })

  expect keys.is_sorted()
}

// Compares a watch list with a list of all the plans that there are.
pub fn expect_right_watch(links: [Link], plans: [List<Int>], kind: Kind, watch: Watch) {
  plan = watch.report.plan
  spare_links = List.filled_by(links.size, link => link).filter(link => not plan.links.has(link))
  expect watch.spares.map(spare => spare.link).sorted() == spare_links
  expect watch.spares.map(spare => (margin_of(spare) else Int.max_value(), spare.link)).is_sorted()
  for link in -1..=links.size {
    expect spare_links.has(link) or (watch.spare(link) is none and watch.challenger(link) is none)
  }

  for spare in watch.spares {
    expect watch.spare(spare.link) == spare and spare.prices.highest is none

    if not is_beaten(links, plans, plan.links, spare.link, kind.lowest_tried) {
      expect spare.standing == :harmless and spare.prices.lowest == kind.floor
      expect watch.challenger(spare.link) is none
      continue
    }

    lowest = spare.prices.lowest else panic("a rival's range has a lower end")
    expect not is_beaten(links, plans, plan.links, spare.link, lowest)
    expect is_beaten(links, plans, plan.links, spare.link, lowest - 1)
    margin = links[spare.link].price - lowest
    expect margin_of(spare) == margin

    users = plans.filter(other => other.has(spare.link))
    challenger = watch.challenger(spare.link) else panic("a rival has a challenger")
    expect users.any(other => other.sorted() == challenger.links.sorted())
    expect challenger.cost == cost_of(links, challenger.links)
    expect challenger.cost == least_cost(links, users) and challenger.cost == plan.cost + margin
  }
}

pub fn margin_of(spare: Spare) -> Int? {
  if spare.standing is :rival(rival) { rival.margin } else { none }
}

// The watch list, as each link's number, the lower end of its range, and its margin.
pub fn summary_of(watch: Watch) -> List<(Int, Int?, Int?)> {
  watch.spares.map(spare => (spare.link, spare.prices.lowest, margin_of(spare)))
}
