# detour

A Stet package that says how fragile a best plan is. Give it an undirected graph with prices, and a shortest route or a minimum spanning tree. For each link of that plan, it finds the link that bridges the gap if it fails, the extra cost, and the range of prices over which the plan stays best. The links come ranked by how much they'd be missed.

Add it to your project with `stet add PATH/TO/detour local/detour`, and then:

```stet
import local/detour { Graph, Link }

fn main() {
  // Nodes are numbered from 0, and a link's number is its index in this list.
  graph = Graph(4, [
    Link { a: 0, b: 1, price: 2 },
    Link { a: 1, b: 2, price: 3 },
    Link { a: 0, b: 2, price: 9 },
    Link { a: 2, b: 3, price: 1 },
  ])

  // The route from node 0 to node 3, by links 0, 1 and 3.
  report = graph.assess_route(0, 3, [0, 1, 3])
  for finding in report.ranked {
    match finding.fallback {
      :indispensable => Console.print("link {finding.link} is indispensable")
      :replaced(by) => Console.print("link {finding.link}: use {by.bridge}, for {by.extra_cost} more")
    }
  }

  if report.without(1) is some(plan) { Console.print("without link 1: {plan.links}") }
}
```
```text
link 3 is indispensable
link 0: use 2, for 4 more
link 1: use 2, for 4 more
without link 1: [2, 3]
```

demo/main.stet is a longer program, which also shows price ranges, a tree and a refusal.

## Calls

| Call | What it gives |
|-|-|
| `Graph(node_count, links)` | A graph. Parallel links, loops and free links are fine. It fails with a `GraphError` if a link ends outside the graph, the prices are too large, or there are more than 2^32 - 1 nodes. |
| `graph.assess_route(from, to, links)` | The `Report` on a route, whose links are given in order. It fails with a `RouteError` if they aren't a route. |
| `graph.assess_tree(links)` | The `Report` on a spanning tree, whose links may be in any order. It fails with a `TreeError` if they aren't one. |
| `graph.shortest_route(from, to)`, `graph.cheapest_tree()` | A best `Plan { links, cost }` to assess, or none if there isn't one. |
| `report.plan` | The plan that was assessed. |
| `report.ranked` | A `Finding { link, fallback, prices }` for each of its links: the indispensable ones, and then the rest by falling extra cost. |
| `report.finding(link)` | One link's finding, or none if the plan doesn't use it. |
| `report.without(link)` | The whole best plan without that link, or none if it's indispensable. |

Both assessments refuse a plan that isn't the best with `NotOptimal { cheaper }`, which holds a best one. A plan that ties for best is accepted.

A finding's `prices` has a `lowest` and a `highest`. Both are included, and none means no limit. The range is for that one link, with all other prices as they are.

Prices are whole numbers, so that costs are exact: use cents or millimeters. Without their signs, a graph's prices may add up to 2^62 - 1. They can be negative for a tree, but not for a route.

## Speed

All the links share the work: two searches for a route, and one pass over the spare links for either kind of plan. That takes O(m log m) time for a connected graph of m links, however long the plan is. With a million nodes and two million links, an assessment takes about a second (test/large.stet).

## What's proved

These hold for every call that returns. src/terms.stet defines the words that the claims use.

- An accepted plan is a real route or spanning tree, its cost is right, and no other is cheaper.
- No plan that avoids a link is cheaper than the cost reported for its replacement, and no plan at all avoids a link that's marked indispensable.
- In a tree, putting the bridge in place of the failed link gives a spanning tree without that link, at exactly the reported cost.
- At every price in a link's range, no other plan is cheaper, leaving aside routes that use that link twice. The range ends at the link's price plus its extra cost, and has no upper end if the link is indispensable.
- Each link of the plan is ranked once, and none comes before one that would be missed more.
- A plan is refused as `NotOptimal` only if a cheaper one exists.
- No route is cheaper than the one from `shortest_route`, which returns none only if there's no route.

**Checked on every call,** with a panic if it's ever false: each route that the package hands out leads from start to end at its stated cost, each detour avoids the failed link, and the search follows the route that's being assessed. The proofs about routes rest on those checks. In particular, that a detour exists at the reported cost is checked when `without` spells it out, and isn't proved.

**Only tested:** that valid input is accepted, and every call ends without a panic; `cheapest_tree`, and so the cheaper tree in a refusal; that a refusal's plan is a best one; `finding` and `without`, apart from the checks above; which link is a route's bridge; that a detour passes no node twice; and the order of ties. The tests compare small graphs with a list of all their routes and trees, and larger ones with solving again by the standard library.
