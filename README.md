# detour

This is a Stet package that says how fragile a best plan is. You give it an undirected graph whose links have prices, and a *plan*, which is a shortest route or a minimum spanning tree. For each link of the plan, it says what replaces that link if it fails, how much more that costs, and how far the link's price can move before another plan is cheaper.

It can also watch the links that the plan doesn't use, and give the best plan when prices change.

## Getting started

Add the package to your project with `stet add PATH/TO/detour local/detour`. If you have no project yet, `stet new . tool empty` makes one. Then put this in src/main.stet, and run it with `stet run`.

```stet
import local/detour { Graph, Link }

fn main() {
  // Nodes are numbered from 0, and a link's number is its index in this list.
  graph = Graph(4, [
    Link { a: 0, b: 1, price: 2 },
    Link { a: 1, b: 2, price: 3 },
    Link { a: 0, b: 2, price: 9 },
    Link { a: 2, b: 3, price: 1 },
  ])

  // The route from node 0 to node 3, by links 0, 1 and 3.
  report = graph.assess_route(0, 3, [0, 1, 3])
  for finding in report.ranked {
    match finding.fallback {
      :indispensable => Console.print("link {finding.link} is indispensable")
      :replaced(by) => Console.print("link {finding.link}: use {by.bridge}, for {by.extra_cost} more")
    }
  }
}
```
It prints the route's links, beginning with the one that would be missed most.
```text
link 3 is indispensable
link 0: use 2, for 4 more
link 1: use 2, for 4 more
```

For a longer example, run `stet run demo/main.stet` in the package's folder. It also shows a tree and a refusal.

## Assessing a plan

A graph may have parallel links, loops and free links. Its prices are whole numbers, so that costs are exact: use cents or millimeters. They can be negative for a tree, but not for a route. Without their signs, they may add up to 2^62 - 1, which is *the limit on prices*.

| Call | What it gives |
|-|-|
| `graph.shortest_route(from, to)`, `graph.cheapest_tree()` | A best `Plan { links, cost }`, or none if there's no plan. |
| `graph.assess_route(from, to, links)` | The `Report` on a route, whose links are given in order. |
| `graph.assess_tree(links)` | The `Report` on a spanning tree, whose links may be in any order. |
| `report.plan` | The plan that was assessed. |
| `report.ranked` | A `Finding { link, fallback, prices }` for each of the plan's links. |
| `report.finding(link)` | One link's finding, or none for any other number. |
| `report.without(link)` | The whole best plan without that link, or none if it's indispensable. |

`without` gives the plan itself for a link that the plan doesn't use, and also for a number that's outside the graph. It doesn't refuse such a number.

A finding's `fallback` is `:indispensable` if no plan can do without the link. Otherwise it's `:replaced(Replacement { bridge, extra_cost })`, where the bridge is the link that crosses the gap. The indispensable links are ranked first, and then the rest by falling extra cost.

A finding's `prices` is the range over which the plan stays best, with all other prices as they are. It has a `lowest` and a `highest`. Both are included, and none means that there's no limit on that side.

## Watching the spare links

A link that the plan doesn't use is *spare*. It's a *rival* if some price for it would make another plan cheaper, and otherwise it's *harmless*. To list them, add these lines to the end of `main`.

```stet
  watch = graph.watch_route(0, 3, [0, 1, 3])
  for spare in watch.spares {
    match spare.standing {
      :harmless => Console.print("link {spare.link} is harmless")
      :rival(rival) => Console.print("link {spare.link} wins if it falls by over {rival.margin}")
    }
  }
```
```text
link 2 wins if it falls by over 4
```

| Call | What it gives |
|-|-|
| `graph.watch_route(from, to, links)`, `graph.watch_tree(links)` | A `Watch` on a plan. |
| `watch.report` | The plan's `Report`, so there's no need to assess it as well. |
| `watch.spares` | The watch list, with a `Spare { link, standing, prices }` for each spare link. |
| `watch.spare(link)` | One spare link's entry, or none for any other number. |
| `watch.challenger(link)` | The whole cheapest plan that uses a rival, or none for any other number. |

A spare link's `standing` is `:harmless` or `:rival(Rival { margin, displaces })`. The rivals are listed first, by rising margin. The margin is the link's price less the lower end of its range, and at today's prices its challenger costs that much more than the plan. In a tree, `displaces` is the link whose place it would take. For a route, that's none.

A spare link's range has no upper end. A harmless link's starts at 0 for a route, and has no lower end for a tree.

## Quoting new prices

A quote asks a watch for the best plan and its cost, if some links had new prices. It changes nothing. To try one, add `NewPrice` to the import, and these lines to the end of `main`.

```stet
  best = watch.quote(2, 4)
  Console.print("with link 2 at 4: {best.links}, for {best.cost}")

  both = watch.quote_several([NewPrice { link: 1, price: 6 }, NewPrice { link: 2, price: 7 }])
  Console.print("with link 1 at 6 and link 2 at 7: {both.links}, for {both.cost}")
```
```text
with link 2 at 4: [2, 3], for 5
with link 1 at 6 and link 2 at 7: [2, 3], for 8
```

`watch.quote(link, price)` is for any one link. Above a used link's range it gives the replacement, and below a rival's range it gives the challenger. Within the link's range it gives the plan itself, even if another ties. The limit on prices still applies, and a range takes no account of it. If two parallel links cost 1 and 2^61, the first one's range ends at 2^61, but a quote at that price is refused as over the limit.

`watch.quote_several(prices)` takes new prices in any order. It gives the plan itself if that's still best, even if another ties, and otherwise a best plan at the new prices. A list of one link has the same answer as `quote`, and an empty list gives the plan at today's cost.

**Ranges don't combine.** Prices that are each within range can together make another plan cheaper, as links 1 and 2 do above, and the answer is then that cheaper plan. Even links that are each harmless can beat a route together. Say that the route is one link at 4, and the only way round it is two links at 4 each. Either of those could only tie, even if it were free, but with both at 1 they win at a cost of 2.

## Refusals

**A graph** is refused with a `GraphError` if:
- it has more than 2^32 - 1 nodes (`:too_many_nodes`),
- its prices are over the limit (`:prices_too_large`), or
- a link ends outside it (`:dangling_link(link)`).

**A plan that isn't the best** is refused with `NotOptimal { cheaper }`, which holds a best one. A plan that ties for best is accepted. A watch refuses just the plans that an assessment does.

**A route** is refused with a `RouteError` if:
- `from` or `to` isn't in the graph (`:no_such_node(node)`),
- any price in the graph is negative, even one that no route could reach (`:negative_price(link)`),
- one of its links isn't in the graph (`:no_such_link(link)`),
- one of its links doesn't start where the route has got to (`:breaks_at(index)`),
- it doesn't end at `to` (`:ends_at(node)`), or
- it passes a node twice (`:revisits(node)`). If there's a cheaper route, it's refused as `NotOptimal` instead.

`shortest_route` also fails for the first two of those reasons.

**A tree** is refused with a `TreeError` if:
- one of its links isn't in the graph (`:no_such_link(link)`),
- it doesn't join some node to node 0 (`:leaves_out(node)`), or
- it joins them all, but has a cycle or lists a link twice (`:too_many_links`).

**A quote** is refused whole, with a `QuoteError` for the first of these reasons that applies. The first two name the lowest such link.
1. A link isn't in the graph (`:no_such_link(link)`).
2. A link is named twice, even at the same price (`:named_twice(link)`).
3. The plan is a route, and a new price is negative (`:negative_price`).
4. The prices would be over the limit, with all the new ones in place (`:prices_too_large`).

## Speed

All the links share the work: two searches for a route, and one pass over the spare links for either kind of plan. That takes O(m log m) time for a connected graph of m links, however long the plan is. With a million nodes and two million links, an assessment takes about a second on a grid (test/large.stet), and up to three when the links join random nodes.

A route's report keeps a copy of the links and both searches, so that `without` can spell out a detour. On a graph of that size it holds about 120 MB, however short the route is. If you assess many routes, keep each one's `ranked` and the detours that you need, and drop the report.

A watch takes O(m log m) time too, however long the route or deep the tree. On a graph of that size it takes one to four seconds with its assessment, and holds about 330 MB for a route or 230 MB for a tree. After that, a quote for one link or a challenger takes time in proportion to the plan that it returns. An assessment alone does none of this work.

A quote for several links builds the graph again at the new prices and solves it, so it takes about as much time and memory as that does. With all two million links quoted, that was two seconds for a route, and under one for a tree.

Every node takes memory even if no link touches it: 24 bytes in the graph, and 80 more in a route's report. So number your nodes from 0 without gaps, and don't use ids from a database or a map as they are.

## What's proved

These hold for every graph and every plan. src/terms.stet and src/watch_terms.stet define the words that the claims on the public calls use. The exception is the words for the searches that a route's report keeps, which are in proofs/.

**Every call**
- It ends, and it doesn't panic or overflow. A program with `must not panic` and `must terminate` can use the package. `sh slow/importing.sh` checks that with such a program.
- A graph is accepted exactly when its links end at its nodes and it's within the limits on nodes and prices. A refusal names a link that really ends outside the graph, or a limit that's really exceeded.
- `shortest_route` and `cheapest_tree` return a real plan at its right cost, and no other is cheaper. They return none only if there's no plan.

**What an assessment accepts and refuses**
- A best plan is accepted, even if others tie with it, and nothing else is. A route also has to pass no node twice.
- A real plan that isn't the best is refused as `NotOptimal`, with a best one that's cheaper and would be accepted.
- Any question about a route is refused if a price anywhere in the graph is negative, or if `from` or `to` isn't one of its nodes.

**An assessment's report**
- A link's replacement is a real route or spanning tree. It has the bridge and not the failed link, and costs exactly the extra cost more. A detour passes no node twice, and its bridge isn't one of the route's links.
- No plan that avoids the link is cheaper than its replacement, and no plan at all avoids a link that's marked indispensable.
- At every price in a link's range, no other plan is cheaper, and at every price above it, the replacement is. The range starts at 0 for a route, and has no lower end for a tree.
- Each link of the plan is ranked once: by how much it would be missed, and then by its number.
- Of the links that would mend a tree equally cheaply, the bridge has the lowest number. Of the detours that are equally cheap, none has fewer new links.
- `finding` returns a link's entry in `ranked`. `without` returns that link's replacement and its cost, none for an indispensable link, and the plan itself for any other number.

**A watch**
- A plan gets a watch exactly when an assessment would accept it.
- Each spare link is listed once, and no other link is: the rivals by rising margin, then the harmless links, with ties by number. `spare` returns a link's entry in that list.
- The plan is best at every price in a spare link's range, which has no upper end. A harmless link's range starts at 0 for a route, and has no lower end for a tree.
- A rival's range starts at its price less its margin, which for a route is above 0. At any lower price that's allowed, another plan is cheaper.
- A rival's challenger is a real route or spanning tree that uses it, and costs exactly the margin more than the plan. No plan that uses the link is cheaper. Only a rival has a challenger.
- A route's challenger passes no node twice, and none that's as cheap has fewer links off the route. A tree's has the rival in place of the link that it displaces, and of the links that it could displace as cheaply, that one has the lowest number.

**A quote for one link**
- It's refused exactly when the link isn't in the graph, a route's price is negative or the prices would be over their limit, and for the first of those reasons that applies.
- Its answer is a real spanning tree, or a real route that passes no node twice. It has the right cost at the new price, and no plan is cheaper at that price.
- It's the plan itself whenever that's still best, and otherwise the link's replacement or challenger.

**A quote for several links**
- It's refused exactly when a link isn't in the graph, a link is named twice, a route's price is negative or the prices would be over their limit with all the new ones in place, and for the first of those reasons that applies. The first two name the lowest such link.
- Its answer is a real spanning tree, or a real route that passes no node twice. It has the right cost at the new prices, and no plan is cheaper at those prices. It's the plan itself whenever that's still best.
- If it names just one link, it has the same answer or refusal as `quote`.
- The order of its links makes no difference to its answer or its refusal.

Neither kind of quote can change a watch, since the compiler only lets them read it.

**Where the proofs stop.** They take the claims of Stet's own libraries as given, and don't cover running out of memory. They also take a graph's node count to be a `Size`, from 0 to 2^56. Passing any other number panics in your code, with no `GraphError`, so check a count from outside with `Size.of` first.

## What's only tested

- A refusal has the right `RouteError` or `TreeError`, and names the right node or link. Every refusal has the right message.
- A watch refuses a plan for the same reason as an assessment, and with the same cheaper plan.
- `watch.report` has the same bridges and replacements as an assessment's report. Its costs, ranges and ranking are proved, and so is that each replacement is a real plan without the failed link.
- A route's bridge follows NOTES.md, which says which of a detour's new links it is, and that the lowest wins among detours that still tie.

The speed is only measured. The tests also compare small graphs with a list of all their routes and trees, and larger ones with solving again by the standard library. They don't rely on the claims' words.

No rule is left to a check at run time.
