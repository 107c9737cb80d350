# Notes

## Open questions about the spec
- Should links that the plan doesn't use get a price range too? The spec speaks of "each link on" the plan, so only those are reported.
- Should a graph that's in several pieces get a spanning forest? The spec says tree, so such a graph has none, and every tree that's supplied for it is refused.
- Can a route's graph have negative prices? Going back and forth along such a link would pay without end, so routes refuse it, and a route's price ranges start at 0. Trees accept any price. Should a negative link that no route could reach be let through? Today it refuses too.
- Should a cheapest route be accepted if it goes round a free loop? The spec refuses only a plan that isn't optimal. Such a route is refused as revisiting a node, with no cheaper one, since the loop's links leave no gap to bridge. It could instead be assessed with its loops cut out.
- Will callers keep many route reports at once? Each holds memory in proportion to the whole graph. It could instead keep only the ways that its detours use, which is usually far less, or leave `without` to take the graph and search again.

## Rules that must always hold
1. A replacement never uses the link that failed, and is a real route or spanning tree.
2. A replacement costs exactly what solving again without that link would give.
3. A link is marked indispensable exactly when no plan can do without it.
4. The plan stays best at every price in a link's range, and at no price outside it.
5. A plan that isn't the best is refused with a cheaper one, and a best plan is never refused, even if others tie with it. A route counts as a best plan only if it passes no node twice.
6. Every link of the plan is ranked once, and none comes before a link that would be missed more.

## Other rules
- Links that would be missed equally are ranked by their numbers.
- Among equally cheap replacements, a tree takes the bridge with the lowest number. A route takes the detour with the fewest links off the route, and then the lowest bridge.
- A route's bridge is the link where the detour passes from nodes that are best reached without the failed link to nodes that are best reached through it. Of the ways from the start that cost the same, the best has the fewest links off the route, and then the fewest on it. A detour may have other new links too.
- A detour passes no node twice. A supplied route that does is refused: as not optimal if there's a cheaper route, and otherwise as revisiting a node.
- A negative price anywhere in the graph refuses every question about routes, even if no route could reach that link.
- A route from a node to itself has no links, and nor has the tree of a graph with one node or none.
- `without` gives the plan itself for any number that isn't one of the plan's links.
