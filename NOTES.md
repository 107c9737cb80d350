# Notes

## Open questions about the spec
- **Should a quote for several links give the plan itself when each price is within its range, but another plan is cheaper?** The ticket "Quote several links at once" says so, but rule 7 says that a quote costs what solving again would give. They clash, since a range holds only while the other prices stay as they are. On the route of the ticket's case 1, link 1 at 4 and link 4 at 4 are each within range, yet together they put the plan at 7 and links 0, 4 at 6. The package keeps rule 7, and answers 0, 4 at cost 6. Trees have the same clash. Wherever the plan is still best or ties, it's the answer, as the ticket asks.

## Rules that must always hold
1. A replacement never uses the link that failed, and is a real route or spanning tree.
2. A replacement costs exactly what solving again without that link would give.
3. A link is marked indispensable exactly when no plan can do without it.
4. The plan stays best at every price in a link's range, whether the link is used or spare, and at no price outside it that its kind of plan allows.
5. A plan that isn't the best is refused with a cheaper one, and a best plan is never refused, even if others tie with it. A route counts as a best plan only if it passes no node twice. A plan that's refused gets no watch list or quote.
6. Every link of the plan is ranked once, and none comes before a link that would be missed more.
7. A challenger, or the answer to a quote, is a real route or spanning tree, and a quote's cost is exactly what solving again at its new prices would give.
8. Every spare link is listed once, and none comes before one that's closer to beating the plan.
9. A quote for several links that names just one has the same answer as a quote for that link.
10. The order in which a quote names its links makes no difference to its answer.
11. A quote changes nothing for later questions.

## Other rules
- Links that would be missed equally are ranked by their numbers. So are rivals with the same margin, and harmless links.
- Among equally cheap replacements, a tree takes the bridge with the lowest number. A route takes the detour with the fewest links off the route, and then the lowest bridge.
- A route's bridge is the link where the detour passes from nodes that are best reached without the failed link to nodes that are best reached through it. Of the ways from the start that cost the same, the best has the fewest links off the route, and then the fewest on it. A detour may have other new links too.
- Among equally cheap challengers, a route takes one with the fewest links off the route, and a tree displaces the link with the lowest number.
- A detour or a challenger passes no node twice. A supplied route that does is refused, even if its loop is free: as not optimal if there's a cheaper route, and otherwise as revisiting a node.
- A spare link that could at best tie with the plan is harmless. So is a loop, and for a route, a link that can't be reached.
- A range takes no account of the limit on a graph's prices, so a quote within it can still be refused as over the limit.
- A quote for several links gives the plan itself if that's best at the new prices, even if another ties, and otherwise any best plan. One that names no links gives the plan at today's cost.
- A quote for several links is refused whole: if a link isn't in the graph, or else if a link is named twice (even at the same price), or else if a route's price is negative, or else if the prices would be over their limit with all the new ones in place. The first two name the lowest such number.
- A negative price anywhere in the graph refuses every question about routes, even if no route could reach that link.
- A graph that's in several pieces has no tree, and every tree that's supplied for it is refused.
- A route from a node to itself has no links, and nor has the tree of a graph with one node or none.
- `without` gives the plan itself for any number that isn't one of the plan's links.
