# Notes

## Rules that must always hold
1. A replacement, a challenger or the answer to a quote is a real spanning tree, or a real route that passes no node twice.
2. A replacement never uses the link that failed, and costs exactly what solving again without that link would give.
3. A link is marked indispensable exactly when no plan can do without it.
4. The plan stays best at every price in a link's range, whether the link is used or spare, and at no price outside it that its kind of plan allows.
5. A plan that isn't the best is refused with a cheaper one, and a best plan is never refused, even if others tie with it. A route counts as a best plan only if it passes no node twice. A plan that's refused gets no watch list or quote.
6. Every link is listed once: in the ranking if the plan uses it, and otherwise in the watch list. None comes before one that would be missed more, or that's closer to beating the plan.
7. A quote's cost is exactly what solving again at its new prices would give. So where prices that are each within range together make another plan cheaper, the answer is that cheaper plan.
8. The same new prices get the same answer, in whatever order they're named, and whether one link is quoted by `quote` or by `quote_several`.
9. A quote changes nothing for later questions.

## Other rules
- A route's bridge is the link where the detour passes from nodes that are best reached without the failed link to nodes that are best reached through it. Of the ways from the start that cost the same, the best has the fewest links off the route, and then the fewest on it. A detour may have other new links too.
- Of the detours that tie in both cost and new links, a route takes the one with the lowest bridge.
- A spare link that could at best tie with the plan is harmless. So is a loop, and for a route, a link that can't be reached.
- A graph that's in several pieces has no tree, and every tree that's supplied for it is refused.
- A route from a node to itself has no links, and nor has the tree of a graph with one node or none.
- A route with several faults is refused for its start, or else its end, or else the lowest link with a negative price, or else the first of its links that's missing or doesn't follow on. A tree with several links that aren't in the graph is refused for the first that it lists.
