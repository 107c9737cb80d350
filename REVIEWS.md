# Reviews

## 2027-01-07, at 94b49f1

**No bug found.**

Tried, from a separate project that imports the package:
- 100,000 graphs of up to 7 nodes and 11 links, against a Python list of all their routes and trees. They had many ties, free links, loops, parallel links, several pieces, negative prices for trees, and prices that add up to exactly 2^62 - 1. The plans were best, dearer, looping or malformed. Every replacement, range, ranking, challenger and refusal was right, and a watch always had the assessment's report or refusal.
- About 700,000 quotes on those graphs, each in two orders, naming from no links to all of them, with missing and repeated links, and prices from -2^63 to 2^63 - 1. Every cost and refusal was right, a tie kept the plan, and a list of one link had `quote`'s answer.
- Eight shapes at 250,000 and a million nodes, with twice as many links: random with prices and free, a star, a fan, and four kinds of line. At the larger size, the slowest assessment took 3.0 s, the slowest watch 3.6 s, and the slowest quote for every link 1.9 s. On a short route, a quote and a challenger for each of two million links took under 0.4 s in all.
- The README's example, the demo and slow/importing.sh, which all work.

For the owner to decide. Each of these was seen, and all but the last are documented as deliberate.
1. **A quote for several links departs from one sentence of the ticket** (the open question in NOTES.md). On the route of the ticket's case 1, link 1 at 4 and link 4 at 4 are each within range, so the ticket asks for the plan itself, at cost 7. The package answers links 0, 4 at cost 6, which is the true best. About 3,800 of the 570,000 accepted quotes above were of this kind. I'd keep the package's answer, since the ticket's would hide a cheaper plan.
2. **A node count within the limit can end the caller's program.** `Graph(100_000_000, [])` takes 2.4 GB. `Graph(4_294_967_295, [])` isn't refused, and would need about 100 GB: with memory capped, it stopped with "The program ran out of memory". Someone who uses a map's ids as node numbers could meet this.
3. **One negative price refuses every route, even where it can't be reached.** With four nodes and links (0,1,1) and (2,3,-1), `shortest_route(0, 1)` is refused. The message names the link.
4. **A node count below 0 or above 2^56 panics at the caller's line,** as "not a valid Size", while 2^32 gets a `GraphError`. That's how Stet treats any `Size`, but a caller who reads the count from input has to check it first.
