# Reviews

## 2027-01-07, at 94b49f1

**No bug found.**

Tried, from a separate project that imports the package:
- 100,000 graphs of up to 7 nodes and 11 links, against a Python list of all their routes and trees. They had many ties, free links, loops, parallel links, several pieces, negative prices for trees, and prices that add up to exactly 2^62 - 1. The plans were best, dearer, looping or malformed. Every replacement, range, ranking, challenger and refusal was right, and a watch always had the assessment's report or refusal.
- About 700,000 quotes on those graphs, each in two orders, naming from no links to all of them, with missing and repeated links, and prices from -2^63 to 2^63 - 1. Every cost and refusal was right, a tie kept the plan, and a list of one link had `quote`'s answer.
- Eight shapes at 250,000 and a million nodes, with twice as many links: random with prices and free, a star, a fan, and four kinds of line. At the larger size, the slowest assessment took 3.0 s, the slowest watch 3.6 s, and the slowest quote for every link 1.9 s. On a short route, a quote and a challenger for each of two million links took under 0.4 s in all.
- The README's example, the demo and slow/importing.sh, which all work.

For the owner to decide. Each of these was seen, and all but the last are documented as deliberate.
1. **A quote for several links departs from one sentence of the ticket** (the open question in NOTES.md). On the route of the ticket's case 1, link 1 at 4 and link 4 at 4 are each within range, so the ticket asks for the plan itself, at cost 7. The package answers links 0, 4 at cost 6, which is the true best. About 3,800 of the 570,000 accepted quotes above were of this kind. I'd keep the package's answer, since the ticket's would hide a cheaper plan.
2. **A node count within the limit can end the caller's program.** `Graph(100_000_000, [])` takes 2.4 GB. `Graph(4_294_967_295, [])` isn't refused, and would need about 100 GB: with memory capped, it stopped with "The program ran out of memory". Someone who uses a map's ids as node numbers could meet this.
3. **One negative price refuses every route, even where it can't be reached.** With four nodes and links (0,1,1) and (2,3,-1), `shortest_route(0, 1)` is refused. The message names the link.
4. **A node count below 0 or above 2^56 panics at the caller's line,** as "not a valid Size", while 2^32 gets a `GraphError`. That's how Stet treats any `Size`, but a caller who reads the count from input has to check it first.

## 2027-01-07, at d0b69d6

**No bug found.** The code is the same as in the review above, so this one looked where that didn't.

Tried, from separate projects that import the package:
- 10,000 graphs of 8 to 260 nodes (random, grids, lines, complete, wheels and hypercubes), with shuffled numbers and any one of the plans that tie, against solving again in Python. All 320,000 findings, 1.15 million spare links and 55,000 quotes were right.
- What the README calls only tested. All 68,000 route bridges followed NOTES.md, 24,000 of them among ties, and `watch.report` always matched the assessment's. On one small graph, every list of up to five link numbers, real or not, was assessed as a route and as a tree, and each refusal had the right reason, node or link, and message.
- Shuffled lines of 200,000 nodes that were built from a known answer, with prices of up to 13 digits, some negative for trees. Every bridge, extra cost, margin and rank was right.
- Eight shapes of about two million links, meant to be hard on the heap, the sorts, the maps and the merging of pieces. They included a complete graph where every link improves a way, and graphs of parallel links or loops. Time grew nearly in step with size, and the slowest watch took 3.5 s. Reversing a route, or renumbering a tree's nodes and shifting all its prices, changed no ranking or margin.
- One watch asked from several threads at once, which gave the same answers as on one, and the same again afterward.
- Memory. The README's figures for a route's report and both watches are right to within 10%, and 10,000 rounds of watches, quotes and refusals leaked nothing.
- A caller built for JavaScript and for Wasm, with prices up to 2^55, printed just what the native one did. `stet release` of the README's example passes.

For the owner to decide. Each of these was seen, and follows from README.md or NOTES.md.
1. **`without` gives the plan itself for a link that isn't in the graph.** With the one link (0,1,7) as the route, `without(1)` gives link 0 at cost 7, while `quote(1, 1)` is refused. A caller who counts links from 1 would take an indispensable link for one that isn't missed.
2. **Links that are each harmless can beat a route together.** With links (0,1,4), (0,2,4) and (2,1,4), and link 0 as the route from 0 to 1, both spare links are harmless. Quoting both at 1 rightly gives links 1, 2 at cost 2. Someone who leaves harmless links out of a supplier's quote would miss that. The README warns that ranges don't combine, but doesn't mention harmless links there.
3. **A quote within a link's range can be refused.** With links (0,1,1) and (0,1,2^61), and link 0 as the route, its range ends at 2^61, but a quote at that price is over the limit. It takes huge prices, and the refusal says why.

Item 3 of the review above needs no decision. The ticket "Watch the spare links, and answer a new quote" (7165040) already says that a negative price anywhere refuses every route.
