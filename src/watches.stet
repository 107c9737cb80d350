// What's said of the spare links, those that the plan doesn't use, in the same form for routes and
// for trees.
part of detour

// The margin is how far the link's price can fall before another plan is cheaper. In a tree, the
// link would take the place of the one that it `displaces`. For a route, that's none.
pub data Rival { margin: Int, displaces: Int? }

// A link is harmless if no price for it makes another plan cheaper.
pub type Standing = harmless | rival(Rival)

// What's known of one spare link. While its price is within `prices` and the other prices stay as
// they are, no plan is cheaper than this one.
pub data Spare { link: Int, standing: Standing, prices: PriceRange }

fn Spare.harmless(link: Int, lowest: Int?) -> Spare {
  Spare { link, standing: :harmless, prices: PriceRange { lowest, highest: none } }
}

fn Spare.rival(link: Int, price: Int, lowest: Int, displaces: Int?) -> Spare {
  proved require fits(price - lowest)

  Spare {
    link,
    standing: :rival(Rival { margin: price - lowest, displaces }),
    prices: PriceRange { lowest, highest: none },
  }
}

// Lower for a link that's closer to beating the plan.
fn Spare.rank_key(self) -> (i128, Int) {
  match @standing {
    :rival(rival) => (i128(rival.margin), @link)
    :harmless => (i128.max_value(), @link)
  }
}

// What quotes need of a graph. A whole Graph also lists the links at each node, which would take
// time and memory to copy, and which no quote reads.
type BareGraph {
  node_count: Size,
  links: List<Link>,
  total: Int,  // Lets a quote for one link check the limit without adding up every price.
}
  claim @total == total_price(@links)

fn BareGraph.new(graph: Graph) -> BareGraph {
  total = Int(graph.links.sum(link => i128(link.price).abs()))
  BareGraph { node_count: graph.node_count, links: graph.links, total }
}

// A report, and the watch list that goes with it. `spares` has each link that the plan doesn't use:
// the rivals by rising margin, and then the harmless links. Links that tie are in order of their
// numbers.
//
// This is apart from Report so that a caller who only assesses a plan doesn't pay for it.
//
// `problem` has the whole graph, but only claims can read it, and a build leaves it out. So the
// part that quotes need at run time is kept in `graph`.
pub type Watch {
  pub readonly report: Report,
  pub readonly spares: List<Spare>,
  ranks: Map<Int, Int>,  // For each spare link, its index in `spares`.
  graph: BareGraph,
  pub readonly problem: ProofOnly<Problem>,
}
  claim lists_spares(@problem.graph.links, @report.plan.links, @spares)
    and are_spares_ranked(@spares)
  claim every rank, spare in @spares { @ranks.get(spare.link) == rank }
  claim every link, rank in @ranks { @spares.get(rank)?.link == link }
  claim @graph.node_count == @problem.graph.node_count and @graph.links == @problem.graph.links
  claim @problem.is_reported(@report)
  claim every spare in @spares { @problem.is_spare(@report, spare) }

fn Watch.new(graph: Graph, take report: Report, take spares: List<Spare>) -> Watch {
  spec problem = Problem { graph, trip: (old report).kind.trip() }

  proved require problem.is_reported(report)
  proved require lists_spares(graph.links, report.plan.links, spares)
  proved require every spare in spares { problem.is_spare(report, spare) }
  claim result.problem == problem and identical(result.report, old report)

  spares.sort_by(spare => spare.rank_key())

  var ranks = Map<Int, Int>()
  for rank, spare in spares {
    invariant every done in 0..rank { ranks.get(spares[done].link) == done }

    ranks[spare.link] = rank
  }

  Watch { report, spares, ranks, graph: BareGraph(graph), problem: proof_only(problem) }
}

// Returns none if the plan uses the link, or the graph doesn't have it.
pub fn Watch.spare(self, link: Int) -> Spare? {
  spec links = @problem.graph.links

  claim (result is not none) == (0 <= link < links.size and not @report.plan.links.has(link))
  claim every spare in @spares { spare.link != link or result == spare }
  claim if result is some(spare) {
    spare.link == link and @spares.has(spare) and spare.has_full_range(links, @problem.floor())
  }

  // The plan is best at just the prices in the range.
  claim if result is some(spare) {
    every price: Int {
      if @problem.allows(price) {
        spare.prices.has(price) == @problem.is_best_at(@report.plan.links, link, price)
      }
    }
  }

  spare = @spares[try @ranks.get(link)]
  proof range_is_exact(@problem, @report, spare)
  spare
}

// Returns the cheapest plan that uses a rival, at today's prices, or none for any other number. It
// takes time in proportion to the plan that it returns.
pub fn Watch.challenger(self, link: Int) -> Plan? {
  claim (result is not none)
    == any spare in @spares { spare.link == link and spare.standing is :rival(_) }
  claim every spare in @spares {
    if spare.link == link and spare.standing is :rival(rival) {
      result is some(plan)
        and plan.links == @report.links_with(link, rival)
        and plan.cost == cost_of(@problem.graph.links, plan.links)
        and @problem.is_challenger(@report.plan, link, rival.margin, plan.links)
        and @problem.breaks_tie(@report.plan.links, link, rival, plan.links)
    }
  }

  claim if result is some(plan) {
    every other: List<Int> {
      if @problem.is_plan(other) and other.has(link) {
        cost_of(@problem.graph.links, other) >= plan.cost
      }
    }
  }

  spare = try @spare(link)
  :rival(rival) = spare.standing else return none
  proof challenger_is_cheapest(@problem, @report, spare, rival)
  links = match @report.kind {
    :tree => @report.plan.links.map(number => if rival.displaces == number { link } else { number })
    :route(detours) => detours.challenger(link)
  }

  Plan { links, cost: @report.plan.cost + rival.margin }
}
