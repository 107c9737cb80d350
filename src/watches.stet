// What's said of the spare links, those that the plan doesn't use, in the same form for routes and
// for trees.
part of detour

// The margin is how far the link's price can fall before another plan is cheaper. In a tree, the
// link would take the place of the one that it `displaces`. For a route, that's none.
pub data Rival { margin: Int, displaces: Int? }

// A link is harmless if no price for it makes another plan cheaper.
pub type Standing = harmless | rival(Rival)

// What's known of one spare link. While its price is within `prices` and the other prices stay as
// they are, no plan is cheaper than this one.
pub data Spare { link: Int, standing: Standing, prices: PriceRange }

fn Spare.harmless(link: Int, lowest: Int?) -> Spare {
  Spare { link, standing: :harmless, prices: PriceRange { lowest, highest: none } }
}

fn Spare.rival(link: Int, price: Int, lowest: Int, displaces: Int?) -> Spare {
  proved require fits(price - lowest)

  Spare {
    link,
    standing: :rival(Rival { margin: price - lowest, displaces }),
    prices: PriceRange { lowest, highest: none },
  }
}

// Lower for a link that's closer to beating the plan.
fn Spare.rank_key(self) -> (i128, Int) {
  match @standing {
    :rival(rival) => (i128(rival.margin), @link)
    :harmless => (i128.max_value(), @link)
  }
}

// A report, and the watch list that goes with it. `spares` has each link that the plan doesn't use:
// the rivals by rising margin, and then the harmless links. Links that tie are in order of their
// numbers.
//
// This is apart from Report so that a caller who only assesses a plan doesn't pay for it.
pub type Watch {
  pub readonly report: Report,
  pub readonly spares: List<Spare>,
  ranks: Map<Int, Int>,  // For each spare link, its index in `spares`.
  links: List<Link>,
  total: Int,  // The sum of all the prices, without their signs.
}

fn Watch.new(graph: Graph, take report: Report, take spares: List<Spare>) -> Watch {
  spares.sort_by(spare => spare.rank_key())

  var ranks = Map<Int, Int>()
  for rank, spare in spares { ranks[spare.link] = rank }

  total = Int(graph.links.sum(link => i128(link.price).abs()))
  Watch { report, spares, ranks, links: graph.links, total }
}

// Returns none if the plan uses the link, or the graph doesn't have it.
pub fn Watch.spare(self, link: Int) -> Spare? { @spares[try @ranks.get(link)] }

// Returns the cheapest plan that uses a rival, at today's prices, or none for any other number. It
// takes time in proportion to the plan that it returns.
pub fn Watch.challenger(self, link: Int) -> Plan? {
  :rival(rival) = (try @spare(link)).standing else return none
  links = match @report.kind {
    :tree => @report.plan.links.map(number => if rival.displaces == number { link } else { number })
    :route(detours) => detours.challenger(link)
  }

  Plan { links, cost: @report.plan.cost + rival.margin }
}
