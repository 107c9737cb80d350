// The terms that the claims on a watch are written in. None of this is compiled.
part of detour

// What a plan has to do: make a trip between two nodes, or if there's no trip, span the graph.
pub spec data Problem { graph: Graph, trip: (Int, Int)? }

// The lowest price that this kind of plan allows.
pub spec fn Problem.floor(self) -> Int? {
  if @trip is none { none } else { 0 }
}

pub spec fn Problem.allows(self, price: Int) -> Bool { @trip is none or price >= 0 }

// A route may pass a node twice.
pub spec fn Problem.is_plan(self, plan: [Int]) -> Bool {
  (from, to) = @trip else return @graph.is_spanning_tree(plan)
  is_route(@graph.links, from, to, plan)
}

pub spec fn Problem.is_simple_plan(self, plan: [Int]) -> Bool {
  (from, to) = @trip else return @graph.is_spanning_tree(plan)
  is_simple_route(@graph.links, from, to, plan)
}

// Whether no other plan would be cheaper, if one link had another price.
pub spec fn Problem.is_best_at(self, plan: [Int], link: Int, price: Int) -> Bool {
  every other: List<Int> {
    if @is_plan(other) {
      cost_at(@graph.links, other, link, price) >= cost_at(@graph.links, plan, link, price)
    }
  }
}

// The sum of all the prices, without their signs, if one link had another price.
pub spec fn total_price_at(links: [Link], link: Int, price: Int) -> Int {
  total_price(links) - max(price_of(links, link), -price_of(links, link)) + max(price, -price)
}

// Whether the range has no upper end, and starts at the floor for a harmless link. A rival's starts
// above the floor, and its margin below its price.
pub spec fn Spare.has_full_range(self, links: [Link], floor: Int?) -> Bool {
  @prices.highest is none and match @standing {
    :harmless => @prices.lowest == floor
    :rival(rival) => @prices.lowest is some(lowest)
      and lowest == price_of(links, @link) - rival.margin
      and lowest > (floor else (lowest - 1))
  }
}

// Whether this link is closer to beating the plan than the other, or as close and has a lower
// number.
pub spec fn Spare.outranks(self, other: Spare) -> Bool {
  match (@standing, other.standing) {
    (:harmless, :harmless) => @link < other.link
    (:harmless, :rival(_)) => false
    (:rival(_), :harmless) => true
    (:rival(ours), :rival(theirs)) =>
      ours.margin < theirs.margin or (ours.margin == theirs.margin and @link < other.link)
  }
}

pub spec fn are_spares_ranked(spares: [Spare]) -> Bool {
  every later in 0..spares.size {
    every earlier in 0..later { not spares[later].outranks(spares[earlier]) }
  }
}

// Whether there's one entry for each link that the plan doesn't use, and no other.
pub spec fn lists_spares(links: [Link], plan: [Int], spares: [Spare]) -> Bool {
  spares.all_distinct(spare => spare.link)
    and (every spare in spares { 0 <= spare.link < links.size and not plan.has(spare.link) })
    and every number in 0..links.size {
      plan.has(number) or any spare in spares { spare.link == number }
    }
}

// The links of a rival's challenger.
pub spec fn Report.links_with(self, link: Int, rival: Rival) -> [Int] {
  match @kind {
    :tree => mended(@plan.links, rival.displaces else link, link)
    :route(detours) => detours.links_through(detours.in_cost_order(link))
  }
}

// Whether a plan uses the link, and costs the margin more than the best.
pub spec fn Problem.is_challenger(self, best: Plan, link: Int, margin: Int, plan: [Int]) -> Bool {
  @is_simple_plan(plan) and plan.has(link) and cost_of(@graph.links, plan) == best.cost + margin
}

// Whether a challenger is the one to take of those that are as cheap. A route's has the fewest
// links off the route, and a tree's displaces the lowest link.
pub spec fn Problem.breaks_tie(self, best: [Int], link: Int, rival: Rival, plan: [Int]) -> Bool {
  links = @graph.links
  if @trip is some((from, to)) {
    return rival.displaces is none and every other: List<Int> {
      if is_route(links, from, to, other) and other.has(link) {
        cost_of(links, other) > cost_of(links, plan)
          or count_new_links(best, other) >= count_new_links(best, plan)
      }
    }
  }

  displaced = rival.displaces else return false
  best.has(displaced) and plan == mended(best, displaced, link) and every used in best {
    used >= displaced
      or price_of(links, used) != price_of(links, displaced)
      or not @graph.is_spanning_tree(mended(best, used, link))
  }
}

// Whether the answer to a quote is the plan itself for as long as that's best, even if another
// ties, and otherwise a used link's replacement or a rival's challenger.
pub spec fn Watch.answers_with(self, link: Int, price: Int, answer: [Int]) -> Bool {
  if @problem.is_best_at(@report.plan.links, link, price) { return answer == @report.plan.links }
  (every finding in @report.ranked {
    finding.link != link or answer == @report.links_without(finding)
  })
    and every spare in @spares {
      spare.link != link
        or (spare.standing is :rival(rival) and answer == @report.links_with(link, rival))
    }
}

// The links with a quote's prices in place.
pub spec fn repriced(links: [Link], prices: [NewPrice]) -> [Link] {
  claim have_same_ends(links, result)
  claim every number in 0..links.size {
    if times_named(prices, number) == 0 {
      result[number].price == links[number].price
    } else {
      any new in prices { new.link == number and result[number].price == new.price }
    }
  }

  last = prices.last() else return links
  before = repriced(links, prices[..prices.size - 1])
  link = before.get(last.link) else return before
  before.with_item_at(last.link, Link { ..link, price: last.price })
}

pub spec fn times_named(prices: [NewPrice], link: Int) -> Int {
  prices.count(new => new.link == link)
}

pub spec fn names_only_links(prices: [NewPrice], link_count: Int) -> Bool {
  every new in prices { 0 <= new.link < link_count }
}

pub spec fn names_each_once(prices: [NewPrice]) -> Bool {
  every new in prices { times_named(prices, new.link) == 1 }
}

pub spec fn Problem.allows_all(self, prices: [NewPrice]) -> Bool {
  every new in prices { @allows(new.price) }
}

// Whether this is the lowest number that a quote names and the graph doesn't have.
pub spec fn is_lowest_missing(prices: [NewPrice], link_count: Int, link: Int) -> Bool {
  times_named(prices, link) > 0
    and not 0 <= link < link_count
    and every new in prices { new.link >= link or 0 <= new.link < link_count }
}

pub spec fn is_lowest_repeat(prices: [NewPrice], link: Int) -> Bool {
  times_named(prices, link) > 1
    and every new in prices { new.link >= link or times_named(prices, new.link) == 1 }
}

pub spec fn Problem.accepts(self, prices: [NewPrice]) -> Bool {
  names_only_links(prices, @graph.links.size)
    and names_each_once(prices)
    and @allows_all(prices)
    and total_price(repriced(@graph.links, prices)) < 1 << 62
}

// Whether this is the first reason to refuse a quote that applies.
pub spec fn Problem.refuses(self, prices: [NewPrice], reason: QuoteError) -> Bool {
  are_links = names_only_links(prices, @graph.links.size)
  match reason {
    :no_such_link(link) => is_lowest_missing(prices, @graph.links.size, link)
    :named_twice(link) => are_links and is_lowest_repeat(prices, link)
    :negative_price => are_links and names_each_once(prices) and not @allows_all(prices)
    :prices_too_large =>
      are_links and names_each_once(prices) and @allows_all(prices) and not @accepts(prices)
  }
}

// Whether no other plan would be cheaper, if the links had the prices in `quoted`.
pub spec fn Problem.is_best_with(self, plan: [Int], quoted: [Link]) -> Bool {
  every other: List<Int> {
    if @is_plan(other) { cost_of(quoted, other) >= cost_of(quoted, plan) }
  }
}

// Whether an answer is what solving again at the prices in `quoted` would give, and is the plan
// itself for as long as that's best.
pub spec fn Watch.is_best_answer(self, quoted: [Link], answer: Plan) -> Bool {
  @problem.is_simple_plan(answer.links)
    and answer.cost == cost_of(quoted, answer.links)
    and @problem.is_best_with(answer.links, quoted)
    and (answer.links == @report.plan.links or answer.cost < cost_of(quoted, @report.plan.links))
}
