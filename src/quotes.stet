// The best plan once links have new prices.
part of detour

pub data NewPrice { link: Int, price: Int }

pub type QuoteError = no_such_link(Int) | named_twice(Int) | negative_price | prices_too_large

QuoteError is Shown {
  fn text(self) -> Text {
    match self {
      :no_such_link(link) => "there's no link {link}"
      :named_twice(link) => "the quote names link {link} twice"
      :negative_price => "the quote is negative, which routes don't allow"
      :prices_too_large =>
        "with the quote, the prices, without their signs, add up to more than {max_total_price}"
    }
  }
}

// Returns the best plan and its cost, if this link had this price and the others kept theirs.
// Within the link's range that's the plan itself, even if another ties with it.
//
// It takes time in proportion to the plan that it returns.
pub fn Watch.quote(self, link: Int, price: Int) -> Plan fails QuoteError {
  spec links = @problem.graph.links
  spec is_link = 0 <= link < links.size
  spec is_within_limit = total_price_at(links, link, price) < 1 << 62

  claim succeeds == (is_link and @problem.allows(price) and is_within_limit)
  claim if fails :no_such_link(number) { number == link and not is_link }
  claim never fails :named_twice(_)
  claim if fails :negative_price { is_link and not @problem.allows(price) }
  claim if fails :prices_too_large { is_link and @problem.allows(price) and not is_within_limit }

  // The answer is what solving again at that price would give.
  claim if succeeds {
    @problem.is_simple_plan(result.links)
      and result.cost == cost_at(links, result.links, link, price)
      and @problem.is_best_at(result.links, link, price)
  }

  claim if succeeds { @answers_with(link, price, result.links) }

  today = @graph.links.get(link)?.price else fail :no_such_link(link)
  if not @report.kind.allows(price) { fail :negative_price }
  if i128(price).abs() > max_total_price - (@graph.total - today.abs()) { fail :prices_too_large }

  var best = @best_at(link, price)
  proof quoted_cost_fits(@problem, best.links, link, price)
  if best.links.has(link) { best.cost += price - today }
  best
}

// The plan that's best at a link's new price, with the cost that it has today.
fn Watch.best_at(self, link: Int, price: Int) -> Plan {
  proved require 0 <= link < @graph.links.size and @problem.allows(price)
  claim @problem.is_simple_plan(result.links) and result.cost == cost_of(@graph.links, result.links)
  claim @problem.is_best_at(result.links, link, price) and @answers_with(link, price, result.links)

  proof if @report.finding(link) is some(finding) {
    prove @problem.is_finding(@report, finding)
    best_at_used_price(@problem, @report, finding, price)
  }

  proof if @spare(link) is some(spare) { best_at_spare_price(@problem, @report, spare, price) }

  if @report.finding(link) is some(finding) and not finding.prices.has(price) {
    return @report.without(link) else panic("an indispensable link's range has no upper end")
  }

  if @spare(link) is some(spare) and not spare.prices.has(price) {
    return @challenger(link) else panic("a harmless link's range has every price that's allowed")
  }

  @report.plan
}

// Returns the best plan and its cost, if these links had these prices and the others kept theirs.
// That's the plan itself if it's still best, even if another ties with it.
//
// It builds the graph and solves it again. The ranges are no shortcut, since each is for one link
// alone: prices that are all within their ranges can together make another plan cheaper.
pub fn Watch.quote_several(self, prices: [NewPrice]) -> Plan fails QuoteError {
  spec new_links = repriced(@problem.graph.links, prices)

  claim succeeds == @problem.accepts(prices)
  claim if fails reason { @problem.refuses(prices, reason) }
  claim if succeeds { @is_best_answer(new_links, result) }

  // One link has the answer that `quote` gives.
  claim if prices is [only] and @quote(only.link, only.price) returns answer {
    succeeds and result == answer
  }

  claim if prices is [only] and @quote(only.link, only.price) fails refusal { fails refusal }

  // Solving again might choose another of the plans that tie.
  if prices is [only] {
    proof one_new_price(@problem.graph.links, only)
    return @quote(only.link, only.price)
  }

  check_named_links(prices, @graph.links.size)
  if prices.any(new => not @report.kind.allows(new.price)) { fail :negative_price }
  @solve_again(with_new_prices(@graph.links, prices))
}

fn with_new_prices(links: [Link], prices: [NewPrice]) -> List<Link> {
  proved require names_only_links(prices, links.size)
  claim result == repriced(links, prices)

  var quoted = copy links
  for new in prices { quoted[new.link].price = new.price }

  quoted
}

// Refuses the lowest link that isn't in the graph, or else the lowest that's named twice.
fn check_named_links(prices: [NewPrice], link_count: Size) fails QuoteError {
  spec are_links = names_only_links(prices, link_count)

  claim succeeds == (are_links and names_each_once(prices))
  claim if fails :no_such_link(link) { is_lowest_missing(prices, link_count, link) }
  claim if fails :named_twice(link) { are_links and is_lowest_repeat(prices, link) }
  claim never fails :negative_price
  claim never fails :prices_too_large

  var named = prices.map(new => new.link)
  named.sort_by_int(link => link)
  prove every link: Int { named.count_of(link) == times_named(prices, link) }
  for link in named {
    if not 0 <= link < link_count { fail :no_such_link(link) }
  }

  for at in 1..named.size {
    if named[at - 1] == named[at] {
      proof first_repeat_is_lowest(prices, named, at)
      fail :named_twice(named[at])
    }
  }

  proof first_repeat_is_lowest(prices, named, named.size)
}

// The best plan for links that differ from the watched ones only in their prices.
fn Watch.solve_again(self, take links: List<Link>) -> Plan fails QuoteError {
  proved require have_same_ends(@graph.links, links)
  proved require every link in links { @problem.allows(link.price) }
  claim succeeds == (total_price(old links) <= max_total_price)
  claim if fails { fails :prices_too_large }
  claim if succeeds { @is_best_answer(old links, result) }

  // Nothing but its prices can be wrong with the graph.
  quoted = Graph(@graph.node_count, links) catch _ { fail :prices_too_large }
  proof plans_ignore_prices(@problem, quoted)
  solved = match @report.kind {
    :tree => quoted.cheapest_tree()
    :route(detours) => quoted.shortest_route(detours.from, detours.to) catch _ {
      panic("the trip is the same, and no price is negative")
    }
  }

  best = solved else panic("the plan is still a plan")
  proof simple_plan_is_distinct(@problem, @report.plan.links)
  cost = @report.plan.links.sum(number => i128(quoted.links[number].price))
  if cost == best.cost { Plan { links: @report.plan.links, cost: best.cost } } else { best }
}
