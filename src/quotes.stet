// The best plan once one link has a new price.
part of detour

pub type QuoteError = no_such_link(Int) | negative_price | prices_too_large

QuoteError is Shown {
  fn text(self) -> Text {
    match self {
      :no_such_link(link) => "there's no link {link}"
      :negative_price => "the quote is negative, which routes don't allow"
      :prices_too_large =>
        "with the quote, the prices, without their signs, add up to more than {max_total_price}"
    }
  }
}

// Returns the best plan and its cost, if this link had this price and the others kept theirs.
// Within the link's range that's the plan itself, even if another ties with it.
//
// It takes time in proportion to the plan that it returns.
pub fn Watch.quote(self, link: Int, price: Int) -> Plan fails QuoteError {
  spec links = @problem.graph.links
  spec is_link = 0 <= link < links.size
  spec is_within_limit = total_price_at(links, link, price) < 1 << 62

  claim succeeds == (is_link and @problem.allows(price) and is_within_limit)
  claim if fails :no_such_link(number) { number == link and not is_link }
  claim if fails :negative_price { is_link and not @problem.allows(price) }
  claim if fails :prices_too_large { is_link and @problem.allows(price) and not is_within_limit }

  // The answer is what solving again at that price would give.
  claim if succeeds {
    @problem.is_simple_plan(result.links)
      and result.cost == cost_at(links, result.links, link, price)
      and @problem.is_best_at(result.links, link, price)
  }

  claim if succeeds { @answers_with(link, price, result.links) }

  today = @links.get(link)?.price else fail :no_such_link(link)
  if @report.kind is :route(_) and price < 0 { fail :negative_price }
  if i128(price).abs() > max_total_price - (@total - today.abs()) { fail :prices_too_large }

  var best = @best_at(link, price)
  proof quoted_cost_fits(@problem, best.links, link, price)
  if best.links.has(link) { best.cost += price - today }
  best
}

// The plan that's best at a link's new price, with the cost that it has today.
fn Watch.best_at(self, link: Int, price: Int) -> Plan {
  proved require 0 <= link < @links.size and @problem.allows(price)
  claim @problem.is_simple_plan(result.links) and result.cost == cost_of(@links, result.links)
  claim @problem.is_best_at(result.links, link, price) and @answers_with(link, price, result.links)

  proof if @report.finding(link) is some(finding) {
    prove @problem.is_finding(@report, finding)
    best_at_used_price(@problem, @report, finding, price)
  }

  proof if @spare(link) is some(spare) { best_at_spare_price(@problem, @report, spare, price) }

  if @report.finding(link) is some(finding) and not finding.prices.has(price) {
    return @report.without(link) else panic("an indispensable link's range has no upper end")
  }

  if @spare(link) is some(spare) and not spare.prices.has(price) {
    return @challenger(link) else panic("a harmless link's range has every price that's allowed")
  }

  @report.plan
}
