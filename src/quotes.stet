// The best plan once one link has a new price.
part of detour

pub type QuoteError = no_such_link(Int) | negative_price | prices_too_large

QuoteError is Shown {
  fn text(self) -> Text {
    match self {
      :no_such_link(link) => "there's no link {link}"
      :negative_price => "the quote is negative, which routes don't allow"
      :prices_too_large =>
        "with the quote, the prices, without their signs, add up to more than {max_total_price}"
    }
  }
}

// Returns the best plan and its cost, if this link had this price and the others kept theirs.
// Within the link's range that's the plan itself, even if another ties with it.
//
// It takes time in proportion to the plan that it returns.
pub fn Watch.quote(self, link: Int, price: Int) -> Plan fails QuoteError {
  today = @links.get(link)?.price else fail :no_such_link(link)
  if @report.kind is :route(_) and price < 0 { fail :negative_price }
  if i128(price).abs() > max_total_price - (@total - today.abs()) { fail :prices_too_large }

  var best = @best_at(link, price)
  if best.links.has(link) { best.cost += price - today }
  best
}

// The plan that's best at a link's new price, with the cost that it has today.
fn Watch.best_at(self, link: Int, price: Int) -> Plan {
  if @report.finding(link) is some(finding) and not finding.prices.has(price) {
    return @report.without(link) else panic("an indispensable link's range has no upper end")
  }

  if @spare(link) is some(spare) and not spare.prices.has(price) {
    return @challenger(link) else panic("a harmless link's range has every price that's allowed")
  }

  @report.plan
}
