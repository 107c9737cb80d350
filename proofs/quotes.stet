// Why the answer to a quote is the best plan at its new prices.
part of detour

// Within a used link's range the plan is best. Above it the replacement is, and the plan isn't.
proof fn best_at_used_price(problem: Problem, report: Report, finding: Finding, price: Int) {
  spec links = problem.graph.links
  spec plan = report.plan.links
  spec link = finding.link

  require problem.is_reported(report), report.ranked.has(finding)
  require fits(price), problem.allows(price)

  claim finding.prices.has(price) == problem.is_best_at(plan, link, price)
  claim finding.prices.has(price)
    or (finding.fallback is :replaced(_)
      and problem.is_best_at(report.links_without(finding), link, price))

  prove problem.is_finding(report, finding) and plan.has(link)
  if finding.prices.has(price) { return }

  :replaced(found) = finding.fallback else return
  highest = price_of(links, link) + found.extra_cost
  instead = report.links_without(finding)
  simple_plan_is_distinct(problem, plan)
  simple_plan_is_distinct(problem, instead)

  // The new price changes the plan's cost, and not the replacement's.
  repricing(links, instead, link, price)
  repricing(links, plan, link, price)
  repricing(links, plan, link, highest)
  prove cost_at(links, instead, link, price) == report.plan.cost + found.extra_cost
  prove cost_at(links, plan, link, price) > cost_at(links, instead, link, price)

  // No plan is cheaper at the top of the range, and none gets cheaper as the price rises.
  prove every other: List<Int> {
    if problem.is_plan(other) {
      cost_at(links, other, link, price) >= report.plan.cost + found.extra_cost
    }
  } by {
    prove report.holds_against(links, other) and finding.holds_against(links, plan, other)
    prove cost_at(links, other, link, highest) >= cost_at(links, plan, link, highest)
    prove cost_at(links, other, link, price) >= cost_at(links, other, link, highest)
  }
}

// A plan has the link once at most, and the quoted graph is within the limit, so its cost fits.
proof fn quoted_cost_fits(problem: Problem, plan: [Int], link: Int, price: Int) {
  spec links = problem.graph.links
  spec today = price_of(links, link)
  spec cost = cost_at(links, plan, link, price)

  require problem.is_simple_plan(plan), 0 <= link < links.size, fits(price)
  require total_price_at(links, link, price) <= max_total_price

  claim cost == cost_of(links, plan) + if plan.has(link) { price - today } else { 0 }
  claim fits(cost) and fits(price - today)

  simple_plan_is_distinct(problem, plan)
  quoted = links.with_item_at(link, Link { ..links[link], price })
  distinct_links_fit(quoted, plan)
}

// The terms for one new price and for several agree.
proof fn one_new_price(links: [Link], new: NewPrice) {
  spec quoted = repriced(links, [new])

  claim if 0 <= new.link < links.size {
    total_price(quoted) == total_price_at(links, new.link, new.price) and every plan: List<Int> {
      cost_of(quoted, plan) == cost_at(links, plan, new.link, new.price)
    }
  }
}

// Sorting puts repeats side by side. `at` is the first link to equal the one before, or the end.
proof fn first_repeat_is_lowest(prices: [NewPrice], named: [Int], at: Int) {
  require named.sorted((a, b) => a < b), every new in prices { named.has(new.link) }
  require every link in named { named.count_of(link) == times_named(prices, link) }
  require 0 <= at <= named.size, every done in 1..at { named[done - 1] != named[done] }
  require at == named.size or (at > 0 and named[at - 1] == named[at])

  claim if at == named.size { names_each_once(prices) } else { is_lowest_repeat(prices, named[at]) }

  prove every new in prices {
    if at == named.size or new.link < named[at] { named.count_of(new.link) == 1 }
  }

  // The link is counted once on each side of `at`.
  if at < named.size {
    prove named[..at].has(named[at]) and named[at..].has(named[at])
    prove named == named[..at] + named[at..]
    prove named.count_of(named[at]) > 1
  }
}

// New prices change what the plans cost, but not which plans there are.
proof fn plans_ignore_prices(problem: Problem, quoted: Graph) {
  spec again = Problem { graph: quoted, trip: problem.trip }

  require quoted.node_count == problem.graph.node_count
  require have_same_ends(problem.graph.links, quoted.links)

  claim every plan: List<Int> {
    again.is_plan(plan) == problem.is_plan(plan)
      and again.is_simple_plan(plan) == problem.is_simple_plan(plan)
  }
}

// Two quotes that differ only in their order have the same answer, or the same refusal.
pub proof fn order_makes_no_difference(
  watch: Watch,
  prices: List<NewPrice>,
  shuffled: List<NewPrice>,
) {
  require is_permutation(prices, shuffled)

  claim if watch.quote_several(prices) returns answer { watch.quote_several(shuffled) == answer }
  claim if watch.quote_several(prices) fails refusal { watch.quote_several(shuffled) fails refusal }

  repricing_ignores_order(watch.graph.links, prices, shuffled)
  refusals_ignore_order(watch.problem, prices, shuffled)
}

proof fn repricing_ignores_order(links: [Link], prices: [NewPrice], shuffled: [NewPrice]) {
  require is_permutation(prices, shuffled)
  claim if names_each_once(prices) { repriced(links, prices) == repriced(links, shuffled) }
}

// The same reason applies in either order, and names the same link.
proof fn refusals_ignore_order(problem: Problem, prices: [NewPrice], shuffled: [NewPrice]) {
  spec link_count = problem.graph.links.size

  require is_permutation(prices, shuffled)

  claim problem.accepts(prices) == problem.accepts(shuffled)
  claim every reason: QuoteError, other: QuoteError {
    if problem.refuses(prices, reason) and problem.refuses(shuffled, other) { reason == other }
  }

  repricing_ignores_order(problem.graph.links, prices, shuffled)
  prove every link: Int { times_named(prices, link) == times_named(shuffled, link) }
  prove names_only_links(prices, link_count) == names_only_links(shuffled, link_count)
  prove names_each_once(prices) == names_each_once(shuffled)
  prove problem.allows_all(prices) == problem.allows_all(shuffled)
  prove every link: Int, other: Int {
    if is_lowest_missing(prices, link_count, link)
        and is_lowest_missing(shuffled, link_count, other) {
      link == other
    }
  }

  prove every link: Int, other: Int {
    if is_lowest_repeat(prices, link) and is_lowest_repeat(shuffled, other) { link == other }
  }
}
