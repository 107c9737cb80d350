// Why the answer to a quote is the best plan at that price.
part of detour

// Within a used link's range the plan is best. Above it the replacement is, and the plan isn't.
proof fn best_at_used_price(problem: Problem, report: Report, finding: Finding, price: Int) {
  spec links = problem.graph.links
  spec plan = report.plan.links
  spec link = finding.link

  require problem.is_reported(report), report.ranked.has(finding)
  require fits(price), problem.allows(price)

  claim finding.prices.has(price) == problem.is_best_at(plan, link, price)
  claim finding.prices.has(price)
    or (finding.fallback is :replaced(_)
      and problem.is_best_at(report.links_without(finding), link, price))

  prove problem.is_finding(report, finding) and plan.has(link)
  if finding.prices.has(price) {
    prove every other: List<Int> {
      if problem.is_plan(other) {
        cost_at(links, other, link, price) >= cost_at(links, plan, link, price)
      }
    }

    return
  }

  :replaced(found) = finding.fallback else return
  highest = price_of(links, link) + found.extra_cost
  instead = report.links_without(finding)
  simple_plan_is_distinct(problem, plan)
  simple_plan_is_distinct(problem, instead)
  repricing(links, instead, link, price)
  repricing(links, plan, link, price)
  repricing(links, plan, link, highest)
  prove cost_at(links, instead, link, price) == report.plan.cost + found.extra_cost
  prove cost_at(links, plan, link, price) > cost_at(links, instead, link, price)

  // No plan is cheaper at the top of the range, and none gets cheaper as the price rises.
  prove every other: List<Int> {
    if problem.is_plan(other) {
      cost_at(links, other, link, price) >= report.plan.cost + found.extra_cost
    }
  } by {
    prove report.withstands(links, other) and finding.withstands(links, plan, other)
    prove cost_at(links, other, link, highest) >= cost_at(links, plan, link, highest)
    prove cost_at(links, other, link, price) >= cost_at(links, other, link, highest)
  }
}

// A plan has the link once at most, and the quoted graph is within the limit, so its cost fits.
proof fn quoted_cost_fits(problem: Problem, plan: [Int], link: Int, price: Int) {
  spec links = problem.graph.links
  spec today = price_of(links, link)
  spec cost = cost_at(links, plan, link, price)

  require problem.is_simple_plan(plan), 0 <= link < links.size, fits(price)
  require total_price_at(links, link, price) <= max_total_price

  claim cost == cost_of(links, plan) + if plan.has(link) { price - today } else { 0 }
  claim fits(cost) and fits(price - today)

  simple_plan_is_distinct(problem, plan)
  quoted = links.with_item_at(link, Link { ..links[link], price })
  distinct_links_fit(quoted, plan)
}

// The terms for one new price and for several agree.
proof fn one_new_price(links: [Link], new: NewPrice) {
  spec quoted = repriced(links, [new])

  claim if 0 <= new.link < links.size {
    total_price(quoted) == total_price_at(links, new.link, new.price) and every plan: List<Int> {
      cost_of(quoted, plan) == cost_at(links, plan, new.link, new.price)
    }
  }
}

proof fn route_ignores_prices(links: [Link], quoted: [Link], from: Int, to: Int, route: [Int]) {
  require have_same_ends(links, quoted)
  claim is_route(links, from, to, route) == is_route(quoted, from, to, route)
  claim stops_of(links, from, route) == stops_of(quoted, from, route)
  decreases route.size

  if route.last() is some(last) {
    route_ignores_prices(links, quoted, from, across(links, last, to), route[..route.size - 1])
  }
}

// New prices change what the plans cost, but not which plans there are.
proof fn plans_ignore_prices(problem: Problem, quoted: Graph) {
  spec again = Problem { graph: quoted, trip: problem.trip }

  require quoted.node_count == problem.graph.node_count
  require have_same_ends(problem.graph.links, quoted.links)

  claim every plan: List<Int> {
    again.is_plan(plan) == problem.is_plan(plan)
      and again.is_simple_plan(plan) == problem.is_simple_plan(plan)
  } by {
    if problem.trip is some((from, to)) {
      route_ignores_prices(problem.graph.links, quoted.links, from, to, plan)
    }
  }
}
