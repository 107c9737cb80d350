// Facts about any plan, whether it's a route or a tree.
part of detour

proof fn repricing(links: [Link], plan: [Int], link: Int, price: Int) {
  claim cost_at(links, plan, link, price)
    == cost_of(links, plan) + plan.count_of(link) * (price - price_of(links, link))
  decreases plan.size

  if plan.size > 0 { repricing(links, plan[..plan.size - 1], link, price) }
}

// A rival that has the link gains as much from a new price as the plan does, and one without it
// is behind by the extra cost.
proof fn range_is_safe(links: [Link], plan: [Int], rival: [Int], finding: Finding, lowest: Int?) {
  require plan.count_of(finding.link) == 1, cost_of(links, rival) >= cost_of(links, plan)
  require finding.bounds(links, plan, rival), finding.has_full_range(links, lowest)
  claim finding.withstands(links, plan, rival)

  link = finding.link
  prove every price: Int {
    if finding.prices.has(price) and rival.count_of(link) <= 1 {
      cost_at(links, rival, link, price) >= cost_at(links, plan, link, price)
    }
  }
}

proof fn distinct_count(numbers: [Int], at: Int) {
  require numbers.all_distinct(number => number), 0 <= at < numbers.size
  claim numbers.count_of(numbers[at]) == 1
}

proof fn distinct_subset_is_permutation(few: [Int], many: [Int]) {
  require few.all_distinct(number => number), few.size == many.size
  require every number in few { many.has(number) }
  claim is_permutation(few, many)

  pigeonhole(few, number => number, many)
}
