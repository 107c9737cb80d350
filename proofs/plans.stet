// Facts about any plan, whether it's a route or a tree.
part of detour

// Whether there's a flag for each link, and just the plan's are set.
spec fn marks_just(links: [Link], is_marked: [Bool], plan: [Int]) -> Bool {
  is_marked.size == links.size
    and every number in 0..links.size { is_marked[number] == plan.has(number) }
}

proof fn repricing(links: [Link], plan: [Int], link: Int, price: Int) {
  claim cost_at(links, plan, link, price)
    == cost_of(links, plan) + plan.count_of(link) * (price - price_of(links, link))
  decreases plan.size

  if plan.size > 0 { repricing(links, plan[..plan.size - 1], link, price) }
}

// Another plan that has the link gains as much from a new price as this one, and one without it is
// behind by the extra cost. One that repeats the link can gain no more than the repeats cost it.
proof fn range_is_safe(links: [Link], plan: [Int], other: [Int], finding: Finding, lowest: Int?) {
  spec link = finding.link
  spec repeats = other.count_of(link) - 1

  require plan.count_of(link) == 1, cost_of(links, other) >= cost_of(links, plan)
  require repeats <= 0
    or (lowest == 0
      and cost_of(links, other) >= cost_of(links, plan) + repeats * price_of(links, link))
  require finding.bounds_cost_of(links, plan, other), finding.has_full_range(links, lowest)

  claim finding.holds_against(links, plan, other)

  prove every price: Int {
    if finding.prices.has(price) {
      cost_at(links, other, link, price) >= cost_at(links, plan, link, price)
    }
  } by {
    repricing(links, other, link, price)
  }
}

// Above a link's range, its replacement is the cheaper plan.
proof fn ranges_are_widest(links: [Link], report: Report, lowest: Int?) {
  spec plan = report.plan.links

  require every finding in report.ranked {
    finding.has_full_range(links, lowest)
      and if finding.fallback is :replaced(found) {
        not report.links_without(finding).has(finding.link)
          and cost_of(links, report.links_without(finding))
            == cost_of(links, plan) + found.extra_cost
      } else {
        true
      }
  }

  require plan.all_distinct(number => number)

  claim every finding in report.ranked {
    finding.loses_above_range(links, plan, report.links_without(finding))
  }

  prove every finding in report.ranked {
    every price: Int {
      cost_at(links, report.links_without(finding), finding.link, price)
            - cost_at(links, plan, finding.link, price)
          == cost_of(links, report.links_without(finding))
            - cost_of(links, plan)
            - price
            + price_of(links, finding.link)
        or finding.fallback is :indispensable
    }
  } by {
    prove plan.has(finding.link)
    if plan.find(finding.link) is some(at) { distinct_count(plan, at) }
    repricing(links, report.links_without(finding), finding.link, price)
  }
}

proof fn distinct_count(numbers: [Int], at: Int) {
  require numbers.all_distinct(number => number), 0 <= at < numbers.size
  claim numbers.count_of(numbers[at]) == 1
}

proof fn distinct_subset_is_permutation(few: [Int], many: [Int]) {
  require few.all_distinct(number => number), few.size == many.size
  require every number in few { many.has(number) }
  claim is_permutation(few, many)

  pigeonhole(few, number => number, many)
}
