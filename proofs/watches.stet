// What a watch knows of its plan, whether that's a route or a tree.
part of detour

// What an assessment claims of its report.
spec fn Problem.is_reported(self, report: Report) -> Bool {
  links = @graph.links
  @trip == report.kind.trip()
    and (if @trip is some((from, to)) { @graph.allows_trip(from, to) } else { true })
    and (every link in links { @allows(link.price) })
    and @is_simple_plan(report.plan.links)
    and report.describes(links, report.plan.links)
    and (every finding in report.ranked { @is_finding(report, finding) })
    and every other: List<Int> {
      if @is_plan(other) { report.holds_against(links, other) }
    }
}

spec fn PlanKind.trip(self) -> (Int, Int)? {
  :route(detours) = self else return none
  (detours.from, detours.to)
}

spec fn Problem.is_finding(self, report: Report, finding: Finding) -> Bool {
  instead = report.links_without(finding)
  finding.has_full_range(@graph.links, @floor())
    and if finding.fallback is :replaced(found) {
      @is_simple_plan(instead)
        and not instead.has(finding.link)
        and cost_of(@graph.links, instead) == report.plan.cost + found.extra_cost
    } else {
      true
    }
}

// Whether there's all that `challenger` needs to spell out a rival's plan.
spec fn PlanKind.can_challenge(self, link: Int) -> Bool {
  :route(detours) = self else return true
  detours.can_go_through(detours.in_cost_order(link))
}

// A plan that uses a spare link costs at least as much more than the best as the link's price is
// above the lower end of its range. If there's no lower end, there's no such plan.
spec fn Problem.is_bounded(self, cost: Int, spare: Spare, other: [Int]) -> Bool {
  not other.has(spare.link)
    or (spare.prices.lowest is some(lowest) and every price: Int {
      if @allows(price) {
        cost_at(@graph.links, other, spare.link, price) >= cost + price - lowest
      }
    })
}

// What's worked out for each spare link. The claims on a watch's methods follow from it.
spec fn Problem.is_spare(self, report: Report, spare: Spare) -> Bool {
  spare.has_full_range(@graph.links, @floor())
    and (if spare.standing is :rival(rival) {
      challenger = report.links_with(spare.link, rival)
      report.kind.can_challenge(spare.link)
        and @is_challenger(report.plan, spare.link, rival.margin, challenger)
        and @breaks_tie(report.plan.links, spare.link, rival, challenger)
    } else {
      true
    })
    and every other: List<Int> {
      if @is_plan(other) { @is_bounded(report.plan.cost, spare, other) }
    }
}

// Whether the entries so far are those of the unmarked links among the first `count`, in order.
spec fn lists_unmarked(is_marked: [Bool], spares: [Spare], count: Int) -> Bool {
  spares.all_distinct(spare => spare.link)
    and (every spare in spares { spare.link < count and is_marked.get(spare.link) == false })
    and every number in 0..count {
      is_marked.get(number) == true or any spare in spares { spare.link == number }
    }
}

proof fn simple_plan_is_distinct(problem: Problem, plan: [Int]) {
  spec links = problem.graph.links

  require problem.is_simple_plan(plan)

  claim problem.is_plan(plan) and plan.size <= links.size
  claim plan.all_distinct(number => number) and every number in plan { 0 <= number < links.size }
  claim every number in plan { plan.count_of(number) == 1 }
  claim -total_price(links) <= cost_of(links, plan) <= total_price(links)

  if problem.trip is some((from, to)) {
    simple_route_has_distinct_links(links, from, to, plan)
    prove every at, number in plan { plan.count_of(number) == 1 } by { distinct_count(plan, at) }
  } else {
    prove every number in plan { plan.count_of(number) == 1 } by {
      tree_has_no_repeat(problem.graph, plan, number)
    }

    prove every later in 0..plan.size {
      every earlier in 0..later { plan[earlier] != plan[later] }
    } by {
      prove plan.without(later).has(plan[earlier])
    }
  }

  distinct_links_fit(links, plan)
}

proof fn challenger_is_cheapest(problem: Problem, report: Report, spare: Spare, rival: Rival) {
  spec links = problem.graph.links

  require problem.is_reported(report), problem.is_spare(report, spare)
  require spare.standing == :rival(rival)

  claim fits(report.plan.cost + rival.margin)
  claim every other: List<Int> {
    if problem.is_plan(other) and other.has(spare.link) {
      cost_of(links, other) >= report.plan.cost + rival.margin
    }
  }

  simple_plan_is_distinct(problem, report.links_with(spare.link, rival))
  prove every other: List<Int> {
    if problem.is_plan(other) and other.has(spare.link) {
      cost_of(links, other) >= report.plan.cost + rival.margin
    }
  } by {
    repricing(links, other, spare.link, price_of(links, spare.link))
  }
}

// Within a spare link's range the plan is best. Below it the challenger is, and the plan isn't.
proof fn best_at_spare_price(problem: Problem, report: Report, spare: Spare, price: Int) {
  spec links = problem.graph.links
  spec plan = report.plan.links
  spec link = spare.link

  require problem.is_reported(report), problem.is_spare(report, spare), not plan.has(link)
  require fits(price), problem.allows(price)

  claim spare.prices.has(price) == problem.is_best_at(plan, link, price)
  claim spare.prices.has(price)
    or (spare.standing is :rival(rival)
      and problem.is_best_at(report.links_with(link, rival), link, price))

  repricing(links, plan, link, price)
  saving = max((spare.prices.lowest else price) - price, 0)
  prove every other: List<Int> {
    if problem.is_plan(other) {
      cost_at(links, other, link, price) >= report.plan.cost - saving
    }
  }

  if saving > 0 and spare.standing is :rival(rival) {
    challenger = report.links_with(link, rival)
    simple_plan_is_distinct(problem, challenger)
    repricing(links, challenger, link, price)
  }
}

proof fn range_is_exact(problem: Problem, report: Report, spare: Spare) {
  require problem.is_reported(report), problem.is_spare(report, spare)
  require not report.plan.links.has(spare.link)
  claim every price: Int {
    if problem.allows(price) {
      spare.prices.has(price) == problem.is_best_at(report.plan.links, spare.link, price)
    }
  } by {
    best_at_spare_price(problem, report, spare, price)
  }
}
