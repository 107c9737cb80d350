// What a watch knows of its plan, whether that's a route or a tree.
part of detour

// What an assessment claims of its report.
spec fn Problem.is_reported(self, report: Report) -> Bool {
  links = @graph.links
  (report.kind is :tree) == (@trip is none)
    and (every link in links { @allows(link.price) })
    and @is_simple_plan(report.plan.links)
    and report.describes(links, report.plan.links)
    and (every finding in report.ranked { @is_finding(report, finding) })
    and every other: List<Int> {
      if @is_plan(other) { report.withstands(links, other) }
    }
}

spec fn Problem.is_finding(self, report: Report, finding: Finding) -> Bool {
  instead = report.links_without(finding)
  finding.has_full_range(@graph.links, @floor())
    and if finding.fallback is :replaced(found) {
      @is_simple_plan(instead)
        and not instead.has(finding.link)
        and cost_of(@graph.links, instead) == report.plan.cost + found.extra_cost
    } else {
      true
    }
}

// The links of a rival's challenger.
spec fn Report.links_with(self, link: Int, rival: Rival) -> [Int] {
  match @kind {
    :tree => mended(@plan.links, rival.displaces else link, link)
    :route(detours) => detours.links_through(link)
  }
}

// Whether there's all that `challenger` needs to spell out a rival's plan.
spec fn PlanKind.can_challenge(self, link: Int) -> Bool {
  :route(detours) = self else return true
  detours.can_pass(link)
}

// A plan that uses a spare link costs at least as much more than the best as the link's price is
// above the lower end of its range. If there's no lower end, there's no such plan.
spec fn Problem.is_bounded(self, cost: Int, spare: Spare, other: [Int]) -> Bool {
  not other.has(spare.link)
    or (spare.prices.lowest is some(lowest) and every price: Int {
      if @allows(price) {
        cost_at(@graph.links, other, spare.link, price) >= cost + price - lowest
      }
    })
}

// What's worked out for each spare link. The claims on a watch's methods follow from it.
spec fn Problem.is_spare(self, report: Report, spare: Spare) -> Bool {
  spare.has_full_range(@graph.links, @floor())
    and (if spare.standing is :rival(rival) {
      challenger = report.links_with(spare.link, rival)
      report.kind.can_challenge(spare.link)
        and @is_challenger(report.plan, spare.link, rival.margin, challenger)
        and @breaks_tie(report.plan.links, spare.link, rival, challenger)
    } else {
      true
    })
    and every other: List<Int> {
      if @is_plan(other) { @is_bounded(report.plan.cost, spare, other) }
    }
}

// Whether the entries so far are those of the unmarked links among the first `count`, in order.
spec fn lists_unmarked(is_marked: [Bool], spares: [Spare], count: Int) -> Bool {
  spares.all_distinct(spare => spare.link)
    and (every spare in spares { spare.link < count and is_marked.get(spare.link) == false })
    and every number in 0..count {
      is_marked.get(number) == true or any spare in spares { spare.link == number }
    }
}
