// What an assessment says, in the same form for routes and for trees.
part of detour

// The bridge is the link that crosses the gap, and is never one of the plan's own. The extra cost
// is how much more the best plan costs once the link has failed.
pub data Replacement { bridge: Int, extra_cost: Int }

pub type Fallback = indispensable | replaced(Replacement)

// Both ends are included, and none means that there's no limit on that side.
pub data PriceRange { lowest: Int?, highest: Int? }

pub fn PriceRange.has(self, price: Int) -> Bool {
  claim result
    == not ((@lowest is some(low) and price < low) or (@highest is some(high) and price > high))
  claim result == @includes(price)

  (@lowest else price) <= price <= (@highest else price)
}

// What's known of one link of the plan. While its price is within `prices` and the other prices
// stay as they are, no plan is cheaper than this one.
pub data Finding { link: Int, fallback: Fallback, prices: PriceRange }

// A link's price can rise by as much as it would cost to do without it.
fn Finding.new(link: Int, price: Int, lowest: Int?, replacement: Replacement?) -> Finding {
  proved require if replacement is some(found) { fits(price + found.extra_cost) }

  Finding {
    link,
    fallback: if replacement is some(found) { :replaced(found) } else { :indispensable },
    prices: PriceRange { lowest, highest: replacement.map(found => price + found.extra_cost) },
  }
}

// Whether the plan would be cheaper without the link, which is never so of a best plan.
fn Finding.is_saving(self) -> Bool { @fallback is :replaced(found) and found.extra_cost < 0 }

// Lower for a link that would be missed more.
fn Finding.rank_key(self) -> (i128, Int) {
  match @fallback {
    :indispensable => (i128.min_value(), @link)
    :replaced(replacement) => (-i128(replacement.extra_cost), @link)
  }
}

// `ranked` has a finding for each link of the plan. Indispensable links come first, and then the
// rest by falling extra cost. Links that tie are in order of their numbers.
pub type Report {
  pub readonly plan: Plan,
  pub readonly ranked: List<Finding>,
  ranks: Map<Int, Int>,  // For each link of the plan, its index in `ranked`.
  kind: PlanKind,
}
  claim is_permutation(@ranked.map(finding => finding.link), @plan.links)
  claim every rank, finding in @ranked { @ranks.get(finding.link) == rank }
  claim every link, rank in @ranks { @ranked.get(rank)?.link == link }
  claim every finding in @ranked { @kind.can_replace(@plan.cost, finding) }

type PlanKind = tree | route(Detours)

// A route allows no negative price, for the reason that `check_trip` gives.
fn PlanKind.allows(self, price: Int) -> Bool { self is :tree or price >= 0 }

// Whether there's all that `without` needs to spell out the finding's replacement.
spec fn PlanKind.can_replace(self, cost: Int, finding: Finding) -> Bool {
  :replaced(found) = finding.fallback else return true
  fits(cost + found.extra_cost) and match self {
    :tree => true
    :route(detours) => detours.is_bypass(found.bridge)
      and detours.can_go_through(detours.in_route_order(found.bridge))
  }
}

fn Report.new(take plan: Plan, take findings: List<Finding>, take kind: PlanKind) -> Report {
  proved require findings.all_distinct(finding => finding.link)
  proved require is_permutation(findings.map(finding => finding.link), plan.links)
  proved require every finding in findings { kind.can_replace(plan.cost, finding) }
  claim result.plan == old plan and result.kind == old kind and are_findings_ranked(result.ranked)
  claim is_permutation(result.ranked, old findings)

  findings.sort_by(finding => finding.rank_key())

  var ranks = Map<Int, Int>()
  for rank, finding in findings {
    invariant every done in 0..rank { ranks.get(findings[done].link) == done }

    ranks[finding.link] = rank
  }

  Report { plan, ranked: findings, ranks, kind }
}

// Returns none if the link isn't one of the plan's.
pub fn Report.finding(self, link: Int) -> Finding? {
  claim (result is none) == not @plan.links.has(link)
  claim if result is some(finding) { finding.link == link and @ranked.has(finding) }
  claim every finding in @ranked { finding.link != link or result == finding }

  @ranked[try @ranks.get(link)]
}

// Returns the best plan that does without a link, or none if the link is indispensable. If the plan
// doesn't use the link, that's the plan itself.
//
// It takes time in proportion to the plan that it returns. A report doesn't list them all, since
// together they can be as large as the square of the graph.
pub fn Report.without(self, link: Int) -> Plan? {
  claim if not @plan.links.has(link) { result == @plan }
  claim every finding in @ranked {
    finding.link != link or match finding.fallback {
      :indispensable => result is none
      :replaced(found) => result is some(plan)
        and plan.links == @links_without(finding)
        and plan.cost == @plan.cost + found.extra_cost
    }
  }

  finding = @finding(link) else return @plan
  :replaced(replacement) = finding.fallback else return none
  links = match @kind {
    :tree => @plan.links.map(number => if number == link { replacement.bridge } else { number })
    :route(detours) => detours.detour(replacement.bridge)
  }

  Plan { links, cost: @plan.cost + replacement.extra_cost }
}

// The refusal of a plan that isn't the best. `cheaper` is a best one, so it would be accepted.
pub data NotOptimal { cheaper: Plan }

NotOptimal is Shown {
  fn text(self) -> Text {
    "the plan isn't the best, since another costs only {@cheaper.cost}"
  }
}
