// Public terms under their former names and labels, so that a caller's own claims still build. The
// package itself doesn't use them.
part of detour

pub spec fn is_ranked(findings: [Finding]) -> Bool { are_findings_ranked(findings) }

pub spec fn are_ranked(spares: [Spare]) -> Bool { are_spares_ranked(spares) }

pub spec fn Finding.withstands(self, links: [Link], plan: [Int], rival: [Int]) -> Bool {
  @holds_against(links, plan, other: rival)
}

pub spec fn Finding.bounds(self, links: [Link], plan: [Int], rival: [Int]) -> Bool {
  @bounds_cost_of(links, plan, other: rival)
}

pub spec fn Report.withstands(self, links: [Link], rival: [Int]) -> Bool {
  @holds_against(links, other: rival)
}
