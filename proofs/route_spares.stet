// Why a route's spare link starts to win just below the price that the two searches give it.
part of detour

// A link's end that's cheaper to reach.
spec fn Detours.entry(self, number: Int) -> Int {
  link = @links.get(number) else return 0
  if @outward.length(link.a).cost <= @outward.length(link.b).cost { link.a } else { link.b }
}

spec fn Detours.exit(self, number: Int) -> Int { across(@links, number, @entry(number)) }

// The cost of the best ways to and from a link, without the link itself.
spec fn Detours.cost_around(self, number: Int) -> Int {
  @outward.length(@entry(number)).cost + @homeward.length(@exit(number)).cost
}

spec fn Detours.links_through(self, number: Int) -> [Int] {
  @way_in(@entry(number)) + [number] + @way_home(@exit(number)).reversed()
}

spec fn Detours.can_pass(self, number: Int) -> Bool {
  0 <= number < @links.size
    and @outward.lead_back(@links)
    and @homeward.lead_back(@links)
    and @outward.reach(@entry(number))
    and @outward.reach(@exit(number))
    and @homeward.reach(@exit(number))
}

spec fn Detours.is_spare(self, cost: Int, spare: Spare) -> Bool {
  link = @links.get(spare.link) else return false
  spare.has_full_range(@links, 0) and match spare.standing {
    :harmless => not @outward.reach(link.a) or @cost_around(spare.link) >= cost
    :rival(rival) => @outward.reach(link.a)
      and rival.displaces is none
      and spare.prices.lowest is some(lowest)
      and lowest == cost - @cost_around(spare.link)
  }
}
