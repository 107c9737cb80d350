// A route through one link: a best way from the start, the link, and a best way on to the end.
// Detours and challengers are both such routes. They differ in which end of the link comes first.
part of detour

// A link, taken from its `near` end to its `far` end.
spec data Passage { near: Int, link: Int, far: Int }

spec fn Passage.reversed(self) -> Passage { Passage { near: @far, link: @link, far: @near } }

// A link, taken from its end a to its end b.
spec fn passage_of(links: [Link], number: Int) -> Passage {
  link = links.get(number) else return Passage { near: 0, link: number, far: 0 }
  Passage { near: link.a, link: number, far: link.b }
}

// A node's place is the stop where the best way to it leaves the route.
spec fn Detours.place(self, node: Int) -> Int { @outward.length(node).on_route }

// A detour takes its bridge from the end that has the earlier place.
spec fn Detours.in_route_order(self, number: Int) -> Passage {
  passage = passage_of(@links, number)
  if @place(passage.near) <= @place(passage.far) { passage } else { passage.reversed() }
}

// A challenger takes its rival from the end that's cheaper to reach.
spec fn Detours.in_cost_order(self, number: Int) -> Passage {
  passage = passage_of(@links, number)
  is_in_order = @outward.length(passage.near).cost <= @outward.length(passage.far).cost
  if is_in_order { passage } else { passage.reversed() }
}

spec fn Detours.way_in(self, node: Int) -> [Int] { @outward.links_to(@links, node) }

// The best way between a node and the route's end, beginning at that end.
spec fn Detours.way_home(self, node: Int) -> [Int] { @homeward.links_to(@links, node) }

spec fn Detours.links_through(self, passage: Passage) -> [Int] {
  @way_in(passage.near) + [passage.link] + @way_home(passage.far).reversed()
}

// Whether the searches have all that's needed to spell out those links.
spec fn Detours.can_go_through(self, passage: Passage) -> Bool {
  0 <= passage.link < @links.size
    and @outward.lead_back(@links)
    and @homeward.lead_back(@links)
    and @outward.reach(passage.near)
    and @outward.reach(passage.far)
    and @homeward.reach(passage.far)
}

spec fn Detours.cost_through(self, passage: Passage) -> Int {
  @outward.length(passage.near).cost
    + price_of(@links, passage.link)
    + @homeward.length(passage.far).cost
}

spec fn Detours.effort_through(self, passage: Passage) -> Int {
  @outward.length(passage.near).effort()
    + link_effort(@links, @is_on_route, passage.link)
    + @homeward.length(passage.far).effort()
}

// Whether the ways to and from the link both pass a node.
spec fn Detours.meet_at(self, passage: Passage, node: Int) -> Bool {
  stops_of(@links, @from, @way_in(passage.near)).has(node)
    and stops_of(@links, @to, @way_home(passage.far)).has(node)
}

// Two routes that share no node make one when a link joins their ends.
proof fn linked_route_is_simple(
  links: [Link],
  from: Int,
  to: Int,
  near: Int,
  link: Int,
  way_in: [Int],
  way_home: [Int],
) {
  spec far = across(links, link, near)

  require is_end(links, link, near)
  require is_simple_route(links, from, near, way_in), is_simple_route(links, to, far, way_home)
  require every node in stops_of(links, from, way_in) {
    not stops_of(links, to, way_home).has(node)
  }

  claim is_simple_route(links, from, to, way_in + [link] + way_home.reversed())

  route_reverses(links, to, far, way_home)
  route_has_stops(links, from, near, way_in)
  stops = stops_of(links, from, way_in) + stops_of(links, far, way_home.reversed())
  stops_make_route(links, from, to, way_in + [link] + way_home.reversed(), stops)
  prove stops.all_distinct(node => node)
}

// Whether the route through a link can be spelled out, passes no node twice, and has the cost and
// the effort that the searches give it.
spec fn Detours.have_route_through(self, passage: Passage) -> Bool {
  through = @links_through(passage)
  @can_go_through(passage)
    and is_simple_route(@links, @from, @to, through)
    and cost_of(@links, through) == @cost_through(passage)
    and effort_of(@links, @is_on_route, through) == @effort_through(passage)
}

// All it takes is that the two ways don't meet. Detours and challengers each have their own reason.
proof fn route_through_is_real(detours: Detours, route: [Int], passage: Passage) {
  spec links = detours.links

  require detours.have_accepted(route), is_end(links, passage.link, passage.near)
  require passage.far == across(links, passage.link, passage.near)
  require detours.outward.reach(passage.near), detours.outward.reach(passage.far)
  require every node: Int { not detours.meet_at(passage, node) }

  claim detours.have_route_through(passage)

  (is_on_route, from, to) = (detours.is_on_route, detours.from, detours.to)
  (way_in, way_home) = (detours.way_in(passage.near), detours.way_home(passage.far))
  sound_ways_lead_back(detours.outward, links, is_on_route, from)
  sound_ways_lead_back(detours.homeward, links, is_on_route, to)
  way_in_leaves_route(detours, route, passage.far)
  way_is_route(detours.outward, links, is_on_route, from, passage.near)
  way_is_route(detours.homeward, links, is_on_route, to, passage.far)
  linked_route_is_simple(links, from, to, passage.near, passage.link, way_in, way_home)
}

proof fn effort_counts_new_links(links: [Link], is_on_route: [Bool], route: [Int], plan: [Int]) {
  require marks_just(links, is_on_route, route), every number in route { 0 <= number < links.size }
  claim effort_of(links, is_on_route, plan)
    == (cost_of(links, plan) << 66) + count_new_links(route, plan)
  decreases plan.size

  if plan.size > 0 {
    effort_counts_new_links(links, is_on_route, route, plan[..plan.size - 1])
  }
}
