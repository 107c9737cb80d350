// Finds the cheapest way to mend each cut of a tree, for all the cuts at once.
//
// The tree's nodes are called places. Place 0 is the root, and every other place has a parent with
// a lower number. Cut c parts place c from its parent, and so splits the tree in two. A route is
// such a tree too, one with no branches.
part of detour

// A link that could join places a and b at some cost. Of two that cost the same, the one with the
// lower `tie_break` is preferred, and then the lower link.
data Offer { link: Int, a: Int, b: Int, cost: Int, tie_break: Int = 0 }

spec fn Offer.beats(self, other: Offer) -> Bool {
  if @cost != other.cost { return @cost < other.cost }
  if @tie_break != other.tie_break { return @tie_break < other.tie_break }
  @link < other.link
}

spec fn are_in_link_order(offers: [Offer]) -> Bool {
  every later in 0..offers.size {
    every earlier in 0..later { offers[earlier].link < offers[later].link }
  }
}

spec fn is_rooted(parents: [Int]) -> Bool {
  every place in 1..parents.size { 0 <= parents[place] < place }
}

// Whether a place is on the side of a cut that's away from the root.
spec fn is_below(parents: [Int], place: Int, cut: Int) -> Bool {
  claim if result { cut <= place }
  decreases max(place, 0)

  if place == cut { return true }
  0 < place < parents.size
    and 0 <= parents[place] < place
    and is_below(parents, parents[place], cut)
}

spec fn crosses(parents: [Int], a: Int, b: Int, cut: Int) -> Bool {
  is_below(parents, a, cut) != is_below(parents, b, cut)
}

// If the offer crosses the cut, then `best` has one for it that it doesn't beat.
spec fn is_matched(parents: [Int], best: [Offer?], offer: Offer, cut: Int) -> Bool {
  not crosses(parents, offer.a, offer.b, cut)
    or (best.get(cut) is some(some(found)) and not offer.beats(found))
}

// Returns the best offer that crosses each cut. Item 0 is none, since the root has no cut.
//
// Each offer, cheapest first, takes the open cuts on the tree's path between its ends. It jumps
// over those that are taken, so no cut is taken twice.
fn cheapest_crossings(parents: [Int], take offers: List<Offer>) -> List<Offer?> {
  proved require every offer in offers {
    0 <= offer.a < parents.size and 0 <= offer.b < parents.size
  }

  proved require is_rooted(parents) and are_in_link_order(offers)
  claim result.size == parents.size
  claim every cut in 1..parents.size {
    every offer in old offers { is_matched(parents, result, offer, cut) }
  }

  claim every cut in 1..parents.size {
    if result[cut] is some(found) {
      (old offers).has(found) and crosses(parents, found.a, found.b, cut)
    }
  }

  offers.sort_by_int(offer => offer.tie_break)

  offers.sort_by_int(offer => offer.cost)

  // Both sorts are stable, so offers that tie are still in link order.
  prove every later in 0..offers.size {
    every earlier in 0..later { offers[earlier].beats(offers[later]) }
  }

  var best = List<Offer?>.filled(parents.size, none)
  var jumps = List.filled_by(parents.size, place => place)
  for at, offer in offers {
    invariant every cut in 1..parents.size {
      if best[cut] is some(found) {
        offers.has(found)
          and crosses(parents, found.a, found.b, cut)
          and every later in at..offers.size { not offers[later].beats(found) }
      }
    }

    invariant every cut in 1..parents.size {
      every done in 0..at { is_matched(parents, best, offers[done], cut) }
    }

    take_open_cuts(parents, offer, edit best, edit jumps)
  }

  best
}

// A place jumps to itself while its cut is open, and never jumps over an open cut.
spec fn jumps_are_sound(parents: [Int], best: [Offer?], jumps: [Int]) -> Bool {
  best.size == parents.size
    and jumps.size == parents.size
    and (every place in 0..parents.size { 0 <= jumps[place] <= place })
    and (every cut in 1..parents.size { (jumps[cut] == cut) == (best[cut] is none) })
    and every cut in 1..parents.size {
      every place in 0..parents.size {
        best[cut] is not none or not crosses(parents, place, jumps[place], cut)
      }
    }
}

fn take_open_cuts(parents: [Int], offer: Offer, edit best: [Offer?], edit jumps: [Int]) {
  proved require 0 <= offer.a < parents.size and 0 <= offer.b < parents.size
  proved require is_rooted(parents) and jumps_are_sound(parents, best, jumps)
  claim terminates
  claim jumps_are_sound(parents, best, jumps)
  claim every cut in 1..parents.size {
    best[cut]
      == if (old best)[cut] is none and crosses(parents, offer.a, offer.b, cut) {
        some(offer)
      } else {
        (old best)[cut]
      }
  }

  var a = offer.a, b = offer.b
  while a != b {
    invariant 0 <= a < parents.size and 0 <= b < parents.size
    invariant jumps_are_sound(parents, best, jumps)
    invariant every cut in 1..parents.size {
      if best[cut] is none {
        crosses(parents, a, b, cut) == crosses(parents, offer.a, offer.b, cut)
      }
    }

    invariant every cut in 1..parents.size {
      best[cut] == (old best)[cut]
        or ((old best)[cut] is none
          and best[cut] == offer
          and crosses(parents, offer.a, offer.b, cut))
    }

    decreases a + b

    // The higher number can't be an ancestor of the lower, so its cut lies between the two.
    if a < b { swap(edit a, edit b) }
    if jumps[a] == a {
      best[a] = offer
      jumps[a] = parents[a]
    }

    // Halving the path as it's climbed makes a climb take about log n steps on average.
    jumps[a] = jumps[jumps[a]]
    a = jumps[a]
  }
}
