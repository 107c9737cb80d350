// Finds the cheapest way to mend each cut of a tree, for all the cuts at once.
//
// The tree's nodes are called places. Place 0 is the root, and every other place has a parent with
// a lower number. Cut c parts place c from its parent, and so splits the tree in two. A route is
// such a tree too, one with no branches.

// A link that could join places a and b at some cost. Of two that cost the same, the one with the
// lower `tie_break` is preferred, and then the one that was offered first.
pub data Offer { link: Int, a: Int, b: Int, cost: Int, tie_break: Int = 0 }

// Returns the best offer that crosses each cut. Item 0 is none, since the root has no cut.
//
// Each offer, cheapest first, takes the open cuts on the tree's path between its ends. It jumps
// over those that are taken, so no cut is taken twice.
pub fn cheapest_crossings(parents: [Int], take offers: List<Offer>) -> List<Offer?> {
  offers.sort_by_int(offer => offer.tie_break)
  offers.sort_by_int(offer => offer.cost)

  var best = List<Offer?>.filled(parents.size, none)
  var jumps = List.filled_by(parents.size, place => place)
  for offer in offers {
    var a = offer.a, b = offer.b
    while a != b {
      // The higher number can't be an ancestor of the lower, so its cut lies between the two.
      if a < b { swap(edit a, edit b) }
      if jumps[a] == a {
        best[a] = offer
        jumps[a] = parents[a]
      }

      // Halving the path as it's climbed makes a climb take about log n steps on average.
      jumps[a] = jumps[jumps[a]]
      a = jumps[a]
    }
  }

  best
}
