// Finds, of the cuts between any two places of a tree, the one that comes last in a given order.
// Places and cuts are as in cuts.stet.
//
// The tree is put together from its places, by closing one cut at each turn. The last cut between
// two places is the one that first brings them into the same piece. The lower of two pieces is hung
// from the higher, so a climb takes at most log n steps, however deep the tree itself is.
part of detour

// A place was its piece's head until this turn, when it was hung from `under`. A place that's still
// a head hangs from itself, and its turn is after all the others.
data Join { under: Int, turn: Int }

// `order` has each cut once, and `hangs` has an item for each place.
data Joins { order: List<Int>, hangs: List<Join> }

fn Joins.new(parents: [Int], take order: List<Int>) -> Joins {
  var hangs = List.filled_by(parents.size, place => Join { under: place, turn: order.size })
  var heights = List.filled(parents.size, 0)
  for turn, cut in order {
    var low = head_of(hangs, cut), high = head_of(hangs, parents[cut])
    if heights[low] > heights[high] { swap(edit low, edit high) }
    hangs[low] = Join { under: high, turn }
    heights[high] = max(heights[high], heights[low] + 1)
  }

  Joins { order, hangs }
}

// It doesn't shorten the path that it climbs, since `last_between` needs every turn on it.
fn head_of(hangs: [Join], place: Int) -> Int {
  var head = place
  while hangs[head].under != head { head = hangs[head].under }
  head
}

// Returns none if the two places are the same.
fn Joins.last_between(self, first: Int, second: Int) -> Int? {
  var a = first, b = second, last: Int? = none
  while a != b {
    if @hangs[a].turn > @hangs[b].turn { swap(edit a, edit b) }
    last = @hangs[a].turn
    a = @hangs[a].under
  }

  @order[try last]
}
