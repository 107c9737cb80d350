// Finds, of the cuts between any two places of a tree, the one that comes last in a given order.
// Places and cuts are as in cuts.stet.
//
// The tree is put together from its places, by closing one cut at each turn. The last cut between
// two places is the one that first brings them into the same piece. The lower of two pieces is hung
// from the higher, so a climb takes at most log n steps, however deep the tree itself is.
part of detour

// A place was its piece's head until this turn, when it was hung from `under`. A place that's still
// a head hangs from itself, and its turn is after all the others.
data Join { under: Int, turn: Int }

// `order` has each cut once, and `hangs` has an item for each place.
type Joins { order: List<Int>, hangs: List<Join>, parents: ProofOnly<List<Int>> }
  claim lists_cuts(@parents, @order)
  claim are_hung(@parents, @order, @hangs, @order.size) and has_one_head(@hangs)

spec fn lists_cuts(parents: [Int], order: [Int]) -> Bool {
  order.size == max(parents.size - 1, 0)
    and order.all_distinct(cut => cut)
    and every cut in order { 1 <= cut < parents.size }
}

// Whether none of the cuts from this turn on lies between two places.
spec fn are_joined_by(parents: [Int], order: [Int], a: Int, b: Int, turn: Int) -> Bool {
  every later in max(turn, 0)..order.size { not crosses(parents, a, b, order[later]) }
}

// Whether a place is a head, or was hung at the turn of the last cut between it and its new head.
spec fn is_hung(parents: [Int], order: [Int], hangs: [Join], done: Int, place: Int) -> Bool {
  join = hangs.get(place) else return false
  if join.under == place { return join.turn == order.size }
  join.turn < done
    and (hangs.get(join.under) is some(above) and above.turn > join.turn)
    and (order.get(join.turn) is some(cut) and crosses(parents, place, join.under, cut))
    and are_joined_by(parents, order, place, join.under, join.turn + 1)
}

// What's known once `done` turns have been taken. Each of them hangs just one place.
spec fn are_hung(parents: [Int], order: [Int], hangs: [Join], done: Int) -> Bool {
  hangs.size == parents.size
    and (every place in 0..hangs.size { is_hung(parents, order, hangs, done, place) })
    and every a in 0..hangs.size {
      every b in 0..hangs.size {
        a == b or hangs[a].turn != hangs[b].turn or hangs[a].under == a
      }
    }
}

spec fn has_one_head(hangs: [Join]) -> Bool {
  every a in 0..hangs.size {
    every b in 0..hangs.size { a == b or hangs[a].under != a or hangs[b].under != b }
  }
}

fn Joins.new(parents: [Int], take order: List<Int>) -> Joins {
  proved require is_rooted(parents) and lists_cuts(parents, order)
  claim result.parents == parents and result.order == old order

  var hangs = List.filled_by(parents.size, place => Join { under: place, turn: order.size })
  var heights = List.filled(parents.size, 0)
  for turn, cut in order {
    invariant are_hung(parents, order, hangs, turn)
    invariant hangs.count(join => join.turn == order.size) == parents.size - turn

    var low = head_of(hangs, cut), high = head_of(hangs, parents[cut])
    proof heads_are_parted(parents, order, hangs, turn, low, high)
    if heights[low] > heights[high] { swap(edit low, edit high) }
    hangs[low] = Join { under: high, turn }
    heights[high] = max(heights[high], heights[low] + 1)
  }

  Joins { order, hangs, parents: proof_only(parents) }
}

// It doesn't shorten the path that it climbs, since `last_between` needs every turn on it.
fn head_of(hangs: [Join], place: Int) -> Int {
  proved require 0 <= place < hangs.size and lead_up(hangs)
  claim terminates
  claim result == top_hung(hangs, place)

  var head = place
  while hangs[head].under != head {
    decreases (1 << 63) - hangs[head].turn

    head = hangs[head].under
  }

  head
}

// Returns none if the two places are the same.
fn Joins.last_between(self, first: Int, second: Int) -> Int? {
  proved require 0 <= first < @hangs.size and 0 <= second < @hangs.size
  claim terminates
  claim (result is none) == (first == second)
  claim if result is some(cut) { @order.has(cut) and crosses(@parents, first, second, cut) }
  claim every turn, cut in @order {
    if result == cut { are_joined_by(@parents, @order, first, second, turn + 1) }
  }

  var a = first, b = second, last: Int? = none
  while a != b {
    invariant if last is some(turn) {
      0 <= turn < @order.size
        and turn < min(@hangs[a].turn, @hangs[b].turn)
        and crosses(@parents, a, b, @order[turn]) != crosses(@parents, first, second, @order[turn])
    }

    invariant every later, cut in @order {
      if later > (last else -1) {
        crosses(@parents, a, b, cut) == crosses(@parents, first, second, cut)
      }
    }

    decreases 2 * @order.size - @hangs[a].turn - @hangs[b].turn

    if @hangs[a].turn > @hangs[b].turn { swap(edit a, edit b) }
    last = @hangs[a].turn
    a = @hangs[a].under
  }

  @order[try last]
}
