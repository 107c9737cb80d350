import random

// The cuts on the tree's path between two places.
fn cuts_between(parents: [Int], a: Int, b: Int) -> List<Int> {
  if a == b { return [] }
  [max(a, b)] + cuts_between(parents, parents[max(a, b)], min(a, b))
}

test "two places get the last cut on the path between them" (seed: u32) {
  var rng = random.new(seed), parents: List<Int> = [0]
  for place in 1..rng.between(1, 20) { parents.push(rng.between(max(0, place - 4), place - 1)) }
  var order = List.filled_by(parents.size - 1, at => at + 1)
  rng.shuffle(edit order)

  joins = Joins.new(parents, order)
  for a in 0..parents.size {
    for b in 0..parents.size {
      cuts = cuts_between(parents, a, b)
      expect joins.last_between(a, b) == order.last_where(cut => cuts.has(cut))
    }
  }
}

test "no climb is long, from whichever end a deep tree is put together" {
  parents = List.filled_by(1024, place => max(place - 1, 0))
  rising = List.filled_by(1023, at => at + 1)
  joins = Joins.new(parents, each(rising, rising.reversed()))
  for start in 0..1024 {
    var place = start
    for _ in 0..10 { place = joins.hangs[place].under }
    expect joins.hangs[place].under == place
  }
}
