import random

test "an offer takes the cuts between its ends that no cheaper one crosses" {
  // The tree is 0 - 1 - 2 - 3, with 4 hanging from 1.
  short = Offer { link: 7, a: 3, b: 2, cost: 1 }
  long = Offer { link: 8, a: 3, b: 4, cost: 2 }
  expect cheapest_crossings([0, 0, 1, 2, 1], [short, long]) == [none, none, long, short, long]
}

fn has_ancestor(parents: [Int], place: Int, ancestor: Int) -> Bool {
  place == ancestor or (place != 0 and has_ancestor(parents, parents[place], ancestor))
}

test "each cut gets what a search of all the offers gives it" (seed: u32) {
  var rng = random.new(seed), parents: List<Int> = [0], offers = List<Offer>()
  for place in 1..rng.between(1, 30) { parents.push(rng.between(max(0, place - 4), place - 1)) }
  for link in 0..rng.below(20) {
    (a, b) = (rng.below(parents.size), rng.below(parents.size))
    offers.push(Offer { link, a, b, cost: rng.between(-2, 2), tie_break: rng.below(2) })
  }

  for cut, found in cheapest_crossings(parents, offers) {
    crossing = offers.filter(
      offer => has_ancestor(parents, offer.a, cut) != has_ancestor(parents, offer.b, cut)
    )
    expect found == crossing.min_by(offer => (offer.cost, offer.tie_break, offer.link))
  }
}
