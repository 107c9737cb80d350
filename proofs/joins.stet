// Why each turn hangs one piece from another, with that turn's cut the last between them.
part of detour

spec fn lead_up(hangs: [Join]) -> Bool {
  every place, join in hangs {
    join.under == place or (hangs.get(join.under) is some(above) and above.turn > join.turn)
  }
}

spec fn top_hung(hangs: [Join], place: Int) -> Int {
  decreases max((1 << 63) - (hangs.get(place)?.turn else 0), 0)

  join = hangs.get(place) else return place
  above = hangs.get(join.under) else return place
  if above.turn > join.turn { top_hung(hangs, join.under) } else { place }
}

// No cut that's still open lies between a place and its head.
proof fn head_is_in_piece(parents: [Int], order: [Int], hangs: [Join], done: Int, place: Int) {
  require are_hung(parents, order, hangs, done), 0 <= place < hangs.size

  spec head = top_hung(hangs, place)
  claim hangs.get(head)?.under == head and are_joined_by(parents, order, place, head, done)

  decreases max((1 << 63) - hangs[place].turn, 0)

  if hangs[place].under != place {
    head_is_in_piece(parents, order, hangs, done, hangs[place].under)
  }
}

// Whether both places are heads, and this turn's cut is the last between them.
spec fn are_parted(parents: [Int], order: [Int], hangs: [Join], turn: Int, a: Int, b: Int) -> Bool {
  hangs.get(a)?.under == a
    and hangs.get(b)?.under == b
    and (order.get(turn) is some(cut) and crosses(parents, a, b, cut))
    and are_joined_by(parents, order, a, b, turn + 1)
}

proof fn heads_are_parted(parents: [Int], order: [Int], hangs: [Join], turn: Int, a: Int, b: Int) {
  require is_rooted(parents), lists_cuts(parents, order), are_hung(parents, order, hangs, turn)
  require 0 <= turn < order.size
  require a == top_hung(hangs, order[turn]), b == top_hung(hangs, parents[order[turn]])
  claim are_parted(parents, order, hangs, turn, a, b)
    and are_parted(parents, order, hangs, turn, b, a)

  cut = order[turn]

  // Each end of the cut is in the same piece as its head.
  head_is_in_piece(parents, order, hangs, turn, cut)
  head_is_in_piece(parents, order, hangs, turn, parents[cut])

  // A place is parted from its parent by its own cut alone.
  prove every other in order { crosses(parents, cut, parents[cut], other) == (other == cut) }
}
