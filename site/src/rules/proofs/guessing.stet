// Undoing a braid that has the tangle's views clears the tangle's views too.
part of fairness

pub proof fn enough_for(trios: [Trio], tangle: [Crossing], calls: Calls) {
  require views_are_enough(trios, tangle), calls.list.size <= tangle.size
  claim not misleads(trios, tangle + calls.list)
}

pub proof fn going_back_restores_a_view(trio: Trio, above: [Crossing], braid: [Crossing]) {
  claim trio.seen(above + braid + way_back(braid)) == trio.seen(above)

  if braid.last() is some(last) {
    (earlier, pair) = (braid[..braid.size - 1], [last, last.opposite()])
    going_back_restores_a_view(trio, above, earlier)
    a_slide_moves_no_dog(above + earlier, pair, [])
    a_loop_shows_in_no_view(trio, above + earlier, last)
    same_view_from_there_on(trio, above + earlier + pair, above + earlier, way_back(earlier))
  }
}

proof fn a_loop_shows_in_no_view(trio: Trio, above: [Crossing], crossing: Crossing) {
  claim trio.seen(above + [crossing, crossing.opposite()]) == trio.seen(above)
}

// In the first lane where two lineups differed, a view of those two dogs would have them in both
// orders.
proof fn views_fix_the_lineup(one: [Crossing], other: [Crossing], lanes: Int) {
  require 0 <= lanes <= 6, every trio: Trio { trio.seen(one) == trio.seen(other) }
  claim every lane in 0..lanes { traced_dog(one, lane) == traced_dog(other, lane) }

  if lanes == 0 { return }
  lane = lanes - 1
  views_fix_the_lineup(one, other, lane)
  (a, b) = (traced_dog(one, lane), traced_dog(other, lane))
  if a != b {
    no_dog_is_in_two_lanes(one)
    no_dog_is_in_two_lanes(other)
    left_stays_left(trio_with(a, b), one, lane, lane_of(b, one))
    left_stays_left(trio_with(a, b), other, lane, lane_of(a, other))
  }
}

spec fn lane_of(dog: Dog, braid: [Crossing]) -> Int {
  claim 0 <= result < 6 and traced_dog(braid, result) == dog

  last = braid.last() else return Int(dog)
  lane = lane_of(dog, braid[..braid.size - 1])
  if lane == last.gap { lane + 1 } else if lane == last.gap + 1 { lane - 1 } else { lane }
}

spec fn trio_with(a: Dog, b: Dog) -> Trio {
  require a != b
  claim result.has(a) and result.has(b)

  (low, high) = if Int(a) < Int(b) { (a, b) } else { (b, a) }
  if low != :alfie { return Trio { first: :alfie, second: low, third: high } }
  Trio { first: :alfie, second: if high == :fig { Dog.biscuit } else { high }, third: :fig }
}
