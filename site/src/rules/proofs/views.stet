// General facts about views: which changes to a braid leave them as they were, and what they fix.
import ../braid { Crossing, Dog, no_dog_is_in_two_lanes, traced_dog, traced_lineup, traced_pass }
import ../moves { Move, can_be_straightened, one_more_move }
import ../outcomes { same_from_there_on, way_back }
import ../progress { left_stays_left }
import ../trio { Trio }

// Neither the verdict nor any view can tell these two braids apart.
pub spec fn are_interchangeable(one: [Crossing], other: [Crossing]) -> Bool {
  can_be_straightened(one) == can_be_straightened(other)
    and every trio: Trio { trio.seen(one) == trio.seen(other) }
}

pub proof fn same_view_from_there_on(
  trio: Trio,
  one: [Crossing],
  other: [Crossing],
  below: [Crossing],
) {
  require traced_lineup(one) == traced_lineup(other), trio.seen(one) == trio.seen(other)
  claim trio.seen(one + below) == trio.seen(other + below)

  if below.last() is some(last) {
    earlier = below[..below.size - 1]
    same_view_from_there_on(trio, one, other, earlier)
    same_from_there_on(one, other, earlier)
    prove traced_pass(one + earlier, last) == traced_pass(other + earlier, last) by {
      cases last.gap
    }
  }
}

pub proof fn a_loop_changes_nothing(above: [Crossing], call: Crossing, below: [Crossing]) {
  spec pair = [call, call.opposite()]
  claim are_interchangeable(above + pair + below, above + below)

  one_more_move(Move { above, from: pair, to: [], below })
  one_more_move(Move { above, from: [], to: pair, below })
  prove every trio: Trio { trio.seen(above + pair + below) == trio.seen(above + below) } by {
    same_view_from_there_on(trio, above + pair, above, below)
  }
}

pub proof fn slipping_past_changes_nothing(
  above: [Crossing],
  a: Crossing,
  b: Crossing,
  below: [Crossing],
) {
  require (a.gap - b.gap).abs() >= 2
  claim are_interchangeable(above + [a, b] + below, above + [b, a] + below)

  one_more_move(Move { above, from: [a, b], to: [b, a], below })
  one_more_move(Move { above, from: [b, a], to: [a, b], below })
  prove every trio: Trio {
    trio.seen(above + [a, b] + below) == trio.seen(above + [b, a] + below)
  } by {
    // The two crossings have four leashes between them, so a view has one of them at most.
    if b.gap < a.gap {
      no_view_has_four_leashes(trio, above, a, b)
    } else {
      no_view_has_four_leashes(trio, above, b, a)
    }

    same_view_from_there_on(trio, above + [a, b], above + [b, a], below)
  }
}

proof fn no_view_has_four_leashes(trio: Trio, above: [Crossing], a: Crossing, b: Crossing) {
  require b.gap < a.gap - 1
  claim trio.seen(above + [a, b]) == trio.seen(above + [b, a])

  no_dog_is_in_two_lanes(above)
  prove not (trio.sees(traced_pass(above, a)) and trio.sees(traced_pass(above, b)))
}

pub proof fn going_back_restores_a_view(trio: Trio, above: [Crossing], braid: [Crossing]) {
  claim trio.seen(above + braid + way_back(braid)) == trio.seen(above)

  if braid.last() is some(last) {
    earlier = braid[..braid.size - 1]
    going_back_restores_a_view(trio, above, earlier)
    a_loop_changes_nothing(above + earlier, last, way_back(earlier))
  }
}

// In the first lane where two lineups differed, a view of those two dogs would have them in both
// orders.
pub proof fn views_fix_the_lineup(one: [Crossing], other: [Crossing], lanes: Int) {
  require 0 <= lanes <= 6, every trio: Trio { trio.seen(one) == trio.seen(other) }
  claim every lane in 0..lanes { traced_dog(one, lane) == traced_dog(other, lane) }

  if lanes == 0 { return }
  lane = lanes - 1
  views_fix_the_lineup(one, other, lane)
  (a, b) = (traced_dog(one, lane), traced_dog(other, lane))
  if a != b {
    no_dog_is_in_two_lanes(one)
    no_dog_is_in_two_lanes(other)
    left_stays_left(trio_with(a, b), one, lane, lane_of(b, one))
    left_stays_left(trio_with(a, b), other, lane, lane_of(a, other))
  }
}

pub spec fn lane_of(dog: Dog, braid: [Crossing]) -> Int {
  claim 0 <= result < 6 and traced_dog(braid, result) == dog

  last = braid.last() else return Int(dog)
  lane = lane_of(dog, braid[..braid.size - 1])
  if lane == last.gap { lane + 1 } else if lane == last.gap + 1 { lane - 1 } else { lane }
}

spec fn trio_with(a: Dog, b: Dog) -> Trio {
  require a != b
  claim result.has(a) and result.has(b)

  (low, high) = if Int(a) < Int(b) { (a, b) } else { (b, a) }
  if low != :alfie { return Trio { first: :alfie, second: low, third: high } }
  Trio { first: :alfie, second: if high == :fig { Dog.biscuit } else { high }, third: :fig }
}
