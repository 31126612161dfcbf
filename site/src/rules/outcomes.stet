// What a player would expect of a win. These follow from the moves alone, so they'd catch a
// definition of the moves that allowed too much or too little.
import ./braid { Crossing, rail_order, traced_dog, traced_lineup }
import ./moves {
  Move, Moves, can_be_straightened, is_slide, is_straightened_by, one_more_move, straightens,
}

pub proof fn a_win_brings_every_dog_home(braid: [Crossing]) {
  require can_be_straightened(braid)
  claim traced_lineup(braid) == rail_order

  prove every moves: Moves {
    if straightens(moves.list, braid) { traced_lineup(braid) == rail_order }
  } by {
    what_moves_keep(moves.list, braid)
  }
}

pub proof fn one_wrong_dog_on_top_loses(above: [Crossing], right: Crossing, below: [Crossing]) {
  require can_be_straightened(above + [right] + below)
  claim not can_be_straightened(above + [right.opposite()] + below)

  a_win_is_balanced(above + [right] + below)
  a_win_is_balanced(above + [right.opposite()] + below)
}

// No calls can make a round unwinnable.
pub proof fn going_back_always_wins(braid: [Crossing]) {
  claim can_be_straightened(braid + way_back(braid))

  if braid.last() is some(last) {
    earlier = braid[..braid.size - 1]
    going_back_always_wins(earlier)
    one_more_move(Move {
      above: earlier,
      from: [last, last.opposite()],
      to: [],
      below: way_back(earlier),
    })
  } else {
    is_straightened_by(Moves { list: [] }, braid + way_back(braid))
  }
}

pub spec fn way_back(braid: [Crossing]) -> [Crossing] {
  claim result.size == braid.size

  last = braid.last() else return []
  [last.opposite()] + way_back(braid[..braid.size - 1])
}

// How many more crossings have the left leash on top than the right.
spec fn balance(braid: [Crossing]) -> Int {
  braid.sum(crossing => if crossing.is_left_over { 1 } else { -1 })
}

proof fn a_win_is_balanced(braid: [Crossing]) {
  claim if can_be_straightened(braid) { balance(braid) == 0 }

  prove every moves: Moves {
    if straightens(moves.list, braid) { balance(braid) == 0 }
  } by {
    what_moves_keep(moves.list, braid)
  }
}

proof fn what_moves_keep(moves: [Move], braid: [Crossing]) {
  require straightens(moves, braid)
  claim traced_lineup(braid) == rail_order and balance(braid) == 0

  if moves.first() is some(move) {
    what_moves_keep(moves[1..], move.above + move.to + move.below)
    if is_slide(move.from, move.to) {
      a_slide_moves_no_dog(move.above, move.from, move.to)
    } else {
      a_slide_moves_no_dog(move.above, move.to, move.from)
    }

    same_from_there_on(move.above + move.from, move.above + move.to, move.below)
  }
}

pub proof fn a_slide_moves_no_dog(above: [Crossing], from: [Crossing], to: [Crossing]) {
  require is_slide(from, to)
  claim traced_lineup(above + from) == traced_lineup(above + to)

  prove every lane in 0..6 {
    traced_dog(above + from, lane) == traced_dog(above + to, lane)
  } by {
    prove traced_dog(from, lane) == traced_dog(to, lane)

    traced_in_two_parts(above, from, lane)
    traced_in_two_parts(above, to, lane)
  }
}

pub proof fn same_from_there_on(one: [Crossing], other: [Crossing], below: [Crossing]) {
  require traced_lineup(one) == traced_lineup(other)
  claim traced_lineup(one + below) == traced_lineup(other + below)

  prove every lane in 0..6 {
    traced_dog(one + below, lane) == traced_dog(other + below, lane)
  } by {
    traced_in_two_parts(one, below, lane)
    traced_in_two_parts(other, below, lane)
  }
}

proof fn traced_in_two_parts(above: [Crossing], below: [Crossing], lane: Int) {
  require 0 <= lane < 6
  claim traced_dog(above + below, lane) == traced_dog(above, Int(traced_dog(below, lane)))
}
