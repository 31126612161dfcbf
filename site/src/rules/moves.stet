// What it means for a braid really to be untangled. The page never runs this. It's the definition,
// due to Emil Artin, that judge.stet is proved against.
import ./braid { Crossing }

// The three ways to work leashes about without moving either end.
pub spec fn is_slide(from: [Crossing], to: [Crossing]) -> Bool {
  match from {
    // A loop lifts off, or two crossings that share no leash slip past each other.
    [a, b] => (b == a.opposite() and to == []) or ((a.gap - b.gap).abs() >= 2 and to == [b, a])

    // One leash slides across the crossing of two others.
    [a, b, c] =>
      c == a and (a.gap - b.gap).abs() == 1 and a.is_left_over == b.is_left_over and to == [b, a, b]
    else => false
  }
}

// One stretch of a braid is changed, and the rest stays as it is.
pub spec data Move { above: [Crossing], from: [Crossing], to: [Crossing], below: [Crossing] }

// Whether these moves, each a slide made forward or backward, leave the braid with no crossings.
pub spec fn straightens(moves: [Move], braid: [Crossing]) -> Bool {
  move = moves.first() else return braid.size == 0
  braid == move.above + move.from + move.below
    and (is_slide(move.from, move.to) or is_slide(move.to, move.from))
    and straightens(moves[1..], move.above + move.to + move.below)
}

// This lets `any` go over lists of moves of any length.
pub spec data Moves { list: [Move] }

pub spec fn can_be_straightened(braid: [Crossing]) -> Bool {
  opaque
  any moves: Moves { straightens(moves.list, braid) }
}

pub proof fn is_straightened_by(moves: Moves, braid: [Crossing]) {
  require straightens(moves.list, braid)
  claim can_be_straightened(braid)
}

pub proof fn one_more_move(move: Move) {
  require is_slide(move.from, move.to) or is_slide(move.to, move.from)

  spec (before, after) = (move.above + move.from + move.below, move.above + move.to + move.below)
  claim if can_be_straightened(after) { can_be_straightened(before) }

  prove every rest: Moves {
    if straightens(rest.list, after) { can_be_straightened(before) }
  } by {
    is_straightened_by(Moves { list: [move] + rest.list }, before)
  }
}
