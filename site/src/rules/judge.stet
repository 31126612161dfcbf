// Decides whether a braid is really untangled, by its Dynnikov coordinates.
//
// Picture a rubber band around each leash, which is dragged along as the leashes cross. Two numbers
// for each lane say how the bands are stretched, and they're back at rest exactly when the braid
// could be shaken straight. See Dehornoy, "Efficient solutions to the braid isotopy problem"
// (2008). The numbers can grow exponentially, so they're big integers, and there's no limit on
// calls.
import big { Integer }
import ./braid { Crossing }
import ./moves { Move, Moves, can_be_straightened, is_slide, straightens }
import ./proofs/cutting { spare_leashes_never_help }
import ./proofs/leaning { every_braid_can_lean, is_straight_or_leans, leans }
import ./proofs/wide {
  Route, WideBraid, WideCrossing, alike, is_wide_slide, leads, spell_out, widened,
}

part proofs/judge
part proofs/losing

data Stretch { x: Integer, y: Integer }

// How a braid stretches the bands. Two braids have the same shape if one can be worked into the
// other.
pub type Shape { lanes: List<Stretch> }
  claim @lanes.size == 6

pub fn is_untangled(braid: [Crossing]) -> Bool {
  claim result == ends_at_rest(braid)
  claim result == can_be_straightened(braid) by { rest_means_untangled(braid) }

  shape_of(braid).is_at_rest()
}

pub fn shape_of(braid: [Crossing]) -> Shape {
  claim result.lanes.map(exact) == stretched(at_rest(), braid)

  var shape = Shape {
    lanes: List.filled(6, Stretch { x: Integer.from_int(0), y: Integer.from_int(1) }),
  }

  for at, crossing in braid {
    invariant shape.lanes.map(exact) == stretched(at_rest(), braid[..at])

    shape.add(crossing)
  }

  shape
}

// Whether the leashes are untangled after none of the calls, after the first, and so on.
pub fn wins_along(tangle: [Crossing], calls: [Crossing]) -> List<Bool> {
  claim result.size == calls.size + 1
  claim every made, is_win in result { is_win == can_be_straightened(tangle + calls[..made]) } by {
    rest_means_untangled(tangle + calls[..made])
  }

  var shape = shape_of(tangle), wins: List<Bool> = [shape.is_at_rest()]
  for at, call in calls {
    invariant shape.lanes.map(exact) == stretched(at_rest(), tangle + calls[..at])
    invariant wins.size == at + 1
    invariant every made in 0..=at { wins[made] == ends_at_rest(tangle + calls[..made]) }

    shape.add(call)
    prove shape.is_at_rest() == ends_at_rest(tangle + calls[..at + 1])
    wins.push(shape.is_at_rest())
  }

  wins
}

fn Shape.add(edit self, crossing: Crossing) {
  claim @lanes.map(exact) == step((old @lanes).map(exact), crossing)

  (left, right) = cross(@lanes[crossing.gap], @lanes[crossing.gap + 1], crossing.is_left_over)
  @lanes[crossing.gap] = left
  @lanes[crossing.gap + 1] = right
}

fn Shape.is_at_rest(self) -> Bool {
  claim result == (@lanes.map(exact) == at_rest())

  @lanes.all(lane => lane.x.to_int() == 0 and lane.y.to_int() == 1)
}

// Whatever can be worked straight is judged to be untangled, however long the way there.
pub proof fn every_real_untangling_counts(moves: [Move], braid: [Crossing]) {
  require straightens(moves, braid)
  claim ends_at_rest(braid)

  if moves.first() is some(move) {
    move_changes_nothing(move)
    every_real_untangling_counts(moves[1..], move.above + move.to + move.below)
  }
}

// Nothing else is. Any braid can be worked until it's straight or it leans, and one that leans
// stretches a band.
pub proof fn only_a_real_untangling_counts(braid: [Crossing]) {
  require ends_at_rest(braid)
  claim can_be_straightened(braid)

  what_rests_comes_straight(braid)
  spare_leashes_never_help(braid)
}

pub proof fn rest_means_untangled(braid: [Crossing]) {
  claim ends_at_rest(braid) == can_be_straightened(braid)

  if ends_at_rest(braid) { only_a_real_untangling_counts(braid) }
  prove every moves: Moves {
    if straightens(moves.list, braid) { ends_at_rest(braid) }
  } by {
    every_real_untangling_counts(moves.list, braid)
  }
}

fn cross(left: Stretch, right: Stretch, is_left_over: Bool) -> (Stretch, Stretch) {
  claim (exact(result.0), exact(result.1)) == crossed(exact(left), exact(right), is_left_over)

  if is_left_over { return cross_over(left, right) }
  (new_left, new_right) = cross_over(mirrored(left), mirrored(right))
  (mirrored(new_left), mirrored(new_right))
}

fn cross_over(left: Stretch, right: Stretch) -> (Stretch, Stretch) {
  claim (exact(result.0), exact(result.1)) == crossed(exact(left), exact(right), true)

  slack = left.x.sub(below_zero(left.y)).sub(right.x).add(above_zero(right.y))
  new_left = Stretch {
    x: left.x.add(above_zero(left.y)).add(above_zero(above_zero(right.y).sub(slack))),
    y: right.y.sub(above_zero(slack)),
  }

  new_right = Stretch {
    x: right.x.add(below_zero(right.y)).add(below_zero(below_zero(left.y).add(slack))),
    y: left.y.add(above_zero(slack)),
  }

  (new_left, new_right)
}

fn mirrored(lane: Stretch) -> Stretch { Stretch { x: lane.x.neg(), y: lane.y } }

fn above_zero(n: Integer) -> Integer {
  claim result.value() == max(n.value(), 0)

  if n.sign() > 0 { n } else { Integer.from_int(0) }
}

fn below_zero(n: Integer) -> Integer {
  claim result.value() == min(n.value(), 0)

  if n.sign() < 0 { n } else { Integer.from_int(0) }
}

pub spec fn ends_at_rest(braid: [Crossing]) -> Bool {
  opaque
  stretched(at_rest(), braid) == at_rest()
}
