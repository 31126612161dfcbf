// Finds crossings that would simply lift off each other.
import ./braid { Crossing }

// Whether two crossings undo each other, with nothing between them that holds either leash.
pub spec fn lift_off(braid: [Crossing], upper: Int, lower: Int) -> Bool {
  0 <= upper < lower < braid.size
    and braid[upper].gap == braid[lower].gap
    and braid[upper].is_left_over != braid[lower].is_left_over
    and every between in upper + 1..lower { (braid[between].gap - braid[lower].gap).abs() >= 2 }
}

pub spec fn is_snug(braid: [Crossing]) -> Bool {
  every lower in 0..braid.size {
    every upper in 0..lower { not lift_off(braid, upper, lower) }
  }
}

// The position of the earlier crossing that the one at `lower` undoes, if there is one.
pub fn undone_by(braid: [Crossing], lower: Int) -> Int? {
  require 0 <= lower < braid.size
  claim if result is some(upper) { lift_off(braid, upper, lower) }
  claim if result is none {
    every upper in 0..lower { not lift_off(braid, upper, lower) }
  }

  crossing = braid[lower]
  nearest = try braid[..lower].find_last_where(other => (other.gap - crossing.gap).abs() < 2)
  if braid[nearest] == crossing.opposite() { nearest } else { none }
}

// Adds a crossing below those that are kept, unless it undoes one of them. Then both lift off, and
// this says where that one was.
fn add_or_lift(edit kept: List<Crossing>, crossing: Crossing) -> ignorable Int? {
  kept.push(crossing)
  upper = try undone_by(kept, kept.size - 1)
  _ = kept.pop()
  _ = kept.remove(upper)
  upper
}

// The positions of the crossings that lift off when a braid is pulled tight, a pair at a time.
pub fn loose_pairs(braid: [Crossing]) -> List<(Int, Int)> {
  var kept = List<Crossing>(), positions = List<Int>(), pairs = List<(Int, Int)>()
  for at, crossing in braid {
    match add_or_lift(edit kept, crossing) {
      some(upper) => pairs.push((positions.remove(upper), at))
      none => positions.push(at)
    }
  }

  pairs
}

// What's left of some calls once the pairs that cancel have been lifted off, as they were made.
pub spec fn tightened(calls: [Crossing]) -> [Crossing] {
  claim result.size <= calls.size

  last = calls.last() else return []
  kept = tightened(calls[..calls.size - 1])
  nearest = kept.find_last_where(other => (other.gap - last.gap).abs() < 2)
  if nearest is some(at) and kept[at] == last.opposite() {
    kept[..at] + kept[at + 1..]
  } else {
    kept + [last]
  }
}

// What's left of none of the calls, of the first, and so on, once the pairs that cancel are lifted
// off. It's none where more than `most` are left.
pub fn tightened_along(calls: [Crossing], most: Size) -> List<List<Crossing>?> {
  claim result.size == calls.size + 1
  claim every made, stage in result { is_stage(stage, calls[..made], most) }

  var kept = List<Crossing>(), stages: List<List<Crossing>?> = [some([])]
  for at, call in calls {
    invariant kept == tightened(calls[..at]) and stages.size == at + 1

    add_or_lift(edit kept, call)
    stages.push(if kept.size <= most { kept } else { none })
  }

  stages
}

spec fn is_stage(stage: List<Crossing>?, calls: [Crossing], most: Int) -> Bool {
  if stage is some(kept) {
    kept == tightened(calls) and kept.size <= most
  } else {
    tightened(calls).size > most
  }
}
