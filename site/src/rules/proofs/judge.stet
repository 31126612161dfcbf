// The coordinates as the paper gives them, and the proof that no slide changes them.
part of judge

spec data Exact { x: Int, y: Int }

spec fn exact(lane: Stretch) -> Exact { Exact { x: lane.x.value(), y: lane.y.value() } }

spec fn at_rest() -> [Exact] {
  rest = Exact { x: 0, y: 1 }
  [rest, rest, rest, rest, rest, rest]
}

spec fn crossed(a: Exact, b: Exact, is_left_over: Bool) -> (Exact, Exact) {
  opaque
  if is_left_over {
    z = a.x - min(a.y, 0) - b.x + max(b.y, 0)
    (
      Exact { x: a.x + max(a.y, 0) + max(max(b.y, 0) - z, 0), y: b.y - max(z, 0) },
      Exact { x: b.x + min(b.y, 0) + min(min(a.y, 0) + z, 0), y: a.y + max(z, 0) },
    )
  } else {
    z = a.x + min(a.y, 0) - b.x - max(b.y, 0)
    (
      Exact { x: a.x - max(a.y, 0) - max(max(b.y, 0) + z, 0), y: b.y + min(z, 0) },
      Exact { x: b.x - min(b.y, 0) - min(min(a.y, 0) - z, 0), y: a.y - min(z, 0) },
    )
  }
}

spec fn step(lanes: [Exact], crossing: Crossing) -> [Exact] {
  require lanes.size == 6
  claim result.size == 6

  (left, right) = crossed(lanes[crossing.gap], lanes[crossing.gap + 1], crossing.is_left_over)
  lanes[..crossing.gap] + [left, right] + lanes[crossing.gap + 2..]
}

spec fn stretched(lanes: [Exact], braid: [Crossing]) -> [Exact] {
  require lanes.size == 6
  claim result.size == 6

  last = braid.last() else return lanes
  step(stretched(lanes, braid[..braid.size - 1]), last)
}

proof fn crossing_back(a: Exact, b: Exact, is_left_over: Bool) {
  spec there = crossed(a, b, is_left_over)
  claim crossed(there.0, there.1, not is_left_over) == (a, b)
}

// Crossing left, right and left again comes to the same as crossing right, left and right again.
proof fn crossing_three(a: Exact, b: Exact, c: Exact, is_left_over: Bool) {
  spec l1 = crossed(a, b, is_left_over)
  spec l2 = crossed(l1.1, c, is_left_over)
  spec l3 = crossed(l1.0, l2.0, is_left_over)
  spec r1 = crossed(b, c, is_left_over)
  spec r2 = crossed(a, r1.0, is_left_over)
  spec r3 = crossed(r2.1, r1.1, is_left_over)
  claim l3.0 == r2.0 and l3.1 == r3.0 and l2.1 == r3.1
}

proof fn loop_lifts_off(lanes: [Exact], a: Crossing) {
  require lanes.size == 6
  claim step(step(lanes, a), a.opposite()) == lanes

  // Only the two lanes beside the gap change.
  crossing_back(lanes[a.gap], lanes[a.gap + 1], a.is_left_over)
}

proof fn far_crossings_slip(lanes: [Exact], a: Crossing, b: Crossing) {
  require lanes.size == 6 and (a.gap - b.gap).abs() >= 2
  claim step(step(lanes, a), b) == step(step(lanes, b), a)
}

proof fn leash_slides_across(lanes: [Exact], a: Crossing, b: Crossing) {
  require lanes.size == 6 and b.gap == a.gap + 1 and a.is_left_over == b.is_left_over
  claim step(step(step(lanes, a), b), a) == step(step(step(lanes, b), a), b)

  crossing_three(lanes[a.gap], lanes[a.gap + 1], lanes[a.gap + 2], a.is_left_over)
}

proof fn slide_changes_nothing(lanes: [Exact], from: [Crossing], to: [Crossing]) {
  require lanes.size == 6 and is_slide(from, to)
  claim stretched(lanes, from) == stretched(lanes, to)

  (a, b) = (from[0], from[1])
  if from.size == 3 {
    if a.gap < b.gap { leash_slides_across(lanes, a, b) } else { leash_slides_across(lanes, b, a) }
  } else if to.size == 0 {
    // The two crossings are opposites.
    loop_lifts_off(lanes, a)
  } else {
    // The two crossings share no leash.
    far_crossings_slip(lanes, a, b)
  }
}

proof fn stretches_in_turn(lanes: [Exact], above: [Crossing], below: [Crossing]) {
  require lanes.size == 6
  claim stretched(lanes, above + below) == stretched(stretched(lanes, above), below)
}

proof fn move_changes_nothing(move: Move) {
  require is_slide(move.from, move.to) or is_slide(move.to, move.from)
  claim stretched(at_rest(), move.above + move.from + move.below)
    == stretched(at_rest(), move.above + move.to + move.below)

  lanes = stretched(at_rest(), move.above)
  if is_slide(move.from, move.to) {
    slide_changes_nothing(lanes, move.from, move.to)
  } else {
    // The slide is made backward.
    slide_changes_nothing(lanes, move.to, move.from)
  }

  // The old braid reaches the slide with the bands stretched as in `lanes`.
  stretches_in_turn(at_rest(), move.above, move.from)

  // So does the new one.
  stretches_in_turn(at_rest(), move.above, move.to)

  // The rest of the old braid goes on from where the slide leaves them.
  stretches_in_turn(at_rest(), move.above + move.from, move.below)

  // So does the rest of the new one.
  stretches_in_turn(at_rest(), move.above + move.to, move.below)
}
