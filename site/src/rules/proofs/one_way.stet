// With enough half twists above it, any braid can be worked until the left leash is always on top.
// See Garside, "The braid group and other groups" (1969).
import ./wide { WideCrossing, alike, by_sliding, left_over, shifted, slips_past, work }

// The left leash is always on top, and only the first `gaps` gaps are used.
pub spec fn is_one_way(braid: [WideCrossing], gaps: Int) -> Bool {
  every crossing in braid { crossing.is_left_over and crossing.gap < gaps }
}

// The first leash goes over the others.
spec fn sweep(gaps: Int) -> [WideCrossing] {
  require gaps >= 0
  claim result.size == gaps and every gap, crossing in result { crossing == left_over(gap) }

  if gaps == 0 { [] } else { sweep(gaps - 1) + [left_over(gaps - 1)] }
}

spec fn half_twist(gaps: Int) -> [WideCrossing] {
  require gaps >= 0
  claim is_one_way(result, gaps)

  if gaps == 0 { [] } else { sweep(gaps) + half_twist(gaps - 1) }
}

// Returns the half twists to put above a braid, and the one-way braid that it then works into.
pub spec fn made_one_way(braid: [WideCrossing], gaps: Int) -> ([WideCrossing], [WideCrossing]) {
  require every crossing in braid { crossing.gap < gaps }
  claim is_one_way(result.0, gaps) and is_one_way(result.1, gaps)
  claim alike(result.0 + braid, result.1)

  last = braid.last() else {
    proof work([] + braid).reach([])
    return ([], [])
  }

  earlier = braid[..braid.size - 1]
  (twists, worked) = made_one_way(earlier, gaps)
  if last.is_left_over {
    proof work(twists + braid).change([], twists + earlier, worked, [last]).reach(worked + [last])
    return (twists, worked + [last])
  }

  // One more half twist goes down through the braid, and cancels the crossing that turns back.
  (twist, flipped) = (half_twist(gaps), turned_over(worked, gaps))
  rest = half_twist_less(gaps, last.gap)
  proof {
    by_sliding([last.opposite(), last], [])
    work(twist + twists + braid)
      .change(twist, twists + earlier, worked, [last])
      .change([], twist + worked, flipped + twist, [last])
      .change(flipped, twist, rest + [left_over(last.gap)], [last])
      .change(flipped + rest, [last.opposite(), last], [], [])
      .reach(flipped + rest)
  }

  (twist + twists, flipped + rest)
}

// A half twist can be worked to end in any gap. This is what comes above that last crossing.
spec fn half_twist_less(gaps: Int, gap: Int) -> [WideCrossing] {
  require 0 <= gap < gaps
  claim is_one_way(result, gaps) and alike(half_twist(gaps), result + [left_over(gap)])

  (first, others) = (sweep(gaps), half_twist(gaps - 1))
  if gap < gaps - 1 {
    rest = half_twist_less(gaps - 1, gap)
    proof work(half_twist(gaps))
      .change(first, others, rest + [left_over(gap)], [])
      .reach(first + rest + [left_over(gap)])
    return first + rest
  }

  proof {
    braid_slides_under_sweep(others, gaps)
    work(half_twist(gaps))
      .change([], first + others, shifted(others) + first, [])
      .reach(shifted(others) + sweep(gap) + [left_over(gap)])
  }

  shifted(others) + sweep(gap)
}

// What a braid becomes when a half twist goes down through it.
spec fn turned_over(braid: [WideCrossing], gaps: Int) -> [WideCrossing] {
  require gaps >= 0, is_one_way(braid, gaps)
  claim is_one_way(result, gaps) and alike(half_twist(gaps) + braid, result + half_twist(gaps))

  twist = half_twist(gaps)
  last = braid.last() else {
    proof work(twist + braid).reach([] + twist)
    return []
  }

  earlier = braid[..braid.size - 1]
  (flipped, mirror) = (turned_over(earlier, gaps), left_over(gaps - 1 - last.gap))
  proof {
    crossing_turns_over(last.gap, gaps)
    work(twist + braid)
      .change([], twist + earlier, flipped + twist, [last])
      .change(flipped, twist + [left_over(last.gap)], [mirror] + twist, [])
      .reach(flipped + [mirror] + twist)
  }

  flipped + [mirror]
}

proof fn crossing_turns_over(gap: Int, gaps: Int) {
  require 0 <= gap < gaps

  spec (crossing, mirror) = (left_over(gap), left_over(gaps - 1 - gap))
  claim alike(half_twist(gaps) + [crossing], [mirror] + half_twist(gaps))

  (twist, first, others) = (half_twist(gaps), sweep(gaps), half_twist(gaps - 1))
  if gaps == 1 {
    work(twist + [crossing]).reach([mirror] + twist)
  } else if gap < gaps - 1 {
    midway = left_over(gaps - 2 - gap)
    crossing_turns_over(gap, gaps - 1)
    crossing_slides_under_sweep(midway, gaps)
    work(twist + [crossing])
      .change(first, others + [crossing], [midway] + others, [])
      .change([], first + [midway], [mirror] + first, others)
      .reach([mirror] + twist)
  } else {
    // The crossing finishes the second sweep, and the first then has one to spare.
    (second, rest) = (sweep(gap), half_twist(gap - 1))
    slips_past(crossing, rest)
    braid_slides_under_sweep(second, gaps)
    work(twist + [crossing])
      .change(first + second, rest + [crossing], [crossing] + rest, [])
      .change([mirror], shifted(second) + first, first + second, rest)
      .reach([mirror] + twist)
  }
}

proof fn braid_slides_under_sweep(braid: [WideCrossing], gaps: Int) {
  require gaps >= 0, is_one_way(braid, gaps - 1)
  claim alike(sweep(gaps) + braid, shifted(braid) + sweep(gaps))

  over = sweep(gaps)
  if braid.last() is some(last) {
    earlier = braid[..braid.size - 1]
    braid_slides_under_sweep(earlier, gaps)
    crossing_slides_under_sweep(last, gaps)
    work(over + braid)
      .change([], over + earlier, shifted(earlier) + over, [last])
      .change(shifted(earlier), over + [last], [last.shifted()] + over, [])
      .reach(shifted(braid) + over)
  } else {
    work(over + braid).reach(shifted(braid) + over)
  }
}

proof fn crossing_slides_under_sweep(crossing: WideCrossing, gaps: Int) {
  require crossing.is_left_over and crossing.gap < gaps - 1
  claim alike(sweep(gaps) + [crossing], [crossing.shifted()] + sweep(gaps))

  (last, moved) = (left_over(gaps - 1), crossing.shifted())
  if moved == last {
    start = sweep(gaps - 2)
    by_sliding([crossing, last, crossing], [last, crossing, last])
    slips_past(last, start)
    work(sweep(gaps) + [crossing])
      .change(start, [crossing, last, crossing], [last, crossing, last], [])
      .change([], start + [last], [last] + start, [crossing, last])
      .reach([moved] + sweep(gaps))
  } else {
    start = sweep(gaps - 1)
    by_sliding([last, crossing], [crossing, last])
    crossing_slides_under_sweep(crossing, gaps - 1)
    work(sweep(gaps) + [crossing])
      .change(start, [last, crossing], [crossing, last], [])
      .change([], start + [crossing], [moved] + start, [last])
      .reach([moved] + sweep(gaps))
  }
}
