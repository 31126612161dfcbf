// If a braid can be worked straight, so can what's left when some of its leashes vanish. So spare
// leashes never help.
import ../braid { Crossing, Dog }
import ../moves { Move, Moves, can_be_straightened, is_slide, is_straightened_by, one_more_move }
import ./wide { Route, WideCrossing, alike, is_wide_slide, leads, spell_out, widened }

// How many of these dogs' leashes are to the left of a lane, below a braid.
pub spec fn kept_before(dogs: [Dog], braid: [WideCrossing], lane: Int) -> Int {
  last = braid.last() else return Dog.all.count(dog => Int(dog) < lane and dogs.has(dog))
  earlier = braid[..braid.size - 1]
  here = kept_before(dogs, earlier, lane)
  if lane != last.gap + 1 { return here }
  kept_before(dogs, earlier, lane - 1) + kept_before(dogs, earlier, lane + 1) - here
}

proof fn a_lane_holds_one_leash(dogs: [Dog], braid: [WideCrossing], lane: Int) {
  spec (before, after) = (kept_before(dogs, braid, lane), kept_before(dogs, braid, lane + 1))
  claim 0 <= before <= after <= min(before + 1, 6)

  if braid.size > 0 {
    earlier = braid[..braid.size - 1]
    a_lane_holds_one_leash(dogs, earlier, lane - 1)
    a_lane_holds_one_leash(dogs, earlier, lane)
    a_lane_holds_one_leash(dogs, earlier, lane + 1)
  }
}

proof fn order_is_kept(dogs: [Dog], braid: [WideCrossing], left: Int, right: Int) {
  require left <= right
  decreases right - left
  claim kept_before(dogs, braid, left) <= kept_before(dogs, braid, right)

  if left < right {
    a_lane_holds_one_leash(dogs, braid, left)
    order_is_kept(dogs, braid, left + 1, right)
  }
}

// A crossing stays if both of its leashes do, and the lanes close up.
pub spec fn kept_crossing(
  dogs: [Dog],
  above: [WideCrossing],
  crossing: WideCrossing,
) -> [Crossing] {
  gap = kept_before(dogs, above, crossing.gap)
  if kept_before(dogs, above, crossing.gap + 2) != gap + 2 { return [] }
  proof a_lane_holds_one_leash(dogs, above, crossing.gap)
  proof a_lane_holds_one_leash(dogs, above, crossing.gap + 2)
  [Crossing { gap, is_left_over: crossing.is_left_over }]
}

// What's left of a braid when all but these dogs' leashes vanish.
pub spec fn kept(dogs: [Dog], braid: [WideCrossing]) -> [Crossing] {
  last = braid.last() else return []
  earlier = braid[..braid.size - 1]
  kept(dogs, earlier) + kept_crossing(dogs, earlier, last)
}

pub proof fn what_is_kept_comes_straight(dogs: [Dog], braid: [WideCrossing]) {
  require alike(braid, [])
  claim can_be_straightened(kept(dogs, braid))

  is_straightened_by(Moves { list: [] }, [])
  prove every route: Route {
    if leads(route, braid, []) { can_be_straightened(kept(dogs, braid)) }
  } by {
    cut_route(dogs, route, [], braid, [], [])
  }
}

pub proof fn spare_leashes_never_help(braid: [Crossing]) {
  require alike(widened(braid), [])
  claim can_be_straightened(braid)

  keeping_all_six(braid)
  what_is_kept_comes_straight(Dog.all, widened(braid))
}

proof fn keeping_all_six(braid: [Crossing]) {
  claim every lane in 0..=6 { kept_before(Dog.all, widened(braid), lane) == lane }
  claim kept(Dog.all, widened(braid)) == braid

  if braid.size > 0 { keeping_all_six(braid[..braid.size - 1]) }
}

proof fn cut_route(
  dogs: [Dog],
  route: Route,
  above: [WideCrossing],
  a: [WideCrossing],
  b: [WideCrossing],
  below: [WideCrossing],
) {
  require leads(route, a, b)
  claim can_be_straightened(kept(dogs, above + a + below))
    == can_be_straightened(kept(dogs, above + b + below))

  match route {
    :stay => {}
    :slide => cut_slide(dogs, above, a, b, below, [])
    :back(inner) => cut_route(dogs, inner, above, b, a, below)
    :via(first, middle, second) => {
      cut_route(dogs, first, above, a, middle, below)
      cut_route(dogs, second, above, middle, b, below)
    }
    :within(top, from, inner, to, bottom) => {
      cut_route(dogs, inner, above + top, from, to, bottom + below)
    }
  }
}

proof fn cut_slide(
  dogs: [Dog],
  above: [WideCrossing],
  a: [WideCrossing],
  b: [WideCrossing],
  below: [WideCrossing],
  rest: [Crossing],
) {
  require is_wide_slide(a, b)
  claim can_be_straightened(kept(dogs, above + a + below) + rest)
    == can_be_straightened(kept(dogs, above + b + below) + rest)

  if below.last() is some(last) {
    earlier = below[..below.size - 1]
    slide_moves_no_leash(dogs, above, a, b, earlier, last.gap)
    slide_moves_no_leash(dogs, above, a, b, earlier, last.gap + 2)
    longer = kept_crossing(dogs, above + a + earlier, last) + rest
    cut_slide(dogs, above, a, b, earlier, longer)
    one_more(dogs, above + a + earlier, last, above + a + below)
    one_more(dogs, above + b + earlier, last, above + b + below)
  } else {
    slide_is_kept_or_vanishes(dogs, above, a, b)
    top = kept(dogs, above)
    (from, to) = (kept_side(dogs, above, a), kept_side(dogs, above, b))
    side_is_kept(dogs, above, a)
    side_is_kept(dogs, above, b)
    if from != to {
      one_more_move(Move { above: top, from, to, below: rest })
      one_more_move(Move { above: top, from: to, to: from, below: rest })
    }
  }
}

proof fn one_more(dogs: [Dog], earlier: [WideCrossing], last: WideCrossing, braid: [WideCrossing]) {
  require braid == earlier + [last]
  claim braid.last() == last and braid[..braid.size - 1] == earlier
  claim kept(dogs, braid) == kept(dogs, earlier) + kept_crossing(dogs, earlier, last)
}

proof fn side_is_kept(dogs: [Dog], above: [WideCrossing], side: [WideCrossing]) {
  require side.size == 0 or 2 <= side.size <= 3
  claim kept(dogs, above + side) == kept(dogs, above) + kept_side(dogs, above, side)

  if side.size > 0 { spell_out(above, side) }
}

proof fn slide_moves_no_leash(
  dogs: [Dog],
  above: [WideCrossing],
  a: [WideCrossing],
  b: [WideCrossing],
  below: [WideCrossing],
  lane: Int,
) {
  require is_wide_slide(a, b)
  claim kept_before(dogs, above + a + below, lane) == kept_before(dogs, above + b + below, lane)

  if below.last() is some(last) {
    earlier = below[..below.size - 1]
    slide_moves_no_leash(dogs, above, a, b, earlier, lane - 1)
    slide_moves_no_leash(dogs, above, a, b, earlier, lane)
    slide_moves_no_leash(dogs, above, a, b, earlier, lane + 1)
    one_more(dogs, above + a + earlier, last, above + a + below)
    one_more(dogs, above + b + earlier, last, above + b + below)
  } else {
    spell_out(above, a)
    if b.size > 0 { spell_out(above, b) }
  }
}

// What's left of one side of a slide.
spec fn kept_side(dogs: [Dog], above: [WideCrossing], side: [WideCrossing]) -> [Crossing] {
  match side {
    [a, b] => kept_crossing(dogs, above, a) + kept_crossing(dogs, above + [a], b)
    [a, b, c] => kept_crossing(dogs, above, a)
      + kept_crossing(dogs, above + [a], b)
      + kept_crossing(dogs, above + [a, b], c)
    else => []
  }
}

proof fn slide_is_kept_or_vanishes(
  dogs: [Dog],
  above: [WideCrossing],
  a: [WideCrossing],
  b: [WideCrossing],
) {
  require is_wide_slide(a, b)

  spec (from, to) = (kept_side(dogs, above, a), kept_side(dogs, above, b))
  claim from == to or is_slide(from, to)

  spell_out(above, a)
  if a.size == 3 {
    if a[0].gap < a[1].gap {
      three_leashes(dogs, above, a[0], a[1])
    } else {
      three_leashes(dogs, above, a[1], a[0])
    }
  } else if b.size > 0 {
    spell_out(above, b)
    order_is_kept(dogs, above, min(a[0].gap, a[1].gap) + 2, max(a[0].gap, a[1].gap))
  }
}

proof fn three_leashes(dogs: [Dog], above: [WideCrossing], a: WideCrossing, b: WideCrossing) {
  require b == a.shifted()

  spec (from, to) = (kept_side(dogs, above, [a, b, a]), kept_side(dogs, above, [b, a, b]))
  claim from == to or (is_slide(from, to) and is_slide(to, from))

  spell_out(above, [a, b, a])
  spell_out(above, [b, a, b])
  a_lane_holds_one_leash(dogs, above, a.gap)
  a_lane_holds_one_leash(dogs, above, a.gap + 1)
  a_lane_holds_one_leash(dogs, above, a.gap + 2)
  cases kept_before(dogs, above, a.gap) == kept_before(dogs, above, a.gap + 1),
    kept_before(dogs, above, a.gap + 1) == kept_before(dogs, above, a.gap + 2),
    kept_before(dogs, above, a.gap + 2) == kept_before(dogs, above, a.gap + 3)
}
