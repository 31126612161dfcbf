// The search looks for calls that mislead, and the notebook speaks of braids that fit. Once every
// crossing is found, each is the other undone. The hard part is that the dogs end up in the same
// order, though some may be in no view together.
part of fitting

pub proof fn enough_views_leave_no_lookalike(trios: [Trio], tangle: [Crossing]) {
  require found_by(trios, tangle) == tangle.size, views_are_enough(trios, tangle)
  claim not has_lookalike(trios, tangle)

  prove every guess: Calls {
    if fits(guess.list, trios, tangle) { can_be_straightened(tangle + way_back(guess.list)) }
  } by {
    undoing_a_fit_clears_the_views(trios, tangle, guess.list)
    enough_for(trios, tangle, Calls { list: way_back(guess.list) })
  }
}

proof fn undoing_a_fit_clears_the_views(trios: [Trio], tangle: [Crossing], guess: [Crossing]) {
  require found_by(trios, tangle) == tangle.size, fits(guess, trios, tangle)
  claim every trio in trios { trio.seen(tangle + way_back(guess)).size == 0 } by {
    same_view_from_there_on(trio, tangle, guess, way_back(guess))
    going_back_restores_a_view(trio, [], guess)
  }

  // Both braids have just the crossings that the views show.
  prove every pair in 0..36 {
    most_seen_by(trios, guess, pair) == most_seen_by(trios, tangle, pair)
  }

  sum_same(
    range_list(0, 36),
    pair => most_seen_by(trios, guess, pair),
    pair => most_seen_by(trios, tangle, pair),
  )
  nothing_is_found_twice(trios, tangle)
  nothing_is_found_twice(trios, guess)
  crossings_fix_the_lineup(tangle, guess, 6)
}

proof fn misleading_calls_show_a_lookalike(trios: [Trio], tangle: [Crossing]) {
  require found_by(trios, tangle) == tangle.size, some_mislead(trios, tangle, tangle.size)
  claim has_lookalike(trios, tangle)

  prove every calls: Calls {
    if calls.list.size == tangle.size and misleads(trios, tangle + calls.list) {
      has_lookalike(trios, tangle)
    }
  } by {
    clearing_calls_undo_a_fit(trios, tangle, calls.list)
    there_and_back_again(calls.list)
    is_a_lookalike(trios, tangle, Calls { list: way_back(calls.list) })
  }
}

proof fn is_a_lookalike(trios: [Trio], tangle: [Crossing], guess: Calls) {
  require fits(guess.list, trios, tangle), not can_be_straightened(tangle + way_back(guess.list))
  claim has_lookalike(trios, tangle)
}

proof fn clearing_calls_undo_a_fit(trios: [Trio], tangle: [Crossing], calls: [Crossing]) {
  require found_by(trios, tangle) == tangle.size, calls.size == tangle.size
  require misleads(trios, tangle + calls)
  claim fits(way_back(calls), trios, tangle)

  clearing_calls_double_the_crossings(trios, tangle, calls)
  crossings_fix_the_lineup(tangle + calls, [], 6)
  prove every trio in trios { trio.seen(way_back(calls)) == trio.seen(tangle) } by {
    same_view_from_there_on(trio, tangle + calls, [], way_back(calls))
    going_back_restores_a_view(trio, tangle, calls)
  }
}

spec fn times_crossed(braid: [Crossing], pair: Int) -> Int {
  crossings_of(pair, traced_passes(braid))
}

// Each crossing takes a call between the same two dogs, and there are no calls to spare.
proof fn clearing_calls_double_the_crossings(trios: [Trio], tangle: [Crossing], calls: [Crossing]) {
  require found_by(trios, tangle) == tangle.size, calls.size == tangle.size
  require misleads(trios, tangle + calls)
  claim every pair in 0..36 {
    times_crossed(tangle + calls, pair) == 2 * times_crossed(tangle, pair)
  }

  nothing_is_found_twice(trios, tangle)
  prove every pair in 0..36 {
    0 <= 2 * times_crossed(tangle, pair) <= times_crossed(tangle + calls, pair)
  } by {
    a_call_clears_its_own_pair(trios, tangle, calls, pair)
  }

  each_crossing_has_one_pair(traced_passes(tangle), 36)
  each_crossing_has_one_pair(traced_passes(tangle + calls), 36)
  doubles_add_up(tangle, 36)
  shortfalls_add_up(
    36,
    pair => 2 * crossings_of(pair, traced_passes(tangle)),
    pair => crossings_of(pair, traced_passes(tangle + calls)),
  )
}

proof fn doubles_add_up(braid: [Crossing], pairs: Int) {
  require 0 <= pairs <= 36
  claim range_list(0, pairs).sum(pair => 2 * crossings_of(pair, traced_passes(braid)))
    == 2 * range_list(0, pairs).sum(pair => crossings_of(pair, traced_passes(braid)))

  if pairs > 0 { doubles_add_up(braid, pairs - 1) }
}

proof fn a_call_clears_its_own_pair(
  trios: [Trio],
  braid: [Crossing],
  calls: [Crossing],
  pair: Int,
) {
  decreases calls.size
  claim most_seen_by(trios, braid, pair) - most_seen_by(trios, braid + calls, pair)
    <= times_crossed(braid + calls, pair) - times_crossed(braid, pair)

  if calls.first() is some(first) {
    a_call_clears_its_own_pair(trios, braid + [first], calls[1..], pair)
    own = Int(pair_of(traced_pass(braid, first)) == pair)
    prove every trio in trios {
      crossings_of(pair, trio.seen(braid)) <= crossings_of(pair, trio.seen(braid + [first])) + own
    }
  }
}

// In the first lane where two lineups differed, two dogs would be in both orders.
proof fn crossings_fix_the_lineup(one: [Crossing], other: [Crossing], lanes: Int) {
  require 0 <= lanes <= 6
  require every pair in 0..36 {
    times_crossed(one, pair) % 2 == times_crossed(other, pair) % 2
  }

  claim every lane in 0..lanes { traced_dog(one, lane) == traced_dog(other, lane) }

  if lanes == 0 { return }
  lane = lanes - 1
  crossings_fix_the_lineup(one, other, lane)
  (a, b) = (traced_dog(one, lane), traced_dog(other, lane))
  if a != b {
    no_dog_is_in_two_lanes(one)
    no_dog_is_in_two_lanes(other)
    each_crossing_swaps_two_dogs(one, lane, lane_of(b, one))
    each_crossing_swaps_two_dogs(other, lane, lane_of(a, other))
  }
}

proof fn each_crossing_swaps_two_dogs(braid: [Crossing], left: Int, right: Int) {
  require 0 <= left < right < 6

  spec (a, b) = (traced_dog(braid, left), traced_dog(braid, right))
  claim times_crossed(braid, pair_of(Pass { over: a, under: b })) % 2 == Int(Int(a) > Int(b))

  if braid.last() is some(last) {
    earlier = braid[..braid.size - 1]
    (was_left, was_right) = (lane_of(a, earlier), lane_of(b, earlier))
    no_dog_is_in_two_lanes(earlier)
    each_crossing_swaps_two_dogs(earlier, min(was_left, was_right), max(was_left, was_right))
  }
}

proof fn there_and_back_again(braid: [Crossing]) {
  claim way_back(way_back(braid)) == braid

  if braid.last() is some(last) {
    earlier = braid[..braid.size - 1]
    there_and_back_again(earlier)
    the_first_is_undone_last(last.opposite(), way_back(earlier))
  }
}

proof fn the_first_is_undone_last(first: Crossing, rest: [Crossing]) {
  claim way_back([first] + rest) == way_back(rest) + [first.opposite()]

  if rest.size > 0 { the_first_is_undone_last(first, rest[..rest.size - 1]) }
}
