// Checks that a tangle's views tell the truth about it, and whether they tell all of the truth.
import ./braid {
  Crossing, Pass, all_crossings, lineup_after, no_dog_is_in_two_lanes, traced_dog, traced_pass,
  traced_passes,
}
import ./found {
  crossings_found, crossings_of, crossings_shown, each_crossing_has_one_pair, found_by,
  most_seen_by, nothing_is_found_twice, pair_of, shortfalls_add_up, views_show_what_is_found,
}
import ./judge { is_untangled }
import ./moves { can_be_straightened }
import ./outcomes { way_back }
import ./progress { progress_of }
import ./proofs/views {
  going_back_restores_a_view, lane_of, same_view_from_there_on, views_fix_the_lineup,
}
import ./search {
  Calls, Views, after_pass, are_clear, are_views_of, clearing_takes_a_call_for_each_crossing,
  is_in_order, nothing_found_means_clear, ordered,
}
import ./trio { Trio, all_trios }

part proofs/fairness
part proofs/lookalikes

// These trios' views are all clear, and yet the six leashes are tangled.
pub spec fn misleads(trios: [Trio], braid: [Crossing]) -> Bool {
  opaque
  are_clear(trios, braid) and not can_be_straightened(braid)
}

// Calls that clear these trios' views win, if there are no more of them than the tangle has
// crossings.
pub spec fn views_are_enough(trios: [Trio], tangle: [Crossing]) -> Bool {
  every calls: Calls {
    if calls.list.size <= tangle.size { not misleads(trios, tangle + calls.list) }
  }
}

// So a player who pieces together any braid that fits all twenty views can win by undoing it.
pub proof fn any_braid_that_fits_will_do(tangle: [Crossing], guess: [Crossing]) {
  require views_are_enough(all_trios, tangle), guess.size <= tangle.size
  require every trio: Trio { trio.seen(guess) == trio.seen(tangle) }
  claim can_be_straightened(tangle + way_back(guess))

  calls = Calls { list: way_back(guess) }
  views_fix_the_lineup(tangle, guess, 6)
  prove every trio: Trio { trio.seen(tangle + calls.list).size == 0 } by {
    same_view_from_there_on(trio, tangle, guess, calls.list)
    going_back_restores_a_view(trio, [], guess)
  }

  enough_for(all_trios, tangle, calls)
}

// A braid fits if it's as long as the tangle and draws the same views. Any braid at all counts.
pub spec fn fits(guess: [Crossing], peeks: [Trio], tangle: [Crossing]) -> Bool {
  guess.size == tangle.size and every trio in peeks { trio.seen(guess) == trio.seen(tangle) }
}

// Some braid fits, and yet undoing it doesn't undo the tangle.
pub spec fn has_lookalike(peeks: [Trio], tangle: [Crossing]) -> Bool {
  opaque
  any guess: Calls {
    fits(guess.list, peeks, tangle) and not can_be_straightened(tangle + way_back(guess.list))
  }
}

pub type Fit = only_one | more_than_one

// How many different braids fit the peeks. It's none until they've found every crossing.
pub fn braids_that_fit(tangle: [Crossing], peeks: [Trio]) -> Fit? {
  claim (result is none) == (found_by(peeks, tangle) < tangle.size)
  claim if result is some(fit) { (fit == :more_than_one) == has_lookalike(peeks, tangle) } by {
    if result == :only_one {
      one_order_is_enough(peeks, tangle)
      enough_views_leave_no_lookalike(peeks, tangle)
    } else if result == :more_than_one {
      misleading_calls_show_a_lookalike(peeks, tangle)
    }
  }

  claim if result == :only_one { views_are_enough(peeks, tangle) } by {
    one_order_is_enough(peeks, tangle)
  }

  if crossings_found(tangle, peeks) < tangle.size { return none }

  // Calls that clear the views and lose are another braid that fits, undone from the dogs' end.
  views = peeks.map(trio => trio.view_of(tangle))
  if can_mislead(peeks, tangle, views, tangle.size, 0) { :more_than_one } else { :only_one }
}

// The notebook never promises a win that isn't there.
pub proof fn a_promised_win_is_real(tangle: [Crossing], peeks: [Trio], calls: [Crossing]) {
  require braids_that_fit(tangle, peeks) == :only_one, calls.size <= tangle.size
  require every trio in peeks { progress_of(trio, tangle, calls) returns _ }
  require every trio in peeks { progress_of(trio, tangle, calls).hangs_straight() }
  claim can_be_straightened(tangle + calls)

  enough_for(peeks, tangle, Calls { list: calls })
}

pub fn is_fair(tangle: [Crossing]) -> Bool {
  claim if result { found_by(all_trios, tangle) == tangle.size }
  claim if result { views_are_enough(all_trios, tangle) } by {
    one_order_is_enough(all_trios, tangle)
  }

  views = all_trios.map(trio => trio.view_of(tangle))
  for at, trio in all_trios {
    if not is_taut(trio, views[at]) { return false }
  }

  proof views_show_what_is_found(views, all_trios, tangle)
  crossings_shown(views) == tangle.size
    and not can_mislead(all_trios, tangle, views, tangle.size, 0)
}

// Whether no amount of tugging could leave a view with fewer crossings. The test is from Sabalka,
// "Geodesics in the braid group on three strands" (2003).
fn is_taut(trio: Trio, passes: [Pass]) -> Bool {
  braid = trio.as_braid(passes)
  (leftward, rightward) = (longest_zigzag(braid, true), longest_zigzag(braid, false))
  leftward == 0 or rightward == 0 or leftward + rightward <= 3
}

// The longest run of crossings that all turn the given way, and switch gaps each time.
fn longest_zigzag(braid: [Crossing], is_left_over: Bool) -> Int {
  var longest = 0, run = 0
  for at, crossing in braid {
    if at > 0 and braid[at - 1].gap == crossing.gap { run = 0 }
    run = if crossing.is_left_over == is_left_over { run + 1 } else { 0 }
    longest = max(longest, run)
  }

  longest
}

// Whether this many calls could clear every view and still leave the six leashes tangled.
fn can_mislead(
  trios: [Trio],
  braid: [Crossing],
  views: Views,
  calls_left: Int,
  last_gap: Int,
) -> Bool {
  proved require are_views_of(views, trios, braid)
  decreases calls_left
  claim if not result { none_mislead(trios, braid, calls_left, last_gap) }
  claim if result { some_mislead(trios, braid, calls_left) }

  proof how_to_find(trios, braid, calls_left)
  proof views_show_what_is_found(views, trios, braid)
  proof how_to_search(trios, braid, calls_left, last_gap)
  if crossings_shown(views) > calls_left { return false }
  if calls_left == 0 { return not is_untangled(braid) }

  lineup = lineup_after(braid)

  // Calls that share no leash can be made in either order, so only one order is tried.
  all_crossings.filter(call => call.gap + 1 >= last_gap).any(call => {
    next_views = after_pass(trios, copy views, call.pass(lineup))
    can_mislead(trios, braid + [call], next_views, calls_left - 1, call.gap)
  })
}
