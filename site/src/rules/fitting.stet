// The notebook's line on how many braids fit the player's peeks.
import ./braid { Crossing, Pass, no_dog_is_in_two_lanes, traced_dog, traced_pass, traced_passes }
import ./found {
  crossings_found, crossings_of, each_crossing_has_one_pair, found_by, most_seen_by,
  nothing_is_found_twice, pair_of, shortfalls_add_up,
}
import ./misleading { enough_for, has_misleading_calls, misleads, some_mislead, views_are_enough }
import ./moves { can_be_straightened }
import ./outcomes { way_back }
import ./progress { progress_of }
import ./proofs/views { going_back_restores_a_view, lane_of, same_view_from_there_on }
import ./search { Calls }
import ./trio { Trio }

part proofs/lookalikes

// A braid fits if it's as long as the tangle and draws the same views. Any braid at all counts.
pub spec fn fits(guess: [Crossing], peeks: [Trio], tangle: [Crossing]) -> Bool {
  guess.size == tangle.size and every trio in peeks { trio.seen(guess) == trio.seen(tangle) }
}

// Some braid fits, and yet undoing it doesn't undo the tangle.
pub spec fn has_lookalike(peeks: [Trio], tangle: [Crossing]) -> Bool {
  opaque
  any guess: Calls {
    fits(guess.list, peeks, tangle) and not can_be_straightened(tangle + way_back(guess.list))
  }
}

pub type Fit = only_one | more_than_one

// How many different braids fit the peeks. It's none until they've found every crossing.
pub fn braids_that_fit(tangle: [Crossing], peeks: [Trio]) -> Fit? {
  claim (result is none) == (found_by(peeks, tangle) < tangle.size)
  claim if result is some(fit) { (fit == :more_than_one) == has_lookalike(peeks, tangle) } by {
    if result == :only_one {
      enough_views_leave_no_lookalike(peeks, tangle)
    } else if result == :more_than_one {
      misleading_calls_show_a_lookalike(peeks, tangle)
    }
  }

  claim if result == :only_one { views_are_enough(peeks, tangle) }

  if crossings_found(tangle, peeks) < tangle.size { return none }

  // Calls that clear the views and lose are another braid that fits, undone from the dogs' end.
  views = peeks.map(trio => trio.view_of(tangle))
  if has_misleading_calls(peeks, tangle, views) { :more_than_one } else { :only_one }
}

// The notebook never promises a win that isn't there.
pub proof fn a_promised_win_is_real(tangle: [Crossing], peeks: [Trio], calls: [Crossing]) {
  require braids_that_fit(tangle, peeks) == :only_one, calls.size <= tangle.size
  require every trio in peeks { progress_of(trio, tangle, calls) returns _ }
  require every trio in peeks { progress_of(trio, tangle, calls).hangs_straight() }
  claim can_be_straightened(tangle + calls)

  enough_for(peeks, tangle, Calls { list: calls })
}
