// The generator's check that a tangle's twenty views tell the truth about it, and all of the truth.
import ./braid { Crossing, Pass }
import ./found { crossings_shown, found_by, views_show_what_is_found }
import ./misleading { enough_for, has_misleading_calls, views_are_enough }
import ./moves { can_be_straightened }
import ./outcomes { way_back }
import ./proofs/views { going_back_restores_a_view, same_view_from_there_on, views_fix_the_lineup }
import ./search { Calls }
import ./trio { Trio, all_trios }

pub fn is_fair(tangle: [Crossing]) -> Bool {
  claim if result { found_by(all_trios, tangle) == tangle.size }
  claim if result { views_are_enough(all_trios, tangle) }

  views = all_trios.map(trio => trio.view_of(tangle))
  for at, trio in all_trios {
    if not is_taut(trio, views[at]) { return false }
  }

  proof views_show_what_is_found(views, all_trios, tangle)
  crossings_shown(views) == tangle.size and not has_misleading_calls(all_trios, tangle, views)
}

// So a player who pieces together any braid that fits all twenty views can win by undoing it.
pub proof fn any_braid_that_fits_will_do(tangle: [Crossing], guess: [Crossing]) {
  require views_are_enough(all_trios, tangle), guess.size <= tangle.size
  require every trio: Trio { trio.seen(guess) == trio.seen(tangle) }
  claim can_be_straightened(tangle + way_back(guess))

  calls = Calls { list: way_back(guess) }
  views_fix_the_lineup(tangle, guess, 6)
  prove every trio: Trio { trio.seen(tangle + calls.list).size == 0 } by {
    same_view_from_there_on(trio, tangle, guess, calls.list)
    going_back_restores_a_view(trio, [], guess)
  }

  enough_for(all_trios, tangle, calls)
}

// Whether no amount of tugging could leave a view with fewer crossings. The test is from Sabalka,
// "Geodesics in the braid group on three strands" (2003).
fn is_taut(trio: Trio, passes: [Pass]) -> Bool {
  braid = trio.as_braid(passes)
  (leftward, rightward) = (longest_zigzag(braid, true), longest_zigzag(braid, false))
  leftward == 0 or rightward == 0 or leftward + rightward <= 3
}

// The longest run of crossings that all turn the given way, and switch gaps each time.
fn longest_zigzag(braid: [Crossing], is_left_over: Bool) -> Int {
  var longest = 0, run = 0
  for at, crossing in braid {
    if at > 0 and braid[at - 1].gap == crossing.gap { run = 0 }
    run = if crossing.is_left_over == is_left_over { run + 1 } else { 0 }
    longest = max(longest, run)
  }

  longest
}
