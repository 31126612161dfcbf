// Checks that a tangle's views tell the truth about it, and all of the truth.
import ./braid { Crossing, Pass, all_crossings, lineup_after }
import ./found { crossings_shown }
import ./judge { is_untangled }
import ./trio { Trio, add_or_cancel, all_trios }

// One view for each of all_trios.
type Views = List<List<Pass>>

pub fn is_fair(tangle: [Crossing]) -> Bool {
  views = all_trios.map(trio => trio.view_of(tangle))
  for at, trio in all_trios {
    if not is_taut(trio, views[at]) { return false }
  }

  crossings_shown(views) == tangle.size and not can_mislead(tangle, views, tangle.size, 0)
}

// Whether no amount of tugging could leave a view with fewer crossings. The test is from Sabalka,
// "Geodesics in the braid group on three strands" (2003).
fn is_taut(trio: Trio, passes: [Pass]) -> Bool {
  braid = trio.as_braid(passes)
  (leftward, rightward) = (longest_zigzag(braid, true), longest_zigzag(braid, false))
  leftward == 0 or rightward == 0 or leftward + rightward <= 3
}

// The longest run of crossings that all turn the given way, and switch gaps each time.
fn longest_zigzag(braid: [Crossing], is_left_over: Bool) -> Int {
  var longest = 0, run = 0
  for at, crossing in braid {
    if at > 0 and braid[at - 1].gap == crossing.gap { run = 0 }
    run = if crossing.is_left_over == is_left_over { run + 1 } else { 0 }
    longest = max(longest, run)
  }

  longest
}

// Whether this many calls could clear every view and still leave the six leashes tangled.
fn can_mislead(braid: [Crossing], views: Views, calls_left: Int, last_gap: Int) -> Bool {
  if crossings_shown(views) > calls_left { return false }
  if calls_left == 0 { return not is_untangled(braid) }

  lineup = lineup_after(braid)

  // Calls that share no leash can be made in either order, so only one order is tried.
  all_crossings.filter(call => call.gap >= last_gap - 1).any(call => {
    can_mislead(braid + [call], after_pass(copy views, call.pass(lineup)), calls_left - 1, call.gap)
  })
}

fn after_pass(take views: Views, pass: Pass) -> Views {
  for at, trio in all_trios {
    if trio.sees(pass) { add_or_cancel(edit views[at], pass) }
  }

  views
}
