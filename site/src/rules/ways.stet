// The ways to leave some views hanging straight, with no call to spare.
import ./braid { Crossing, all_crossings, lineup_after }
import ./fairness { Views, after_pass }
import ./found { crossings_shown }
import ./trio { Trio }

// Every list of this many calls that clears these trios' views. Calls that share no leash can be
// made in either order, so only the order that starts furthest left is listed. The lists are sorted
// by their first call, from left to right.
pub fn ways_to_clear(trios: [Trio], braid: [Crossing], size: Int) -> List<List<Crossing>> {
  ways_from(trios, braid, trios.map(trio => trio.view_of(braid)), size, 0)
}

fn ways_from(
  trios: [Trio],
  braid: [Crossing],
  views: Views,
  calls_left: Int,
  last_gap: Int,
) -> List<List<Crossing>> {
  if crossings_shown(views) > calls_left { return [] }
  if calls_left == 0 { return [[]] }

  lineup = lineup_after(braid)
  var ways = List<List<Crossing>>()
  for call in all_crossings {
    if call.gap < last_gap - 1 { continue }
    next_views = after_pass(trios, copy views, call.pass(lineup))
    for rest in ways_from(trios, braid + [call], next_views, calls_left - 1, call.gap) {
      ways.push([call] + rest)
    }
  }

  ways
}
