// The ways to leave some views hanging straight, with no call to spare.
import ./braid { Crossing, all_crossings, lineup_after }
import ./found { crossings_shown, found_by, views_show_what_is_found }
import ./search {
  Calls, Views, after_pass, are_clear, are_views_of, clearing_takes_a_call_for_each_crossing,
  is_in_order, nothing_found_means_clear, ordered,
}
import ./trio { Trio }

part proofs/ways

// Every list of this many calls that clears these trios' views. Calls that share no leash can be
// made in either order, so only the order that starts furthest left is listed. The lists are sorted
// by their first call, from left to right.
pub fn ways_to_clear(trios: [Trio], braid: [Crossing], size: Int) -> List<List<Crossing>> {
  claim every way in result { way.size == size and are_clear(trios, braid + way) }

  // If any calls will do, in any order, then some are listed, and none start further left.
  claim every calls: Calls {
    if calls.list.size == size and are_clear(trios, braid + calls.list) {
      result.size > 0 and (size == 0 or result[0][0].gap <= calls.list[0].gap)
    }
  } by {
    one_order_finds_a_way(trios, braid, calls.list)
  }

  ways_from(trios, braid, trios.map(trio => trio.view_of(braid)), size, 0)
}

fn ways_from(
  trios: [Trio],
  braid: [Crossing],
  views: Views,
  calls_left: Int,
  last_gap: Int,
) -> List<List<Crossing>> {
  proved require are_views_of(views, trios, braid)
  decreases calls_left
  claim every way in result { way.size == calls_left and are_clear(trios, braid + way) }
  claim if has_way(trios, braid, calls_left, last_gap) { result.size > 0 }
  claim every call in all_crossings {
    if can_start(trios, braid, calls_left, last_gap, call) {
      result.size > 0 and result[0][0].gap <= call.gap
    }
  }

  proof views_show_what_is_found(views, trios, braid)
  proof how_a_way_starts(trios, braid, calls_left, last_gap)
  proof nothing_found_means_clear(trios, braid)
  if crossings_shown(views) > calls_left { return [] }
  if calls_left == 0 { return [[]] }

  lineup = lineup_after(braid)
  var ways = List<List<Crossing>>()
  for at, call in all_crossings {
    invariant every way in ways { way.size == calls_left and are_clear(trios, braid + way) }
    invariant ways.size == 0 or ways[0][0].gap <= (at - 1) / 2
    invariant every tried in all_crossings[..at] {
      if can_start(trios, braid, calls_left, last_gap, tried) {
        ways.size > 0 and ways[0][0].gap <= tried.gap
      }
    }

    if call.gap + 1 < last_gap { continue }
    next_views = after_pass(trios, copy views, call.pass(lineup))
    rests = ways_from(trios, braid + [call], next_views, calls_left - 1, call.gap)
    ways.append(rests.map(rest => [call] + rest))
  }

  ways
}
