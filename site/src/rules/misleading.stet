// Whether calls could leave some views hanging straight, and yet lose.
import ./braid { Crossing, all_crossings, lineup_after }
import ./found { crossings_shown, found_by, views_show_what_is_found }
import ./judge { is_untangled }
import ./moves { can_be_straightened }
import ./search {
  Calls, Views, after_pass, are_clear, are_views_of, clearing_takes_a_call_for_each_crossing,
  is_in_order, nothing_found_means_clear, ordered,
}
import ./trio { Trio }

part proofs/misleading

// These trios' views are all clear, and yet the six leashes are tangled.
pub spec fn misleads(trios: [Trio], braid: [Crossing]) -> Bool {
  opaque
  are_clear(trios, braid) and not can_be_straightened(braid)
}

// Calls that clear these trios' views win, if there are no more of them than the tangle has
// crossings.
pub spec fn views_are_enough(trios: [Trio], tangle: [Crossing]) -> Bool {
  every calls: Calls {
    if calls.list.size <= tangle.size { not misleads(trios, tangle + calls.list) }
  }
}

// The views have to have found every crossing. Then no fewer calls than that can clear them.
pub fn has_misleading_calls(trios: [Trio], tangle: [Crossing], views: Views) -> Bool {
  proved require are_views_of(views, trios, tangle), found_by(trios, tangle) == tangle.size
  claim if result { some_mislead(trios, tangle, tangle.size) }
  claim if not result { views_are_enough(trios, tangle) } by { one_order_is_enough(trios, tangle) }

  can_mislead(trios, tangle, views, tangle.size, 0)
}

// Whether this many calls could clear every view and still leave the six leashes tangled.
fn can_mislead(
  trios: [Trio],
  braid: [Crossing],
  views: Views,
  calls_left: Int,
  last_gap: Int,
) -> Bool {
  proved require are_views_of(views, trios, braid)
  decreases calls_left
  claim if not result { none_mislead(trios, braid, calls_left, last_gap) }
  claim if result { some_mislead(trios, braid, calls_left) }

  proof how_to_find(trios, braid, calls_left)
  proof views_show_what_is_found(views, trios, braid)
  proof how_to_search(trios, braid, calls_left, last_gap)
  if crossings_shown(views) > calls_left { return false }
  if calls_left == 0 { return not is_untangled(braid) }

  lineup = lineup_after(braid)

  // Calls that share no leash can be made in either order, so only one order is tried.
  all_crossings.filter(call => call.gap + 1 >= last_gap).any(call => {
    next_views = after_pass(trios, copy views, call.pass(lineup))
    can_mislead(trios, braid + [call], next_views, calls_left - 1, call.gap)
  })
}
