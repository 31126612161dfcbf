// The search for misleading calls takes two shortcuts, and neither can miss any.
part of fairness

spec fn none_mislead(trios: [Trio], braid: [Crossing], size: Int, last_gap: Int) -> Bool {
  opaque
  every calls: Calls {
    if calls.list.size == size and is_in_order(last_gap, calls.list) {
      not misleads(trios, braid + calls.list)
    }
  }
}

pub proof fn enough_for(trios: [Trio], tangle: [Crossing], calls: Calls) {
  require views_are_enough(trios, tangle), calls.list.size <= tangle.size
  claim not misleads(trios, tangle + calls.list)
}

proof fn not_these_calls(trios: [Trio], braid: [Crossing], last_gap: Int, calls: Calls) {
  require none_mislead(trios, braid, calls.list.size, last_gap), is_in_order(last_gap, calls.list)
  claim not misleads(trios, braid + calls.list)
}

// These are the three ways in which the search says no.
proof fn how_to_search(trios: [Trio], braid: [Crossing], size: Int, last_gap: Int) {
  spec is_too_short = found_by(trios, braid) > size
  spec is_won = size == 0 and can_be_straightened(braid)
  spec is_searched = size > 0 and every call in all_crossings {
    if call.gap >= last_gap - 1 { none_mislead(trios, braid + [call], size - 1, call.gap) }
  }

  claim if is_too_short or is_won or is_searched { none_mislead(trios, braid, size, last_gap) }

  if not (is_too_short or is_won or is_searched) { return }
  prove every calls: Calls {
    if calls.list.size == size and is_in_order(last_gap, calls.list) {
      not misleads(trios, braid + calls.list)
    }
  } by {
    if is_too_short {
      clearing_takes_a_call_for_each_crossing(trios, braid, calls.list)
    } else if is_won {} else {
      (first, rest) = (calls.list[0], calls.list[1..])
      not_these_calls(trios, braid + [first], first.gap, Calls { list: rest })
    }
  }
}

proof fn one_order_is_enough(trios: [Trio], tangle: [Crossing]) {
  require found_by(trios, tangle) == tangle.size, none_mislead(trios, tangle, tangle.size, 0)
  claim views_are_enough(trios, tangle)

  prove every calls: Calls {
    if calls.list.size <= tangle.size { not misleads(trios, tangle + calls.list) }
  } by {
    clearing_takes_a_call_for_each_crossing(trios, tangle, calls.list)
    if calls.list.size == tangle.size {
      not_these_calls(trios, tangle, 0, Calls { list: ordered(tangle, calls.list, []) })
    }
  }
}
