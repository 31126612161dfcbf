// The search for misleading calls is right when it says no, despite its two shortcuts, and when it
// says yes.
part of misleading

spec fn none_mislead(trios: [Trio], braid: [Crossing], size: Int, last_gap: Int) -> Bool {
  opaque
  every calls: Calls {
    if calls.list.size == size and is_in_order(last_gap, calls.list) {
      not misleads(trios, braid + calls.list)
    }
  }
}

pub proof fn enough_for(trios: [Trio], tangle: [Crossing], calls: Calls) {
  require views_are_enough(trios, tangle), calls.list.size <= tangle.size
  claim not misleads(trios, tangle + calls.list)
}

proof fn not_these_calls(trios: [Trio], braid: [Crossing], last_gap: Int, calls: Calls) {
  require none_mislead(trios, braid, calls.list.size, last_gap), is_in_order(last_gap, calls.list)
  claim not misleads(trios, braid + calls.list)
}

// These are the three ways in which the search says no.
proof fn how_to_search(trios: [Trio], braid: [Crossing], size: Int, last_gap: Int) {
  spec is_too_short = found_by(trios, braid) > size
  spec is_won = size == 0 and can_be_straightened(braid)
  spec is_searched = size > 0 and every call in all_crossings {
    if call.gap >= last_gap - 1 { none_mislead(trios, braid + [call], size - 1, call.gap) }
  }

  claim if is_too_short or is_won or is_searched { none_mislead(trios, braid, size, last_gap) }

  if not (is_too_short or is_won or is_searched) { return }
  prove every calls: Calls {
    if calls.list.size == size and is_in_order(last_gap, calls.list) {
      not misleads(trios, braid + calls.list)
    }
  } by {
    if is_too_short {
      clearing_takes_a_call_for_each_crossing(trios, braid, calls.list)
    } else if is_won {} else {
      (first, rest) = (calls.list[0], calls.list[1..])
      not_these_calls(trios, braid + [first], first.gap, Calls { list: rest })
    }
  }
}

proof fn one_order_is_enough(trios: [Trio], tangle: [Crossing]) {
  require found_by(trios, tangle) == tangle.size, none_mislead(trios, tangle, tangle.size, 0)
  claim views_are_enough(trios, tangle)

  prove every calls: Calls {
    if calls.list.size <= tangle.size { not misleads(trios, tangle + calls.list) }
  } by {
    clearing_takes_a_call_for_each_crossing(trios, tangle, calls.list)
    if calls.list.size == tangle.size {
      not_these_calls(trios, tangle, 0, Calls { list: ordered(tangle, calls.list, []) })
    }
  }
}

pub spec fn some_mislead(trios: [Trio], braid: [Crossing], size: Int) -> Bool {
  opaque
  any calls: Calls {
    calls.list.size == size and misleads(trios, braid + calls.list)
  }
}

proof fn these_mislead(trios: [Trio], braid: [Crossing], calls: Calls) {
  require misleads(trios, braid + calls.list)
  claim some_mislead(trios, braid, calls.list.size)
}

// These are the two ways in which the search says yes.
proof fn how_to_find(trios: [Trio], braid: [Crossing], size: Int) {
  spec is_lost = size == 0 and found_by(trios, braid) <= 0 and not can_be_straightened(braid)
  claim if is_lost { some_mislead(trios, braid, size) }
  claim every call in all_crossings {
    if some_mislead(trios, braid + [call], size - 1) { some_mislead(trios, braid, size) }
  } by {
    one_call_sooner(trios, braid, call, size)
  }

  if is_lost {
    nothing_found_means_clear(trios, braid)
    these_mislead(trios, braid, Calls { list: [] })
  }
}

proof fn one_call_sooner(trios: [Trio], braid: [Crossing], call: Crossing, size: Int) {
  claim if some_mislead(trios, braid + [call], size - 1) { some_mislead(trios, braid, size) }

  prove every rest: Calls {
    if rest.list.size == size - 1 and misleads(trios, braid + [call] + rest.list) {
      some_mislead(trios, braid, size)
    }
  } by {
    these_mislead(trios, braid, Calls { list: [call] + rest.list })
  }
}
