// The search for misleading calls takes two shortcuts, and neither can miss any.
part of fairness

pub spec fn are_views_of(views: [List<Pass>], trios: [Trio], braid: [Crossing]) -> Bool {
  views.size == trios.size and every at, trio in trios { views[at] == trio.seen(braid) }
}

// No call is more than one gap to the left of the one before it.
pub spec fn is_in_order(last_gap: Int, calls: [Crossing]) -> Bool {
  (calls.size == 0 or calls[0].gap >= last_gap - 1)
    and every at in 1..calls.size { calls[at].gap >= calls[at - 1].gap - 1 }
}

spec fn none_mislead(trios: [Trio], braid: [Crossing], size: Int, last_gap: Int) -> Bool {
  opaque
  every calls: Calls {
    if calls.list.size == size and is_in_order(last_gap, calls.list) {
      not misleads(trios, braid + calls.list)
    }
  }
}

pub proof fn enough_for(trios: [Trio], tangle: [Crossing], calls: Calls) {
  require views_are_enough(trios, tangle), calls.list.size <= tangle.size
  claim not misleads(trios, tangle + calls.list)
}

proof fn not_these_calls(trios: [Trio], braid: [Crossing], last_gap: Int, calls: Calls) {
  require none_mislead(trios, braid, calls.list.size, last_gap), is_in_order(last_gap, calls.list)
  claim not misleads(trios, braid + calls.list)
}

// These are the three ways in which the search says no.
proof fn how_to_search(trios: [Trio], braid: [Crossing], size: Int, last_gap: Int) {
  spec is_too_short = found_by(trios, braid) > size
  spec is_won = size == 0 and can_be_straightened(braid)
  spec is_searched = size > 0 and every call in all_crossings {
    if call.gap >= last_gap - 1 { none_mislead(trios, braid + [call], size - 1, call.gap) }
  }

  claim if is_too_short or is_won or is_searched { none_mislead(trios, braid, size, last_gap) }

  if not (is_too_short or is_won or is_searched) { return }
  prove every calls: Calls {
    if calls.list.size == size and is_in_order(last_gap, calls.list) {
      not misleads(trios, braid + calls.list)
    }
  } by {
    if is_too_short {
      clearing_takes_a_call_for_each_crossing(trios, braid, calls.list)
    } else if is_won {} else {
      (first, rest) = (calls.list[0], calls.list[1..])
      not_these_calls(trios, braid + [first], first.gap, Calls { list: rest })
    }
  }
}

pub proof fn clearing_takes_a_call_for_each_crossing(
  trios: [Trio],
  braid: [Crossing],
  calls: [Crossing],
) {
  decreases calls.size
  claim if are_clear(trios, braid + calls) { found_by(trios, braid) <= calls.size }

  if calls.first() is some(first) {
    clearing_takes_a_call_for_each_crossing(trios, braid + [first], calls[1..])
    a_call_clears_one_crossing(trios, braid, first, 36)
  } else if are_clear(trios, braid + calls) {
    clear_views_show_nothing(trios, braid)
  }
}

proof fn clear_views_show_nothing(trios: [Trio], braid: [Crossing]) {
  require are_clear(trios, braid)
  claim found_by(trios, braid) == 0

  prove every pair in 0..36 { most_seen_by(trios, braid, pair) == 0 }
}

proof fn a_call_clears_one_crossing(trios: [Trio], braid: [Crossing], call: Crossing, pairs: Int) {
  require 0 <= pairs <= 36

  spec own = pair_of(traced_pass(braid, call))
  claim range_list(0, pairs).sum(pair => most_seen_by(trios, braid, pair))
    <= range_list(0, pairs).sum(pair => most_seen_by(trios, braid + [call], pair))
      + Int(own < pairs)

  if pairs > 0 {
    last = pairs - 1
    a_call_clears_one_crossing(trios, braid, call, last)
    prove every trio in trios {
      crossings_of(last, trio.seen(braid))
        <= crossings_of(last, trio.seen(braid + [call])) + Int(own == last)
    }

    prove most_seen_by(trios, braid, last)
      <= most_seen_by(trios, braid + [call], last) + Int(own == last)
  }
}

proof fn one_order_is_enough(trios: [Trio], tangle: [Crossing]) {
  require found_by(trios, tangle) == tangle.size, none_mislead(trios, tangle, tangle.size, 0)
  claim views_are_enough(trios, tangle)

  prove every calls: Calls {
    if calls.list.size <= tangle.size { not misleads(trios, tangle + calls.list) }
  } by {
    clearing_takes_a_call_for_each_crossing(trios, tangle, calls.list)
    if calls.list.size == tangle.size {
      not_these_calls(trios, tangle, 0, Calls { list: ordered(tangle, calls.list, []) })
    }
  }
}

// Sorts calls by letting those that share no leash slip past each other.
pub spec fn ordered(above: [Crossing], calls: [Crossing], below: [Crossing]) -> [Crossing] {
  decreases calls.size
  claim result.size == calls.size and is_in_order(0, result)
  claim calls.size == 0 or result[0].gap <= calls[0].gap
  claim are_interchangeable(above + result + below, above + calls + below)

  last = calls.last() else return calls
  earlier = calls[..calls.size - 1]
  sorted = ordered(above, earlier, [last] + below)
  inserted(above, sorted, last, below)
}

spec fn inserted(
  above: [Crossing],
  sorted: [Crossing],
  call: Crossing,
  below: [Crossing],
) -> [Crossing] {
  require is_in_order(0, sorted)
  decreases sorted.size
  claim result.size == sorted.size + 1 and is_in_order(0, result)
  claim result.last() == call or result.last() == sorted.last()
  claim result[0].gap <= (sorted.first() else call).gap
  claim are_interchangeable(above + result + below, above + sorted + ([call] + below))

  if sorted.last() is some(last) and call.gap < last.gap - 1 {
    earlier = sorted[..sorted.size - 1]
    start = inserted(above, earlier, call, [last] + below)
    proof slipping_past_changes_nothing(above + earlier, last, call, below)
    return start + [last]
  }

  sorted + [call]
}
