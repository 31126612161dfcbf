// A search takes two shortcuts. It gives up when the views show more crossings than it has calls
// left, and it tries calls that share no leash in only one order.
part of search

pub proof fn clearing_takes_a_call_for_each_crossing(
  trios: [Trio],
  braid: [Crossing],
  calls: [Crossing],
) {
  decreases calls.size
  claim if are_clear(trios, braid + calls) { found_by(trios, braid) <= calls.size }

  if calls.first() is some(first) {
    clearing_takes_a_call_for_each_crossing(trios, braid + [first], calls[1..])
    a_call_clears_one_crossing(trios, braid, first, 36)
  } else if are_clear(trios, braid + calls) {
    clear_views_show_nothing(trios, braid)
  }
}

proof fn clear_views_show_nothing(trios: [Trio], braid: [Crossing]) {
  require are_clear(trios, braid)
  claim found_by(trios, braid) == 0

  prove every pair in 0..36 { most_seen_by(trios, braid, pair) == 0 }
}

pub proof fn nothing_found_means_clear(trios: [Trio], braid: [Crossing]) {
  claim if found_by(trios, braid) <= 0 { are_clear(trios, braid) }

  if found_by(trios, braid) > 0 { return }
  prove every trio in trios { trio.seen(braid).size == 0 } by {
    if trio.seen(braid).last() is some(pass) {
      prove crossings_of(pair_of(pass), trio.seen(braid)) > 0
      shortfalls_add_up(36, _ => 0, pair => most_seen_by(trios, braid, pair))
    }
  }
}

proof fn a_call_clears_one_crossing(trios: [Trio], braid: [Crossing], call: Crossing, pairs: Int) {
  require 0 <= pairs <= 36

  spec own = pair_of(traced_pass(braid, call))
  claim range_list(0, pairs).sum(pair => most_seen_by(trios, braid, pair))
    <= range_list(0, pairs).sum(pair => most_seen_by(trios, braid + [call], pair))
      + Int(own < pairs)

  if pairs > 0 {
    last = pairs - 1
    a_call_clears_one_crossing(trios, braid, call, last)
    prove every trio in trios {
      crossings_of(last, trio.seen(braid))
        <= crossings_of(last, trio.seen(braid + [call])) + Int(own == last)
    }

    prove most_seen_by(trios, braid, last)
      <= most_seen_by(trios, braid + [call], last) + Int(own == last)
  }
}

// No call is more than one gap to the left of the one before it.
pub spec fn is_in_order(last_gap: Int, calls: [Crossing]) -> Bool {
  (calls.size == 0 or calls[0].gap >= last_gap - 1)
    and every at in 1..calls.size { calls[at].gap >= calls[at - 1].gap - 1 }
}

// Sorts calls by letting those that share no leash slip past each other.
pub spec fn ordered(above: [Crossing], calls: [Crossing], below: [Crossing]) -> [Crossing] {
  decreases calls.size
  claim result.size == calls.size and is_in_order(0, result)
  claim calls.size == 0 or result[0].gap <= calls[0].gap
  claim are_interchangeable(above + result + below, above + calls + below)

  last = calls.last() else return calls
  earlier = calls[..calls.size - 1]
  sorted = ordered(above, earlier, [last] + below)
  inserted(above, sorted, last, below)
}

spec fn inserted(
  above: [Crossing],
  sorted: [Crossing],
  call: Crossing,
  below: [Crossing],
) -> [Crossing] {
  require is_in_order(0, sorted)
  decreases sorted.size
  claim result.size == sorted.size + 1 and is_in_order(0, result)
  claim result.last() == call or result.last() == sorted.last()
  claim result[0].gap <= (sorted.first() else call).gap
  claim are_interchangeable(above + result + below, above + sorted + ([call] + below))

  if sorted.last() is some(last) and call.gap < last.gap - 1 {
    earlier = sorted[..sorted.size - 1]
    start = inserted(above, earlier, call, [last] + below)
    proof slipping_past_changes_nothing(above + earlier, last, call, below)
    return start + [last]
  }

  sorted + [call]
}
