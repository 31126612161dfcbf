// A sniff searches on from the calls that count, which hang just as all of the calls do.
part of advice

proof fn lifting_off_changes_nothing(
  above: [Crossing],
  call: Crossing,
  between: [Crossing],
  below: [Crossing],
) {
  require every other in between { (other.gap - call.gap).abs() >= 2 }
  decreases between.size
  claim are_interchangeable(
    above + [call] + between + [call.opposite()] + below,
    above + between + below,
  )

  if between.first() is some(first) {
    slipping_past_changes_nothing(above, call, first, between[1..] + [call.opposite()] + below)
    lifting_off_changes_nothing(above + [first], call, between[1..], below)
  } else {
    a_loop_changes_nothing(above, call, below)
  }
}

proof fn tightening_changes_nothing(above: [Crossing], calls: [Crossing], below: [Crossing]) {
  decreases calls.size
  claim are_interchangeable(above + calls + below, above + tightened(calls) + below)

  if calls.last() is some(last) {
    earlier = calls[..calls.size - 1]
    kept = tightened(earlier)
    tightening_changes_nothing(above, earlier, [last] + below)
    if kept.find_last_where(other => (other.gap - last.gap).abs() < 2) is some(at)
        and kept[at] == last.opposite() {
      lifting_off_changes_nothing(above + kept[..at], kept[at], kept[at + 1..], below)
    }
  }
}

proof fn is_cleared_by(peeks: [Trio], braid: [Crossing], most: Int, more: Calls) {
  require more.list.size <= most, are_clear(peeks, braid + more.list)
  claim can_be_cleared(peeks, braid, most)
}

proof fn tightened_calls_clear_the_same(
  tangle: [Crossing],
  peeks: [Trio],
  calls: [Crossing],
  below: [Crossing],
  most: Int,
) {
  spec (loose, tight) = (tangle + calls + below, tangle + tightened(calls) + below)
  claim can_be_cleared(peeks, loose, most) == can_be_cleared(peeks, tight, most)

  prove every more: Calls {
    are_clear(peeks, loose + more.list) == are_clear(peeks, tight + more.list)
  } by {
    tightening_changes_nothing(tangle, calls, below + more.list)
  }
}

proof fn only_what_is_counted_matters(tangle: [Crossing], peeks: [Trio], calls: [Crossing]) {
  spec (tight, to_go) = (tangle + tightened(calls), calls_to_go(tangle, calls))
  claim can_be_straightened(tangle + calls) == can_be_straightened(tight)
  claim is_on_the_way(tangle, peeks, calls) == can_be_cleared(peeks, tight, to_go)
  claim every next: Crossing {
    leads_on(tangle, peeks, calls, next) == can_be_cleared(peeks, tight + [next], to_go - 1)
  } by {
    tightened_calls_clear_the_same(tangle, peeks, calls, [next], to_go - 1)
  }

  tightening_changes_nothing(tangle, calls, [])
}

// With a full count there's no call to spare, so it's enough to list the ways of one length.
proof fn what_the_ways_show(
  tangle: [Crossing],
  peeks: [Trio],
  counted: [Crossing],
  ways: [List<Crossing>],
) {
  spec (braid, to_go) = (tangle + counted, tangle.size - counted.size)

  require found_by(peeks, tangle) == tangle.size, views_are_enough(peeks, tangle)
  require to_go >= 0, not can_be_straightened(braid)
  require every way in ways { way.size == to_go and are_clear(peeks, braid + way) }
  require every calls: Calls {
    if calls.list.size == to_go and are_clear(peeks, braid + calls.list) {
      ways.size > 0 and (to_go == 0 or ways[0][0].gap <= calls.list[0].gap)
    }
  }

  claim if can_be_cleared(peeks, braid, to_go) { ways.size > 0 } by {
    prove every more: Calls {
      if more.list.size <= to_go and are_clear(peeks, braid + more.list) { ways.size > 0 }
    } by {
      clearing_takes_a_call_for_each_crossing(peeks, tangle, counted + more.list)
    }
  }

  claim if ways.size > 0 {
    to_go > 0 and can_be_cleared(peeks, braid + [ways[0][0]], to_go - 1)
  } by {
    enough_for(peeks, tangle, Calls { list: counted })
    is_cleared_by(peeks, braid + [ways[0][0]], to_go - 1, Calls { list: ways[0][1..] })
  }

  claim every other: Crossing {
    if can_be_cleared(peeks, braid + [other], to_go - 1) {
      ways.size > 0 and ways[0][0].gap <= other.gap
    }
  } by {
    prove every more: Calls {
      if more.list.size < to_go and are_clear(peeks, braid + [other] + more.list) {
        ways.size > 0 and ways[0][0].gap <= other.gap
      }
    } by {
      clearing_takes_a_call_for_each_crossing(peeks, tangle, counted + [other] + more.list)
      whole = Calls { list: [other] + more.list }
      prove whole.list.size == to_go and are_clear(peeks, braid + whole.list)
    }
  }
}

proof fn the_start_is_on_the_way(tangle: [Crossing], peeks: [Trio]) {
  claim is_on_the_way(tangle, peeks, [])

  prove every trio in peeks { trio.seen(tangle + way_back(tangle)).size == 0 } by {
    going_back_restores_a_view(trio, [], tangle)
  }

  is_cleared_by(peeks, tangle, tangle.size, Calls { list: way_back(tangle) })
}

proof fn all_twenty_settle_it(tangle: [Crossing], peeks: [Trio]) {
  require found_by(all_trios, tangle) == tangle.size, views_are_enough(all_trios, tangle)
  claim if all_trios.all(trio => peeks.has(trio)) { is_settled(tangle, peeks) }

  if not all_trios.all(trio => peeks.has(trio)) { return }
  prove every pair in 0..36 {
    most_seen_by(all_trios, tangle, pair) <= most_seen_by(peeks, tangle, pair)
  }

  enough_views_leave_no_lookalike(all_trios, tangle)
}

// The call that's advised cancels no earlier one, or there'd be a way with calls to spare.
proof fn the_next_call_counts(
  tangle: [Crossing],
  peeks: [Trio],
  calls: [Crossing],
  next: Crossing,
) {
  require found_by(peeks, tangle) == tangle.size, leads_on(tangle, peeks, calls, next)

  spec is_nearer = is_on_the_way(tangle, peeks, calls)
    and is_on_the_way(tangle, peeks, calls + [next])
    and 0 <= calls_to_go(tangle, calls + [next]) < calls_to_go(tangle, calls)
  claim is_nearer

  prove every more: Calls {
    if more.list.size < calls_to_go(tangle, calls)
        and are_clear(peeks, tangle + calls + [next] + more.list) {
      is_nearer
    }
  } by {
    tightening_changes_nothing(tangle, calls + [next], more.list)
    clearing_takes_a_call_for_each_crossing(peeks, tangle, tightened(calls + [next]) + more.list)
    is_cleared_by(peeks, tangle + calls, calls_to_go(tangle, calls), Calls {
      list: [next] + more.list,
    })
  }
}

proof fn one_fewer_is_unseen(trios: [Trio], peeks: [Trio], new: Trio) {
  require not peeks.has(new)
  claim unseen_among(trios, peeks + [new]) <= unseen_among(trios, peeks) - Int(trios.has(new))

  if trios.size > 0 { one_fewer_is_unseen(trios[..trios.size - 1], peeks, new) }
}

proof fn advice_makes_headway(
  advice: Advice,
  tangle: [Crossing],
  peeks: [Trio],
  calls: [Crossing],
) {
  require if is_settled(tangle, peeks) {
    is_next_step(advice, tangle, peeks, calls)
  } else {
    advice is :peek(trio) and all_trios.has(trio) and not peeks.has(trio)
  }

  claim brings_a_win_nearer(advice, tangle, peeks, calls)

  if advice is :peek(new) { one_fewer_is_unseen(all_trios, peeks, new) }
  if advice is :call(kept, next) { the_next_call_counts(tangle, peeks, calls[..kept], next) }
}
