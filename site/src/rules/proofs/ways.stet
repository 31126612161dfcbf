// Neither of the search's two shortcuts loses a way, or the leftmost call that starts one.
part of ways

spec fn has_way(trios: [Trio], braid: [Crossing], size: Int, last_gap: Int) -> Bool {
  opaque
  any calls: Calls {
    calls.list.size == size
      and is_in_order(last_gap, calls.list)
      and are_clear(trios, braid + calls.list)
  }
}

spec fn can_start(
  trios: [Trio],
  braid: [Crossing],
  size: Int,
  last_gap: Int,
  call: Crossing,
) -> Bool {
  size > 0 and call.gap >= last_gap - 1 and has_way(trios, braid + [call], size - 1, call.gap)
}

proof fn is_a_way(trios: [Trio], braid: [Crossing], last_gap: Int, calls: Calls) {
  require is_in_order(last_gap, calls.list), are_clear(trios, braid + calls.list)
  claim has_way(trios, braid, calls.list.size, last_gap)
}

proof fn how_a_way_starts(trios: [Trio], braid: [Crossing], size: Int, last_gap: Int) {
  spec is_possible = found_by(trios, braid) <= size
    and (size == 0 or any call in all_crossings { can_start(trios, braid, size, last_gap, call) })
  claim if has_way(trios, braid, size, last_gap) { is_possible }
  claim every call in all_crossings {
    if can_start(trios, braid, size, last_gap, call) { found_by(trios, braid) <= size }
  } by {
    prove every rest: Calls {
      if rest.list.size == size - 1 and are_clear(trios, braid + [call] + rest.list) {
        found_by(trios, braid) <= size
      }
    } by {
      clearing_takes_a_call_for_each_crossing(trios, braid, [call] + rest.list)
    }
  }

  prove every calls: Calls {
    if calls.list.size == size
        and is_in_order(last_gap, calls.list)
        and are_clear(trios, braid + calls.list) {
      is_possible
    }
  } by {
    clearing_takes_a_call_for_each_crossing(trios, braid, calls.list)
    if calls.list.first() is some(first) {
      is_a_way(trios, braid + [first], first.gap, Calls { list: calls.list[1..] })
    }
  }
}

proof fn one_order_finds_a_way(trios: [Trio], braid: [Crossing], calls: [Crossing]) {
  require are_clear(trios, braid + calls)
  claim has_way(trios, braid, calls.size, 0)
  claim calls.size == 0 or any call in all_crossings {
    call.gap <= calls[0].gap and can_start(trios, braid, calls.size, 0, call)
  }

  sorted = ordered(braid, calls, [])
  if sorted.first() is some(first) {
    is_a_way(trios, braid + [first], first.gap, Calls { list: sorted[1..] })
  }
}
