// What a sniff says.
import ./braid { Crossing }
import ./fitting { braids_that_fit, enough_views_leave_no_lookalike, has_lookalike }
import ./found { crossings_found, found_by, most_seen_by }
import ./judge { shape_of, wins_along }
import ./misleading { enough_for, views_are_enough }
import ./moves { can_be_straightened }
import ./outcomes { way_back }
import ./proofs/views {
  a_loop_changes_nothing, are_interchangeable, going_back_restores_a_view,
  slipping_past_changes_nothing,
}
import ./search { Calls, are_clear, clearing_takes_a_call_for_each_crossing }
import ./slack { tightened, tightened_along }
import ./trio { Trio, all_trios }
import ./ways { ways_to_clear }

part proofs/advice

// Any calls after the first `calls_kept` have to be undone before the call or the drop.
pub type Advice = peek(Trio) | call(calls_kept: Size, next: Crossing) | drop_hedge(calls_kept: Size)

pub fn Advice.can_be_followed(self, peeks: [Trio], calls: [Crossing]) -> Bool {
  match self {
    :peek(trio) => not peeks.has(trio)
    :call(kept, _) | :drop_hedge(kept) => kept <= calls.size
  }
}

// The count is full, and only one braid fits.
spec fn is_settled(tangle: [Crossing], peeks: [Trio]) -> Bool {
  found_by(peeks, tangle) == tangle.size and not has_lookalike(peeks, tangle)
}

// This many calls, or fewer, can leave these views hanging straight.
spec fn can_be_cleared(peeks: [Trio], braid: [Crossing], most: Int) -> Bool {
  opaque
  any more: Calls {
    more.list.size <= most and are_clear(peeks, braid + more.list)
  }
}

// Two calls that cancel don't count toward the tangle's number of crossings.
spec fn calls_to_go(tangle: [Crossing], calls: [Crossing]) -> Int {
  tangle.size - tightened(calls).size
}

spec fn is_on_the_way(tangle: [Crossing], peeks: [Trio], calls: [Crossing]) -> Bool {
  can_be_cleared(peeks, tangle + calls, calls_to_go(tangle, calls))
}

spec fn leads_on(tangle: [Crossing], peeks: [Trio], calls: [Crossing], next: Crossing) -> Bool {
  can_be_cleared(peeks, tangle + calls + [next], calls_to_go(tangle, calls) - 1)
}

spec fn is_dead_end(tangle: [Crossing], peeks: [Trio], calls: [Crossing]) -> Bool {
  not can_be_straightened(tangle + calls) and not is_on_the_way(tangle, peeks, calls)
}

// The last three of a sniff's five rules.
spec fn is_next_step(advice: Advice, tangle: [Crossing], peeks: [Trio], calls: [Crossing]) -> Bool {
  match advice {
    :peek(_) => false
    :drop_hedge(kept) => kept <= calls.size
      and can_be_straightened(tangle + calls[..kept])
      and every more in kept + 1..=calls.size { is_dead_end(tangle, peeks, calls[..more]) }
    :call(kept, next) => kept <= calls.size
      and not can_be_straightened(tangle + calls[..kept])
      and is_leftmost_call(tangle, peeks, calls[..kept], next)
      and every more in kept + 1..=calls.size { is_dead_end(tangle, peeks, calls[..more]) }
  }
}

spec fn is_leftmost_call(
  tangle: [Crossing],
  peeks: [Trio],
  calls: [Crossing],
  next: Crossing,
) -> Bool {
  leads_on(tangle, peeks, calls, next) and every other: Crossing {
    if leads_on(tangle, peeks, calls, other) { next.gap <= other.gap }
  }
}

spec fn unseen_among(trios: [Trio], peeks: [Trio]) -> Int {
  trios.count(trio => not peeks.has(trio))
}

// At most this many sniffs come before the one that says to drop the hedge.
spec fn sniffs_to_go(tangle: [Crossing], peeks: [Trio], calls: [Crossing]) -> Int {
  claim 0 <= result <= tangle.size + 22

  if not is_settled(tangle, peeks) { return tangle.size + 2 + unseen_among(all_trios, peeks) }

  if can_be_straightened(tangle + calls) { return 0 }
  if is_on_the_way(tangle, peeks, calls) { calls_to_go(tangle, calls) } else { tangle.size + 1 }
}

// Doing what the advice says either wins, or leaves fewer sniffs to go. So it can't go on for ever.
pub spec fn brings_a_win_nearer(
  advice: Advice,
  tangle: [Crossing],
  peeks: [Trio],
  calls: [Crossing],
) -> Bool {
  before = sniffs_to_go(tangle, peeks, calls)
  match advice {
    :peek(trio) => sniffs_to_go(tangle, peeks + [trio], calls) < before
    :call(kept, next) =>
      kept <= calls.size and sniffs_to_go(tangle, peeks, calls[..kept] + [next]) < before
    :drop_hedge(kept) => kept <= calls.size and can_be_straightened(tangle + calls[..kept])
  }
}

// It's only none for a tangle that's never dealt, which even twenty views leave in doubt.
pub fn advice_for(tangle: [Crossing], peeks: [Trio], calls: [Crossing]) -> Advice? {
  claim terminates
  claim never panics except ["deep recursion"]
  claim if found_by(all_trios, tangle) == tangle.size and views_are_enough(all_trios, tangle) {
    result is not none
  } by {
    all_twenty_settle_it(tangle, peeks)
  }

  claim if result is some(advice) {
    advice.can_be_followed(peeks, calls)
      and if is_settled(tangle, peeks) {
        is_next_step(advice, tangle, peeks, calls)
      } else {
        advice is :peek(_)
      }
  }

  claim if result is some(:peek(best)) and found_by(peeks, tangle) < tangle.size {
    every trio in all_trios {
      peeks.has(trio) or found_by(peeks + [trio], tangle) <= found_by(peeks + [best], tangle)
    }
  }

  claim if result is some(advice) { brings_a_win_nearer(advice, tangle, peeks, calls) } by {
    if result is some(advice) { advice_makes_headway(advice, tangle, peeks, calls) }
  }

  unseen = all_trios.filter(trio => not peeks.has(trio))

  // Of trios that are equally good, the first is taken.
  match braids_that_fit(tangle, peeks) {
    none => :peek(try unseen.max_by(trio => crossings_found(tangle, peeks + [trio])))
    some(:more_than_one) => :peek(try most_telling(unseen, tangle, peeks))
    some(:only_one) => next_step(tangle, peeks, calls)
  }
}

// The trio that leaves the fewest different braids fitting. Each way to clear the views undoes a
// braid that fits, which will still fit after another peek if that way clears the new view too.
fn most_telling(unseen: [Trio], tangle: [Crossing], peeks: [Trio]) -> Trio? {
  claim if result is some(trio) { unseen.has(trio) } else { unseen.is_empty() }

  endings = ways_to_clear(peeks, tangle, tangle.size).map(way => tangle + way)
  shaped = endings.map(ending => (ending, shape_of(ending)))
  unseen.min_by(trio => {
    fitting = shaped.filter(((ending, _)) => trio.view_of(ending).is_empty())
    Set.of(fitting.map(((_, shape)) => shape)).size
  })
}

// Goes back as few calls as it can, until they win or are on the way.
fn next_step(tangle: [Crossing], peeks: [Trio], calls: [Crossing]) -> Advice? {
  proved require found_by(peeks, tangle) == tangle.size, views_are_enough(peeks, tangle)
  claim result is some(advice) and is_next_step(advice, tangle, peeks, calls)

  (wins, stages) = (wins_along(tangle, calls), tightened_along(calls, tangle.size))

  // A player who goes to and fro comes to the same dead end many times, but it's searched once.
  var dead_ends = Set<List<Crossing>>()
  for kept in reverse 0..=calls.size {
    invariant every more in kept + 1..=calls.size { is_dead_end(tangle, peeks, calls[..more]) }
    invariant every counted in dead_ends {
      not can_be_cleared(peeks, tangle + counted, tangle.size - counted.size)
    }

    if wins[kept] { return :drop_hedge(kept) }
    proof only_what_is_counted_matters(tangle, peeks, calls[..kept])
    counted = stages[kept] else continue
    if dead_ends.has(counted) { continue }
    ways = ways_to_clear(peeks, tangle + counted, tangle.size - counted.size)
    proof what_the_ways_show(tangle, peeks, counted, ways)
    if ways.first() is some(way) { return :call(kept, way[0]) }
    _ = dead_ends.add(counted)
  }

  proof the_start_is_on_the_way(tangle, peeks)
  none
}
