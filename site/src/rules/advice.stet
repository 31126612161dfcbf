// What a sniff says.
import ./braid { Crossing }
import ./fairness { braids_that_fit }
import ./found { crossings_found }
import ./judge { shape_of, wins_along }
import ./slack { tightened_along }
import ./trio { Trio, all_trios }
import ./ways { ways_to_clear }

// Any calls after the first `calls_kept` have to be undone before the call or the drop.
pub type Advice = peek(Trio) | call(calls_kept: Size, next: Crossing) | drop_hedge(calls_kept: Size)

pub fn Advice.can_be_followed(self, peeks: [Trio], calls: [Crossing]) -> Bool {
  match self {
    :peek(trio) => not peeks.has(trio)
    :call(kept, _) | :drop_hedge(kept) => kept <= calls.size
  }
}

// It's only none for a tangle that's never dealt, which even twenty views leave in doubt.
pub fn advice_for(tangle: [Crossing], peeks: [Trio], calls: [Crossing]) -> Advice? {
  unseen = all_trios.filter(trio => not peeks.has(trio))

  // Of trios that are equally good, the first is taken.
  match braids_that_fit(tangle, peeks) {
    none => :peek(try unseen.max_by(trio => crossings_found(tangle, peeks + [trio])))
    some(:more_than_one) => :peek(try most_telling(unseen, tangle, peeks))
    some(:only_one) => next_step(tangle, peeks, calls)
  }
}

// The trio that leaves the fewest different braids fitting. Each way to clear the views undoes a
// braid that fits, which will still fit after another peek if that way clears the new view too.
fn most_telling(unseen: [Trio], tangle: [Crossing], peeks: [Trio]) -> Trio? {
  endings = ways_to_clear(peeks, tangle, tangle.size).map(way => tangle + way)
  shaped = endings.map(ending => (ending, shape_of(ending)))
  unseen.min_by(trio => {
    fitting = shaped.filter(((ending, _)) => trio.view_of(ending).is_empty())
    Set.of(fitting.map(((_, shape)) => shape)).size
  })
}

// Goes back as few calls as it can, until they win or are on the way.
fn next_step(tangle: [Crossing], peeks: [Trio], calls: [Crossing]) -> Advice? {
  (wins, stages) = (wins_along(tangle, calls), tightened_along(calls, tangle.size))

  // A player who goes to and fro comes to the same dead end many times, but it's searched once.
  var dead_ends = Set<List<Crossing>>()
  for kept in reverse 0..=calls.size {
    if wins[kept] { return :drop_hedge(kept) }
    counted = stages[kept] else continue
    if dead_ends.has(counted) { continue }
    ways = ways_to_clear(peeks, tangle + counted, tangle.size - counted.size)
    if ways.first() is some(way) { return :call(kept, way[0]) }
    _ = dead_ends.add(counted)
  }

  none
}
