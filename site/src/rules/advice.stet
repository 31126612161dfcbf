// What a sniff says.
import ./braid { Crossing }
import ./fairness { braids_that_fit }
import ./found { crossings_found }
import ./judge { shape_of }
import ./trio { Trio, all_trios }
import ./ways { ways_to_clear }

// It's none once only one braid fits. Of trios that are equally good, the first is taken.
fn trio_to_peek_at(tangle: [Crossing], peeks: [Trio]) -> Trio? {
  unseen = all_trios.filter(trio => not peeks.has(trio))
  match braids_that_fit(tangle, peeks) {
    none => unseen.max_by(trio => crossings_found(tangle, peeks + [trio]))
    some(:more_than_one) => most_telling(unseen, tangle, peeks)
    some(:only_one) => none
  }
}

// The trio that leaves the fewest different braids fitting. Each way to clear the views undoes a
// braid that fits, which will still fit after another peek if that way clears the new view too.
fn most_telling(unseen: [Trio], tangle: [Crossing], peeks: [Trio]) -> Trio? {
  endings = ways_to_clear(peeks, tangle, tangle.size).map(way => tangle + way)
  shaped = endings.map(ending => (ending, shape_of(ending)))
  unseen.min_by(trio => {
    fitting = shaped.filter(((ending, _)) => trio.view_of(ending).is_empty())
    Set.of(fitting.map(((_, shape)) => shape)).size
  })
}
