// How far the calls have got with one view. It says nothing that the player couldn't work out from
// that view and a pencil.
import ./braid { Crossing }
import ./judge { is_untangled }
import ./trio { Trio }

// `undone` counts the view's crossings that have gone, from the dogs' end. `added` counts those
// that the calls have made and that cancel nothing.
pub data Progress { crossings: Int, undone: Int, added: Int }

pub fn progress_of(trio: Trio, tangle: [Crossing], calls: [Crossing]) -> Progress {
  (found, now) = (trio.view_of(tangle), trio.view_of(tangle + calls))

  // Leashes can also come free by sliding, with no two crossings canceling directly.
  if is_untangled(trio.as_braid(now)) {
    return Progress { crossings: found.size, undone: found.size, added: 0 }
  }

  var intact = 0
  while intact < found.size and now.get(intact) == found[intact] { intact += 1 }
  Progress { crossings: found.size, undone: found.size - intact, added: now.size - intact }
}

pub fn Progress.is_straight(self) -> Bool { @undone == @crossings and @added == 0 }
