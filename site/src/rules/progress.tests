import ./notation { braid_of, retraced, trio_named }
import ./pencil { slow_ticks }
import ./tangle { Puzzle }
import ./trio { all_trios }

fn after(calls: Str) -> (Int, Int) {
  progress = progress_of(trio_named("ABC"), braid_of("1 2 1"), braid_of(calls))
  (progress.undone, progress.added)
}

expect after("") == (0, 0)
expect after("5 -1") == (1, 0)
expect after("1") == (0, 1)
expect after("-1 2") == (1, 1)
expect after("-1 -2 -1 2") == (3, 1)
expect after("-2 -1 -2") == (3, 0)

fn straightness(calls: Str) -> (Bool, Bool) {
  progress = progress_of(trio_named("ABC"), braid_of("1 2 1"), braid_of(calls))
  (progress.hangs_straight(), progress.slides_straight)
}

test straightness {
  "-1 -2"           => (false, false)
  "-1 -2 -1"        => (true, false)
  "-1 2 -2 -2 4 -1" => (true, false)
  "-2 -1 -2"        => (false, true)
  "-2 -1 -2 1"      => (false, false)
}

// Random calls hardly ever undo anything, so these stray from each point on the way to a win.
test "the ticks agree with a pencil" (puzzle: Puzzle, strays: [Crossing; 3]) {
  tangle = puzzle.tangle()
  for right in 0..=tangle.size {
    for wrong in 0..=strays.size {
      calls = retraced(tangle)[..right] + strays[..wrong]
      for trio in all_trios {
        progress = progress_of(trio, tangle, calls)
        expect (progress.crossings, progress.undone, progress.added)
          == slow_ticks(trio, tangle, calls)
      }
    }
  }
}

test "nothing is ticked off before the first call" (puzzle: Puzzle) {
  tangle = puzzle.tangle()
  expect all_trios.all(trio => progress_of(trio, tangle, []).undone == 0)
}
