// How far the calls have got with one view. It says nothing that the player couldn't work out from
// that view and a pencil.
import ./braid { Crossing, Dog, traced_dog, traced_pass }
import ./judge { is_untangled }
import ./moves { Move, Moves, can_be_straightened, is_straightened_by, one_more_move }
import ./proofs/cutting { kept, kept_before, what_is_kept_comes_straight }
import ./proofs/wide { moves_work_among_spare_leashes, widened }
import ./trio { Trio, all_trios }

part proofs/progress

// `undone` counts the view's crossings that have gone, from the dogs' end. `added` counts those
// that the calls have made and that cancel nothing. `slides_straight` means that crossings are
// left, though the three leashes can be worked straight.
pub data Progress { crossings: Int, undone: Int, added: Int, slides_straight: Bool = false }

pub fn progress_of(trio: Trio, tangle: [Crossing], calls: [Crossing]) -> Progress {
  spec shown = trio.seen(tangle)
  spec called = trio.seen(tangle + calls)
  claim result.crossings == shown.size and 0 <= result.undone <= shown.size and result.added >= 0
  claim result.is_straight() == can_be_straightened(cut_out(trio, tangle + calls))
  claim result.hangs_straight() == (called.size == 0)
  claim result.slides_straight == (called.size > 0 and result.is_straight())
  claim if result.is_straight() { result.undone == shown.size and result.added == 0 }

  // Otherwise the leashes now have the crossings that aren't ticked, and then the added ones. No
  // crossing is ticked off and then added back.
  claim if not result.is_straight() {
    unticked = shown.size - result.undone
    called.size == unticked + result.added
      and called[..unticked] == shown[..unticked]
      and (result.undone == 0 or called.get(unticked) != shown[unticked])
  }

  (found, now) = (trio.view_of(tangle), trio.view_of(tangle + calls))
  proof a_view_hangs_as_its_leashes_do(trio, tangle + calls, [])
  proof is_straightened_by(Moves { list: [] }, [])

  // Leashes can also come free by sliding, with no two crossings canceling directly.
  if is_untangled(trio.as_braid(now)) {
    return Progress {
      crossings: found.size,
      undone: found.size,
      added: 0,
      slides_straight: now.size > 0,
    }
  }

  var intact = 0
  while intact < found.size and now.get(intact) == found[intact] { intact += 1 }
  Progress { crossings: found.size, undone: found.size - intact, added: now.size - intact }
}

pub fn Progress.is_straight(self) -> Bool { @undone == @crossings and @added == 0 }

pub fn Progress.hangs_straight(self) -> Bool { @is_straight() and not @slides_straight }

// The first view that these calls leave neither hanging nor sliding straight, preferring the peeks.
pub fn first_warning(tangle: [Crossing], peeks: [Trio], calls: [Crossing]) -> Trio? {
  claim (result is none) == every trio in all_trios { not is_crooked(trio, tangle + calls) }
  claim if result is some(named) { is_crooked(named, tangle + calls) }
  claim if result is some(named) and not peeks.has(named) {
    every trio in all_trios { not (peeks.has(trio) and is_crooked(trio, tangle + calls)) }
  }

  crooked = all_trios.filter(trio => not progress_of(trio, tangle, calls).is_straight())
  crooked.min_by(trio => not peeks.has(trio))
}

spec fn is_crooked(trio: Trio, braid: [Crossing]) -> Bool {
  not can_be_straightened(cut_out(trio, braid))
}

// The braid that three leashes make when the others vanish and the lanes close up. Nothing is
// pulled tight.
pub spec fn cut_out(trio: Trio, braid: [Crossing]) -> [Crossing] {
  last = braid.last() else return []
  earlier = braid[..braid.size - 1]
  if trio.has(traced_dog(earlier, last.gap)) and trio.has(traced_dog(earlier, last.gap + 1)) {
    cut_out(trio, earlier) + [Crossing { ..last, gap: leashes_left_of(trio, earlier, last.gap) }]
  } else {
    cut_out(trio, earlier)
  }
}

spec fn leashes_left_of(trio: Trio, braid: [Crossing], lane: Int) -> Int {
  require 0 <= lane <= 6
  claim 0 <= result <= lane

  [0, 1, 2, 3, 4, 5].count(other => other < lane and trio.has(traced_dog(braid, other)))
}

// So a player who can see a view that neither hangs nor slides straight is right not to drop the
// hedge.
pub proof fn winning_calls_leave_every_view_straight(trio: Trio, braid: [Crossing]) {
  require can_be_straightened(braid)
  claim can_be_straightened(cut_out(trio, braid))

  moves_work_among_spare_leashes(braid)
  what_is_kept_comes_straight([trio.first, trio.second, trio.third], widened(braid))
  cut_out_is_what_is_kept(trio, braid)
}

// A view has its three dogs in the order that they're really in.
pub proof fn left_stays_left(trio: Trio, braid: [Crossing], left: Int, right: Int) {
  require 0 <= left < right < 6
  require trio.has(traced_dog(braid, left)), trio.has(traced_dog(braid, right))

  spec passes = trio.seen(braid)
  claim trio.traced_lane(passes, traced_dog(braid, left))
    < trio.traced_lane(passes, traced_dog(braid, right))

  a_view_keeps_the_order(trio, braid, left)
  a_view_keeps_the_order(trio, braid, right)
}
