// What the park shows at this moment. It follows the round, a little behind, and never changes it.
import ./drawing/knots { Knot, blend, ease }
import ./drawing/scenes
import ./round

const jump_ms = 420.0

pub var weave = scenes.below_hedge(round.game)

task follow_round {
  restart on round.game

  await glide_to(scenes.below_hedge(round.game).knots, jump_ms)
}

// This starts from whatever is showing, so a glide can be interrupted by another at any moment.
fn glide_to(take end: List<Knot>, duration_ms: F64) {
  start = copy @weave.knots
  if start != end and not Window.matches_media("(prefers-reduced-motion: reduce)") {
    began = await Window.next_frame()
    loop {
      fraction = (await Window.next_frame() - began) / duration_ms
      if fraction >= 1.0 { break }
      @weave.knots = blend(start, end, ease(fraction))
    }
  }

  @weave.knots = end
}
