// What the park shows at this moment. It follows the round, a little behind, and never changes it.
import ./drawing/knots { Knot, blend, ease }
import ./drawing/leashes { Weave }
import ./drawing/scenes
import ./round
import ./rules/braid { Crossing }
import ./rules/game { Game, Phase }
import ./rules/slack { loose_pairs }

const jump_ms = 420.0
const pull_ms = 700.0
const all_pairs_ms = 3000.0
const most_pulls = 15
const hedge_fall = 1400ms

pub type Act = hiding | revealing | snagged | celebrating

pub var act = Act.hiding
pub var weave = scenes.below_hedge(round.game)

// The act that this one was seen to follow. It's none if the park cut straight to it.
pub var act_before: Act? = none

// How many of the braid's loose pairs have been seen to lift off.
var pairs_lifted = 0

// What round.times_replaced was when the park last started afresh.
var replacement_shown: Int? = none

// Calls and undos wait during the reveal, or the buttons would give its ending away.
pub live takes_calls = @act != :revealing and round.game.phase != :won

task follow_round {
  restart on round.game, round.times_replaced

  settle()
}

// Brings the park to rest where the round has got to.
pub action settle() {
  restart if running

  if @replacement_shown != round.times_replaced {
    cut_to_round()
  } else if round.game.phase == :hidden {
    await glide_to(at_rest(round.game).knots, jump_ms)
  } else {
    if @act == :hiding { await fell_hedge() }
    await pull_tight()
    move_on_to(closing_act(round.game.phase))
  }
}

fn move_on_to(next: Act) {
  if next == @act { return }
  @act_before = @act
  @act = next
}

// Shows a call that's partly made, while its dog is being dragged.
pub fn try_out(call: Crossing?, fraction: F64) {
  settle.stop()
  var tried = copy round.game
  if call is some(crossing) { tried.call(crossing) }
  @weave.knots = blend(at_rest(round.game).knots, at_rest(tried).knots, fraction)
}

fn at_rest(game: Game) -> Weave {
  if game.phase == :hidden { return scenes.below_hedge(game) }
  scenes.pulled(game, loose_pairs(game.braid())[..@pairs_lifted])
}

table closing_act(phase: Phase) -> Act {
  :hidden  => :hiding
  :exposed => :snagged
  :won     => :celebrating
}

// A round that has just been opened appears as it stands, with no animation.
fn cut_to_round() {
  @replacement_shown = round.times_replaced
  @act_before = none
  @act = closing_act(round.game.phase)
  @pairs_lifted = loose_pairs(round.game.braid()).size
  @weave = at_rest(round.game)
  if @act == :celebrating { @weave.knots = [] }
}

fn fell_hedge() {
  move_on_to(:revealing)
  @pairs_lifted = 0
  @weave = scenes.uncovered(round.game)
  await sleep(hedge_fall)
  await glide_to(at_rest(round.game).knots, pull_ms)
  await sleep(500ms)
}

fn pull_tight() {
  pair_count = loose_pairs(round.game.braid()).size

  // The pairs are in the order of the calls that lifted them, so an undo brings back the last ones.
  @pairs_lifted = min(@pairs_lifted, pair_count)
  await glide_to(at_rest(round.game).knots, jump_ms)

  // Even the quickest pull takes two frames, so if there are many pairs, each lifts several.
  pairs_a_pull = pair_count.ceil_div(most_pulls)
  while @pairs_lifted < pair_count {
    @pairs_lifted = min(@pairs_lifted + pairs_a_pull, pair_count)
    share_ms = all_pairs_ms * F64(pairs_a_pull) / F64(pair_count)
    await glide_to(at_rest(round.game).knots, min(pull_ms, share_ms))
  }

  // A winning braid may have crossings left that only come free by sliding, so they go all at once.
  if round.game.phase == :won { await glide_to([], pull_ms) }
}

// This starts from whatever is showing, so a glide can be interrupted by another at any moment.
fn glide_to(take end: List<Knot>, duration_ms: F64) {
  start = copy @weave.knots

  // Drawing a long braid is slow, and a peek or a sniff doesn't move it.
  if start == end { return }
  if not Window.matches_media("(prefers-reduced-motion: reduce)") {
    began = await Window.next_frame()
    loop {
      fraction = (await Window.next_frame() - began) / duration_ms
      if fraction >= 1.0 { break }
      @weave.knots = blend(start, end, ease(fraction))
    }
  }

  @weave.knots = end
}
