// Where the park's leashes come to rest, at each point in a round.
import ../rules/braid { Dog, lineup_after, passes_of }
import ../rules/game { Game }
import ./hedge
import ./knots { Band, numbered }
import ./leashes { Weave }
import ./scenery { lanes }

const inside_hedge = (hedge.top + hedge.bottom) / 2.0
const hedge_bed = Band { top: hedge.top, bottom: hedge.bottom }
const open_ground = Band { top: hedge.top, bottom: 526.0 }
const lawn = Band { top: hedge.bottom + 8.0, bottom: 526.0, tallest_row: 62.0 }

// The six straight lengths between the rail and the hedge.
pub fn above_hedge() -> Weave {
  Weave { lanes: lanes.between(lanes.top, inside_hedge), dogs: Dog.all.list(), knots: [] }
}

// The player's own calls. The tangle isn't drawn at all, so it can't show through.
pub fn below_hedge(game: Game) -> Weave {
  dogs = lineup_after(game.tangle).list()
  calls = numbered(passes_of(game.braid()))[game.tangle.size..]
  Weave { lanes: lanes.between(inside_hedge, lanes.bottom), knots: lawn.lay_out(dogs, calls), dogs }
}

// The tangle where the hedge was, and the calls where they lay.
pub fn uncovered(game: Game) -> Weave {
  tangle = hedge_bed.lay_out(Dog.all, numbered(passes_of(game.tangle)))
  Weave { lanes, dogs: Dog.all.list(), knots: tangle + below_hedge(game).knots }
}

// The whole braid, spread out over the park, once these pairs of crossings have lifted off.
pub fn pulled(game: Game, lifted: [(Int, Int)]) -> Weave {
  gone = lifted.flat_map(pair => [pair.0, pair.1])
  left = numbered(passes_of(game.braid())).filter(((id, _)) => not gone.has(id))
  Weave { lanes, dogs: Dog.all.list(), knots: open_ground.lay_out(Dog.all, left) }
}
