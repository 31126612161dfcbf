// The picture of the park.
import math { pi }
import ./drawing/diagram { story_of }
import ./drawing/dogs { SittingDog }
import ./drawing/hedge { Flurry, Hedge }
import ./drawing/knots { lane_at }
import ./drawing/leashes { Leashes, Weave }
import ./drawing/scenery
import ./drawing/scenes
import ./leading { Handles }
import ./picker
import ./round
import ./rules/braid { Dog }
import ./rules/game { Game }
import ./rules/slack { loose_pairs }
import ./stage

const nose_y = 582.0
const jump_height = 58.0

pub view Park() {
  live names = round.lineup.map(dog => dog.title).join(", ")
  live whats_left = if stage.act == :snagged { crossings_left(round.game) } else { "" }

  <svg
    class="park"
    viewBox="0 0 {scenery.width} {scenery.height}"
    role="img"
    aria-label="From left to right: {@names}{@whats_left}"
  >
    <scenery.Backdrop/>
    if stage.act == :hiding { <Leashes weave={scenes.above_hedge()}/> }
    <g class="braid"><Leashes weave={stage.weave}/></g>
    <scenery.Tags/>
    <Hedge crossings={round.game.tangle.size} is_fallen={stage.act != :hiding}/>
    if stage.act == :revealing { <Flurry/> }
    for dog in stage.weave.back_to_front() key dog { <DogOnLeash dog={dog}/> }
    if stage.takes_calls { <Handles/> }
  </svg>
}

// This goes by where the park comes to rest, so it doesn't change with every frame.
fn crossings_left(game: Game) -> Text {
  if game.phase != :exposed { return "" }
  tight = scenes.pulled(game, loose_pairs(game.braid()))
  ". From the rail down: {story_of(tight.passes_downward())}"
}

view DogOnLeash(dog: Dog) {
  live x = stage.weave.x_at(dog, scenery.lanes.bottom)
  live lift = lift_of(dog, stage.weave)

  <g
    class="dog"
    data-dog={dog.name}
    transform="translate({@x.to_fixed(1)} {(nose_y - @lift).to_fixed(1)})"
  >
    <SittingDog
      dog={dog}
      is_happy={@lift > 1.0 or picker.picked.has(dog) or stage.act == :celebrating}
    />
    if @lift <= 1.0 { <text class="name" y="99">{dog.title}</text> }
  </g>
}

// A dog is in the air while it's between two lanes, if it's the one that's going over.
fn lift_of(dog: Dog, weave: Weave) -> F64 {
  if not weave.is_going_over(dog) { return 0.0 }
  lane = lane_at(weave.dogs, weave.knots, dog, scenery.lanes.bottom)
  jump_height * (pi * lane).sin().abs()
}
