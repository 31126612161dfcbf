// A braid drawn on paper, with the rail's tags at the top and the dogs' faces at the bottom.
import ../rules/braid { Dog, Pass }
import ./dogs { Face }
import ./knots { Band, mix, numbered }
import ./leashes { Lanes, Leashes, Weave }
import ./scenery { Tag }

const spacing = 50.0
const usual_band = Band { top: 36.0, bottom: 188.0 }
const shortest_row = 32.0

// `dogs` is their order on the rail, and `ticks` is how many of the last passes to tick off.
pub view Diagram(dogs: [Dog], passes: [Pass], ticks: Int = 0) {
  live width = spacing * F64(dogs.size + 1)
  live band = band_for(dogs, passes)
  live lanes = Lanes {
    middle: @width / 2.0,
    top: 18.0,
    bottom: @band.bottom + 28.0,
    top_spacing: spacing,
    bottom_spacing: spacing,
  }

  live weave = Weave {
    lanes: @lanes,
    dogs: dogs.list(),
    knots: @band.lay_out(dogs, numbered(passes)),
  }

  <svg viewBox="0 0 {@width} {@band.bottom + 48.0}" role="img" aria-label={describe(dogs, passes)}>
    <path class="rail" d="M24 {@lanes.top}H{@width - 24.0}"/>
    <Leashes weave={@weave}/>
    for knot in @weave.knots[passes.size - ticks..] key knot.id {
      <rect class="veil" y={knot.top} width={@width} height={knot.height()}/>
      <g
        class="tick"
        transform="translate({(@width - 21.0).to_fixed(1)} {knot.y_at(0.5).to_fixed(1)})"
      >
        <circle r="9"/>
        <path d="M-4 0l3 3 5-6"/>
      </g>
    }
    for dog in dogs key dog {
      <Tag dog={dog} x={@weave.x_at(dog, @lanes.top)} y={@lanes.top}/>
      <Face dog={dog} x={@weave.x_at(dog, @lanes.bottom)} y={@lanes.bottom} scale={0.6}/>
    }
  </svg>
}

// A busy braid gets a taller picture, so that its overs and unders stay easy to read.
fn band_for(dogs: [Dog], passes: [Pass]) -> Band {
  knot = usual_band.lay_out(dogs, numbered(passes)).first() else return usual_band
  stretch = max(shortest_row / knot.height(), 1.0)
  Band { ..usual_band, bottom: mix(usual_band.top, usual_band.bottom, stretch).round() }
}

fn describe(dogs: [Dog], passes: [Pass]) -> Text {
  names = dogs.map(dog => dog.title).join(", ")
  if passes.is_empty() { return "{names}: no crossings" }
  "{names}, from the rail down: {story_of(passes)}"
}

pub fn story_of(passes: [Pass]) -> Text {
  passes.map(pass => "{pass.over.title} over {pass.under.title}").join(", then ")
}
