// Draws a braid, whether it's the one in the park or a view of three leashes.
import ../rules/braid { Dog, Pass }
import ./knots { Knot, lane_at, mix }

const points_in_a_knot = 20
const roomy_row = 32.0

// Where the lanes run. They may spread out on their way down, which looks like perspective.
pub data Lanes { middle: F64, top: F64, bottom: F64, top_spacing: F64, bottom_spacing: F64 }

fn Lanes.spacing_at(self, y: F64) -> F64 {
  mix(@top_spacing, @bottom_spacing, (y - @top) / (@bottom - @top))
}

pub fn Lanes.x_at(self, lane: F64, lane_count: Int, y: F64) -> F64 {
  @middle + (lane - F64(lane_count - 1) / 2.0) * @spacing_at(y)
}

// The part of these lanes that's between two heights.
pub fn Lanes.between(self, top: F64, bottom: F64) -> Lanes {
  Lanes {
    middle: @middle,
    top,
    bottom,
    top_spacing: @spacing_at(top),
    bottom_spacing: @spacing_at(bottom),
  }
}

// `dogs` is the order of the leashes at the top.
pub data Weave { lanes: Lanes, dogs: List<Dog>, knots: List<Knot> }

pub fn Weave.x_at(self, dog: Dog, y: F64) -> F64 {
  @lanes.x_at(lane_at(@dogs, @knots, dog, y), @dogs.size, y)
}

// The dogs in the order to draw them, which puts one that's partway over another on top of it.
pub fn Weave.back_to_front(self) -> List<Dog> { @dogs.sorted_by(dog => @is_going_over(dog)) }

pub fn Weave.is_going_over(self, dog: Dog) -> Bool {
  @knots.any(knot => knot.pass.over == dog and knot.pull < 1.0)
}

// The passes as they're drawn, from the top down, and each row from left to right.
pub fn Weave.passes_downward(self) -> List<Pass> {
  @knots
    .map(knot => (knot.top, @x_at(knot.pass.over, knot.top), knot.pass))
    .sorted_by(placed => (placed.0, placed.1))
    .map(placed => placed.2)
}

fn Weave.path_through(self, dog: Dog, heights: [F64]) -> Text {
  "M" + heights.map(y => "{@x_at(dog, y).to_fixed(1)},{y.to_fixed(1)}").join(" ")
}

fn Weave.leash_path(self, dog: Dog) -> Text {
  own_knots = @knots.filter(knot => knot.pass.over == dog or knot.pass.under == dog)
  heights = own_knots.flat_map(knot => heights_in(knot, 0)) + [@lanes.top, @lanes.bottom]
  @path_through(dog, heights.sorted())
}

// Evenly spaced heights through a knot, without the first and last `margin` of them.
fn heights_in(knot: Knot, margin: Int) -> List<F64> {
  List.filled_by(
    points_in_a_knot + 1 - 2 * margin,
    n => knot.y_at(F64(margin + n) / F64(points_in_a_knot)),
  )
}

pub view Leashes(weave: Weave) {
  // Leashes get thinner as their knots are squeezed together, which keeps the gaps open.
  live row_height = weave.knots.map(knot => knot.height()).min() else roomy_row
  live thickness = (@row_height / roomy_row).clamp(0.35, 1.0)

  <g class="leashes" style.--thickness="{@thickness}px">
    for dog in weave.back_to_front() key dog {
      <g class="leash dog-{dog.name}"><Strap path={weave.leash_path(dog)}/></g>
    }

    // At each knot, a strip of the background is painted over both leashes, and the upper one is
    // drawn across it again.
    for at, knot in weave.knots key at {
      <g class="bridge dog-{knot.pass.over.name}">
        <path class="clearing" d={weave.path_through(knot.pass.over, heights_in(knot, 5))}/>
        <Strap path={weave.path_through(knot.pass.over, heights_in(knot, 4))}/>
      </g>
    }
  </g>
}

view Strap(path: Str) {
  <path class="edge" d={path}/>
  <path class="strap" d={path}/>
}
