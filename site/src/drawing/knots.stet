// Lays crossings out down the page. A leash's place at any height is its first lane, plus a smooth
// sideways step for each knot above. So any picture can glide into any other, by sliding the knots
// that they share and by growing or fading the steps of the rest.
import math { pi }
import ../rules/braid { Dog, Pass }

// A pass that has a place in a picture. `way` is 1 if the upper leash steps right and -1 if it
// steps left, and `pull` is how much of that step has been taken.
pub data Knot { id: Int, pass: Pass, way: F64, top: F64, bottom: F64, pull: F64 = 1.0 }

// The heights between which knots are spread. They start at the top, in rows of equal height.
pub data Band { top: F64, bottom: F64, tallest_row: F64 = 1000.0 }

// Gives each pass an id, by which its knot is known from one picture to the next.
pub fn numbered(passes: [Pass]) -> List<(Int, Pass)> {
  List.filled_by(passes.size, at => (at, passes[at]))
}

// Puts each pass in the highest row that's below its leashes' earlier knots.
pub fn Band.lay_out(self, dogs: [Dog], passes: [(Int, Pass)]) -> List<Knot> {
  var lanes = dogs.list(), free_row = [0; 6], knots = List<Knot>()
  for (id, pass) in passes {
    (from, to) = (pass.over.lane_in(lanes), pass.under.lane_in(lanes))
    row = max(free_row[from], free_row[to])
    free_row[from] = row + 1
    free_row[to] = row + 1
    lanes.swap(from, to)
    knots.push(Knot { id, pass, way: F64(to - from), top: F64(row), bottom: F64(row + 1) })
  }

  rows = free_row.max() else 0
  for edit knot in knots {
    row_height = min((@bottom - @top) / F64(rows), @tallest_row)
    knot.top = @top + knot.top * row_height
    knot.bottom = @top + knot.bottom * row_height
  }

  knots
}

// The lane that a leash is in at height `y`. It has a fraction while the leash is changing lanes.
pub fn lane_at(dogs: [Dog], knots: [Knot], dog: Dog, y: F64) -> F64 {
  var lane = F64(dog.lane_in(dogs))
  for knot in knots {
    if knot.pass.over == dog { lane += knot.step_at(y) }
    if knot.pass.under == dog { lane -= knot.step_at(y) }
  }

  lane
}

fn Knot.step_at(self, y: F64) -> F64 { @way * @pull * ease((y - @top) / @height()) }

pub fn Knot.height(self) -> F64 { @bottom - @top }

pub fn Knot.y_at(self, fraction: F64) -> F64 { mix(@top, @bottom, fraction) }

// The picture that's this fraction of the way from one set of knots to another.
pub fn blend(from: [Knot], to: [Knot], fraction: F64) -> List<Knot> {
  if fraction >= 1.0 { return to }

  staying = to.map(knot => {
    start = from.first_where(other => other.is_same(knot)) else Knot { ..knot, pull: 0.0 }
    start.toward(knot, fraction)
  })

  leaving = from.filter(knot => not to.any(other => other.is_same(knot)))
  staying + leaving.map(knot => knot.toward(Knot { ..knot, pull: 0.0 }, fraction))
}

fn Knot.is_same(self, other: Knot) -> Bool {
  @id == other.id and @pass == other.pass and @way == other.way
}

fn Knot.toward(self, end: Knot, fraction: F64) -> Knot {
  Knot {
    ..end,
    top: mix(@top, end.top, fraction),
    bottom: mix(@bottom, end.bottom, fraction),
    pull: mix(@pull, end.pull, fraction),
  }
}

pub fn mix(from: F64, to: F64, fraction: F64) -> F64 { from + (to - from) * fraction }

// Goes from 0 to 1, and starts and stops gently.
pub fn ease(fraction: F64) -> F64 { (1.0 - (pi * fraction.clamp(0.0, 1.0)).cos()) / 2.0 }
