import ../rules/braid { Crossing, lineup_after, passes_of, rail_order }
import ../rules/notation { braid_of }
import ../rules/trio { all_trios }

const band = Band { top: 100.0, bottom: 400.0, tallest_row: 120.0 }

fn laid_out(braid: [Crossing]) -> List<Knot> {
  band.lay_out(rail_order, numbered(passes_of(braid)))
}

test "crossings that share no leash share a row" {
  expect laid_out(braid_of("1 3 2 5 -2")).map(knot => knot.top)
    == [100.0, 100.0, 200.0, 100.0, 300.0]
}

test "a row is never taller than the band allows" {
  expect laid_out(braid_of("1")).map(knot => knot.bottom) == [220.0]
}

test "two leashes meet in the gap of each crossing, and end at their dogs" (braid: List<Crossing>) {
  knots = laid_out(braid)
  for at, knot in knots {
    for dog in [knot.pass.over, knot.pass.under] {
      expect (lane_at(rail_order, knots, dog, knot.y_at(0.5)) - F64(braid[at].gap) - 0.5).abs()
        < 1e-6
    }
  }

  for lane, dog in lineup_after(braid) {
    expect (lane_at(rail_order, knots, dog, band.bottom) - F64(lane)).abs() < 1e-6
  }
}

test "in a view, only neighbors ever cross" (braid: List<Crossing>) {
  for trio in all_trios {
    expect band.lay_out(trio.dogs(), numbered(trio.view_of(braid)))
      .all(knot => knot.way.abs() == 1.0)
  }
}

test "a blend keeps shared knots, grows new ones and fades the rest" {
  (before, after) = (laid_out(braid_of("1 3")), laid_out(braid_of("1 5")))
  expect blend(before, after, 0.25).map(knot => (knot.pass.over, knot.pull))
    == [(:alfie, 1.0), (:enzo, 0.25), (:coco, 0.75)]
  expect blend(before, after, 1.0) == after
}
