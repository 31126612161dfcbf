// The end of the longest proof, that only a real untangling wins. Any braid can be worked until
// it's straight or it leans, with all the crossings in its leftmost gap the same (one_way, trees,
// grafting and leaning). That borrows spare leashes (wide), which can be cut out again (cutting).
//
// Only this last part depends on how the judge works. A braid that leans never leaves the bands at
// rest, and nor does one that's like it.
part of judge

// How the band in one lane is stretched below a braid of any width.
spec fn band(braid: [WideCrossing], lane: Int) -> Exact {
  last = braid.last() else return Exact { x: 0, y: 1 }
  earlier = braid[..braid.size - 1]
  if lane != last.gap and lane != last.gap + 1 { return band(earlier, lane) }
  (left, right) = crossed(band(earlier, last.gap), band(earlier, last.gap + 1), last.is_left_over)
  if lane == last.gap { left } else { right }
}

proof fn bands_are_the_judges(braid: [Crossing]) {
  claim every lane in 0..6 {
    band(widened(braid), lane) == stretched(at_rest(), braid)[lane]
  }

  if braid.size > 0 { bands_are_the_judges(braid[..braid.size - 1]) }
}

proof fn untouched_band_rests(braid: [WideCrossing], lane: Int) {
  require every crossing in braid { lane != crossing.gap and lane != crossing.gap + 1 }
  claim band(braid, lane) == Exact { x: 0, y: 1 }

  if braid.size > 0 { untouched_band_rests(braid[..braid.size - 1], lane) }
}

// The first crossing in the leftmost gap stretches that band, and the others only add to it.
proof fn leaning_stretches_a_band(braid: [WideCrossing], way: WideCrossing) {
  require every crossing in braid { crossing.gap > way.gap or crossing == way }

  spec leftmost = band(braid, way.gap)
  claim if braid.has(way) {
    if way.is_left_over { leftmost.x > 0 } else { leftmost.x < 0 }
  } else {
    leftmost == Exact { x: 0, y: 1 }
  }

  if braid.size > 0 { leaning_stretches_a_band(braid[..braid.size - 1], way) }
}

proof fn what_rests_comes_straight(braid: [Crossing]) {
  require ends_at_rest(braid)
  claim alike(widened(braid), [])

  every_braid_can_lean(widened(braid))
  prove every worked: WideBraid {
    if is_straight_or_leans(worked.crossings) and alike([] + worked.crossings, widened(braid)) {
      alike(widened(braid), [])
    }
  } by {
    what_rests_cannot_lean(braid, worked.crossings)
  }
}

proof fn what_rests_cannot_lean(braid: [Crossing], worked: [WideCrossing]) {
  require ends_at_rest(braid), alike(widened(braid), worked)
  claim every way in worked { not leans(worked, way) }

  bands_are_the_judges(braid)
  prove every way in worked { not leans(worked, way) } by {
    leaning_stretches_a_band(worked, way)
    like_braids_stretch_alike(widened(braid), worked, way.gap)
    if way.gap >= 6 { untouched_band_rests(widened(braid), way.gap) }
  }
}

proof fn like_braids_stretch_alike(a: [WideCrossing], b: [WideCrossing], lane: Int) {
  require alike(a, b)
  claim band(a, lane) == band(b, lane)

  prove every route: Route {
    if leads(route, a, b) { band(a, lane) == band(b, lane) }
  } by {
    route_changes_no_band(route, [], a, b, [], lane)
  }
}

proof fn route_changes_no_band(
  route: Route,
  above: [WideCrossing],
  a: [WideCrossing],
  b: [WideCrossing],
  below: [WideCrossing],
  lane: Int,
) {
  require leads(route, a, b)
  claim band(above + a + below, lane) == band(above + b + below, lane)

  match route {
    :stay => {}
    :slide => slide_changes_no_band(above, a, b, below, lane)
    :back(inner) => route_changes_no_band(inner, above, b, a, below, lane)
    :via(first, middle, second) => {
      route_changes_no_band(first, above, a, middle, below, lane)
      route_changes_no_band(second, above, middle, b, below, lane)
    }
    :within(top, from, inner, to, bottom) => {
      route_changes_no_band(inner, above + top, from, to, bottom + below, lane)
    }
  }
}

proof fn slide_changes_no_band(
  above: [WideCrossing],
  a: [WideCrossing],
  b: [WideCrossing],
  below: [WideCrossing],
  lane: Int,
) {
  require is_wide_slide(a, b)
  claim band(above + a + below, lane) == band(above + b + below, lane)

  if below.last() is some(last) {
    earlier = below[..below.size - 1]
    slide_changes_no_band(above, a, b, earlier, lane)
    slide_changes_no_band(above, a, b, earlier, last.gap)
    slide_changes_no_band(above, a, b, earlier, last.gap + 1)
  } else if a.size == 2 {
    pair_changes_no_band(above, a, b, lane)
  } else {
    (left, right) = if a[0].gap < a[1].gap { (a[0], a[1]) } else { (a[1], a[0]) }
    three_change_no_band(above, left, right, lane)
  }
}

proof fn pair_changes_no_band(
  above: [WideCrossing],
  a: [WideCrossing],
  b: [WideCrossing],
  lane: Int,
) {
  require is_wide_slide(a, b), a.size == 2
  claim band(above + a, lane) == band(above + b, lane)

  spell_out(above, a)
  if b.size > 0 {
    spell_out(above, b)
  } else {
    crossing_back(band(above, a[0].gap), band(above, a[0].gap + 1), a[0].is_left_over)
  }
}

proof fn three_change_no_band(above: [WideCrossing], a: WideCrossing, b: WideCrossing, lane: Int) {
  require b == a.shifted()
  claim band(above + [a, b, a], lane) == band(above + [b, a, b], lane)

  spell_out(above, [a, b, a])
  spell_out(above, [b, a, b])
  crossing_three(band(above, a.gap), band(above, a.gap + 1), band(above, a.gap + 2), a.is_left_over)
  cases lane == a.gap, lane == a.gap + 1, lane == a.gap + 2
}
