// What's true of the tables. The build works it out, since they're too large for a proof to.
part of span

import ../detector { Z, radius }

pub fn Span.is_sound(self) -> Bool {
  0 <= @max_turn < 8000
    and 0 <= @first_bend < tables.bends.size - @max_turn
    and @bends()[0].curvature == 0
}

const are_spans_sound: Bool = every gap in 1..=max_gap {
  every layer in 0..layer_count - gap { Span(layer, gap).is_sound() }
}

pub proof fn span_is_sound(layer: Layer, gap: Gap) {
  require layer + gap < layer_count
  claim Span(layer, gap).is_sound()

  prove are_spans_sound
}

// Two segments that meet at a hit both point to the collision. So their slopes are close, and
// subtracting just their low 16 bits gives the whole difference.
pub proof fn low_bits_give_the_kink(
  layer: Layer,
  gap: Gap,
  next_gap: Gap,
  first: Point,
  middle: Point,
  last: Point,
) {
  require layer + gap + next_gap < layer_count
  claim if Span(layer, gap).shape(first, middle) is some(shape)
      and Span(layer + gap, next_gap).shape(middle, last) is some(next) {
    Int(i16.wrap(next.slope) -% i16.wrap(shape.slope)) == Int(next.slope) - shape.slope
  }

  slopes_are_near(layer, gap, first, middle)
  slopes_are_near(Layer(layer + gap), next_gap, middle, last)
}

// The slope of a path from the center to a hit on this layer, for each 10,000 of the hit's z. It
// allows for a little curvature.
fn usual_slope(layer: Int) -> Int { 10_000 * slope_scale / radius(Layer(layer)) - 55 }

spec fn is_near(slope: Int, z: Int, usual: Int) -> Bool {
  (10_000 * slope - usual * z).abs() <= 160_000_000
}

// Says whether a bend gives about the usual slope at one of its ends. `share` is the path up to
// there, in the same fixed point as `reach`.
fn Bend.is_usual(self, share: Int, usual: Int) -> Bool {
  0 <= usual <= 10_000
    and (Int(@reach) * 1_000_000_000 - usual * (share * @length)).abs() <= 100 * (share * @length)
}

fn Bend.has_usual_ends(self, inner: Int, outer: Int) -> Bool {
  @is_usual(1 << reach_bits, usual_slope(inner))
    and @is_usual((1 << reach_bits) + Int(@reach), usual_slope(outer))
}

fn has_usual_bends(layer: Int, gap: Gap) -> Bool {
  bends = Span(layer, gap).bends()
  every turn in 0..bends.size { bends[turn].has_usual_ends(layer, layer + gap) }
}

const are_bends_usual: Bool = every gap in 1..=max_gap {
  every layer in 0..layer_count - gap { has_usual_bends(layer, gap) }
}

proof fn bend_is_usual(layer: Layer, gap: Gap, turn: Int) {
  require layer + gap < layer_count, 0 <= turn <= Span(layer, gap).max_turn
  claim Span(layer, gap).bends()[turn].has_usual_ends(layer, layer + gap)

  span_is_sound(layer, gap)
  prove are_bends_usual
  prove has_usual_bends(layer, gap)
}

proof fn slopes_are_near(layer: Layer, gap: Gap, start: Point, end: Point) {
  require layer + gap < layer_count
  claim if Span(layer, gap).shape(start, end) is some(shape) {
    (layer == 0 or is_near(shape.slope, start.z, usual_slope(layer)))
      and is_near(shape.slope, end.z, usual_slope(layer + gap))
  }

  if Span(layer, gap).shape(start, end) is some(shape) {
    turn = detector.turn(start.angle, end.angle).abs()
    bend_is_usual(layer, gap, turn)
    bend = Span(layer, gap).bends()[turn]
    rise = Int(end.z) - start.z
    prove shape.slope == rise * slope_scale / bend.length
    prove (rise * 32_768 - Int(start.z) * bend.reach).abs()
      <= 10_000 * Int(bend.reach) + 501 * 32_768
    if layer > 0 {
      slope_is_near(bend, 32_768, usual_slope(layer), start.z, rise)
    }

    slope_is_near(bend, 32_768 + Int(bend.reach), usual_slope(layer + gap), end.z, rise)
  }
}

proof fn slope_is_near(bend: Bend, share: Int, usual: Int, z: Z, rise: Int) {
  require 32_768 <= share <= 70_000, usual <= 6700, bend.is_usual(share, usual)
  require (rise * share - Int(z) * bend.reach).abs() <= 10_000 * Int(bend.reach) + 501 * share
  claim is_near(rise * slope_scale / bend.length, z, usual)

  (length, reach) = (Int(bend.length), Int(bend.reach))
  area = share * length
  error = reach * 1_000_000_000 - usual * area
  prove (z * error).abs() <= 750_000 * 100 * area
  miss = 1_000_000_000 * rise - usual * z * length

  // The miss comes from the bend's being unusual, and from where on the beam line the path starts.
  prove miss * share == z * error + 1_000_000_000 * (rise * share - z * reach)
  slope = rise * slope_scale / length
  prove ((10_000 * slope - usual * z) * length).abs() <= 160_000_000 * length
}
