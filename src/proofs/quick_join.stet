// Why the arithmetic that a vector does in each lane gives the plain answer, for any pair of hits.
part of quick_join

import ../detector { Layer, full_turn }
import ../span { highest_z, lowest_z, span_is_sound }

// A pair that's measured has the curvature and the slope of `Span.shape`, or else it's void.
pub proof fn measuring_is_exact(layer: Layer, gap: Gap, start: Point, end: Point) {
  require layer + gap < layer_count

  spec span = Span(layer, gap)
  spec turn = detector.turn(start.angle, end.angle)

  require turn.abs() <= span.max_turn

  spec bend = packed(span.bends()[turn.abs()])
  spec curvature = curvature_of(start.z, end.z - start.z, doubled(turn), i32.wrap(bend >> 32))
  claim match span.shape(start, end) {
    some(shape) =>
      curvature == shape.curvature and slope_of(end.z - start.z, i32.wrap(bend)) == shape.slope
    none => curvature == void
  }

  span_is_sound(layer, gap)
}

// The rough test passes every pair that's a segment, and looks in the bucket of its outer hit. The
// hits' angles are measured from the start of a column, so either may have gained a full turn.
pub proof fn rough_test_passes(
  layer: Layer,
  gap: Gap,
  start: Point,
  end: Point,
  start_angle: Int,
  end_angle: Int,
) {
  require layer + gap < layer_count, Span(layer, gap).shape(start, end) is not none
  require start_angle.abs() <= full_turn,
    end_angle - start_angle == detector.turn(start.angle, end.angle)

  spec parabola = parabolas[layer][gap - 1]
  spec target = Target(start.z, parabola)
  spec turn = doubled(end_angle) -% doubled(start_angle)
  spec height = i16.wrap(end.z >> height_bits)
  claim is_near(
    turn,
    parabola.max_turn,
    unbowed(height, turn, target.bow),
    target.low,
    target.width,
  )
  claim target.first_bucket <= bucket_of(end.z >> height_bits) <= target.last_bucket

  span_is_sound(layer, gap)
  span = Span(layer, gap)
  size = (end_angle - start_angle).abs()
  parabola_fits(layer, gap, size)
  prove turn == 2 * (end_angle - start_angle)
  prove square_of(turn) == square_of(doubled(size))
  has_slack(parabola, start.z, end.z, square_of(turn), span.bends()[size].reach)
}

// The rough test only passes turns that a segment may have, as `measuring_is_exact` needs, and 16
// bits keep all of such a turn. The hits are in the same column or in neighboring ones.
pub proof fn rough_test_limits_the_turn(
  layer: Layer,
  gap: Gap,
  start_angle: Int,
  end_angle: Int,
  height: i16,
  low: i16,
  width: u16,
) {
  require layer + gap < layer_count, start_angle.abs() <= full_turn
  require (end_angle - start_angle).abs() <= 2 * column_bins * bin_width

  spec turn = doubled(end_angle) -% doubled(start_angle)
  claim if is_near(turn, parabolas[layer][gap - 1].max_turn, height, low, width) {
    (end_angle - start_angle).abs() <= Span(layer, gap).max_turn
      and turn == 2 * (end_angle - start_angle)
  }
}

// The build works out that these hold of every parabola, at every turn.
fn Parabola.fits(self, turn: Int, reach: Int) -> Bool { @covers(square_of(doubled(turn)), reach) }

fn Parabola.covers(self, square: Int, reach: Int) -> Bool {
  0 <= square <= square_of(@max_turn)
    and @least_rest <= reach - ((@gain * square) >> 16) <= @most_rest
    and @z_margin >= ((max_vertex_z * reach) >> reach_bits) + z_tolerance + 60
}

fn Parabola.is_small(self) -> Bool {
  0 <= @max_turn <= 15_000
    and 0 <= @gain <= 40_000
    and @gain * square_of(@max_turn) <= 1100 << 16
    and 0 <= @least_rest <= @most_rest <= 33_000
    and 0 <= @z_margin <= 12_000
}

fn has_fitting_parabola(layer: Int, gap: Gap) -> Bool {
  (parabola, span) = (parabolas[layer][gap - 1], Span(layer, gap))
  parabola.is_small()
    and parabola.max_turn == 2 * span.max_turn
    and every turn, bend in span.bends() { parabola.fits(turn, bend.reach) }
}

const do_parabolas_fit: Bool = every gap in 1..=max_gap {
  every layer in 0..layer_count - gap { has_fitting_parabola(layer, gap) }
}

proof fn parabola_fits(layer: Layer, gap: Gap, turn: Int) {
  require layer + gap < layer_count, 0 <= turn <= Span(layer, gap).max_turn

  spec parabola = parabolas[layer][gap - 1]
  claim parabola.is_small() and parabola.max_turn == 2 * Span(layer, gap).max_turn
  claim parabola.fits(turn, Span(layer, gap).bends()[turn].reach)

  span_is_sound(layer, gap)
  prove do_parabolas_fit
  prove has_fitting_parabola(layer, gap)
}

proof fn has_slack(parabola: Parabola, z: Z, end_z: Z, square: Int, reach: Int) {
  require parabola.is_small(), parabola.covers(square, reach), 0 <= reach <= 34_000
  require lowest_z(z, reach) <= end_z <= highest_z(z, reach)

  spec target = Target(z, parabola)
  spec lift = (square * target.bow) >> 16
  claim 0 <= (end_z >> height_bits) - lift - target.low <= target.width
  claim target.first_bucket <= bucket_of(end_z >> height_bits) <= target.last_bucket

  curved = (parabola.gain * square) >> 16

  // The rise has a part that the bow follows, and a rest that the target's width covers.
  prove Int(z) * reach == Int(z) * curved + Int(z) * (reach - curved)
  rest_is_between(z, reach - curved, parabola.least_rest, parabola.most_rest)
  bow_is_close(z, parabola.gain, square)
  most_lift = (Int(target.bow) * square_of(parabola.max_turn)) >> 16
  prove min(most_lift, 0) <= lift <= max(most_lift, 0)
}

// These two bound what rounding loses, in micrometers shifted up by `reach_bits`.
proof fn rest_is_between(z: Int, rest: Int, least: Int, most: Int) {
  require 0 <= least <= rest <= most <= 33_000

  spec a = ((z >> 4) * least) >> 11
  spec b = ((z >> 4) * most) >> 11
  claim min(a, b) << 15 <= z * rest <= (max(a, b) + 17) << 15
}

proof fn bow_is_close(z: Int, gain: Int, square: Int) {
  require z.abs() <= 750_000, 0 <= gain, 0 <= square <= 3500, gain * square <= 1100 << 16

  spec lift = (square * (((z >> 8) * gain) >> 13)) >> 16
  claim (64 * lift - 23) << 15 <= z * ((gain * square) >> 16) <= (64 * (lift + 1) + 36) << 15

  (bow, exact) = (((z >> 8) * gain) >> 13, gain * square)
  prove 0 <= (z >> 8) * exact - 8192 * (square * bow) <= 8192 * 3500
}
