// Why the quick way of linking can rule out most successors without working out their roughness.
part of links

import ../detector { layer_count }
import ../span { Gap, max_curvature, max_gap }

// `Block.find_matches` passes every successor that's smooth enough for a link.
pub proof fn smooth_links_match(
  layer: Layer,
  gap: Gap,
  next_gap: Gap,
  curvature: i16,
  slope: i16,
  next_curvature: i16,
  next_slope: i16,
) {
  require layer + gap + next_gap < layer_count

  spec weight = weights_for(layer, gap, next_gap)
  spec bend = Int(next_curvature) - curvature

  require weight.roughness(bend, next_slope -% slope) <= max_roughness

  spec tolerance = Tolerance(layer)
  claim is_within(curvature +% tolerance.bend, next_curvature, 2 * u16(tolerance.bend))
  claim is_within(slope +% tolerance.kink, next_slope, 2 * u16(tolerance.kink))

  tolerance_covers(layer, gap, next_gap)
  is_small_change(tolerance, weight, bend, next_slope -% slope)
}

// A void pair is never linked to a segment, in either order, whatever their slopes are.
pub proof fn void_is_too_rough(layer: Layer, gap: Gap, next_gap: Gap, curvature: i16, kink: i16) {
  require layer + gap + next_gap < layer_count, Int(curvature).abs() <= max_curvature

  spec weight = weights_for(layer, gap, next_gap)
  claim weight.roughness(Int(void) - curvature, kink) > max_roughness
  claim weight.roughness(Int(curvature) - void, kink) > max_roughness

  tolerance_covers(layer, gap, next_gap)
  is_small_change(Tolerance(layer), weight, Int(void) - curvature, kink)
}

// Any change that's beyond the tolerance is too rough by itself.
fn covers(tolerance: Tolerance, weight: Weights) -> Bool {
  0 <= tolerance.bend <= 10_000
    and 0 <= tolerance.kink <= 10_000
    and weight.curvature < 1 << 24
    and weight.slope < 1 << 24
    and weight.roughness(Int(tolerance.bend) + 1, 0) > max_roughness
    and weight.roughness(0, Int(tolerance.kink) + 1) > max_roughness
}

fn weights_for(layer: Int, gap: Gap, next_gap: Gap) -> Weights {
  weights[layer][gap - 1][next_gap - 1]
}

fn is_covered(layer: Int, gap: Gap, next_gap: Gap) -> Bool {
  covers(Tolerance(Layer(layer)), weights_for(layer, gap, next_gap))
}

const do_tolerances_cover: Bool = every gap in 1..=max_gap {
  every next_gap in 1..=max_gap {
    every layer in 0..layer_count - gap - next_gap { is_covered(layer, gap, next_gap) }
  }
}

proof fn tolerance_covers(layer: Layer, gap: Gap, next_gap: Gap) {
  require layer + gap + next_gap < layer_count
  claim covers(Tolerance(layer), weights_for(layer, gap, next_gap))

  prove do_tolerances_cover
}

proof fn is_small_change(tolerance: Tolerance, weight: Weights, bend: Int, kink: Int) {
  require covers(tolerance, weight), bend.abs() < 1 << 16, kink.abs() < 1 << 16
  claim if weight.roughness(bend, kink) <= max_roughness {
    bend.abs() <= tolerance.bend and kink.abs() <= tolerance.kink
  }

  too_kinked = Int(tolerance.kink) + 1
  if kink.abs() >= too_kinked {
    mul_monotonic(too_kinked * too_kinked, kink * kink, weight.slope)
  }
}
