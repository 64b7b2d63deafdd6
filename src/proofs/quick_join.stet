// Why the arithmetic that a vector does in each lane gives the plain answer, for any pair of hits.
part of quick_join

import ../detector { Layer }
import ../span { highest_z, lowest_z, span_is_sound }

// A pair that's measured has the curvature and the slope of `Span.shape`, or else it's void.
pub proof fn measuring_is_exact(layer: Layer, gap: Gap, start: Point, end: Point) {
  require layer + gap < layer_count

  spec span = Span(layer, gap)
  spec turn = detector.turn(start.angle, end.angle)

  require turn.abs() <= span.max_turn

  spec bend = packed(span.bends()[turn.abs()])
  spec curvature = curvature_of(start.z, end.z - start.z, doubled(turn), i32.wrap(bend >> 32))
  claim match span.shape(start, end) {
    some(shape) =>
      curvature == shape.curvature and slope_of(end.z - start.z, i32.wrap(bend)) == shape.slope
    none => curvature == void
  }

  span_is_sound(layer, gap)
}
