// Which pairs of hits a particle from the collision could have left, for each pair of layers.
import ./detector { Hit, Layer, layer_count, max_vertex_z }
import ./helix

// A segment may skip a layer, since a layer sometimes misses a particle.
pub const max_gap = 2

// Both leave room for measurement error: the first above 2 / m, and the second at the outer hit.
const max_curvature = 21_500
const z_tolerance = 10 * detector.resolution

pub const slope_scale = 100_000
pub const reach_bits = 15

// The path between two hits.
pub data Shape {
  slope: i32,      // The change in z for each `slope_scale` of its length.
  curvature: i16,  // In `Curvature`'s units.
}

// What a segment needs of its `helix.Arc`. `reach` is length / lead_in, in fixed point.
pub data Bend { length: i32, reach: u16, curvature: i16 }

// The bends between two layers, for each turn from 0 up to the largest that a segment may have.
pub data Span { bends: List<Bend>, least_reach: Int, most_reach: Int }

// `spans[gap - 1][layer]` starts at `layer`.
pub const spans: List<List<Span>> = List.filled_by(max_gap, skipped => spans_with_gap(skipped + 1))

fn spans_with_gap(gap: Int) -> List<Span> {
  List.filled_by(layer_count - gap, inner => Span(Layer(inner), Layer(inner + gap)))
}

fn Span.new(inner: Layer, outer: Layer) -> Span {
  var span = Span { bends: [], least_reach: Int.max_value(), most_reach: 0 }
  loop {
    arc = helix.arc(inner, outer, span.bends.size)
    if arc.curvature > max_curvature { return span }
    reach = (arc.length << reach_bits) / arc.lead_in
    span.bends.push(Bend {
      length: i32(arc.length),
      reach: u16(reach),
      curvature: i16(arc.curvature),
    })

    span.least_reach = min(span.least_reach, reach)
    span.most_reach = max(span.most_reach, reach)
  }
}

// These bound the z of the next hit, on a path that comes from the collision through a hit at `z`.
pub inline fn lowest_z(z: Int, reach: Int) -> Int {
  z + (((z - max_vertex_z) * reach) >> reach_bits) - z_tolerance
}

pub inline fn highest_z(z: Int, reach: Int) -> Int {
  z + (((z + max_vertex_z) * reach) >> reach_bits) + z_tolerance
}

pub fn Span.max_turn(self) -> Int { @bends.size - 1 }

// Returns the path between two hits, if a particle from the collision could have left both.
pub inline fn Span.shape(self, start: Hit, end: Hit) -> Shape? {
  turn = detector.turn(start.angle, end.angle)
  bend = try @bends.get(turn.abs())
  if end.z < lowest_z(start.z, bend.reach) or end.z > highest_z(start.z, bend.reach) { return none }

  Shape {
    slope: i32((Int(end.z) - start.z) * slope_scale / bend.length),
    curvature: i16(bend.curvature * turn.sign()),
  }
}
