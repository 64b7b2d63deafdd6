// Which pairs of hits a particle from the collision could have left, for each pair of layers.
part proofs/span

import ./detector { Point, Layer, layer_count, max_vertex_z }
import ./helix

// A segment may skip a layer, since a layer sometimes misses a particle.
pub const max_gap = 2

// How many layers a segment moves outward.
pub type Gap = Int where 1 <= it <= max_gap

// Both leave room for measurement error: the first above 2 / m, and the second at the outer hit.
pub const max_curvature = 21_500
pub const z_tolerance = 10 * detector.resolution

pub const slope_scale = 100_000
pub const reach_bits = 15

// The path between two hits.
pub data Shape {
  slope: i32,      // The change in z for each `slope_scale` of its length.
  curvature: i16,  // In `Curvature`'s units.
}

// What a segment needs of its `helix.Arc`. `reach` is length / lead_in, in fixed point.
// Proofs rely on these ranges, which are checked as the tables are built.
pub data Bend {
  length: i32 where 50_000 <= it <= 130_000,
  reach: u16 where it <= 34_000,
  curvature: i16 where 0 <= it <= max_curvature,
}

// Two layers. Their bends are for each turn from 0 up to the largest that a segment may have.
pub data Span { first_bend: Int, max_turn: Int, least_reach: Int, most_reach: Int }

data Tables { spans: List<List<Span>> = [], bends: List<Bend> = [] }

const tables = all_tables()

// The bends of all the spans, one after another.
pub fn all_bends() -> [Bend] { tables.bends }

pub fn Span.new(layer: Int, gap: Gap) -> Span { tables.spans[gap - 1][layer] }

pub fn Span.bends(self) -> [Bend] { tables.bends[@first_bend..@first_bend + @max_turn + 1] }

fn all_tables() -> Tables {
  var all = Tables {}
  for gap in 1..=max_gap {
    var spans = List<Span>()
    for inner in 0..layer_count - gap {
      spans.push(add_bends(Layer(inner), Layer(inner + gap), edit all.bends))
    }

    all.spans.push(spans)
  }

  all
}

fn add_bends(inner: Layer, outer: Layer, edit bends: List<Bend>) -> Span {
  var span = Span {
    first_bend: bends.size,
    max_turn: -1,
    least_reach: Int.max_value(),
    most_reach: 0,
  }

  loop {
    arc = helix.arc(inner, outer, span.max_turn + 1)
    if arc.curvature > max_curvature { return span }
    reach = (arc.length << reach_bits) / arc.lead_in
    bends.push(Bend { length: i32(arc.length), reach: u16(reach), curvature: i16(arc.curvature) })
    span.max_turn += 1
    span.least_reach = min(span.least_reach, reach)
    span.most_reach = max(span.most_reach, reach)
  }
}

// These bound the z of the next hit, on a path that comes from the collision through a hit at `z`.
pub inline fn lowest_z(z: Int, reach: Int) -> Int {
  z + (((z - max_vertex_z) * reach) >> reach_bits) - z_tolerance
}

pub inline fn highest_z(z: Int, reach: Int) -> Int {
  z + (((z + max_vertex_z) * reach) >> reach_bits) + z_tolerance
}

// Returns the path between two hits, if a particle from the collision could have left both.
pub inline fn Span.shape(self, start: Point, end: Point) -> Shape? {
  turn = detector.turn(start.angle, end.angle)
  if turn.abs() > @max_turn { return none }
  bend = tables.bends[@first_bend + turn.abs()]
  if end.z < lowest_z(start.z, bend.reach) or end.z > highest_z(start.z, bend.reach) { return none }

  Shape {
    slope: i32((Int(end.z) - start.z) * slope_scale / bend.length),
    curvature: i16(bend.curvature * turn.sign()),
  }
}
