// Joins nearby hits into segments, a sector at a time. A segment belongs to the sector of its inner
// hit, wherever its outer hit lies, so one that crosses a boundary is found exactly once.
import parallel
import ./detector { Hit, Layer, layer_count, max_vertex_z }
import ./grid { Grid, HitIndex, sector_count, sector_width }
import ./helix

// A segment may skip a layer, since a layer sometimes misses a particle.
pub const max_gap = 2
pub type Gap = u8 where 1 <= it <= max_gap

// A hit with more partners than this on one layer is joined to none of them. Without a limit, hits
// that pile up in one spot would take cubic time.
const max_partners = 64

// Nor is it joined to a layer where it would have to look through more hits than this, which would
// take quadratic time. In an ordinary collision it looks through a few dozen.
const max_examined = 2048

// Both leave room for measurement error: the first above 2 / m, and the second at the outer hit.
const max_curvature = 21_500
const z_tolerance = 10 * detector.resolution

pub const slope_scale = 100_000
const reach_bits = 15

pub data Segment {
  inner: HitIndex,
  outer: HitIndex,
  slope: i32,      // The change in z for each `slope_scale` of its length.
  curvature: i16,  // In `Curvature`'s units.
  gap: u8,         // How many layers it moves outward.
}

// The segments that start at hit `h` are `all[starts[h]..starts[h + 1]]`.
pub data Segments { all: List<Segment>, starts: List<u32>, crowded_hit_count: Int }

// What a segment needs of its `helix.Arc`. `reach` is length / lead_in, in fixed point.
data Bend { length: i32, reach: u16, curvature: i16 }

// The bends between two layers, for each turn from 0 up to the largest that a segment may have.
data Span { bends: List<Bend>, least_reach: Int, most_reach: Int }

// `spans[gap - 1][layer]` starts at `layer`.
const spans: List<List<Span>> = List.filled_by(max_gap, skipped => spans_with_gap(skipped + 1))

fn spans_with_gap(gap: Int) -> List<Span> {
  List.filled_by(layer_count - gap, inner => Span(Layer(inner), Layer(inner + gap)))
}

fn Span.new(inner: Layer, outer: Layer) -> Span {
  var span = Span { bends: [], least_reach: Int.max_value(), most_reach: 0 }
  loop {
    arc = helix.arc(inner, outer, span.bends.size)
    if arc.curvature > max_curvature { return span }
    reach = (arc.length << reach_bits) / arc.lead_in
    span.bends.push(Bend {
      length: i32(arc.length),
      reach: u16(reach),
      curvature: i16(arc.curvature),
    })

    span.least_reach = min(span.least_reach, reach)
    span.most_reach = max(span.most_reach, reach)
  }
}

// These bound the z of the next hit, on a path that comes from the collision through a hit at `z`.
fn lowest_z(z: Int, reach: Int) -> Int {
  z + (((z - max_vertex_z) * reach) >> reach_bits) - z_tolerance
}

fn highest_z(z: Int, reach: Int) -> Int {
  z + (((z + max_vertex_z) * reach) >> reach_bits) + z_tolerance
}

// Returns the segment between two hits, if a particle from the collision could have left both.
inline fn Span.segment(self, hits: [Hit], inner: HitIndex, outer: HitIndex) -> Segment? {
  (start, end) = (hits[inner], hits[outer])
  turn = detector.turn(start.angle, end.angle)
  bend = try @bends.get(turn.abs())
  if end.z < lowest_z(start.z, bend.reach) or end.z > highest_z(start.z, bend.reach) { return none }

  Segment {
    inner,
    outer,
    slope: i32((Int(end.z) - start.z) * slope_scale / bend.length),
    curvature: i16(bend.curvature * turn.sign()),
    gap: end.layer - start.layer,
  }
}

// No segment ends more than this many sectors away from its own.
const sector_reach = 2
const nearby_sector_count = 2 * sector_reach + 1

// Finds the partners that one strip's hits have on one outer layer. The hits have to come in order
// of z, so that a hit which is too low for one of them can be passed over for good.
type Sweep {
  span: read Span,
  first_sector: Int,  // This is negative next to angle 0.
  remaining: [(Int, Int); nearby_sector_count],
}

fn Sweep.new(grid: Grid, sector: Int, layer: Layer, gap: Gap) -> Sweep {
  first_sector = sector - sector_reach
  var remaining = [(0, 0); nearby_sector_count]
  for i, edit range in remaining {
    range = grid.strip((first_sector + i).floor_mod(sector_count), Layer(layer + gap))
  }

  Sweep { span: spans[gap - 1][layer], first_sector, remaining }
}

// Adds the hit's segments to `found`, or adds none and returns false if the layer is too crowded.
fn Sweep.join(edit self, hits: [Hit], inner: HitIndex, edit found: List<Segment>) -> Bool {
  hit = hits[inner]
  low = min(lowest_z(hit.z, @span.least_reach), lowest_z(hit.z, @span.most_reach))
  high = max(highest_z(hit.z, @span.least_reach), highest_z(hit.z, @span.most_reach))
  angle = Int(hit.angle) - @first_sector * sector_width
  max_turn = @span.bends.size - 1
  size_before = found.size
  var examined = 0
  for nearby in (angle - max_turn) / sector_width..=(angle + max_turn) / sector_width {
    var (outer, end) = @remaining[nearby]
    while outer < end and hits[outer].z < low { outer += 1 }
    @remaining[nearby].0 = outer

    while outer < end and hits[outer].z <= high {
      if @span.segment(hits, inner, HitIndex(outer)) is some(segment) { found.push(segment) }

      examined += 1
      if found.size - size_before > max_partners or examined > max_examined {
        found.truncate(size_before)
        return false
      }

      outer += 1
    }
  }

  true
}

// The result's `starts` has an item for each of the strip's hits, and no more.
fn find_in_strip(grid: Grid, sector: Int, layer: Layer) -> Segments {
  var found = Segments { all: [], starts: [], crowded_hit_count: 0 }
  gap_count = min(max_gap, layer_count - 1 - Int(layer))
  var sweeps = List.filled_by(gap_count, i => Sweep(grid, sector, layer, Gap(i + 1)))
  (start, end) = grid.strip(sector, layer)
  for inner in start..end {
    found.starts.push(u32(found.all.size))
    var is_crowded = false
    for edit sweep in sweeps {
      if not sweep.join(grid.hits, HitIndex(inner), edit found.all) { is_crowded = true }
    }

    found.crowded_hit_count += Int(is_crowded)
  }

  found
}

pub fn find(grid: Grid) -> Segments {
  var segments = Segments { all: [], starts: [], crowded_hit_count: 0 }
  for found in parallel.filled_by(
    layer_count * sector_count,
    strip => find_in_strip(grid, strip % sector_count, Layer(strip / sector_count)),
  ) {
    for start in found.starts { segments.starts.push(u32(segments.all.size + start)) }
    segments.all.extend(found.all)
    segments.crowded_hit_count += found.crowded_hit_count
  }

  segments.starts.push(u32(segments.all.size))
  segments
}
