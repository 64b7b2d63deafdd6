// Links each segment to the ones that continue it, with the same curvature and the same slope.
import parallel
import ./detector { Layer, layer_count, radius, resolution }
import ./grid { Grid, sector_count }
import ./segments { Segment, Segments, max_gap, slope_scale }

// A link's roughness is 100 times the chi-square of its changes in curvature and slope. A real
// particle's links average 200, and about 4 in a million are over the limit.
const roughness_scale = 100
pub const max_roughness = 25 * roughness_scale

// A segment keeps only its best links, so that a pile of hits can't take cubic memory.
pub const max_links = 8

// A segment's position in `Segments.all`.
pub type SegmentIndex = u32

// `next` starts at the hit where `segment` ends.
pub data Link { segment: SegmentIndex, next: SegmentIndex, roughness: u16 }

// A link is in the sector of its `segment`, and each sector's links are in order of that.
pub data Links { by_sector: List<List<Link>>, crowded_segment_count: Int }

const weight_bits = 24

// The roughness of a change of one unit, in fixed point.
data Weights { curvature: Int, slope: Int }

// `weights[layer][gap - 1][next_gap - 1]` is for two segments, of which the first starts at
// `layer`.
const weights: [[[Weights; max_gap]; max_gap]; layer_count] = weights_by_layers()

fn weights_by_layers() -> [[[Weights; max_gap]; max_gap]; layer_count] {
  var all = [[[Weights { curvature: 0, slope: 0 }; max_gap]; max_gap]; layer_count]
  for first in 0..layer_count {
    for middle in first + 1..=first + max_gap {
      for last in middle + 1..=min(middle + max_gap, layer_count - 1) {
        all[first][middle - first - 1][last - middle - 1] =
          Weights(Layer(first), Layer(middle), Layer(last))
      }
    }
  }

  all
}

// Works out how much the errors in three hits make their two segments differ. A segment's slope is
// about its change in z over its depth, and its curvature is about twice its turn over its depth.
fn Weights.new(first: Layer, middle: Layer, last: Layer) -> Weights {
  (r1, r2, r3) = (radius(first), radius(middle), radius(last))
  curvature_error = 2 * resolution * 10_000_000_000  // The factor gives `Curvature`'s units.
  (k1, k2) = (curvature_error / (r2 - r1), curvature_error / (r3 - r2))
  (s1, s2) = (resolution * slope_scale / (r2 - r1), resolution * slope_scale / (r3 - r2))
  Weights {
    curvature: weight_for([k1 / r1, (k1 + k2) / r2, k2 / r3]),
    slope: weight_for([s1, s1 + s2, s2]),
  }
}

fn weight_for(errors: [Int]) -> Int {
  (roughness_scale << weight_bits) / errors.sum(error => error * error)
}

// Returns the roughness of the link between two segments, of which the first starts at `layer`.
pub inline fn roughness(layer: Layer, segment: Segment, next: Segment) -> Int {
  weight = weights[layer][segment.gap - 1][next.gap - 1]
  bend = Int(next.curvature) - segment.curvature
  kink = Int(next.slope) - segment.slope
  (bend * bend * weight.curvature + kink * kink * weight.slope) >> weight_bits
}

// Keeps the best of one segment's links, which are `links[start..]`. One that doesn't skip a layer
// comes first, because it can lead to a longer chain.
fn keep_best(edit links: List<Link>, start: Int, grid: Grid, segments: Segments) {
  links[start..].sort_by(link => {
    next = segments.all[link.next]
    (next.gap, link.roughness, grid.hits[next.outer].number)
  })

  links.truncate(start + max_links)
}

// Returns the sector's links, and how many of its segments had too many.
fn find_in_sector(grid: Grid, segments: Segments, sector: Int) -> (List<Link>, Int) {
  var links = List<Link>(), crowded_count = 0
  (first_hit, end_hit) = grid.sector(sector)
  for index in segments.starts[first_hit]..segments.starts[end_hit] {
    segment = segments.all[index]
    layer = grid.hits[segment.inner].layer
    start = links.size
    for next in segments.starts[segment.outer]..segments.starts[segment.outer + 1] {
      found = roughness(layer, segment, segments.all[next])
      if found <= max_roughness {
        links.push(Link { segment: index, next, roughness: u16(found) })
      }
    }

    if links.size - start > max_links {
      keep_best(edit links, start, grid, segments)
      crowded_count += 1
    }
  }

  (links, crowded_count)
}

pub fn find(grid: Grid, segments: Segments) -> Links {
  var all = Links { by_sector: [], crowded_segment_count: 0 }
  found = parallel.filled_by(sector_count, sector => find_in_sector(grid, segments, sector))
  for (links, crowded_count) in take found {
    all.by_sector.push(links)
    all.crowded_segment_count += crowded_count
  }

  all
}
