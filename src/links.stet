// Links each segment to the ones that continue it, with the same curvature and the same slope.
import parallel
import ./automaton { Batch, Link, max_batch_size }
import ./detector { Layer, layer_count, radius, resolution }
import ./grid { Grid, HitIndex, sector_count }
import ./segments { Segment, Segments, max_gap, slope_scale }

// A link's roughness is 100 times the chi-square of its changes in curvature and slope. A real
// particle's links average 200, and about 4 in a million are over the limit.
const roughness_scale = 100
pub const max_roughness = 25 * roughness_scale

// Only this many links may start at one hit, so that piles of hits can't swamp the automaton.
pub const max_links = 64

// A segment's position in `Segments.all`.
pub type SegmentIndex = u32

// `next` starts at the hit where `segment` ends.
data Pair { segment: SegmentIndex, next: SegmentIndex, roughness: u16 }

// The batches are in order of their hits.
pub data Links { batches: List<Batch>, crowded_hit_count: Int }

const weight_bits = 24

// The roughness of a change of one unit, in fixed point.
data Weights { curvature: Int, slope: Int }

// `weights[layer][gap - 1][next_gap - 1]` is for two segments, of which the first starts at
// `layer`.
const weights: [[[Weights; max_gap]; max_gap]; layer_count] = weights_by_layers()

fn weights_by_layers() -> [[[Weights; max_gap]; max_gap]; layer_count] {
  var all = [[[Weights { curvature: 0, slope: 0 }; max_gap]; max_gap]; layer_count]
  for first in 0..layer_count {
    for middle in first + 1..=first + max_gap {
      for last in middle + 1..=min(middle + max_gap, layer_count - 1) {
        all[first][middle - first - 1][last - middle - 1] =
          Weights(Layer(first), Layer(middle), Layer(last))
      }
    }
  }

  all
}

// Works out how much the errors in three hits make their two segments differ. A segment's slope is
// about its change in z over its depth, and its curvature is about twice its turn over its depth.
fn Weights.new(first: Layer, middle: Layer, last: Layer) -> Weights {
  (r1, r2, r3) = (radius(first), radius(middle), radius(last))
  curvature_error = 2 * resolution * 10_000_000_000  // The factor gives `Curvature`'s units.
  (k1, k2) = (curvature_error / (r2 - r1), curvature_error / (r3 - r2))
  (s1, s2) = (resolution * slope_scale / (r2 - r1), resolution * slope_scale / (r3 - r2))
  Weights {
    curvature: weight_for([k1 / r1, (k1 + k2) / r2, k2 / r3]),
    slope: weight_for([s1, s1 + s2, s2]),
  }
}

fn weight_for(errors: [Int]) -> Int {
  (roughness_scale << weight_bits) / errors.sum(error => error * error)
}

// Returns the roughness of the link between two segments, of which the first starts at `layer`.
pub inline fn roughness(layer: Layer, segment: Segment, next: Segment) -> Int {
  weight = weights[layer][segment.gap - 1][next.gap - 1]
  bend = Int(next.curvature) - segment.curvature
  kink = Int(next.slope) - segment.slope
  (bend * bend * weight.curvature + kink * kink * weight.slope) >> weight_bits
}

// Orders one hit's links, best first. Those that skip fewer layers can lead to longer chains. The
// last two parts are the numbers of a link's other hits.
type Rank = (u8, u16, Int, Int)

inline fn rank(link: Pair, grid: Grid, segments: Segments) -> Rank {
  (segment, next) = (segments.all[link.segment], segments.all[link.next])
  (
    segment.gap + next.gap,
    link.roughness,
    grid.hits[next.inner].number,
    grid.hits[next.outer].number,
  )
}

// Keeps the best of `links[start..]`, and returns the rank of the worst that it kept.
fn keep_best(edit links: List<Pair>, start: Int, grid: Grid, segments: Segments) -> Rank {
  links[start..].sort_by(link => rank(link, grid, segments))
  links.truncate(start + max_links)
  rank(links[links.size - 1], grid, segments)
}

// Adds the links that start at a hit, and returns false if it had to leave some out.
fn link_hit(grid: Grid, segments: Segments, hit: Int, edit links: List<Pair>) -> Bool {
  layer = grid.hits[hit].layer
  start = links.size
  var cutoff: Rank? = none
  for index in segments.starts[hit]..segments.starts[hit + 1] {
    segment = segments.all[index]
    first_next = segments.starts[segment.outer]
    for offset, next in segments.all[first_next..segments.starts[segment.outer + 1]] {
      found = roughness(layer, segment, next)
      if found > max_roughness { continue }

      link = Pair { segment: index, next: SegmentIndex(first_next + offset), roughness: u16(found) }
      if cutoff is some(worst) and rank(link, grid, segments) > worst { continue }
      links.push(link)
      if links.size - start == 2 * max_links {
        cutoff = keep_best(edit links, start, grid, segments)
      }
    }
  }

  if cutoff is none and links.size - start <= max_links { return true }

  _ = keep_best(edit links, start, grid, segments)
  links[start..].sort_by(link => link.segment)
  false
}

fn find_in_strip(grid: Grid, segments: Segments, sector: Int, layer: Layer) -> Links {
  var found = Links { batches: [], crowded_hit_count: 0 }
  (start, end) = grid.strip(sector, layer)
  for first in start..end by max_batch_size {
    var pairs = List<Pair>()
    last = min(first + max_batch_size, end)
    for hit in first..last {
      if not link_hit(grid, segments, hit, edit pairs) { found.crowded_hit_count += 1 }
    }

    var batch = Batch { layer, first_hit: HitIndex(first), hit_count: u16(last - first) }
    for i, pair in pairs {
      if i == 0 or pair.segment != pairs[i - 1].segment {
        batch.inners.push(u16(segments.all[pair.segment].inner - first))
        batch.outers.push(segments.all[pair.segment].outer)
      }

      batch.links.push(Link {
        cell: u16(batch.inners.size - 1),
        roughness: pair.roughness,
        next: segments.all[pair.next].outer,
      })
    }

    found.batches.push(batch)
  }

  found
}

pub fn find(grid: Grid, segments: Segments) -> Links {
  var all = Links { batches: [], crowded_hit_count: 0 }
  for found in take parallel.filled_by(
    layer_count * sector_count,
    strip => find_in_strip(grid, segments, strip % sector_count, Layer(strip / sector_count)),
  ) {
    all.crowded_hit_count += found.crowded_hit_count
    all.batches.append(take found.batches)
  }

  all
}
