// Links each segment to the ones that continue it, with the same curvature and the same slope.
part quick_links, proofs/links

import ./automaton { Batch, Link }
import ./detector { Layer }
import ./grid { Grid, HitIndex }
import ./roughness { Weights, WeightsBySkips, max_roughness, weights }
import ./segments { Segments, void }

// Only this many links may start at one hit, so that piles of hits can't swamp the automaton.
pub const max_links = 64

// What's needed to judge the links that start on one layer.
data Rules {
  weights: WeightsBySkips,
  later_layers: [HitIndex; 3],  // The first hits of the layers that are 2, 3 and 4 further out.
}

// Two positions in `Segments`. `next` starts at the hit where `segment` ends.
data Pair { segment: u32, next: u32, roughness: u16 }

// Returns how many layers a link skips, from its last hit.
inline fn Rules.skips(self, last: HitIndex) -> Int {
  Int(last >= @later_layers[1]) + Int(last >= @later_layers[2])
}

// What's needed to judge the links that start with one segment.
data Lead {
  curvature: i16,
  slope: i16,
  weights: [Weights],  // By how many layers the next segment skips.
  further: HitIndex,   // The next segment skips a layer if it ends at this hit or a later one.
}

inline fn Rules.lead(self, segments: Segments, segment: Int) -> Lead {
  skips = Int(segments.outers[segment] >= @later_layers[0])
  Lead {
    curvature: segments.curvatures[segment],
    slope: segments.slopes[segment],
    weights: @weights[skips],
    further: @later_layers[1 + skips],
  }
}

// Takes the next segment's outer hit, curvature and slope.
inline fn Lead.roughness(self, last: HitIndex, curvature: i16, slope: i16) -> Int {
  next_skips = Int(last >= @further)
  @weights[next_skips].roughness(Int(curvature) - @curvature, slope -% @slope)
}

// Its fields are scratch space.
pub type Linker {
  block: Box<Block> = Box.of(Block {}),
  batch: Batch = Batch { layer: 0, first_hit: 0, end_hit: 0 },
  inners: List<u16> = [],
}

pub fn Linker.new() -> Linker { Linker {} }

// Returns the links that start at some consecutive hits of a layer, and how many of those hits had
// too many. Their segments have to come together, in order.
pub fn Linker.link(
  edit self,
  grid: Grid,
  segments: Segments,
  layer: Layer,
  first_hit: Int,
  end_hit: Int,
) -> (Batch, Int) {
  claim result.0.first_hit == first_hit and result.0.end_hit == end_hit

  var rules = Rules { weights: weights[layer], later_layers: [0; 3] }
  for i, edit start in rules.later_layers { start = HitIndex(grid.layer_start(layer + 2 + i)) }

  (@batch.layer, @batch.first_hit, @batch.end_hit) = (layer, HitIndex(first_hit), HitIndex(end_hit))
  if @link_quickly(segments, rules, first_hit, end_hit) { return (@batch, 0) }

  var batch = Batch { layer, first_hit: HitIndex(first_hit), end_hit: HitIndex(end_hit) }
  var pairs = List<Pair>()
  var crowded_count = 0
  for hit in first_hit..end_hit {
    if not link_hit(grid, segments, rules, hit, edit pairs) { crowded_count += 1 }
    for i, pair in pairs {
      if i == 0 or pair.segment != pairs[i - 1].segment {
        batch.inners.push(u16(hit - first_hit))
        batch.outers.push(segments.outers[pair.segment])
      }

      cell = u16(batch.inners.size - 1)
      batch.links.push(Link { last: segments.outers[pair.next], cell, roughness: pair.roughness })
    }
  }

  (batch, crowded_count)
}

// Orders one hit's links, best first. Those that skip fewer layers can lead to longer chains. The
// last two parts are the numbers of a link's other hits.
type Rank = (Int, u16, Int, Int)

inline fn rank(pair: Pair, grid: Grid, segments: Segments, rules: Rules) -> Rank {
  (middle, last) = (segments.outers[pair.segment], segments.outers[pair.next])
  (rules.skips(last), pair.roughness, grid.hits[middle].number, grid.hits[last].number)
}

// Keeps the best of one hit's links, and returns the rank of the worst that it kept.
fn keep_best(edit pairs: List<Pair>, grid: Grid, segments: Segments, rules: Rules) -> Rank {
  pairs.sort_by(pair => rank(pair, grid, segments, rules))
  pairs.truncate(max_links)
  rank(pairs[pairs.size - 1], grid, segments, rules)
}

// Replaces `pairs` with the links that start at a hit. Returns false if it had to leave some out.
fn link_hit(
  grid: Grid,
  segments: Segments,
  rules: Rules,
  hit: Int,
  edit pairs: List<Pair>,
) -> Bool {
  pairs.clear()
  var cutoff: Rank? = none
  (first, end) = segments.range(hit)
  for segment in first..end {
    lead = rules.lead(segments, segment)
    (first_next, end_next) = segments.range(segments.outers[segment])
    for next in first_next..end_next {
      roughness =
        lead.roughness(segments.outers[next], segments.curvatures[next], segments.slopes[next])
      if roughness > max_roughness or segments.curvatures[next] == void { continue }

      pair = Pair { segment: u32(segment), next: u32(next), roughness: u16(roughness) }
      if cutoff is some(worst) and rank(pair, grid, segments, rules) > worst { continue }
      pairs.push(pair)
      if pairs.size == 2 * max_links { cutoff = keep_best(edit pairs, grid, segments, rules) }
    }
  }

  if cutoff is none and pairs.size <= max_links { return true }

  _ = keep_best(edit pairs, grid, segments, rules)
  pairs.sort_by(pair => pair.segment)
  false
}
