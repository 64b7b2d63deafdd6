// Links each segment to the ones that continue it, with the same curvature and the same slope.
import masks
import ./automaton { Batch, Link }
import ./detector { Layer }
import ./grid { Grid, HitIndex }
import ./roughness { Tolerance, Weights, max_roughness, weights }
import ./segments { Segments, row_size }

// Only this many links may start at one hit, so that piles of hits can't swamp the automaton.
pub const max_links = 64

// What's needed to judge the links that start on one layer.
data Rules {
  weights: [Weights; 4],
  later_layers: [HitIndex; 3],  // The first hits of the layers that are 2, 3 and 4 further out.
}

// Two positions in `Segments`. `next` starts at the hit where `segment` ends.
data Pair { segment: u32, next: u32, roughness: u16 }

// Returns how many layers a link skips, from its last hit.
inline fn Rules.skips(self, last: HitIndex) -> Int {
  Int(last >= @later_layers[1]) + Int(last >= @later_layers[2])
}

inline fn Rules.roughness(self, segments: Segments, segment: Int, next: Int) -> Int {
  gaps = Int(segments.outers[segment] >= @later_layers[0]) + @skips(segments.outers[next])
  @weights[gaps].roughness(
    Int(segments.curvatures[next]) - segments.curvatures[segment],
    segments.slopes[next] -% segments.slopes[segment],
  )
}

// Bit `k` of `nexts` is set if the segment at `first_next + k` may continue `segment`.
data Match { segment: u32, first_next: u32, nexts: u32 }

// The lists are scratch space, and only ever grow.
pub type Linker {
  grid: read Grid,
  matches: List<Match> = [],
  pairs: List<Pair> = [],
  inners: List<u16> = [],
}

pub fn Linker.new(grid: Grid) -> Linker { Linker { grid } }

// Returns the links that start at some consecutive hits of a layer, and how many of those hits had
// too many. Their segments have to come together, in order.
pub fn Linker.link(
  edit self,
  segments: Segments,
  layer: Layer,
  first_hit: Int,
  end_hit: Int,
) -> (Batch, Int) {
  var rules = Rules { weights: weights[layer], later_layers: [0; 3] }
  for i, edit start in rules.later_layers { start = HitIndex(@grid.layer_start(layer + 2 + i)) }

  (first, end) = (segments.range(first_hit).0, segments.range(end_hit - 1).1)
  @inners.grow_to(end - first + row_size, 0)
  list_inners(segments.counts[first_hit..end_hit], edit @inners)

  var batch = Batch { layer, first_hit: HitIndex(first_hit) }
  limit = max_links * (end_hit - first_hit)
  if find_matches(segments, first, end, Tolerance(layer), edit @matches, limit)
      is some((match_count, pair_count)) {
    @pairs.grow_to(pair_count, Pair { segment: 0, next: 0, roughness: 0 })
    kept = judge(segments, rules, @matches[..match_count], edit @pairs[..pair_count])
    if not may_be_crowded(@pairs[..kept], @inners, first) {
      fill(edit batch, @pairs[..kept], segments, @inners, first)
      return (batch, 0)
    }
  }

  var pairs = List<Pair>(), crowded_count = 0
  for hit in first_hit..end_hit {
    if not link_hit(@grid, segments, rules, hit, edit pairs) { crowded_count += 1 }
  }

  fill(edit batch, pairs, segments, @inners, first)
  (batch, crowded_count)
}

// Lists each segment's inner hit, counting from the first, given how many segments each hit has.
simd fn list_inners(counts: [u8], edit inners: [u16]) {
  var at: Size = 0
  for hit, count in counts {
    end = at + count
    loop {
      edit row = inners[at..at + row_size]
      for k in 0..row_size { row[k] = u16.wrap(hit) }

      at += row_size
      if at >= end { break }
    }

    at = end
  }
}

// Says whether `value` is from `low` to `low + width`, in wrapping arithmetic.
inline fn is_within(value: i16, low: i16, width: u16) -> Bool { u16.wrap(value -% low) <= width }

// Compares each segment in `first..end` with a row of its successors at once. Returns how many
// matches and pairs of segments that found, or none if there are over `limit` pairs.
simd fn find_matches(
  segments: Segments,
  first: Int,
  end: Int,
  tolerance: Tolerance,
  edit matches: List<Match>,
  limit: Int,
) -> (Int, Int)? {
  (bend_width, kink_width) = (2 * u16(tolerance.bend), 2 * u16(tolerance.kink))
  var match_count: Size = 0, pair_count = 0
  for segment in first..end {
    (first_next, end_next) = segments.range(segments.outers[segment])
    curvature = segments.curvatures[segment] -% tolerance.bend
    slope = segments.slopes[segment] -% tolerance.kink
    var at = first_next
    loop {
      (curvatures, slopes) =
        (segments.curvatures[at..at + row_size], segments.slopes[at..at + row_size])
      near = masks.bitmask_x32(
        k => is_within(curvatures[k], curvature, bend_width)
          & is_within(slopes[k], slope, kink_width)
      )
      nexts = u32.wrap(u64(near) & ((u64(1) << min(end_next - at, row_size)) - 1))
      if match_count >= matches.size {
        matches.grow_to(2 * match_count + 256, Match { segment: 0, first_next: 0, nexts: 0 })
      }

      matches[match_count] = Match { segment: u32(segment), first_next: u32(at), nexts }
      match_count += Int(nexts != 0)
      pair_count += nexts.count_ones()
      at += row_size
      if at >= end_next { break }
    }
  }

  if pair_count > limit { none } else { (match_count, pair_count) }
}

// Takes a place in `pairs` for each bit of the matches. Puts those that are smooth enough at the
// front, and returns how many they are.
simd fn judge(segments: Segments, rules: Rules, matches: [Match], edit pairs: [Pair]) -> Int {
  var kept: Size = 0
  for found in matches {
    var nexts = found.nexts
    while nexts != 0 {
      next = found.first_next + u32(nexts.trailing_zeros())
      nexts &= nexts - 1
      roughness = rules.roughness(segments, found.segment, next)
      pairs[kept] = Pair { segment: found.segment, next, roughness: u16.wrap(roughness) }
      kept += Int(roughness <= max_roughness)
    }
  }

  kept
}

// Looks at a sample of the pairs, which is dense enough to notice any hit with too many.
fn may_be_crowded(pairs: [Pair], inners: [u16], first: Int) -> Bool {
  step = max_links / 4
  for i in 0..pairs.size - 3 * step by step {
    if inners[pairs[i].segment - first] == inners[pairs[i + 3 * step].segment - first] {
      return true
    }
  }

  false
}

// Gives a batch a link for each pair, and a cell for each run of pairs that start the same way.
fn fill(edit batch: Batch, pairs: [Pair], segments: Segments, inners: [u16], first: Int) {
  var cell_segments = List.filled(pairs.size + 1, u32(0))
  var cell_count = 0
  var previous = u32.max_value()
  batch.links = List.filled(pairs.size, Link { next: 0, cell: 0, roughness: 0 })
  for i, pair in pairs {
    cell_segments[cell_count] = pair.segment
    cell_count += Int(pair.segment != previous)
    previous = pair.segment
    batch.links[i] = Link {
      next: segments.outers[pair.next],
      cell: u16(cell_count - 1),
      roughness: pair.roughness,
    }
  }

  batch.inners = cell_segments[..cell_count].map(segment => inners[segment - first])
  batch.outers = cell_segments[..cell_count].map(segment => segments.outers[segment])
}

// Orders one hit's links, best first. Those that skip fewer layers can lead to longer chains. The
// last two parts are the numbers of a link's other hits.
type Rank = (Int, u16, Int, Int)

inline fn rank(pair: Pair, grid: Grid, segments: Segments, rules: Rules) -> Rank {
  (middle, last) = (segments.outers[pair.segment], segments.outers[pair.next])
  (rules.skips(last), pair.roughness, grid.hits[middle].number, grid.hits[last].number)
}

// Keeps the best of `pairs[start..]`, and returns the rank of the worst that it kept.
fn keep_best(
  edit pairs: List<Pair>,
  start: Int,
  grid: Grid,
  segments: Segments,
  rules: Rules,
) -> Rank {
  pairs[start..].sort_by(pair => rank(pair, grid, segments, rules))
  pairs.truncate(start + max_links)
  rank(pairs[pairs.size - 1], grid, segments, rules)
}

// Adds the links that start at a hit, a pair at a time. Returns false if it had to leave some out.
fn link_hit(
  grid: Grid,
  segments: Segments,
  rules: Rules,
  hit: Int,
  edit pairs: List<Pair>,
) -> Bool {
  start = pairs.size
  var cutoff: Rank? = none
  (first, end) = segments.range(hit)
  for segment in first..end {
    (first_next, end_next) = segments.range(segments.outers[segment])
    for next in first_next..end_next {
      roughness = rules.roughness(segments, segment, next)
      if roughness > max_roughness { continue }

      pair = Pair { segment: u32(segment), next: u32(next), roughness: u16(roughness) }
      if cutoff is some(worst) and rank(pair, grid, segments, rules) > worst { continue }
      pairs.push(pair)
      if pairs.size - start == 2 * max_links {
        cutoff = keep_best(edit pairs, start, grid, segments, rules)
      }
    }
  }

  if cutoff is none and pairs.size - start <= max_links { return true }

  _ = keep_best(edit pairs, start, grid, segments, rules)
  pairs[start..].sort_by(pair => pair.segment)
  false
}
