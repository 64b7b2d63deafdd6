// Links each segment to the ones that continue it, with the same curvature and the same slope.
import arrays
import hint
import masks
import ./automaton { Batch, Link }
import ./detector { Layer }
import ./grid { Grid, HitIndex }
import ./roughness { Tolerance, Weights, max_roughness, weights }
import ./segments { Segments, is_within, max_partners, row_size, set_bits, void }

// Only this many links may start at one hit, so that piles of hits can't swamp the automaton.
pub const max_links = 64

// What's needed to judge the links that start on one layer.
data Rules {
  weights: [Weights; 4],
  later_layers: [HitIndex; 3],  // The first hits of the layers that are 2, 3 and 4 further out.
}

// Two positions in `Segments`. `next` starts at the hit where `segment` ends.
data Pair { segment: u32, next: u32, roughness: u16 }

// Returns how many layers a link skips, from its last hit.
inline fn Rules.skips(self, last: HitIndex) -> Int {
  Int(last >= @later_layers[1]) + Int(last >= @later_layers[2])
}

inline fn Rules.roughness(self, segments: Segments, segment: Int, next: Int) -> Int {
  gaps = Int(segments.outers[segment] >= @later_layers[0]) + @skips(segments.outers[next])
  @weights[gaps].roughness(
    Int(segments.curvatures[next]) - segments.curvatures[segment],
    segments.slopes[next] -% segments.slopes[segment],
  )
}

// Segments are linked this many at a time.
const block_size = 256

// It's too crowded for the quick way if a block has nearly this many links.
const link_capacity = 2048

data Block {
  // For each segment. Bit `k` is set if its `k`th successor is worth a closer look. The last bit
  // stands for all the successors from there on.
  matches: [u32; block_size] = [0; block_size],
  first_nexts: [u32; block_size] = [0; block_size],

  // The positions of the segments that have any matches, and then of those that have any links.
  matched: [u16; block_size + 8] = [0; block_size + 8],
  cell_segments: [u8; block_size] = [0; block_size],

  // What the block adds to its batch.
  links: [Link; link_capacity] = [Link { last: 0, cell: 0, roughness: 0 }; link_capacity],
  link_count: Size = 0,
  inners: [u16; block_size] = [0; block_size],
  outers: [HitIndex; block_size] = [0; block_size],
  cell_count: Size = 0,
}

// Its fields are scratch space.
pub type Linker {
  block: Box<Block> = Box.of(Block {}),
  batch: Batch = Batch { layer: 0, first_hit: 0 },
  inners: List<u16> = [],
}

pub fn Linker.new() -> Linker { Linker {} }

// Returns the links that start at some consecutive hits of a layer, and how many of those hits had
// too many. Their segments have to come together, in order.
pub fn Linker.link(
  edit self,
  grid: Grid,
  segments: Segments,
  layer: Layer,
  first_hit: Int,
  end_hit: Int,
) -> (Batch, Int) {
  var rules = Rules { weights: weights[layer], later_layers: [0; 3] }
  for i, edit start in rules.later_layers { start = HitIndex(grid.layer_start(layer + 2 + i)) }

  (@batch.layer, @batch.first_hit) = (layer, HitIndex(first_hit))
  if @link_quickly(segments, rules, first_hit, end_hit) { return (@batch, 0) }

  var batch = Batch { layer, first_hit: HitIndex(first_hit) }
  var pairs = List<Pair>()
  var crowded_count = 0
  for hit in first_hit..end_hit {
    pairs.clear()
    if not link_hit(grid, segments, rules, hit, edit pairs) { crowded_count += 1 }
    for i, pair in pairs {
      if i == 0 or pair.segment != pairs[i - 1].segment {
        batch.inners.push(u16(hit - first_hit))
        batch.outers.push(segments.outers[pair.segment])
      }

      cell = u16(batch.inners.size - 1)
      batch.links.push(Link { last: segments.outers[pair.next], cell, roughness: pair.roughness })
    }
  }

  (batch, crowded_count)
}

// Fills `batch`, or returns false if a hit might have too many links.
fn Linker.link_quickly(
  edit self,
  segments: Segments,
  rules: Rules,
  first_hit: Int,
  end_hit: Int,
) -> Bool {
  (first, end) = (segments.range(first_hit).0, segments.range(end_hit - 1).1)
  @inners.grow_to(end - first + row_size, 0)
  list_inners(segments.counts[first_hit..end_hit], edit @inners)
  @batch.inners.clear()
  @batch.outers.clear()
  @batch.links.clear()
  tolerance = Tolerance(@batch.layer)
  for start in first..end by block_size {
    size = min(end - start, block_size)
    @block.find_matches(segments, start, size, tolerance)
    if not @block.judge(
      segments,
      rules,
      start,
      @inners[start - first..][..size],
      u16(@batch.inners.size),
    ) {
      return false
    }

    @batch.inners.extend(@block.inners[..@block.cell_count])
    @batch.outers.extend(@block.outers[..@block.cell_count])
    @batch.links.extend(@block.links[..@block.link_count])
    if @batch.links.size > max_links * (end_hit - first_hit) { return false }
  }

  not may_be_crowded(@batch)
}

// Lists each segment's inner hit, counting from the first, given how many segments each hit has.
simd fn list_inners(counts: [u8], edit inners: [u16]) {
  var at: Size = 0
  for hit, count in counts {
    (inner, end) = (u16(hit), at + count)
    loop {
      edit row = inners[at..at + row_size]
      for k in 0..row_size { row[k] = inner }

      at += row_size
      if at >= end { break }
    }

    at = end
  }
}

// `first_bits[n]` has a bit for each of a hit's `n` segments that fits in a row.
const first_bits: [u32; 256] = arrays.filled_by(n => u32((1 << min(n, row_size)) - 1))

// Compares each of a block's segments with a row of its successors at once.
simd fn Block.find_matches(
  edit self,
  segments: Segments,
  first: Size,
  size: Size,
  tolerance: Tolerance,
) {
  require size <= block_size
  require segments.slopes.size == segments.curvatures.size,
    segments.counts.size == segments.starts.size

  // Anything is within the last lane's widths, so its bit is set if there's a successor there.
  var bend_widths = [2 * u16(tolerance.bend); row_size]
  var kink_widths = [2 * u16(tolerance.kink); row_size]
  for k in 0..row_size {
    bend_widths[k] |= if k == row_size - 1 { 0xffff } else { 0 }
  }

  for k in 0..row_size {
    kink_widths[k] |= if k == row_size - 1 { 0xffff } else { 0 }
  }

  var most_curvatures = [i16(0); block_size], most_slopes = [i16(0); block_size]
  for i, curvature in segments.curvatures[first..first + size] {
    most_curvatures[i] = curvature +% tolerance.bend
  }

  for i, slope in segments.slopes[first..first + size] { most_slopes[i] = slope +% tolerance.kink }

  if size < block_size { @matches.fill(0) }
  (dropped, last_start) = (u32(segments.dropped), segments.curvatures.size - row_size)
  for i, outer in segments.outers[first..first + size] {
    at = Int(segments.starts[outer] - dropped)
    if at > last_start { panic("a row is spare") }
    (curvature, slope) = (most_curvatures[i], most_slopes[i])
    near = masks.bitmask_x32(
      k => is_within(curvature, segments.curvatures[at + k], bend_widths[k])
        & is_within(slope, segments.slopes[at + k], kink_widths[k])
    )
    @matches[i] = near & first_bits[segments.counts[outer]]
    @first_nexts[i] = u32(at)
  }

  for i, curvature in segments.curvatures[first..first + size] {
    @matches[i] = if curvature == void { 0 } else { @matches[i] }
  }
}

// Makes links of the matches that are smooth enough. Returns false if there isn't room for them.
simd fn Block.judge(
  edit self,
  segments: Segments,
  rules: Rules,
  first: Size,
  inners: [u16],
  first_cell: u16,
) -> Bool {
  require inners.size <= block_size
  require segments.slopes.size == segments.outers.size,
    segments.curvatures.size == segments.outers.size

  // The segments that matched are listed first, so that the loop below has less to remember.
  var match_count: Size = 0
  for part in 0..block_size by 8 {
    var matched: u32 = 0
    for k in 0..8 {
      matched |= if @matches[part + k] != 0 { u32(1) << k } else { 0 }
    }

    for k in 0..8 { @matched[match_count + k] = set_bits[matched][k] | u16(part) }

    match_count += matched.count_ones()
  }

  (curvatures, slopes, outers) = (segments.curvatures[..], segments.slopes[..], segments.outers[..])
  var link_count: Size = 0, cell_count: Size = 0
  for position in @matched[..match_count] {
    i = u8(position)
    (curvature, slope, outer) = (curvatures[first + i], slopes[first + i], outers[first + i])
    if link_count > link_capacity - 2 * max_partners { return false }

    skips = Int(outer >= rules.later_layers[0])
    (further, pair) = (rules.later_layers[1 + skips], rules.weights[2 * skips..2 * skips + 2])
    first_next = Int(@first_nexts[i])
    (cell, count_before) = (u16(first_cell + cell_count), link_count)
    var nexts = @matches[i]
    loop {
      next = first_next + nexts.trailing_zeros()
      last = outers[next]
      roughness = pair[Int(last >= further)].roughness(
        Int(curvatures[next]) - curvature,
        slopes[next] -% slope,
      )

      // A link that's too rough, and may not fit in 16 bits, is overwritten by the next.
      @links[link_count] = Link { last, cell, roughness: u16.wrap(roughness) }
      link_count += Int(roughness <= max_roughness)
      nexts = u32(masks.clear_first_set_bit(nexts))
      if nexts == 0 { break }
    }

    if @matches[i] >> (row_size - 1) != 0 {
      hint.cold_path()
      for next in first_next + row_size..first_next + segments.counts[outer] {
        roughness = rules.roughness(segments, first + i, next)
        if roughness > max_roughness { continue }
        @links[link_count] = Link { last: outers[next], cell, roughness: u16(roughness) }
        link_count += 1
      }
    }

    @cell_segments[cell_count] = i
    cell_count += Int(link_count > count_before)
  }

  (@link_count, @cell_count) = (link_count, cell_count)
  own_outers = outers[first..first + inners.size]
  for index, i in @cell_segments[..@cell_count] {
    (@inners[index], @outers[index]) = (inners[i], own_outers[i])
  }

  true
}

// Looks at a sample of the links, which is dense enough to notice any hit with too many.
fn may_be_crowded(batch: Batch) -> Bool {
  step = max_links / 4
  for i in 0..batch.links.size - 3 * step by step {
    if batch.inners[batch.links[i].cell] == batch.inners[batch.links[i + 3 * step].cell] {
      return true
    }
  }

  false
}

// Orders one hit's links, best first. Those that skip fewer layers can lead to longer chains. The
// last two parts are the numbers of a link's other hits.
type Rank = (Int, u16, Int, Int)

inline fn rank(pair: Pair, grid: Grid, segments: Segments, rules: Rules) -> Rank {
  (middle, last) = (segments.outers[pair.segment], segments.outers[pair.next])
  (rules.skips(last), pair.roughness, grid.hits[middle].number, grid.hits[last].number)
}

// Keeps the best of `pairs[start..]`, and returns the rank of the worst that it kept.
fn keep_best(
  edit pairs: List<Pair>,
  start: Int,
  grid: Grid,
  segments: Segments,
  rules: Rules,
) -> Rank {
  pairs[start..].sort_by(pair => rank(pair, grid, segments, rules))
  pairs.truncate(start + max_links)
  rank(pairs[pairs.size - 1], grid, segments, rules)
}

// Adds the links that start at a hit, a pair at a time. Returns false if it had to leave some out.
fn link_hit(
  grid: Grid,
  segments: Segments,
  rules: Rules,
  hit: Int,
  edit pairs: List<Pair>,
) -> Bool {
  start = pairs.size
  var cutoff: Rank? = none
  (first, end) = segments.range(hit)
  for segment in first..end {
    (first_next, end_next) = segments.range(segments.outers[segment])
    for next in first_next..end_next {
      roughness = rules.roughness(segments, segment, next)
      if roughness > max_roughness or segments.curvatures[next] == void { continue }

      pair = Pair { segment: u32(segment), next: u32(next), roughness: u16(roughness) }
      if cutoff is some(worst) and rank(pair, grid, segments, rules) > worst { continue }
      pairs.push(pair)
      if pairs.size - start == 2 * max_links {
        cutoff = keep_best(edit pairs, start, grid, segments, rules)
      }
    }
  }

  if cutoff is none and pairs.size - start <= max_links { return true }

  _ = keep_best(edit pairs, start, grid, segments, rules)
  pairs[start..].sort_by(pair => pair.segment)
  false
}
