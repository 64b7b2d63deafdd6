// Joins the hits of a strip to their partners with vector instructions. It finds the same segments
// as plain_join, and gives up on any strip in which a hit might be near a limit on crowding.
//
// The hits that a column can reach on an outer layer are put in a window, roughly in order of z. A
// hit is compared with a row of them at once, in 16 bits and with some slack. The pairs that pass
// are then measured exactly.
import hint
import masks
import ./detector { Point, Z, half_length, layer_count, max_vertex_z }
import ./grid { Grid, HitIndex, Strip, bin_count, bin_width, column_bins }
import ./segments { Segments, is_within, max_examined, max_partners, row_size, set_bits, void }
import ./span {
  Bend, Span, all_bends, highest_z, lowest_z, max_gap, reach_bits, slope_scale, z_tolerance,
}

// A height is a z without its low bits, and a bucket is a range of heights.
const height_bits = 6
const bucket_bits = 5
const max_height = (half_length >> height_bits) + 1
const bucket_count = 23 * row_size - 1  // That covers the detector, and one more makes whole rows.

inline fn bucket_of(height: i32) -> u16 { u16((height + max_height) >> bucket_bits) }

// There are two windows, for the even layers and the odd ones. A lane is a position in either. Each
// has a row to spare, for a height that nothing is near.
const window_size = max_examined + row_size
const lane_count = 2 * window_size

// The hits are taken a row at a time. Each can have a row of pairs too many before that's noticed.
const pair_capacity = row_size * max_gap * max_partners + 2 * row_size

// The pairs are measured this many at a time.
const block_size = 256

pub data Joiner {
  contents: [Strip?; 2] = [none; 2],
  bucket_starts: [[u16; bucket_count + 1]; 2] = [[0; bucket_count + 1]; 2],  // These are lanes.

  // For each lane. The angles are doubled, and measured from the start of the column.
  angles: [i16; lane_count] = [0; lane_count],
  heights: [i16; lane_count] = [0; lane_count],
  spots: [u64; lane_count] = [0; lane_count],  // The angle again, above the exact z.
  hits: [HitIndex; lane_count] = [0; lane_count],

  // For each pair that has passed the rough test.
  lanes: [u16; pair_capacity] = [0; pair_capacity],
  inner_angles: [i16; pair_capacity] = [0; pair_capacity],
  inner_zs: [Z; pair_capacity] = [0; pair_capacity],

  // For each pair of the block that's being measured.
  ends: [u64; block_size] = [0; block_size],
  turns: [i16; block_size] = [0; block_size],
  bend_indexes: [BendIndex; block_size] = [0; block_size],
  bends: [u64; block_size] = [0; block_size],
}

// Adds the segments that start in a part of one column, or adds none and returns false.
pub fn Joiner.join(edit self, grid: Grid, strip: Strip, edit found: Segments) -> Bool {
  column = strip.first_bin.floor_div(column_bins)
  layer = Int(strip.layer)
  for outer in layer + 1..=min(layer + max_gap, layer_count - 1) {
    if not @fill_window(grid, column, outer) { return false }
  }

  size_before = found.size
  (start, end) = grid.range(strip)
  origin = (column * column_bins).floor_mod(bin_count) * bin_width
  for first in start..end by row_size {
    pair_count = @find_pairs(
      grid,
      first,
      min(end - first, row_size),
      layer,
      origin,
      edit found,
    ) else {
      found.size = size_before
      return false
    }

    @measure(pair_count, layer, edit found)
  }

  true
}

// Returns false if a hit in the column might have too many of the layer's hits to look through.
fn Joiner.fill_window(edit self, grid: Grid, column: Int, layer: Int) -> Bool {
  (left, own, right) = (Strip(column - 1, layer), Strip(column, layer), Strip(column + 1, layer))
  side = layer % 2
  if @contents[side] == own { return true }
  if grid.count(left) + grid.count(own) + grid.count(right) > max_examined { return false }

  gap = min(layer, max_gap)
  margin = Span(layer - gap, gap).max_turn.ceil_div(bin_width)
  strips = [left.last_bins(margin), own, right.first_bins(margin)]

  // Each bucket is counted and then filled from its end, which leaves its start behind.
  @bucket_starts[side].fill(0)
  for strip in strips {
    (start, end) = grid.range(strip)
    count_buckets(grid.hits[start..end], edit @bucket_starts[side])
  }

  end_lane = accumulate(edit @bucket_starts[side], u16(side * window_size))
  for strip in strips {
    (start, end) = grid.range(strip)
    origin = (strip.first_bin.floor_mod(bin_count) - strip.first_bin + own.first_bin) * bin_width
    @place(grid.hits[start..end], HitIndex(start), i32(origin), side)
  }

  @round_spots(side * window_size, end_lane)
  @heights[end_lane..end_lane + row_size].fill(i16.max_value())
  @contents[side] = own
  true
}

fn count_buckets(hits: [Point], edit counts: [u16; bucket_count + 1]) {
  hint.no_inline()
  for hit in hits { counts[bucket_of(hit.z >> height_bits)] += 1 }
}

// Adds `start` and all the counts before it to each count, and returns the last sum. A window is
// too small for a sum to wrap.
simd fn accumulate(edit counts: [u16; bucket_count + 1], start: u16) -> u16 {
  var sum = start
  for at in 0..bucket_count + 1 by row_size {
    var row = [u16(0); row_size]
    for k in 0..row_size { row[k] = counts[at + k] }
    for step in 0..5 {
      before = row
      for k in 0..row_size {
        row[k] = before[k] +% if k >= 1 << step { before[(k - (1 << step)) & 31] } else { 0 }
      }
    }

    for k in 0..row_size { counts[at + k] = row[k] +% sum }
    sum +%= row[row_size - 1]
  }

  sum
}

fn Joiner.place(edit self, hits: [Point], first: HitIndex, origin: i32, side: Int) {
  require 0 <= side < 2

  hint.no_inline()

  for offset, hit in hits {
    edit start = @bucket_starts[side][bucket_of(hit.z >> height_bits)]
    lane = start - 1
    start = lane
    @spots[lane] = u64(u32.wrap(hit.z)) | (u64(u16.wrap(doubled(Int(hit.angle) - origin))) << 32)
    @hits[lane] = HitIndex(first + offset)
  }
}

// Works out the lanes' angles and heights from their spots.
simd fn Joiner.round_spots(edit self, first: Size, end: Size) {
  var at = first
  while at < end and at <= lane_count - row_size {
    for k in 0..row_size { @angles[at + k] = i16.wrap(@spots[at + k] >> 32) }
    for k in 0..row_size { @heights[at + k] = i16.wrap(@spots[at + k] >> height_bits) }
    at += row_size
  }
}

// These wrap every 32.8 degrees. A hit is within 20 of any in its windows, so a turn that has
// wrapped is still too large for a segment.
inline fn doubled(angle: Int) -> i16 { i16.wrap(2 * angle) }

inline fn high_product(a: i16, b: i16) -> i16 { i16((i32(a) * i32(b)) >> 16) }

// A tighter curve is a longer path, so it ends further along the beam. A span's reach is close to a
// parabola in the turn: `gain * square >> 16`, plus something from `least_rest` to `most_rest`.
data Parabola {
  max_turn: i16,  // Doubled.
  gain: i32,
  least_rest: i32,
  most_rest: i32,
  z_margin: i32,  // How far the collision's position and measurement error can move the outer hit.
}

inline fn square_of(turn: i16) -> i16 { high_product(turn, turn) }

const parabolas: List<List<Parabola>> = List.filled_by(
  layer_count,
  layer => List.filled_by(min(max_gap, layer_count - 1 - layer), i => Parabola(Span(layer, i + 1))),
)

fn Parabola.new(span: Span) -> Parabola {
  max_turn = doubled(span.max_turn)
  gain = ((span.most_reach - span.least_reach) << 16) / square_of(max_turn)
  var least = Int.max_value(), most = 0
  for turn, bend in span.bends() {
    rest = bend.reach - ((gain * square_of(doubled(turn))) >> 16)
    (least, most) = (min(least, rest), max(most, rest))
  }

  Parabola {
    max_turn,
    gain: i32(gain),
    least_rest: i32(least),
    most_rest: i32(most),
    z_margin: i32(((max_vertex_z * span.most_reach) >> reach_bits) + z_tolerance + rounding_slack),
  }
}

// More than the rounding in `Targets.new` can lose, in micrometers.
const rounding_slack = 64

// Where a row of hits can have partners on one layer. A partner's height, less `bow` times the
// square of its turn, is from `low` to `low + width`.
data Targets {
  bows: [i16; row_size],
  lows: [i16; row_size],
  widths: [u16; row_size],
  first_buckets: [u16; row_size],
  last_buckets: [u16; row_size],
}

inline fn Targets.new(zs: [Z; row_size], parabola: Parabola) -> Targets {
  var targets = Targets {
    bows: [0; row_size],
    lows: [0; row_size],
    widths: [0; row_size],
    first_buckets: [0; row_size],
    last_buckets: [0; row_size],
  }

  most_square = i32(square_of(parabola.max_turn))
  for k in 0..row_size {
    // Dropping some of z's bits first keeps the products within 32.
    a = ((zs[k] >> 4) * parabola.least_rest) >> (reach_bits - 4)
    b = ((zs[k] >> 4) * parabola.most_rest) >> (reach_bits - 4)
    bow = ((zs[k] >> 8) * parabola.gain) >> (reach_bits + height_bits - 8)
    low = (zs[k] + min(a, b) - parabola.z_margin) >> height_bits
    high = ((zs[k] + max(a, b) + parabola.z_margin) >> height_bits) + 1
    most_bow = (bow * most_square) >> 16
    targets.bows[k] = i16(bow)
    targets.lows[k] = i16(low)
    targets.widths[k] = u16(high - low)
    targets.first_buckets[k] = bucket_of((low + min(most_bow, 0)).clamp(-max_height, max_height))
    targets.last_buckets[k] = bucket_of((high + max(most_bow, 0)).clamp(-max_height, max_height))
  }

  targets
}

// Lists the pairs that pass the rough test, for up to a row of hits, and tells `found` where their
// segments will be. Returns how many there are, or none if a hit might have too many partners.
simd fn Joiner.find_pairs(
  edit self,
  grid: Grid,
  first: Int,
  count: Int,
  layer: Int,
  origin: Int,
  edit found: Segments,
) -> Int? {
  require 0 <= count <= row_size, 0 <= layer < layer_count

  var zs = [Z(0); row_size], angles = [i16(0); row_size]
  for k, hit in grid.hits[first..first + count] {
    zs[k] = hit.z
    angles[k] = doubled(Int(hit.angle) - origin)
  }

  outer_layers = parabolas[layer]
  if outer_layers.is_empty() {
    for hit in first..first + count { found.set_range(hit, found.size, found.size) }
    return 0
  }

  (near, far) = (outer_layers[0], outer_layers[outer_layers.size - 1])
  (near_targets, far_targets) = (Targets(zs, near), Targets(zs, far))
  var end: Size = 0
  for k in 0..count {
    start = end
    end = try @add_partners(end, angles[k], near_targets, k, (layer + 1) % 2, near.max_turn)
    if outer_layers.size > 1 {
      end = try @add_partners(end, angles[k], far_targets, k, layer % 2, far.max_turn)
    }

    var at = start
    loop {
      (angle, z) = (angles[k], zs[k])
      for i in 0..row_size { @inner_angles[at + i] = angle }
      for i in 0..row_size { @inner_zs[at + i] = z }
      at += row_size
      if at >= end { break }
    }

    found.set_range(first + k, found.size + start, found.size + end)
  }

  end
}

// Adds to the lanes from `start` on, and returns where they then end.
inline fn Joiner.add_partners(
  edit self,
  start: Size,
  angle: i16,
  targets: Targets,
  k: Int,
  side: Int,
  max_turn: i16,
) -> Size? {
  var end = start, lane = Int(@bucket_starts[side][targets.first_buckets[k]])
  end_lane = @bucket_starts[side][Int(targets.last_buckets[k]) + 1]
  (bow, low, width) = (targets.bows[k], targets.lows[k], targets.widths[k])
  loop {
    if lane > lane_count - row_size or end > pair_capacity - row_size {
      panic("there's a row to spare")
    }

    var turns = [i16(0); row_size], heights = [i16(0); row_size]
    for i in 0..row_size { turns[i] = @angles[lane + i] -% angle }
    for i in 0..row_size {
      heights[i] = @heights[lane + i] -% high_product(square_of(turns[i]), bow)
    }

    passed = masks.bitmask_x32(
      i => is_within(turns[i], 0 -% max_turn, u16.wrap(max_turn +% max_turn))
        & is_within(heights[i], low, width)
    )
    end = @add_lanes(end, u16(lane), u16.wrap(passed))
    if end_lane > lane + 16 { end = @add_lanes(end, u16(lane + 16), u16(passed >> 16)) }

    if end - start > max_partners { return none }
    lane += row_size
    if lane >= end_lane { return end }
  }
}

// Adds a lane for each set bit, counting from `first`, and returns where the lanes then end.
inline fn Joiner.add_lanes(edit self, start: Size, first: u16, bits: u16) -> Size {
  require start + 16 <= pair_capacity, first < lane_count
  claim start <= result <= start + 16

  (low, high) = (u8.wrap(bits), u8.wrap(bits >> 8))
  middle = start + low.count_ones()
  for i in 0..8 { @lanes[start + i] = first + (set_bits[low][i] & 7) }
  for i in 0..8 { @lanes[middle + i] = first + (set_bits[high][i] & 7) + 8 }
  middle + high.count_ones()
}

// Adds a segment to `found` for each pair, or a void one if it fails the exact test.
fn Joiner.measure(edit self, count: Int, layer: Int, edit found: Segments) {
  var first_bends = [u32(0); 2]
  for gap in 1..=min(max_gap, layer_count - 1 - layer) {
    first_bends[(layer + gap) % 2] = u32(Span(layer, gap).first_bend)
  }

  found.make_room(count + row_size)
  for first in 0..count by block_size {
    size = min(count - first, block_size).round_up(row_size)
    to = found.size + first
    @fetch_ends(first, edit found.outers[to..to + size])
    @index_bends(first, size, first_bends[0], first_bends[1])
    @fetch_bends(size)
    @shape(first, edit found.curvatures[to..to + size], edit found.slopes[to..to + size])
  }

  found.size += count
}

// The steps of measuring take whole rows. What they work out past the last pair is never used.
fn Joiner.fetch_ends(edit self, first: Size, edit outers: [HitIndex]) {
  require outers.size <= block_size, first + outers.size <= pair_capacity

  hint.no_inline()

  var at: Size = 0
  while at + 8 <= outers.size {
    for k in 0..8 {
      lane = @lanes[first + at + k]
      @ends[at + k] = @spots[lane]
      outers[at + k] = @hits[lane]
    }

    at += 8
  }
}

simd fn Joiner.index_bends(
  edit self,
  first: Size,
  size: Size,
  even_bends: BendIndex,
  odd_bends: BendIndex,
) {
  require size <= block_size, first + size <= pair_capacity

  var at: Size = 0
  while at + row_size <= size {
    var turns = [i16(0); row_size]
    for k in 0..row_size {
      turns[k] = i16.wrap(@ends[at + k] >> 32) -% @inner_angles[first + at + k]
    }

    for k in 0..row_size { @turns[at + k] = turns[k] }
    for k in 0..row_size {
      first_bend = if @lanes[first + at + k] < window_size { even_bends } else { odd_bends }
      turn = u16.wrap(max(turns[k], 0 -% turns[k])) >> 1

      // Only the leftovers past the last pair can be out of range.
      @bend_indexes[at + k] = BendIndex(min(first_bend + u32(turn), u32(bend_count - 1)))
    }

    at += row_size
  }
}

fn Joiner.fetch_bends(edit self, size: Size) {
  require size <= block_size

  hint.no_inline()

  var at: Size = 0
  while at + 8 <= size {
    for k in 0..8 { @bends[at + k] = packed_bends[@bend_indexes[at + k]] }
    at += 8
  }
}

simd fn Joiner.shape(self, first: Size, edit curvatures: [i16], edit slopes: [i16]) {
  require slopes.size == curvatures.size,
    slopes.size <= block_size,
    first + slopes.size <= pair_capacity

  var at: Size = 0
  while at + 16 <= slopes.size {
    var zs = [Z(0); 16], rises = [i32(0); 16], lengths = [i32(0); 16], rests = [i32(0); 16]
    for k in 0..16 { zs[k] = @inner_zs[first + at + k] }
    for k in 0..16 { rises[k] = i32.wrap(@ends[at + k]) - zs[k] }
    for k in 0..16 { lengths[k] = i32.wrap(@bends[at + k]) }
    for k in 0..16 { rests[k] = i32.wrap(@bends[at + k] >> 32) }
    for k in 0..16 {
      (reach, curvature) = (rests[k] & 0xffff, rests[k] >> 16)
      lowest = scaled(zs[k] - max_vertex_z, reach) - z_tolerance
      highest = scaled(zs[k] + max_vertex_z, reach) + z_tolerance
      signed = if i32(@turns[at + k]) < 0 { -curvature } else { curvature }
      rests[k] = if (rises[k] >= lowest) & (rises[k] <= highest) { signed } else { i32(void) }
    }

    for k in 0..16 { curvatures[at + k] = i16.wrap(rests[k]) }
    for k in 0..16 { slopes[at + k] = i16.wrap(slope_of(rises[k], lengths[k])) }
    at += 16
  }
}

// Returns `rise * slope_scale / length`. Vectors can't divide integers, so it starts from an
// estimate that's right or one too large, and corrects that by the remainder, which fits in 32
// bits.
inline fn slope_of(rise: i32, length: i32) -> i32 {
  size = max(rise, 0 -% rise)
  estimate = i32((F32(size) * F32(slope_scale) / F32(length) + 0.5).to_int_clamped(0, 1 << 30))
  slope = estimate +% ((size *% slope_scale -% estimate *% length) >> 31)
  if rise < 0 { 0 -% slope } else { slope }
}

// Returns `z * reach >> reach_bits`, with no step that needs over 32 bits.
inline fn scaled(z: i32, reach: i32) -> i32 {
  (z >> reach_bits) * reach + (((z & ((1 << reach_bits) - 1)) * reach) >> reach_bits)
}

const packed_bends: List<u64> =
  all_bends().map(bend => u64(bend.length) | (u64(bend.reach) << 32) | (u64(bend.curvature) << 48))

const bend_count = packed_bends.size

type BendIndex = u32 where it < bend_count
