// Measures the pairs that have passed the rough test, with the same answers as `Span.shape`. Loops
// that look things up a pair at a time take turns with vector loops.
part of quick_join

import ./segments { void }
import ./span { Bend, all_bends, slope_scale }

// Adds a segment to `found` for each pair, or a void one if it fails the exact test.
fn Joiner.measure(edit self, count: Int, layer: Int, edit found: Segments) {
  var first_bends = [u32(0); 2]
  for gap in 1..=min(max_gap, layer_count - 1 - layer) {
    first_bends[(layer + gap) % 2] = u32(Span(layer, gap).first_bend)
  }

  found.make_room(count + row_size)
  for first in 0..count by block_size {
    size = min(count - first, block_size).round_up(row_size)
    to = found.size + first
    @fetch_ends(first, edit found.outers[to..to + size])
    @index_bends(first, size, first_bends[0], first_bends[1])
    @fetch_bends(size)
    @shape(first, edit found.curvatures[to..to + size], edit found.slopes[to..to + size])
  }

  found.size += count
}

// The steps of measuring take whole rows. What they work out past the last pair is never used.
fn Joiner.fetch_ends(edit self, first: Size, edit outers: [HitIndex]) {
  require outers.size <= block_size, first + outers.size <= pair_capacity

  var at: Size = 0
  while at + 8 <= outers.size {
    for k in 0..8 {
      lane = @lanes[first + at + k]
      @ends[at + k] = @spots[lane]
      outers[at + k] = @hits[lane]
    }

    at += 8
  }
}

simd fn Joiner.index_bends(
  edit self,
  first: Size,
  size: Size,
  even_bends: BendIndex,
  odd_bends: BendIndex,
) {
  require size <= block_size, first + size <= pair_capacity

  var at: Size = 0
  while at + row_size <= size {
    var turns = [i16(0); row_size]
    for k in 0..row_size {
      turns[k] = i16.wrap(@ends[at + k] >> 32) -% @inner_angles[first + at + k]
    }

    for k in 0..row_size { @turns[at + k] = turns[k] }
    for k in 0..row_size {
      first_bend = if @lanes[first + at + k] < window_size { even_bends } else { odd_bends }
      turn = u16.wrap(max(turns[k], 0 -% turns[k])) >> 1

      // Only the leftovers past the last pair can be out of range.
      @bend_indexes[at + k] = BendIndex(min(first_bend + u32(turn), u32(bend_count - 1)))
    }

    at += row_size
  }
}

fn Joiner.fetch_bends(edit self, size: Size) {
  require size <= block_size

  var at: Size = 0
  while at + 8 <= size {
    for k in 0..8 { @bends[at + k] = packed_bends[@bend_indexes[at + k]] }
    at += 8
  }
}

simd fn Joiner.shape(self, first: Size, edit curvatures: [i16], edit slopes: [i16]) {
  require slopes.size == curvatures.size,
    slopes.size <= block_size,
    first + slopes.size <= pair_capacity

  var at: Size = 0
  while at + 16 <= slopes.size {
    var zs = [Z(0); 16], rises = [i32(0); 16], lengths = [i32(0); 16], rests = [i32(0); 16]
    for k in 0..16 { zs[k] = @inner_zs[first + at + k] }
    for k in 0..16 { rises[k] = i32.wrap(@ends[at + k]) - zs[k] }
    for k in 0..16 { lengths[k] = i32.wrap(@bends[at + k]) }
    for k in 0..16 { rests[k] = i32.wrap(@bends[at + k] >> 32) }
    for k in 0..16 {
      rests[k] = curvature_of(zs[k], rises[k], @turns[at + k], rests[k])
    }

    for k in 0..16 { curvatures[at + k] = i16.wrap(rests[k]) }
    for k in 0..16 { slopes[at + k] = i16.wrap(slope_of(rises[k], lengths[k])) }
    at += 16
  }
}

// Returns a pair's curvature, or `void` if it doesn't point to the collision. `rest` is the upper
// half of its packed bend.
inline fn curvature_of(z: Z, rise: i32, turn: i16, rest: i32) -> i32 {
  (reach, curvature) = (rest & 0xffff, rest >> 16)
  lowest = scaled(z - max_vertex_z, reach) - z_tolerance
  highest = scaled(z + max_vertex_z, reach) + z_tolerance
  signed = if i32(turn) < 0 { -curvature } else { curvature }
  if (rise >= lowest) & (rise <= highest) { signed } else { i32(void) }
}

// Returns `rise * slope_scale / length`. Vectors can't divide integers, so it starts from an
// estimate that's right or one too large, and corrects that by the remainder, which fits in 32
// bits.
inline fn slope_of(rise: i32, length: i32) -> i32 {
  spec is_in_range = -800_000 <= rise <= 800_000 and 50_000 <= length <= 130_000
  claim if is_in_range { result == Int(rise) * slope_scale / length }

  size = max(rise, 0 -% rise)
  estimate = estimated_slope(size, length)
  slope = estimate +% ((size *% slope_scale -% estimate *% length) >> 31)
  if rise < 0 { 0 -% slope } else { slope }
}

inline fn estimated_slope(size: i32, length: i32) -> i32 {
  claim if 0 <= size <= 800_000 and 50_000 <= length <= 130_000 {
    -Int(length) <= Int(size) * slope_scale - Int(result) * length < length
  }

  i32((F32(size) * F32(slope_scale) / F32(length) + 0.5).to_int_clamped(0, 1 << 30))
}

// No step of this needs over 32 bits.
inline fn scaled(z: i32, reach: i32) -> i32 {
  claim result == (Int(z) * reach) >> reach_bits

  (z >> reach_bits) * reach + (((z & ((1 << reach_bits) - 1)) * reach) >> reach_bits)
}

fn packed(bend: Bend) -> u64 {
  u64(bend.length) | (u64(bend.reach) << 32) | (u64(bend.curvature) << 48)
}

const packed_bends: List<u64> = all_bends().map(packed)

const bend_count = packed_bends.size

type BendIndex = u32 where it < bend_count
