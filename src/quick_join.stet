// Joins the hits of a strip to their partners with vector instructions. It finds the same segments
// as plain_join, and gives up on any strip in which a hit might be near a limit on crowding.
//
// The hits that a column can reach on an outer layer are put in a window, roughly in order of z. A
// hit is compared with a row of them at once, in 16 bits and with some slack. The pairs that pass
// are then measured exactly.
part rough_pairs, exact_pairs, proofs/quick_join

import ./detector { Point, Z, half_length, layer_count }
import ./grid { Grid, HitIndex, Strip, bin_count, bin_width, column_bins }
import ./segments { Segments, max_examined, max_partners, row_size }
import ./span { Gap, Span, max_gap }

// A height is a z without its low bits, and a bucket is a range of heights.
const height_bits = 6
const bucket_bits = 5
const max_height = (half_length >> height_bits) + 1
const bucket_count = 23 * row_size - 1  // That covers the detector, and one more makes whole rows.

inline fn bucket_of(height: i32) -> u16 { u16((height + max_height) >> bucket_bits) }

// There are two windows, for the even layers and the odd ones. A lane is a position in either. Each
// has a row to spare, for a height that nothing is near.
const window_size = max_examined + row_size
const lane_count = 2 * window_size

// The hits are taken a row at a time. Each can have a row of pairs too many before that's noticed.
const pair_capacity = row_size * max_gap * max_partners + 2 * row_size

// The pairs are measured this many at a time.
const block_size = 256

pub data Joiner {
  contents: [Strip?; 2] = [none; 2],
  bucket_starts: [[u16; bucket_count + 1]; 2] = [[0; bucket_count + 1]; 2],  // These are lanes.

  // For each lane. The angles are doubled, and measured from the start of the column.
  angles: [i16; lane_count] = [0; lane_count],
  heights: [i16; lane_count] = [0; lane_count],
  spots: [u64; lane_count] = [0; lane_count],  // The angle again, above the exact z.
  hits: [HitIndex; lane_count] = [0; lane_count],

  // For each pair that has passed the rough test.
  lanes: [u16; pair_capacity] = [0; pair_capacity],
  inner_angles: [i16; pair_capacity] = [0; pair_capacity],
  inner_zs: [Z; pair_capacity] = [0; pair_capacity],

  // For each pair of the block that's being measured.
  ends: [u64; block_size] = [0; block_size],
  turns: [i16; block_size] = [0; block_size],
  bend_indexes: [BendIndex; block_size] = [0; block_size],
  bends: [u64; block_size] = [0; block_size],
}

// Adds the segments that start in a part of one column, or adds none and returns false.
pub fn Joiner.join(edit self, grid: Grid, strip: Strip, edit found: Segments) -> Bool {
  column = strip.first_bin.floor_div(column_bins)
  layer = Int(strip.layer)
  for outer in layer + 1..=min(layer + max_gap, layer_count - 1) {
    if not @fill_window(grid, column, outer) { return false }
  }

  size_before = found.size
  (start, end) = grid.range(strip)
  origin = (column * column_bins).floor_mod(bin_count) * bin_width
  for first in start..end by row_size {
    pair_count = @find_pairs(
      grid,
      first,
      min(end - first, row_size),
      layer,
      origin,
      edit found,
    ) else {
      found.size = size_before
      return false
    }

    @measure(pair_count, layer, edit found)
  }

  true
}

// Returns false if a hit in the column might have too many of the layer's hits to look through.
fn Joiner.fill_window(edit self, grid: Grid, column: Int, layer: Int) -> Bool {
  (left, own, right) = (Strip(column - 1, layer), Strip(column, layer), Strip(column + 1, layer))
  side = layer % 2
  if @contents[side] == own { return true }
  if grid.count(left) + grid.count(own) + grid.count(right) > max_examined { return false }

  gap = min(layer, max_gap)
  margin = Span(layer - gap, gap).max_turn.ceil_div(bin_width)
  strips = [left.last_bins(margin), own, right.first_bins(margin)]

  // Each bucket is counted and then filled from its end, which leaves its start behind.
  @bucket_starts[side].fill(0)
  for strip in strips {
    (start, end) = grid.range(strip)
    count_buckets(grid.hits[start..end], edit @bucket_starts[side])
  }

  end_lane = accumulate(edit @bucket_starts[side], u16(side * window_size))
  for strip in strips {
    (start, end) = grid.range(strip)
    origin = (strip.first_bin.floor_mod(bin_count) - strip.first_bin + own.first_bin) * bin_width
    @place(grid.hits[start..end], HitIndex(start), i32(origin), side)
  }

  @round_spots(side * window_size, end_lane)
  @heights[end_lane..end_lane + row_size].fill(i16.max_value())
  @contents[side] = own
  true
}

fn count_buckets(hits: [Point], edit counts: [u16; bucket_count + 1]) {
  for hit in hits { counts[bucket_of(hit.z >> height_bits)] += 1 }
}

// Adds `start` and all the counts before it to each count, and returns the last sum. A window is
// too small for a sum to wrap.
simd fn accumulate(edit counts: [u16; bucket_count + 1], start: u16) -> u16 {
  var sum = start
  for at in 0..bucket_count + 1 by row_size {
    var row = [u16(0); row_size]
    for k in 0..row_size { row[k] = counts[at + k] }
    for step in 0..5 {
      before = row
      for k in 0..row_size {
        row[k] = before[k] +% if k >= 1 << step { before[(k - (1 << step)) & 31] } else { 0 }
      }
    }

    for k in 0..row_size { counts[at + k] = row[k] +% sum }
    sum +%= row[row_size - 1]
  }

  sum
}

fn Joiner.place(edit self, hits: [Point], first: HitIndex, origin: i32, side: Int) {
  require 0 <= side < 2

  for offset, hit in hits {
    edit start = @bucket_starts[side][bucket_of(hit.z >> height_bits)]
    lane = start - 1
    start = lane
    @spots[lane] = u64(u32.wrap(hit.z)) | (u64(u16.wrap(doubled(Int(hit.angle) - origin))) << 32)
    @hits[lane] = HitIndex(first + offset)
  }
}

// Works out the lanes' angles and heights from their spots.
simd fn Joiner.round_spots(edit self, first: Size, end: Size) {
  var at = first
  while at < end and at <= lane_count - row_size {
    for k in 0..row_size { @angles[at + k] = i16.wrap(@spots[at + k] >> 32) }
    for k in 0..row_size { @heights[at + k] = i16.wrap(@spots[at + k] >> height_bits) }
    at += row_size
  }
}

// These wrap every 32.8 degrees. A hit is within 20 of any in its windows, so a turn that has
// wrapped is still too large for a segment.
inline fn doubled(angle: Int) -> i16 { i16.wrap(2 * angle) }
