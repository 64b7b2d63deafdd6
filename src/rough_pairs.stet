// The rough test, which compares a hit with a row of a window at once. It has some slack, so that
// it passes every pair that the exact test would.
part of quick_join

import masks
import ./detector { max_vertex_z }
import ./segments { is_within, set_bits }
import ./span { reach_bits, z_tolerance }

inline fn high_product(a: i16, b: i16) -> i16 { i16((i32(a) * i32(b)) >> 16) }

// A tighter curve is a longer path, so it ends further along the beam. A span's reach is close to a
// parabola in the turn: `gain * square >> 16`, plus something from `least_rest` to `most_rest`.
data Parabola {
  max_turn: i16,  // Doubled.
  gain: i32,
  least_rest: i32,
  most_rest: i32,
  z_margin: i32,  // How far the collision's position and measurement error can move the outer hit.
}

inline fn square_of(turn: i16) -> i16 { high_product(turn, turn) }

const parabolas: List<List<Parabola>> = List.filled_by(
  layer_count,
  layer => List.filled_by(min(max_gap, layer_count - 1 - layer), i => Parabola(Span(layer, i + 1))),
)

fn Parabola.new(span: Span) -> Parabola {
  max_turn = doubled(span.max_turn)
  gain = ((span.most_reach - span.least_reach) << 16) / square_of(max_turn)
  var least = Int.max_value(), most = 0
  for turn, bend in span.bends() {
    rest = bend.reach - ((gain * square_of(doubled(turn))) >> 16)
    (least, most) = (min(least, rest), max(most, rest))
  }

  Parabola {
    max_turn,
    gain: i32(gain),
    least_rest: i32(least),
    most_rest: i32(most),
    z_margin: i32(((max_vertex_z * span.most_reach) >> reach_bits) + z_tolerance + rounding_slack),
  }
}

// More than the rounding in `Target.new` can lose, in micrometers.
const rounding_slack = 64

// Where a hit can have partners on one layer. A partner's height, less `bow` times the square of
// its turn, is from `low` to `low + width`.
data Target { bow: i16, low: i16, width: u16, first_bucket: u16, last_bucket: u16 }

inline fn Target.new(z: Z, parabola: Parabola) -> Target {
  // Dropping some of z's bits first keeps the products within 32.
  a = ((z >> 4) * parabola.least_rest) >> (reach_bits - 4)
  b = ((z >> 4) * parabola.most_rest) >> (reach_bits - 4)
  bow = ((z >> 8) * parabola.gain) >> (reach_bits + height_bits - 8)
  low = (z + min(a, b) - parabola.z_margin) >> height_bits
  high = ((z + max(a, b) + parabola.z_margin) >> height_bits) + 1
  most_bow = (bow * i32(square_of(parabola.max_turn))) >> 16
  Target {
    bow: i16(bow),
    low: i16(low),
    width: u16(high - low),
    first_bucket: bucket_of((low + min(most_bow, 0)).clamp(-max_height, max_height)),
    last_bucket: bucket_of((high + max(most_bow, 0)).clamp(-max_height, max_height)),
  }
}

inline fn unbowed(height: i16, turn: i16, bow: i16) -> i16 {
  height -% high_product(square_of(turn), bow)
}

// The rough test itself, for one lane.
inline fn is_near(turn: i16, max_turn: i16, height: i16, low: i16, width: u16) -> Bool {
  is_within(turn, 0 -% max_turn, u16.wrap(max_turn +% max_turn)) & is_within(height, low, width)
}

// The targets of a row of hits.
data Targets {
  bows: [i16; row_size] = [0; row_size],
  lows: [i16; row_size] = [0; row_size],
  widths: [u16; row_size] = [0; row_size],
  first_buckets: [u16; row_size] = [0; row_size],
  last_buckets: [u16; row_size] = [0; row_size],
}

inline fn Targets.new(zs: [Z; row_size], parabola: Parabola) -> Targets {
  var targets = Targets {}
  for k in 0..row_size {
    target = Target(zs[k], parabola)
    targets.bows[k] = target.bow
    targets.lows[k] = target.low
    targets.widths[k] = target.width
    targets.first_buckets[k] = target.first_bucket
    targets.last_buckets[k] = target.last_bucket
  }

  targets
}

// Lists the pairs that pass the rough test, for up to a row of hits, and tells `found` where their
// segments will be. Returns how many there are, or none if a hit might have too many partners.
simd fn Joiner.find_pairs(
  edit self,
  grid: Grid,
  first: Int,
  count: Int,
  layer: Int,
  origin: Int,
  edit found: Segments,
) -> Int? {
  require 0 <= count <= row_size, 0 <= layer < layer_count

  var zs = [Z(0); row_size], angles = [i16(0); row_size]
  for k, hit in grid.hits[first..first + count] {
    zs[k] = hit.z
    angles[k] = doubled(Int(hit.angle) - origin)
  }

  outer_layers = parabolas[layer]
  if outer_layers.is_empty() {
    for hit in first..first + count { found.set_range(hit, found.size, found.size) }
    return 0
  }

  (near, far) = (outer_layers[0], outer_layers[outer_layers.size - 1])
  (near_targets, far_targets) = (Targets(zs, near), Targets(zs, far))
  var end: Size = 0
  for k in 0..count {
    start = end
    end = try @add_partners(end, angles[k], near_targets, k, (layer + 1) % 2, near.max_turn)
    if outer_layers.size > 1 {
      end = try @add_partners(end, angles[k], far_targets, k, layer % 2, far.max_turn)
    }

    var at = start
    loop {
      (angle, z) = (angles[k], zs[k])
      for i in 0..row_size { @inner_angles[at + i] = angle }
      for i in 0..row_size { @inner_zs[at + i] = z }
      at += row_size
      if at >= end { break }
    }

    found.set_range(first + k, found.size + start, found.size + end)
  }

  end
}

// Adds to the lanes from `start` on, and returns where they then end.
inline fn Joiner.add_partners(
  edit self,
  start: Size,
  angle: i16,
  targets: Targets,
  k: Int,
  side: Int,
  max_turn: i16,
) -> Size? {
  var end = start, lane = Int(@bucket_starts[side][targets.first_buckets[k]])
  end_lane = @bucket_starts[side][Int(targets.last_buckets[k]) + 1]
  (bow, low, width) = (targets.bows[k], targets.lows[k], targets.widths[k])
  loop {
    if lane > lane_count - row_size or end > pair_capacity - row_size {
      panic("there's a row to spare")
    }

    var turns = [i16(0); row_size], heights = [i16(0); row_size]
    for i in 0..row_size { turns[i] = @angles[lane + i] -% angle }
    for i in 0..row_size { heights[i] = unbowed(@heights[lane + i], turns[i], bow) }

    passed = masks.bitmask_x32(i => is_near(turns[i], max_turn, heights[i], low, width))
    end = @add_lanes(end, u16(lane), u16.wrap(passed))
    if end_lane > lane + 16 { end = @add_lanes(end, u16(lane + 16), u16(passed >> 16)) }

    if end - start > max_partners { return none }
    lane += row_size
    if lane >= end_lane { return end }
  }
}

// Adds a lane for each set bit, counting from `first`, and returns where the lanes then end.
inline fn Joiner.add_lanes(edit self, start: Size, first: u16, bits: u16) -> Size {
  require start + 16 <= pair_capacity, first < lane_count
  claim start <= result <= start + 16

  (low, high) = (u8.wrap(bits), u8.wrap(bits >> 8))
  middle = start + low.count_ones()
  for i in 0..8 { @lanes[start + i] = first + (set_bits[low][i] & 7) }
  for i in 0..8 { @lanes[middle + i] = first + (set_bits[high][i] & 7) + 8 }
  middle + high.count_ones()
}
