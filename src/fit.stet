// Finds the curvature of the circle from the beam line that fits a track's hits best, by least
// squares. The circle through the first and the last is so close that two linear steps are enough.
// Several tracks are fitted side by side, one in each lane of a vector.
part of helix

import ./detector { Curvature, layer_count }

pub const fit_lanes = 16

type Row = [i32; fit_lanes]

pub type Fit {
  // For each layer and track. A layer on which the track has no hit has no weight.
  turns: [Row; layer_count] = [[0; fit_lanes]; layer_count],
  weights: [Row; layer_count] = [[0; fit_lanes]; layer_count],
}

pub fn Fit.new() -> Fit { Fit {} }

// `turn` is the angle from the track's first hit.
pub inline fn Fit.add_hit(edit self, lane: Int, layer: Layer, turn: Int) {
  @turns[layer][lane] = i32(turn)

  // The fit is to angles, so a hit weighs as the square of its radius.
  @weights[layer][lane] = i32(radius(layer) / 10_000 * (radius(layer) / 10_000))
}

// Returns the curvatures of the first `count` tracks, each of which needs two hits or more.
pub fn Fit.curvatures(self, count: Size) -> [Curvature; fit_lanes] {
  var angles = @turns
  to_radians(edit angles)

  var guesses = @first_guesses(angles, count)
  for _ in 0..2 {
    var sums = Sums {}
    for layer in 0..layer_count {
      sums.add_layer(Layer(layer), guesses, angles[layer], @weights[layer])
    }

    for lane in 0..count { guesses[lane] += i32(sums.step(lane)) }
  }

  var curvatures = [Curvature.units(0); fit_lanes]
  for lane, guess in guesses { curvatures[lane] = Curvature.units(guess) }

  curvatures
}

// A track turns by about 33 degrees at most.
const max_turn = 50_000

// Does what `radians` does, in steps that fit in 32 bits.
simd fn to_radians(edit turns: [Row; layer_count]) {
  half_turn = u32(full_turn / 2)
  var most = u32(0)
  for edit row in turns {
    for k in 0..fit_lanes {
      size = u32.wrap(max(row[k], 0 -% row[k]))
      most = max(most, size)
      angle = i32.wrap(size *% u32(pi / half_turn) +% size *% u32(pi % half_turn) / half_turn)
      row[k] = if row[k] < 0 { 0 -% angle } else { angle }
    }
  }

  if most > max_turn { panic("a track can't turn that far") }
}

// Returns the curvature of the circle through each track's first hit and its last.
simd fn Fit.first_guesses(self, angles: [Row; layer_count], count: Size) -> Row {
  var firsts: Row = [0; fit_lanes], lasts: Row = [0; fit_lanes], turns: Row = [0; fit_lanes]
  for layer in 0..layer_count {
    inward = layer_count - 1 - layer
    for k in 0..fit_lanes {
      firsts[k] = if @weights[inward][k] != 0 { i32(inward) } else { firsts[k] }
      lasts[k] = if @weights[layer][k] != 0 { i32(layer) } else { lasts[k] }
      turns[k] = if @weights[layer][k] != 0 { angles[layer][k] } else { turns[k] }
    }
  }

  var half_sines: Row = [0; fit_lanes], sines: Row = [0; fit_lanes], guesses: Row = [0; fit_lanes]
  for k in 0..fit_lanes { half_sines[k] = lane_sine(max(turns[k], 0 -% turns[k]) >> 1) }
  for k in 0..fit_lanes { sines[k] = lane_sine(max(turns[k], 0 -% turns[k])) }
  for lane in 0..count {
    chord = chord_for(Layer(firsts[lane]), Layer(lasts[lane]), half_sines[lane])
    guesses[lane] = i32(curvature_for(sines[lane], chord) * turns[lane].sign())
  }

  guesses
}

// Does what `sine` does, for an angle from 0 to 1.
inline fn lane_sine(angle: i32) -> i32 {
  square = lane_times(angle, angle)
  var ratio = one
  for divisor in sine_divisors {
    ratio = one - Int(u32.wrap(lane_times(ratio, square)) / divisor)
  }

  i32.wrap(lane_times(ratio, angle))
}

// A step fits a line to how far each hit is from the guess (y), against how far a probe's change in
// curvature would move it (x). Both are in microradians.
const probe = 500

data Sums {
  weight: [Int; fit_lanes] = [0; fit_lanes],
  x: [Int; fit_lanes] = [0; fit_lanes],
  y: [Int; fit_lanes] = [0; fit_lanes],
  xx: [Int; fit_lanes] = [0; fit_lanes],
  xy: [Int; fit_lanes] = [0; fit_lanes],
}

fn Sums.step(self, lane: Int) -> Int {
  covariance = @xy[lane] - @x[lane] * @y[lane] / @weight[lane]
  variance = @xx[lane] - @x[lane] * @x[lane] / @weight[lane]
  quotient_half_away(probe * covariance, variance)
}

// Up to this curvature, every factor below fits in 32 bits, and every sum in 64. A chain of
// segments can't curve by much more than 21,500.
const max_guess = 30_000

simd fn Sums.add_layer(edit self, layer: Layer, guesses: Row, angles: Row, weights: Row) {
  var most: i32 = 0
  for k in 0..fit_lanes { most = max(most, max(guesses[k], 0 -% guesses[k])) }
  if most > max_guess { panic("a track can't curve that tightly") }

  above = deflections(guesses, probe / 2, layer)
  below = deflections(guesses, -probe / 2, layer)
  middle = deflections(guesses, 0, layer)
  for k in 0..fit_lanes {
    x = lane_times(above[k] -% below[k], 1_000_000)
    y = lane_times(Int(angles[k]) -% middle[k], 1_000_000)
    weighted_x = product(weights[k], x)
    @weight[k] +%= Int(weights[k])
    @x[k] +%= weighted_x
    @y[k] +%= product(weights[k], y)
    @xx[k] +%= product(weighted_x, x)
    @xy[k] +%= product(weighted_x, y)
  }
}

// Vectors multiply 32-bit numbers in one step. These are for factors that are known to fit.
inline fn product(a: Int, b: Int) -> Int { Int(i32.wrap(a)) * Int(i32.wrap(b)) }

inline fn unsigned_product(a: u64, b: u64) -> u64 { u64(u32.wrap(a)) * u64(u32.wrap(b)) }

inline fn lane_times(fraction: Int, value: Int) -> Int {
  (product(fraction, value) + one / 2) >> fraction_bits
}

// A radius is a whole number of these, and a curvature times that number is a sine in units of
// `sine_per_step` / 2^32. That's rounded up, by too little to change any product's whole part.
const radius_step = 50_000
const sine_per_step = u64((i128(radius_step * sine_numerator) << 32) / sine_denominator + 1)

// Returns the angle from each path's first direction to where it meets a layer, in radians.
inline fn deflections(curvatures: Row, offset: i32, layer: Layer) -> [Int; fit_lanes] {
  steps = u64(radius(layer) / radius_step)
  var sines = [u64(0); fit_lanes], squares = [u64(0); fit_lanes], ratios = [u64(0); fit_lanes]
  for k in 0..fit_lanes {
    curvature = curvatures[k] +% offset
    size = unsigned_product(u64(u32.wrap(max(curvature, 0 -% curvature))), steps)
    sines[k] =
      unsigned_product(size, sine_per_step >> 32) +% (unsigned_product(size, sine_per_step) >> 32)
    squares[k] = (unsigned_product(sines[k], sines[k]) +% u64(one / 2)) >> fraction_bits
  }

  for term in arc_ratio_terms {
    for k in 0..fit_lanes {
      ratios[k] = (unsigned_product(ratios[k], squares[k]) +% term) >> fraction_bits
    }
  }

  var angles = [0; fit_lanes]
  for k in 0..fit_lanes {
    sine = Int.wrap(sines[k])
    angles[k] =
      lane_times(Int.wrap(ratios[k]), if curvatures[k] +% offset < 0 { 0 -% sine } else { sine })
  }

  angles
}

// The series for `arc_ratio`, highest term first. Each is shifted and has the half for rounding, so
// that one addition does both.
const arc_ratio_terms: List<u64> =
  arc_ratio_series.reversed().map(term => u64((term << fraction_bits) + one / 2))
