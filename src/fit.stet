// Finds the curvature of the circle from the beam line that fits a track's hits best, by least
// squares. The circle through the first and the last is so close that two linear steps are enough.
// Several tracks are fitted side by side, one in each lane of a vector.
part of helix

import arrays
import ./detector { Curvature, layer_count }

pub const fit_lanes = 16

type Row = [i32; fit_lanes]

pub type Fit {
  // For each layer and track. A layer on which the track has no hit has no weight.
  turns: [Row; layer_count] = [[0; fit_lanes]; layer_count],
  weights: [Row; layer_count] = [[0; fit_lanes]; layer_count],
}

pub fn Fit.new() -> Fit { Fit {} }

// `turn` is the angle from the track's first hit.
pub inline fn Fit.add_hit(edit self, lane: Int, layer: Layer, turn: Int) {
  @turns[layer][lane] = i32(turn)

  // The fit is to angles, so a hit weighs as the square of its radius.
  @weights[layer][lane] = i32(radius(layer) / 10_000 * (radius(layer) / 10_000))
}

// Returns the curvatures of the first `count` tracks, each of which needs two hits or more.
pub fn Fit.curvatures(self, count: Size) -> [Curvature; fit_lanes] {
  var guesses: Row = [0; fit_lanes]
  for lane in 0..count {
    var first = 0, last = layer_count - 1
    while @weights[first][lane] == 0 { first += 1 }
    while @weights[last][lane] == 0 { last -= 1 }

    turn = Int(@turns[last][lane])
    guesses[lane] = i32(chord_and_curvature(Layer(first), Layer(last), turn.abs()).1 * turn.sign())
  }

  var angles = @turns
  for edit row in angles {
    for edit angle in row { angle = i32(radians(angle)) }
  }

  for _ in 0..2 {
    sums = sums_for(guesses, angles, @weights)
    for lane in 0..count { guesses[lane] += i32(sums.step(lane)) }
  }

  arrays.map(guesses, guess => Curvature.units(guess))
}

// A step fits a line to how far each hit is from the guess (y), against how far a probe's change in
// curvature would move it (x). Both are in microradians.
const probe = 500

data Sums {
  weight: [Int; fit_lanes] = [0; fit_lanes],
  x: [Int; fit_lanes] = [0; fit_lanes],
  y: [Int; fit_lanes] = [0; fit_lanes],
  xx: [Int; fit_lanes] = [0; fit_lanes],
  xy: [Int; fit_lanes] = [0; fit_lanes],
}

fn Sums.step(self, lane: Int) -> Int {
  covariance = @xy[lane] - @x[lane] * @y[lane] / @weight[lane]
  variance = @xx[lane] - @x[lane] * @x[lane] / @weight[lane]
  rounded_quotient(probe * covariance, variance)
}

// Up to this curvature, every factor below fits in 32 bits, and every sum in 64. A chain of
// segments can't curve by much more than 21,500.
const max_guess = 30_000

simd fn sums_for(guesses: Row, angles: [Row; layer_count], weights: [Row; layer_count]) -> Sums {
  require every guess in guesses { -max_guess <= guess <= max_guess }

  var sums = Sums {}
  for layer in 0..layer_count {
    above = deflections(guesses, probe / 2, Layer(layer))
    below = deflections(guesses, -probe / 2, Layer(layer))
    middle = deflections(guesses, 0, Layer(layer))
    for k in 0..fit_lanes {
      x = lane_times(above[k] -% below[k], 1_000_000)
      y = lane_times(Int(angles[layer][k]) -% middle[k], 1_000_000)
      weighted_x = product(weights[layer][k], x)
      sums.weight[k] +%= Int(weights[layer][k])
      sums.x[k] +%= weighted_x
      sums.y[k] +%= product(weights[layer][k], y)
      sums.xx[k] +%= product(weighted_x, x)
      sums.xy[k] +%= product(weighted_x, y)
    }
  }

  sums
}

// Vectors multiply 32-bit numbers in one step. These are for factors that are known to fit.
inline fn product(a: Int, b: Int) -> Int { Int(i32.wrap(a)) * Int(i32.wrap(b)) }

inline fn unsigned_product(a: u64, b: u64) -> u64 { u64(u32.wrap(a)) * u64(u32.wrap(b)) }

inline fn lane_times(fraction: Int, value: Int) -> Int {
  (product(fraction, value) + one / 2) >> fraction_bits
}

// A radius is a whole number of these, and a curvature times that number is a sine in units of
// `sine_per_step` / 2^32. That's rounded up, by too little to change any product's whole part.
const radius_step = 50_000
const sine_per_step = u64((i128(radius_step * sine_numerator) << 32) / sine_denominator + 1)

// Returns the angle from each path's first direction to where it meets a layer, in radians.
inline fn deflections(curvatures: Row, offset: i32, layer: Layer) -> [Int; fit_lanes] {
  steps = u64(radius(layer) / radius_step)
  var sines = [u64(0); fit_lanes], squares = [u64(0); fit_lanes], ratios = [u64(0); fit_lanes]
  for k in 0..fit_lanes {
    curvature = curvatures[k] +% offset
    size = unsigned_product(u64(u32.wrap(max(curvature, 0 -% curvature))), steps)
    sines[k] =
      unsigned_product(size, sine_per_step >> 32) +% (unsigned_product(size, sine_per_step) >> 32)
    squares[k] = (unsigned_product(sines[k], sines[k]) +% u64(one / 2)) >> fraction_bits
  }

  for term in arc_ratio_terms {
    for k in 0..fit_lanes {
      ratios[k] = (unsigned_product(ratios[k], squares[k]) +% term) >> fraction_bits
    }
  }

  var angles = [0; fit_lanes]
  for k in 0..fit_lanes {
    sine = Int.wrap(sines[k])
    angles[k] =
      lane_times(Int.wrap(ratios[k]), if curvatures[k] +% offset < 0 { 0 -% sine } else { sine })
  }

  angles
}

// The series for `arc_ratio`, highest term first. Each is shifted and has the half for rounding, so
// that one addition does both.
const arc_ratio_terms: [u64; 14] =
  arrays.filled_by(n => u64((arc_ratio_series[13 - n] << fraction_bits) + one / 2))
