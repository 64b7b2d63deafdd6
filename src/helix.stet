// The geometry of a path that leaves the beam line. Seen from the end of the detector it's a
// circle, which meets the layer of radius r at an angle of asin(curvature * r / 2) from its first
// direction.
//
// Everything is worked out in integers, so every computer gets the same answer. Sines, ratios and
// radians are fixed-point numbers, and a curvature is a count of `Curvature`'s units.
part fit, origin_fit

import ./detector { Layer, full_turn, radius }

const fraction_bits = 30
const one = 1 << fraction_bits
const pi = 3_373_259_426

// A curvature times a length, divided by 2, is a sine. The units are 10^-4 / m and 10^-6 m, which
// makes the factor `one` / (2 * 10^10). This is that fraction in its lowest terms.
const sine_numerator = 1 << 19
const sine_denominator = 9_765_625

// The part of a path between two layers. Its lengths are as seen from the end of the detector.
pub data Arc {
  curvature: Int,
  length: Int,
  lead_in: Int,  // The length of the path from the beam line to the arc's start.
}

// Returns the arc that moves around by `turn` on its way from one layer to another.
pub fn arc(inner: Layer, outer: Layer, turn: Int) -> Arc {
  require inner < outer

  angle = radians(turn.abs())
  chord = chord_for(inner, outer, sine(angle / 2))
  curvature = curvature_for(sine(angle), chord)
  Arc {
    curvature: curvature * turn.sign(),
    length: times(arc_ratio(sine(angle)), chord),
    lead_in: times(arc_ratio(deflection_sine(curvature, inner)), radius(inner)),
  }
}

// Takes the sine of half of the arc's turn.
inline fn chord_for(inner: Layer, outer: Layer, half_sine: Int) -> Int {
  side = 2 * half_sine
  depth = radius(outer) - radius(inner)
  (depth * depth + times(side, radius(inner)) * times(side, radius(outer))).isqrt()
}

// By the law of sines, in the triangle that the beam line makes with an arc's ends.
inline fn curvature_for(turn_sine: Int, chord: Int) -> Int {
  quotient_half_away(turn_sine * sine_denominator, chord * sine_numerator)
}

fn times(fraction: Int, value: Int) -> Int { (fraction * value + one / 2) >> fraction_bits }

// Halves go away from zero, so negating the dividend negates the result.
fn quotient_half_away(dividend: Int, divisor: Int) -> Int {
  require divisor > 0

  (dividend + dividend.sign() * (divisor / 2)) / divisor
}

// Halves go up, whatever the sign, so the result doesn't depend on where zero is.
fn quotient_half_up(dividend: i128, divisor: Int) -> Int {
  require divisor > 0

  Int((dividend + divisor / 2).floor_div(divisor))
}

fn radians(millidegrees: Int) -> Int { millidegrees * pi / (full_turn / 2) }

fn deflection_sine(curvature: Int, layer: Layer) -> Int {
  curvature * radius(layer) * sine_numerator / sine_denominator
}

const sine_divisors: [u32; 5] = [10 * 11, 8 * 9, 6 * 7, 4 * 5, 2 * 3]

// The Taylor series, which is good to 8 places for angles of up to a radian.
fn sine(angle: Int) -> Int {
  square = times(angle, angle)
  var ratio = one
  for divisor in sine_divisors { ratio = one - times(ratio, square) / divisor }

  times(ratio, angle)
}

const arc_ratio_series: List<Int> = arc_ratio_coefficients(14)

fn arc_ratio_coefficients(count: Size) -> List<Int> {
  var coefficients: List<Int> = [one]
  for n in 1..count {
    coefficients.push(coefficients[n - 1] * (2 * n - 1) * (2 * n - 1) / (2 * n * (2 * n + 1)))
  }

  coefficients
}

// Returns asin(x) / x, the ratio of an arc to its chord. It's good to 7 places for x up to 0.65.
fn arc_ratio(x: Int) -> Int {
  square = times(x, x)
  var ratio = 0
  for coefficient in reverse arc_ratio_series { ratio = coefficient + times(ratio, square) }

  ratio
}
