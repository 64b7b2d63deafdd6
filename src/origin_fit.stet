// Follows a track back to the beam line, to find where and how its particle set out.
part of helix

import ./detector { Angle, Curvature, Hit }

// How far a particle moves along the beam, for each unit of its path around it.
pub type Slope = Decimal(4)

// `start` is the z at which the particle left the beam line, and `direction` is the angle.
pub data Origin { direction: Angle, slope: Slope, start: i32 }

// A start has to be right to a tenth of a micrometer, and the fit can magnify a path's error about
// ten times. So paths are measured in this many parts of a micrometer.
const path_scale = 256

// Takes a track's hits, which have to be on two layers or more.
pub fn Origin.new(hits: [Hit], curvature: Curvature) -> Origin {
  var bearings = Bearings { reference: hits[0].angle }, line = LineFit {}
  for hit in hits {
    x = deflection_sine(curvature.units, hit.layer)
    ratio = arc_ratio(x)
    bearings.add(hit, deflection: times(ratio, x))
    line.add(path: times(ratio, radius(hit.layer) * path_scale), z: hit.z)
  }

  Origin { direction: bearings.mean(), slope: line.slope(), start: line.start() }
}

// The sums for a weighted mean of the hits' angles, each less its deflection. Angles are measured
// from a nearby reference, so that it doesn't matter where angle 0 is.
data Bearings {
  reference: Angle,
  weight: Int = 0,
  turns: Int = 0,        // In millidegrees.
  deflections: Int = 0,  // In radians.
}

inline fn Bearings.add(edit self, hit: Hit, deflection: Int) {
  steps = radius(hit.layer) / radius_step
  weight = steps * steps
  @weight += weight
  @turns += weight * detector.turn(@reference, hit.angle)
  @deflections += weight * deflection
}

fn Bearings.mean(self) -> Angle {
  turn = quotient_half_up(@turns * pi - @deflections * (full_turn / 2), @weight * pi)
  Angle((@reference + turn).floor_mod(full_turn))
}

// The sums for a least-squares line of z against path (x).
data LineFit { count: Int = 0, x: Int = 0, z: Int = 0, xx: Int = 0, xz: Int = 0 }

inline fn LineFit.add(edit self, path: Int, z: Int) {
  @count += 1
  @x += path
  @z += z
  @xx += path * path
  @xz += path * z
}

fn LineFit.spread(self) -> Int { @count * @xx - @x * @x }

fn LineFit.slope(self) -> Slope {
  rise = i128(@count * @xz - @x * @z) * path_scale * 10.pow(Slope.places)
  Slope.units(quotient_half_up(rise, @spread()))
}

fn LineFit.start(self) -> i32 {
  i32(quotient_half_up(i128(@z) * @xx - i128(@x) * @xz, @spread()))
}
