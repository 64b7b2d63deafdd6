// The invented detector: concentric cylinders around the beam line, in a uniform magnetic field
// that runs along it. Lengths are in micrometers, and angles are in millidegrees.

pub const layer_count = 10
pub const full_turn = 360_000
pub const half_length = 750_000  // Every layer reaches this far along the beam, each way.
pub const max_vertex_z = 10_000  // The collision happens on the beam line, this near the center.
pub const resolution = 50        // The standard deviation of a hit's position, in each direction.

pub type Layer = u8 where it < layer_count
pub type Angle = u32 where it < full_turn
pub type Z = i32 where -half_length <= it <= half_length

// A curvature, in units of 1/m. It's positive if the angle rises as the particle moves outward.
pub type Curvature = Decimal(4)

pub data Hit { number: Int, layer: Layer, angle: Angle, z: Z }

// A hit whose layer is known from where it's kept. It takes two thirds of the memory.
pub data Point { number: Int, angle: Angle, z: Z }

pub fn Hit.point(self) -> Point { Point { number: @number, angle: @angle, z: @z } }

pub fn Point.on_layer(self, layer: Layer) -> Hit {
  Hit { number: @number, layer, angle: @angle, z: @z }
}

// Some of a collision's hits, in any order.
pub data Layers { points: [List<Point>; layer_count] = [List<Point>(); layer_count] }

pub fn Layers.add(edit self, hit: Hit) { @points[hit.layer].push(hit.point()) }

pub spec fn points_on(parts: [Layers], layer: Int) -> [Point] {
  require 0 <= layer < layer_count

  parts.flat_map(part => part.points[layer])
}

// How many of the hits have this number.
pub spec fn count_numbered(parts: [Layers], number: Int) -> Int {
  parts.sum(part => count_on_layers(part.points, number))
}

pub spec fn count_on_layers(layers: [List<Point>], number: Int) -> Int {
  layers.sum(points => count_among(points, number))
}

pub spec fn count_among(points: [Point], number: Int) -> Int {
  points.count(point => point.number == number)
}

pub fn radius(layer: Layer) -> Int { 100_000 + 50_000 * Int(layer) }

// Returns the signed angle from `start` to `end`, the short way around.
pub fn turn(start: Angle, end: Angle) -> Int {
  claim -full_turn / 2 <= result <= full_turn / 2
  claim (Int(start) + result).floor_mod(full_turn) == end

  difference = Int(end) - Int(start)
  if difference > full_turn / 2 { return difference - full_turn }
  if difference < -full_turn / 2 { return difference + full_turn }
  difference
}

test turn {
  10, 30      => 20
  30, 10      => -20
  359_990, 10 => 20
  10, 359_990 => -20
}
