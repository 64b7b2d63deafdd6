// How badly two segments that meet at a hit disagree.
import ./detector { Layer, layer_count, radius, resolution }
import ./span { max_gap, slope_scale }

// A link's roughness is 100 times the chi-square of its changes in curvature and slope. A real
// particle's links average 200, and about 4 in a million are over the limit.
const roughness_scale = 100
pub const max_roughness = 25 * roughness_scale

const weight_bits = 24

// The roughness of a change of one unit, in fixed point.
pub data Weights { curvature: u32, slope: u32 }

// The weights of the links that start on one layer. The first index is how many layers a link's
// first segment skips, and the second is how many its next one does.
pub type WeightsBySkips = [[Weights; max_gap]; max_gap]

pub const weights: [WeightsBySkips; layer_count] = weights_by_layers()

fn weights_by_layers() -> [WeightsBySkips; layer_count] {
  var all = [[[Weights { curvature: 0, slope: 0 }; max_gap]; max_gap]; layer_count]
  for first in 0..layer_count {
    for skips in 0..max_gap {
      for next_skips in 0..max_gap {
        middle = first + 1 + skips
        last = Layer.of(middle + 1 + next_skips) else continue
        all[first][skips][next_skips] = Weights(Layer(first), Layer(middle), last)
      }
    }
  }

  all
}

// Works out how much the errors in three hits make their two segments differ. A segment's slope is
// about its change in z over its depth, and its curvature is about twice its turn over its depth.
fn Weights.new(first: Layer, middle: Layer, last: Layer) -> Weights {
  (r1, r2, r3) = (radius(first), radius(middle), radius(last))
  curvature_error = 2 * resolution * 10_000_000_000  // The factor gives `Curvature`'s units.
  (k1, k2) = (curvature_error / (r2 - r1), curvature_error / (r3 - r2))
  (s1, s2) = (resolution * slope_scale / (r2 - r1), resolution * slope_scale / (r3 - r2))
  Weights {
    curvature: weight_for([k1 / r1, (k1 + k2) / r2, k2 / r3]),
    slope: weight_for([s1, s1 + s2, s2]),
  }
}

fn weight_for(errors: [Int]) -> u32 {
  u32((roughness_scale << weight_bits) / errors.sum(error => error * error))
}

// Returns the roughness of a link, from its changes in curvature and slope.
pub inline fn Weights.roughness(self, bend: Int, kink: Int) -> Int {
  (bend * bend * @curvature + kink * kink * @slope) >> weight_bits
}

// The largest changes that any link from one layer can have.
pub data Tolerance { bend: i16, kink: i16 }

pub fn Tolerance.new(layer: Layer) -> Tolerance {
  var most = Tolerance { bend: 0, kink: 0 }
  limit = (max_roughness + 1) << weight_bits
  for row in weights[layer] {
    for weight in row {
      if weight.curvature == 0 { continue }
      most.bend = max(most.bend, i16((limit / weight.curvature).isqrt()))
      most.kink = max(most.kink, i16((limit / weight.slope).isqrt()))
    }
  }

  most
}
