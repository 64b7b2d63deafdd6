// A link's changes in curvature and slope, in their units, if one hit of a straight path is moved
// by 50 um in each direction.
fn changes(layers: [Int; 3], moved: Int) -> (F64, F64) {
  var curvatures = List<F64>(), slopes = List<F64>()
  for i in 0..2 {
    (r1, r2) = (1e5 + 5e4 * F64(layers[i]), 1e5 + 5e4 * F64(layers[i + 1]))
    (y1, y2) = (50.0 * F64(Int(moved == i)), 50.0 * F64(Int(moved == i + 1)))

    // A circle's curvature is four times the area of a triangle in it, over its sides' product.
    curvatures.push(1e10 * 2.0 * (r1 * y2 - r2 * y1) / (r1 * r2 * (r2 - r1)))
    slopes.push(1e5 * (y2 - y1) / (r2 - r1))
  }

  (curvatures[1] - curvatures[0], slopes[1] - slopes[0])
}

test "each weight is 100 over the variance that the hits' errors give" {
  (gap, next_gap) = (each(1, 2), each(1, 2))
  for layer in 0..10 - gap - next_gap {
    var bend_variance = 0.0, kink_variance = 0.0
    for moved in 0..3 {
      (bend, kink) = changes([layer, layer + gap, layer + gap + next_gap], moved)
      bend_variance += bend * bend
      kink_variance += kink * kink
    }

    // Each error is rounded down to a whole unit, and the least of them is about 18.
    weight = weights[layer][gap - 1][next_gap - 1]
    expect 99.9 < F64(weight.roughness(10_000, 0)) / 1e8 * bend_variance < 104.0
    expect 99.9 < F64(weight.roughness(0, 10_000)) / 1e8 * kink_variance < 100.1
  }
}
