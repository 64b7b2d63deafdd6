// Why a walk over the lines meets each hit once.
part of repeats

import ../detector { Layer, Layers }

// How many hits have this number, among the first `passed` on each layer.
spec fn count_passed(part: Layers, passed: [Int; layer_count], number: Int) -> Int {
  range_list(0, layer_count)
    .sum(layer => count_among(part.points[layer].first_items(max(passed[layer], 0)), number))
}

proof fn one_more_passed(
  part: Layers,
  earlier: [Int; layer_count],
  passed: [Int; layer_count],
  layer: Layer,
  number: Int,
) {
  require 0 <= earlier[layer] < part.points[layer].size
  require every other in 0..layer_count { passed[other] == earlier[other] + Int(other == layer) }
  claim count_passed(part, passed, number)
    == count_passed(part, earlier, number)
      + Int(part.points[layer][earlier[layer]].number == number)

  points = part.points[layer]
  prove count_among(points.first_items(passed[layer]), number)
    == count_among(points.first_items(earlier[layer]), number)
      + Int(points[earlier[layer]].number == number)
}
