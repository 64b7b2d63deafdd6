import ./detector { Hit }
import ./samples { grid_of }

fn fields(point: Point) -> (Int, u32, i32) { (point.number, point.angle, point.z) }

test "each hit is in one bin, its own" (hits: List<Hit>) {
  grid = grid_of(hits)
  var seen = 0
  for layer in 0..layer_count {
    expect grid.layer_start(layer) == seen
    on_layer = hits.filter(hit => hit.layer == layer)
    for bin in 0..bin_count {
      (start, end) = grid.range(Strip { layer: Layer(layer), first_bin: bin, end_bin: bin + 1 })
      expect start == seen
      own = on_layer.filter(hit => hit.angle * 320 / 360_000 == bin).map(Hit.point)
      expect grid.hits[start..end].sorted_by(fields) == own.sorted_by(fields)
      expect grid.layers[start..end].all(found => found == layer)
      seen = end
    }
  }

  expect seen == hits.size
}
