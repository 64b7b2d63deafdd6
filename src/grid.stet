// Sorts a collision's hits by layer and angle.
import parallel
import ./detector { Layer, Layers, Point, full_turn, layer_count }

// Each layer is divided into bins of equal angle.
pub const bin_count = 320
pub const bin_width = full_turn / bin_count

// A column is the same few bins of every layer.
pub const column_bins = 10
pub const column_count = bin_count / column_bins

// A hit's position in its Grid. It isn't the hit's number.
pub type HitIndex = u32

// The hits are in order of layer, and then bin.
pub type Grid {
  pub readonly hits: List<Point>,
  pub readonly layers: List<Layer>,
  bin_starts: List<Int>,
}

pub fn Grid.new(take parts: List<Layers>) -> Grid {
  var bounds: List<Int> = [0], layers = List<Layer>()
  for layer in 0..layer_count {
    bounds.push(bounds[layer] + parts.sum(part => part.points[layer].size))
  }

  layers.reserve_exact(bounds[layer_count])
  for layer in 0..layer_count { layers.grow_to(bounds[layer + 1], Layer(layer)) }

  var hits = List.filled(layers.size, Point { number: 0, angle: 0, z: 0 })
  starts = parallel.map_parts(edit hits, bounds, (layer, edit own) => {
    sort_layer(parts, layer, edit own).map(start => bounds[layer] + start)
  })

  Grid { hits, layers, bin_starts: starts.flatten() + [layers.size] }
}

// Returns where each bin starts in `sorted`.
fn sort_layer(parts: [Layers], layer: Int, edit sorted: [Point]) -> [u32; bin_count] {
  var starts = [u32(0); bin_count], end = u32(0)
  for part in parts {
    for point in part.points[layer] { starts[point.angle / bin_width] += 1 }
  }

  // Each bin is filled from its end, which leaves its start behind.
  for edit count in starts {
    end += count
    count = end
  }

  for part in parts {
    for point in part.points[layer] {
      edit start = starts[point.angle / bin_width]
      start -= 1
      sorted[start] = point
    }
  }

  starts
}

// Returns the index of a layer's first hit. Past the last layer, that's the number of hits.
pub fn Grid.layer_start(self, layer: Int) -> Int {
  @bin_starts[min(layer, layer_count) * bin_count]
}

// Some neighboring bins of one layer. They count on past a full turn, in either direction.
pub data Strip { layer: Layer, first_bin: Int, end_bin: Int }

// Returns the part of a column that's on one layer.
pub fn Strip.new(column: Int, layer: Int) -> Strip {
  Strip {
    layer: Layer(layer),
    first_bin: column * column_bins,
    end_bin: (column + 1) * column_bins,
  }
}

pub fn Strip.first_bins(self, count: Int) -> Strip { Strip { ..self, end_bin: @first_bin + count } }

pub fn Strip.last_bins(self, count: Int) -> Strip { Strip { ..self, first_bin: @end_bin - count } }

// Returns the index of a strip's first hit, and the index after its last. It mustn't cross angle 0.
pub fn Grid.range(self, strip: Strip) -> (Int, Int) {
  first = strip.first_bin.floor_mod(bin_count)
  end = first + strip.end_bin - strip.first_bin
  if end > bin_count { panic("the strip doesn't cross angle 0") }
  offset = Int(strip.layer) * bin_count
  (@bin_starts[offset + first], @bin_starts[offset + end])
}

pub fn Grid.count(self, strip: Strip) -> Int {
  (start, end) = @range(strip)
  end - start
}
