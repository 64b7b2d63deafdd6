// Sorts a collision's hits by layer and angle.
part bin_sort, proofs/grid

import parallel
import ./detector {
  Layer, Layers, Point, count_among, count_numbered, count_on_layers, full_turn, layer_count,
  points_on,
}

// Each layer is divided into bins of equal angle.
pub const bin_count = 320
pub const bin_width = full_turn / bin_count

// A column is the same few bins of every layer.
pub const column_bins = 10
pub const column_count = bin_count / column_bins

// A hit's position in its Grid. It isn't the hit's number.
pub type HitIndex = u32

pub inline fn bin_of(point: Point) -> Int { Int(point.angle / bin_width) }

pub type Grid {
  pub readonly hits: List<Point>,
  pub readonly layers: List<Layer>,
  bin_starts: List<List<Int>>,  // Each layer has one more, for where it ends.
}
  claim @layers.size == @hits.size and @bin_starts.size == layer_count
  // The hits are in order of layer, and then bin.
  claim every layer, starts in @bin_starts { are_bin_starts(starts, layer, @hits, @layers) }

spec fn are_bin_starts(starts: [Int], layer: Int, hits: [Point], layers: [Layer]) -> Bool {
  layers.size == hits.size and starts.size == bin_count + 1 and every bin, start in starts {
    0 <= start <= hits.size and every i, hit in hits {
      (i < start) == (layers[i] < layer or (layers[i] == layer and bin_of(hit) < bin))
    }
  }
}

pub fn Grid.new(take parts: List<Layers>) -> Grid {
  // It has each hit that it was given, once and on its own layer, and no other.
  claim every layer in 0..layer_count {
    is_permutation(result.hits_on(layer), points_on(old parts, layer))
  }

  claim every number: Int {
    count_among(result.hits, number) == count_numbered(old parts, number)
  }

  bounds = layer_bounds(parts)
  layers = list_layers(bounds)
  var hits = List.filled(layers.size, Point { number: 0, angle: 0, z: 0 })
  starts = sort_layers(parts, bounds, edit hits)
  bin_starts = List.filled_by(
    layer_count,
    layer => List.filled_by(bin_count + 1, bin => if bin < bin_count {
      bounds[layer] + starts[layer][bin]
    } else {
      bounds[layer + 1]
    }),
  )

  prove every layer in 0..layer_count {
    hits[bounds[layer]..bounds[layer + 1]] == on_layer(hits, layers, layer)
  } by {
    run_is_layer(hits, layers, layer, bounds[layer], bounds[layer + 1])
  }

  prove every number: Int { count_among(hits, number) == count_numbered(parts, number) } by {
    counts_agree(parts, bounds, hits, number, layer_count)
  }

  Grid { hits, layers, bin_starts }
}

pub spec fn Grid.hits_on(self, layer: Int) -> [Point] { on_layer(@hits, @layers, layer) }

spec fn on_layer(hits: [Point], layers: [Layer], layer: Int) -> [Point] {
  require layers.size == hits.size

  range_list(0, hits.size).filter(i => layers[i] == layer).map(i => hits[i])
}

// Returns where each layer starts, and then the number of hits.
fn layer_bounds(parts: [Layers]) -> List<Int> {
  claim are_bounds(result, parts)

  var bounds: List<Int> = [0]
  for layer in 0..layer_count {
    proof sizes_add_up(parts, layer)
    bounds.push(bounds[layer] + parts.sum(part => part.points[layer].size))
  }

  bounds
}

// Returns each hit's layer.
fn list_layers(bounds: [Int]) -> List<Layer> {
  proved require is_rising(bounds)
  claim result.size == bounds[layer_count]
  claim every i, layer in result { bounds[layer] <= i < bounds[layer + 1] }

  var layers = List<Layer>()
  layers.reserve_exact(bounds[layer_count])
  for layer in 0..layer_count {
    invariant layers.size == bounds[layer]

    layers.grow_to(bounds[layer + 1], Layer(layer))
  }

  layers
}

// Returns where each layer's bins start, counting from that layer's first hit.
fn sort_layers(parts: [Layers], bounds: [Int], edit hits: [Point]) -> List<[u32; bin_count]> {
  proved require are_bounds(bounds, parts) and hits.size == bounds[layer_count]
  claim result.size == layer_count
  claim every layer in 0..layer_count {
    is_sorted_layer(points_on(parts, layer), hits[bounds[layer]..bounds[layer + 1]])
  }

  claim every layer in 0..layer_count { are_starts(points_on(parts, layer), result[layer]) }

  parallel.map_parts(edit hits, bounds, (layer, edit own) => sort_layer(parts, layer, edit own))
}

// Returns the index of a layer's first hit. Past the last layer, that's the number of hits.
pub fn Grid.layer_start(self, layer: Int) -> Int {
  claim every i, own in @layers { (i < result) == (own < layer) }

  if layer < layer_count { @bin_starts[layer][0] } else { @hits.size }
}

// Some neighboring bins of one layer. They count on past a full turn, in either direction.
pub data Strip { layer: Layer, first_bin: Int, end_bin: Int }

// Returns the part of a column that's on one layer.
pub fn Strip.new(column: Int, layer: Int) -> Strip {
  Strip {
    layer: Layer(layer),
    first_bin: column * column_bins,
    end_bin: (column + 1) * column_bins,
  }
}

pub spec fn Strip.has(self, layer: Layer, hit: Point) -> Bool {
  layer == @layer and 0 <= bin_of(hit) - @first_bin.floor_mod(bin_count) < @end_bin - @first_bin
}

pub fn Strip.first_bins(self, count: Int) -> Strip { Strip { ..self, end_bin: @first_bin + count } }

pub fn Strip.last_bins(self, count: Int) -> Strip { Strip { ..self, first_bin: @end_bin - count } }

// Returns the index of a strip's first hit, and the index after its last. It mustn't cross angle 0.
pub fn Grid.range(self, strip: Strip) -> (Int, Int) {
  claim 0 <= result.0 and result.1 <= @hits.size
  claim every i, hit in @hits { (result.0 <= i < result.1) == strip.has(@layers[i], hit) }

  first = strip.first_bin.floor_mod(bin_count)
  end = first + strip.end_bin - strip.first_bin
  if end > bin_count { panic("the strip doesn't cross angle 0") }
  (@bin_starts[strip.layer][first], @bin_starts[strip.layer][end])
}

pub fn Grid.count(self, strip: Strip) -> Int {
  (start, end) = @range(strip)
  end - start
}
