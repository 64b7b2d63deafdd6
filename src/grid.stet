// Sorts a collision's hits by layer and angle.
import ./detector { Hit, Layer, full_turn, layer_count }

// Each layer is divided into bins of equal angle.
pub const bin_count = 320
pub const bin_width = full_turn / bin_count

// A column is the same few bins of every layer.
pub const column_bins = 10
pub const column_count = bin_count / column_bins

// A hit's position in its Grid. It isn't the hit's number.
pub type HitIndex = u32

// The hits are in order of layer, and then bin.
pub type Grid { pub readonly hits: List<Hit>, bin_starts: List<Int> }

fn bin_of(hit: Hit) -> Int { Int(hit.layer) * bin_count + hit.angle / bin_width }

pub fn Grid.new(hits: [Hit]) -> Grid {
  var bin_starts = List.filled(layer_count * bin_count + 1, 0)
  for hit in hits { bin_starts[bin_of(hit) + 1] += 1 }
  for bin in 1..bin_starts.size { bin_starts[bin] += bin_starts[bin - 1] }

  var sorted = copy hits, next = copy bin_starts
  for hit in hits {
    bin = bin_of(hit)
    sorted[next[bin]] = hit
    next[bin] += 1
  }

  Grid { hits: sorted, bin_starts }
}

// Returns the index of a layer's first hit. Past the last layer, that's the number of hits.
pub fn Grid.layer_start(self, layer: Int) -> Int {
  @bin_starts[min(layer, layer_count) * bin_count]
}

// Some neighboring bins of one layer. They count on past a full turn, in either direction.
pub data Strip { layer: Layer, first_bin: Int, end_bin: Int }

// Returns the part of a column that's on one layer.
pub fn Strip.new(column: Int, layer: Int) -> Strip {
  Strip {
    layer: Layer(layer),
    first_bin: column * column_bins,
    end_bin: (column + 1) * column_bins,
  }
}

pub fn Strip.first_bins(self, count: Int) -> Strip { Strip { ..self, end_bin: @first_bin + count } }

pub fn Strip.last_bins(self, count: Int) -> Strip { Strip { ..self, first_bin: @end_bin - count } }

// Returns the index of a strip's first hit, and the index after its last. It mustn't cross angle 0.
pub fn Grid.range(self, strip: Strip) -> (Int, Int) {
  first = strip.first_bin.floor_mod(bin_count)
  end = first + strip.end_bin - strip.first_bin
  if end > bin_count { panic("the strip doesn't cross angle 0") }
  offset = Int(strip.layer) * bin_count
  (@bin_starts[offset + first], @bin_starts[offset + end])
}

pub fn Grid.count(self, strip: Strip) -> Int {
  (start, end) = @range(strip)
  end - start
}

test "each hit is in one bin, its own" (hits: List<Hit>) {
  grid = Grid(hits)
  var seen = 0
  for layer in 0..layer_count {
    expect grid.layer_start(layer) == seen
    on_layer = hits.filter(hit => hit.layer == layer)
    for bin in 0..bin_count {
      (start, end) = grid.range(Strip { layer: Layer(layer), first_bin: bin, end_bin: bin + 1 })
      expect start == seen
      expect grid.hits[start..end] == on_layer.filter(hit => hit.angle * 320 / 360_000 == bin)
      seen = end
    }
  }

  expect seen == hits.size
}
