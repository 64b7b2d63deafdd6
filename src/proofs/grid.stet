// Why sorting the hits into a Grid loses none of them.
part of grid

spec fn is_rising(bounds: [Int]) -> Bool {
  bounds.size == layer_count + 1 and bounds[0] == 0 and every j, end in bounds {
    every i in 0..j { bounds[i] <= end }
  }
}

spec fn are_bounds(bounds: [Int], parts: [Layers]) -> Bool {
  is_rising(bounds) and every layer in 0..layer_count {
    bounds[layer + 1] == bounds[layer] + points_on(parts, layer).size
  }
}

proof fn sizes_add_up(parts: [Layers], layer: Int) {
  require 0 <= layer < layer_count
  claim parts.sum(part => part.points[layer].size) == points_on(parts, layer).size
  decreases parts.size

  if parts.size > 0 { sizes_add_up(parts[..parts.size - 1], layer) }
}

proof fn run_is_layer(hits: [Point], layers: [Layer], layer: Int, start: Int, end: Int) {
  require layers.size == hits.size, 0 <= start <= end <= hits.size
  require every i, own in layers { (own == layer) == (start <= i < end) }
  claim on_layer(hits, layers, layer) == hits[start..end]

  prove range_list(0, hits.size)
    == range_list(0, start) + range_list(start, end) + range_list(end, hits.size)
  prove range_list(0, hits.size).filter(i => layers[i] == layer) == range_list(start, end)
}

proof fn counts_agree(parts: [Layers], bounds: [Int], hits: [Point], number: Int, count: Int) {
  require are_bounds(bounds, parts), hits.size == bounds[layer_count], 0 <= count <= layer_count
  require every layer in 0..layer_count {
    is_permutation(hits[bounds[layer]..bounds[layer + 1]], points_on(parts, layer))
  }

  claim count_among(hits[..bounds[count]], number)
    == parts.sum(part => count_on_layers(part.points[..count], number))
  decreases count

  if count > 0 {
    counts_agree(parts, bounds, hits, number, count - 1)
    one_more_layer(parts, number, count - 1)
  }
}

proof fn one_more_layer(parts: [Layers], number: Int, layer: Int) {
  require 0 <= layer < layer_count
  claim parts.sum(part => count_on_layers(part.points[..layer + 1], number))
    == parts.sum(part => count_on_layers(part.points[..layer], number))
      + count_among(points_on(parts, layer), number)
}

spec fn count_in(points: [Point], bin: Int) -> Int { points.count(point => bin_of(point) == bin) }

spec fn count_below(points: [Point], bin: Int) -> Int { points.count(point => bin_of(point) < bin) }

proof fn bins_follow(points: [Point], bin: Int) {
  claim count_below(points, bin + 1) == count_below(points, bin) + count_in(points, bin)
}

proof fn all_are_placed(all: [Point], starts: [u32], sorted: [Point]) {
  require is_placed(all, all, starts, sorted)
  claim is_sorted_layer(all, sorted) and are_starts(all, starts)

  prove every bin in 0..bin_count { starts[bin] == count_below(all, bin) } by {
    bins_follow(all, bin)
  }

  first_bins_are_placed(all, starts, sorted, bin_count)
}

proof fn first_bins_are_placed(all: [Point], starts: [u32], sorted: [Point], count: Int) {
  require is_placed(all, all, starts, sorted), 0 <= count <= bin_count
  claim every x: Point {
    sorted[..count_below(all, count)].count_of(x)
      == if bin_of(x) < count { all.count_of(x) } else { 0 }
  }

  claim every i in 0..count_below(all, count) {
    count_below(all, bin_of(sorted[i])) <= i < count_below(all, bin_of(sorted[i]) + 1)
  }

  decreases count

  if count > 0 {
    first_bins_are_placed(all, starts, sorted, count - 1)
    bins_follow(all, count - 1)
    prove sorted[..count_below(all, count)]
      == sorted[..count_below(all, count - 1)]
        + all.filter(point => bin_of(point) == count - 1).reversed()
  }
}
