// Sorts one layer's hits into their bins, by counting them first.
part of grid

// `sorted` has the same points as `all`, in order of their bins.
spec fn is_sorted_layer(all: [Point], sorted: [Point]) -> Bool {
  is_permutation(sorted, all) and sorted.size == all.size and every bin in 0..bin_count {
    every i, point in sorted { (i < count_below(all, bin)) == (bin_of(point) < bin) }
  }
}

spec fn are_starts(all: [Point], starts: [u32]) -> Bool {
  starts.size == bin_count and every bin, start in starts { start == count_below(all, bin) }
}

// Returns where each bin starts in `sorted`.
fn sort_layer(parts: [Layers], layer: Int, edit sorted: [Point]) -> [u32; bin_count] {
  require 0 <= layer < layer_count
  proved require sorted.size == points_on(parts, layer).size
  claim is_sorted_layer(points_on(parts, layer), sorted)
    and are_starts(points_on(parts, layer), result)

  spec all = points_on(parts, layer)
  var starts = bin_ends(parts, layer)

  // Each bin is filled from its end, which leaves its start behind.
  for i, part in parts {
    invariant is_placed(all, points_on(parts[..i], layer), starts, sorted)

    prove all == points_on(parts[..i + 1], layer) + points_on(parts[i + 1..], layer)

    for at, point in part.points[layer] {
      spec done = points_on(parts[..i], layer) + part.points[layer][..at]
      place(point, edit starts, edit sorted, proof_only(all), proof_only(done))
    }
  }

  proof all_are_placed(all, starts, sorted)
  starts
}

fn bin_ends(parts: [Layers], layer: Int) -> [u32; bin_count] {
  require 0 <= layer < layer_count
  claim every bin in 0..bin_count { result[bin] == count_below(points_on(parts, layer), bin + 1) }

  spec all = points_on(parts, layer)
  var counts = [u32(0); bin_count], end = u32(0)
  for i, part in parts {
    invariant every bin in 0..bin_count {
      counts[bin] == count_in(points_on(parts[..i], layer), bin)
    }

    for at, point in part.points[layer] {
      invariant every bin in 0..bin_count {
        counts[bin]
          == count_in(points_on(parts[..i], layer), bin) + count_in(part.points[layer][..at], bin)
      }

      counts[bin_of(point)] += 1
    }
  }

  for bin in 0..bin_count {
    invariant end == count_below(all, bin)
    invariant every b in 0..bin_count {
      counts[b] == if b < bin { count_below(all, b + 1) } else { count_in(all, b) }
    }

    end += counts[bin]
    counts[bin] = end
  }

  counts
}

// Each bin ends with its points from `done`, and `starts` says where those begin.
spec fn is_placed(all: [Point], done: [Point], starts: [u32], sorted: [Point]) -> Bool {
  starts.size == bin_count and sorted.size == all.size and every bin in 0..bin_count {
    starts[bin] == count_below(all, bin + 1) - count_in(done, bin)
      and count_below(all, bin) <= starts[bin]
      and sorted[starts[bin]..count_below(all, bin + 1)]
        == done.filter(point => bin_of(point) == bin).reversed()
  }
}

// Puts the next point just before the others of its bin.
inline fn place(
  point: Point,
  edit starts: [u32; bin_count],
  edit sorted: [Point],
  all: ProofOnly<List<Point>>,
  done: ProofOnly<List<Point>>,
) {
  proved require is_placed(all, done, starts, sorted) and (done + [point]).is_prefix_of(all)
  claim is_placed(all, done + [point], starts, sorted)

  spec own = bin_of(point)
  proof bins_follow(all, own)
  prove all == done + [point] + all[done.size + 1..]
  prove count_in(done, own) < count_in(all, own)
  prove every bin in 0..bin_count {
    (if bin < own { count_below(all, bin + 1) <= count_below(all, own) })
      and (if bin > own { count_below(all, own + 1) <= count_below(all, bin) })
  }

  edit start = starts[bin_of(point)]
  start -= 1
  sorted[start] = point
}
