// Why searching the sorted starts gives the vertices that the rules describe.
part of vertexing

spec fn is_unbeaten(places: [Int], supports: [Int], i: Int) -> Bool {
  require supports.size == places.size and 0 <= i < places.size

  every j, other in places {
    if (other - places[i]).abs() <= 200 {
      supports[j] < supports[i] or (supports[j] == supports[i] and other >= places[i])
    }
  }
}

proof fn rivals_are_places(starts: [Int], places: [Int], supports: [Int], i: Int) {
  require supports.size == places.size and 0 <= i < places.size
  require every place in places { starts.has(place) }
  require every start in starts { places.has(start) }
  require every j, place in places { supports[j] == support(starts, place) }
  claim is_peak(starts, places[i]) == (supports[i] >= 5 and is_unbeaten(places, supports, i))
}

proof fn order_is_ignored(sorted: [Int], starts: [Int], all: [Int], zs: [Int]) {
  require is_permutation(sorted, starts), are_peaks(all, sorted), are_means(zs, sorted, all)
  claim are_peaks(all, starts) and are_means(zs, starts, all)

  prove every start in starts {
    support(sorted, start) == support(starts, start)
      and supporting(sorted, start).sum() == supporting(starts, start).sum()
  } by {
    same_supporters(sorted, starts, start)
  }

  prove every start in sorted { starts.has(start) }
}

proof fn same_supporters(sorted: [Int], starts: [Int], start: Int) {
  require is_permutation(sorted, starts)
  claim support(sorted, start) == support(starts, start)
  claim supporting(sorted, start).sum() == supporting(starts, start).sum()
}

// Peaks are over 200 apart, and each mean is within 100 of its peak.
proof fn means_rise(starts: [Int], all: [Int], zs: [Int]) {
  require are_peaks(all, starts), are_means(zs, starts, all)
  claim is_rising(zs)

  prove every i, z in zs { (z - all[i]).abs() <= 100 } by {
    mean_is_between(z, supporting(starts, all[i]), all[i] - 100, all[i] + 100)
  }
}

proof fn mean_is_between(z: Int, values: [Int], low: Int, high: Int) {
  require is_rounded_mean(z, values), every value in values { low <= value <= high }
  claim low <= z <= high

  sum_bounds(values, value => value, low, high)
}
