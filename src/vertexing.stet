// Finds the vertices, which are the points on the beam line where many tracks start, and says which
// one each track came from. Lengths are in micrometers.
part proofs/vertexing

const support_reach = 100  // A start's support is the number of starts that are this near.
const min_support = 5
const rival_reach = 200  // A peak has to beat every start that's this near.
const join_reach = 300

pub data Vertex { z: Int, track_count: Size }

// A vertex's place in its list, counting from 1.
pub type VertexNumber = u32

// The vertices are in order of z. `joined` has the vertex of each track, if it has one.
pub data Grouping { vertices: List<Vertex>, joined: List<VertexNumber?> }

// The rules that the grouping of tracks with these starts has to keep.
pub spec fn is_grouping(vertices: [Vertex], joined: [VertexNumber?], starts: [Int]) -> Bool {
  zs = vertices.map(vertex => vertex.z)
  are_vertex_zs(zs, starts)
    and is_rising(zs)
    and joined.size == starts.size
    and (every i, start in starts { is_nearest(joined[i], zs, start) })
    and every i, vertex in vertices { vertex.track_count == count_naming(joined, i + 1) }
}

// There's one for each peak, at the mean of the starts that support it.
spec fn are_vertex_zs(zs: [Int], starts: [Int]) -> Bool {
  any all: List<Int> { are_peaks(all, starts) and are_means(zs, starts, all) }
}

spec fn are_means(zs: [Int], starts: [Int], all: [Int]) -> Bool {
  zs.size == all.size and every i, z in zs { is_rounded_mean(z, supporting(starts, all[i])) }
}

spec fn are_peaks(all: [Int], starts: [Int]) -> Bool {
  is_rising(all)
    and (every peak in all { starts.has(peak) and is_peak(starts, peak) })
    and every start in starts {
      if is_peak(starts, start) { all.has(start) }
    }
}

spec fn is_peak(starts: [Int], start: Int) -> Bool {
  support(starts, start) >= 5 and every other in starts {
    if (other - start).abs() <= 200 {
      support(starts, other) < support(starts, start)
        or (support(starts, other) == support(starts, start) and other >= start)
    }
  }
}

spec fn support(starts: [Int], start: Int) -> Int { supporting(starts, start).size }

spec fn supporting(starts: [Int], start: Int) -> [Int] {
  starts.filter(other => (other - start).abs() <= 100)
}

// The mean is from z - 1/2 up to, but not including, z + 1/2.
spec fn is_rounded_mean(z: Int, values: [Int]) -> Bool {
  (2 * z - 1) * values.size <= 2 * values.sum() < (2 * z + 1) * values.size
}

spec fn is_rising(values: [Int]) -> Bool {
  every j in 0..values.size {
    every i in 0..j { values[i] < values[j] }
  }
}

// It names the nearest vertex within 300, or the lower of two, and is none only if there's none.
spec fn is_nearest(choice: VertexNumber?, zs: [Int], start: Int) -> Bool {
  number = choice else return every z in zs { (z - start).abs() > 300 }
  1 <= number <= zs.size and (zs[number - 1] - start).abs() <= 300 and every z in zs {
    ((zs[number - 1] - start).abs(), zs[number - 1]) <= ((z - start).abs(), z)
  }
}

spec fn count_naming(joined: [VertexNumber?], number: Int) -> Int {
  joined.count(choice => choice is some(own) and own == number)
}

// Takes the start of each track, in any order.
pub fn group(starts: [Int]) -> Grouping {
  claim is_grouping(result.vertices, result.joined, starts)

  zs = vertex_zs(starts)
  joined = starts.map(start => nearest(zs, start))
  var vertices = zs.map(z => Vertex { z, track_count: 0 })
  for done, choice in joined {
    invariant vertices.size == zs.size and every i, vertex in vertices {
      vertex.z == zs[i] and vertex.track_count == count_naming(joined[..done], i + 1)
    }

    if choice is some(number) { vertices[number - 1].track_count += 1 }
  }

  Grouping { vertices, joined }
}

fn vertex_zs(starts: [Int]) -> List<Int> {
  claim are_vertex_zs(result, starts) and is_rising(result)

  var sorted = copy starts
  sorted.sort_by_int(start => start)
  all = peaks(sorted)
  zs = all.map(peak => rounded_mean(supporters(sorted, peak)))
  proof order_is_ignored(sorted, starts, all, zs)
  proof means_rise(starts, all, zs)
  zs
}

// Equal starts are looked at once, so each has at most 400 rivals however many tracks there are.
fn peaks(sorted: [Int]) -> List<Int> {
  proved require sorted.is_sorted()
  claim are_peaks(result, sorted)

  var places = copy sorted, found = List<Int>()
  places.dedup()
  supports = places.map(place => supporters(sorted, place).size)
  prove is_rising(places)
  for i, place in places {
    invariant is_rising(found)
    invariant every peak in found { places[..i].has(peak) and is_peak(sorted, peak) }
    invariant every done in places[..i] {
      if is_peak(sorted, done) { found.has(done) }
    }

    proof rivals_are_places(sorted, places, supports, i)
    if supports[i] >= min_support and beats_rivals(places, supports, i) { found.push(place) }
  }

  found
}

// Of two places with the same support, the lower wins.
fn beats_rivals(places: [Int], supports: [Int], i: Int) -> Bool {
  proved require is_rising(places) and supports.size == places.size and 0 <= i < places.size
  claim result == is_unbeaten(places, supports, i)

  (first, end) = range_near(places, places[i], rival_reach)
  supports[first..i].all(support => support < supports[i])
    and supports[i + 1..end].all(support => support <= supports[i])
}

fn supporters(sorted: [Int], start: Int) -> [Int] {
  proved require sorted.is_sorted()
  claim result == supporting(sorted, start)

  (first, end) = range_near(sorted, start, support_reach)
  sorted[first..end]
}

// Returns the index of the first value that's within `reach` of `center`, and the one after the
// last.
fn range_near(sorted: [Int], center: Int, reach: Size) -> (Int, Int) {
  proved require sorted.is_sorted()
  claim 0 <= result.0 <= result.1 <= sorted.size
  claim every i, value in sorted {
    (result.0 <= i < result.1) == ((value - center).abs() <= reach)
  }

  (low, high) = (center - reach, center + reach)
  first = sorted.partition_point(value => value < low)
  end = sorted.partition_point(value => value <= high)
  prove every j in 0..sorted.size {
    every i in 0..j { sorted[i] <= sorted[j] }
  }

  prove every i, value in sorted { (i < first) == (value < low) }
  prove every i, value in sorted { (i < end) == (value <= high) }
  prove if end < first { low > sorted[end] > high }
  (first, end)
}

// Halves go up.
fn rounded_mean(values: [Int]) -> Int {
  require values.size > 0
  claim is_rounded_mean(result, values)

  (2 * values.sum() + values.size).floor_div(2 * values.size)
}

// Of two vertices that are equally near, the lower wins.
fn nearest(zs: [Int], start: Int) -> VertexNumber? {
  proved require is_rising(zs)
  claim is_nearest(result, zs, start)

  if zs.is_empty() { return none }
  above = zs.partition_point(z => z < start)
  is_below = above == zs.size or (above > 0 and start - zs[above - 1] <= zs[above] - start)
  index = if is_below { above - 1 } else { above }
  if (zs[index] - start).abs() <= join_reach { VertexNumber(index + 1) } else { none }
}
