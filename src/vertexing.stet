// Finds the vertices, which are the points on the beam line where many tracks start, and says which
// one each track came from. Lengths are in micrometers.

const support_reach = 100  // A start's support is the number of starts that are this near.
const min_support = 5
const rival_reach = 200  // A peak has to beat every start that's this near.
const join_reach = 300

pub data Vertex { z: Int, track_count: Size }

// A vertex's place in its list, counting from 1.
pub type VertexNumber = u32

// The vertices are in order of z. `joined` has the vertex of each track, if it has one.
pub data Grouping { vertices: List<Vertex>, joined: List<VertexNumber?> }

// Takes the start of each track, in any order.
pub fn group(starts: [Int]) -> Grouping {
  zs = vertex_zs(starts)
  joined = starts.map(start => nearest(zs, start))
  var vertices = zs.map(z => Vertex { z, track_count: 0 })
  for choice in joined {
    if choice is some(number) { vertices[number - 1].track_count += 1 }
  }

  Grouping { vertices, joined }
}

fn vertex_zs(starts: [Int]) -> List<Int> {
  var sorted = copy starts
  sorted.sort_by_int(start => start)
  peaks(sorted).map(peak => rounded_mean(supporters(sorted, peak)))
}

// Equal starts are looked at once, so each has at most 400 rivals however many tracks there are.
fn peaks(sorted: [Int]) -> List<Int> {
  var places = copy sorted, found = List<Int>()
  places.dedup()
  supports = places.map(place => supporters(sorted, place).size)
  for i, place in places {
    if supports[i] >= min_support and beats_rivals(places, supports, i) { found.push(place) }
  }

  found
}

// Of two places with the same support, the lower wins.
fn beats_rivals(places: [Int], supports: [Int], i: Int) -> Bool {
  (first, end) = range_near(places, places[i], rival_reach)
  supports[first..i].all(support => support < supports[i])
    and supports[i + 1..end].all(support => support <= supports[i])
}

fn supporters(sorted: [Int], start: Int) -> [Int] {
  (first, end) = range_near(sorted, start, support_reach)
  sorted[first..end]
}

// Returns the index of the first value that's within `reach` of `center`, and the one after the
// last.
fn range_near(sorted: [Int], center: Int, reach: Size) -> (Int, Int) {
  (
    sorted.partition_point(value => value < center - reach),
    sorted.partition_point(value => value <= center + reach),
  )
}

// Halves go up.
fn rounded_mean(values: [Int]) -> Int {
  (2 * values.sum() + values.size).floor_div(2 * values.size)
}

// Of two vertices that are equally near, the lower wins.
fn nearest(zs: [Int], start: Int) -> VertexNumber? {
  if zs.is_empty() { return none }
  above = zs.partition_point(z => z < start)
  is_below = above == zs.size or (above > 0 and start - zs[above - 1] <= zs[above] - start)
  index = if is_below { above - 1 } else { above }
  if (zs[index] - start).abs() <= join_reach { VertexNumber(index + 1) } else { none }
}
