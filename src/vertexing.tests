import random

// The rules word for word, with no sorting or searching. It shares nothing with `group`.
fn plain_group(starts: [Int]) -> Grouping {
  near = starts.map(start => starts.filter(other => (other - start).abs() <= 100))
  var peak_starts = List<Int>(), zs = List<Int>()
  for i, start in starts {
    var is_peak = near[i].size >= 5 and not peak_starts.has(start)
    for j, other in starts {
      is_better = near[j].size > near[i].size or (near[j].size == near[i].size and other < start)
      if (other - start).abs() <= 200 and is_better { is_peak = false }
    }

    if not is_peak { continue }
    peak_starts.push(start)
    zs.push((F64(near[i].sum()) / F64(near[i].size) + 0.5).floor().to_int() else panic("finite"))
  }

  zs.sort()
  joined = starts.map(start => {
    z = try zs.filter(z => (z - start).abs() <= 300).min_by(z => ((z - start).abs(), z))
    zs.find(z).map(index => u32(index + 1))
  })

  vertices = List.filled_by(zs.size, i => Vertex {
    z: zs[i],
    track_count: joined.count(number => number == u32(i + 1)),
  })

  Grouping { vertices, joined }
}

// The starts are at or next to multiples of 50, so they often tie and often meet a limit exactly.
test "the vertices are those of the plain rules" (seed: Int) {
  var rng = random.new(seed)
  (width, blur) = (rng.between(1, 30), rng.below(2))
  starts =
    List.filled_by(rng.below(80), _ => 50 * rng.between(-width, width) + rng.between(-blur, blur))
  expect group(starts) == plain_group(starts)
}

// Takes some starts, each with how many tracks have it. Returns each vertex's z and count.
fn vertices_of(bunches: [(Int, Size)]) -> List<(Int, Int)> {
  starts = bunches.flat_map(((start, count)) => List.filled(count, start))
  expect group(starts) == plain_group(starts)
  group(starts).vertices.map(vertex => (vertex.z, vertex.track_count))
}

test "a vertex needs five starts within 100 micrometers of one of them" {
  expect vertices_of([]) == []
  expect vertices_of([(7, 4)]) == []
  expect vertices_of([(7, 5)]) == [(7, 5)]
  expect vertices_of([(0, 4), (100, 1)]) == [(20, 5)]
  expect vertices_of([(0, 4), (101, 1)]) == []
  expect vertices_of([(-50, 3), (51, 3)]) == []
}

test "a peak has to beat every start within 200 micrometers, even one that's no peak" {
  expect vertices_of([(0, 5), (200, 5)]) == [(0, 10)]
  expect vertices_of([(0, 5), (200, 6)]) == [(200, 11)]
  expect vertices_of([(0, 5), (201, 6)]) == [(0, 5), (201, 6)]
  expect vertices_of([(0, 5), (200, 6), (400, 7)]) == [(400, 13)]
}

test "a vertex's z is rounded with halves going up" {
  expect vertices_of([(-200, 5), (-203, 1)]) == [(-200, 6)]
  expect vertices_of([(200, 5), (203, 1)]) == [(201, 6)]
  expect vertices_of([(-200, 5), (-204, 1)]) == [(-201, 6)]
}

test "a track joins the nearest vertex within 300 micrometers, or the lower of two" {
  (start, number) =
    each((-301, none), (-300, some(1)), (250, some(1)), (251, some(2)), (800, some(2)), (801, none))
  found = group([start] + List.filled(5, 0) + List.filled(5, 500))
  expect found.joined[0].map(joined => Int(joined)) == number
  expect found.vertices.map(vertex => vertex.z) == [0, 500]
}

test "many tracks with the same start make one vertex" {
  expect group(List.filled(20_000, -3)).vertices == [Vertex { z: -3, track_count: 20_000 }]
}
