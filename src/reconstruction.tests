import random
import ./detector { Hit, Z }
import ./model
import ./samples { jet, parts_of, patch, piled_jet, rotated, tangle, trail }
import ./simulation { Particle }

fn in_order(
  hits: [Hit],
  rounds: Size = round_count,
  sector_count: Int = 1,
  finds_vertices: Bool = false,
) -> Reconstruction {
  var found = reconstruct(parts_of(hits), rounds, sector_count, finds_vertices)
  found.tracks.sort_by(track => track.hits()[0])
  found.unused.sort()
  found
}

fn hits_of_tracks(hits: [Hit]) -> List<List<Int>> {
  in_order(hits, sector_count: 32).tracks.map(track => track.hits().list())
}

const particle = Particle { direction: 0.0, curvature: 2.0, vertex_z: -4000.0, slope: 1.1 }

test "a track that crosses sector boundaries appears once, and whole" {
  // Each of these crosses five or six boundaries, and some cross angle 0.
  direction = F64(each(-8..8)) / 97.0
  curvature = each(-2.0, 2.0)
  expect hits_of_tracks(trail(Particle { ..particle, direction, curvature }))
    == [[0, 1, 2, 3, 4, 5, 6, 7, 8, 9]]
}

test "a track that runs along a boundary appears once, and whole" {
  var hits = trail(Particle { ..particle, direction: each(0.0, 0.25), curvature: 0.0 })
  for edit hit in hits { hit = rotated(hit, -(hit.number % 2)) }

  expect hits_of_tracks(hits) == [[0, 1, 2, 3, 4, 5, 6, 7, 8, 9]]
}

test "too few hits make no track" {
  count = each(0, 1, 4)
  expect in_order(trail(particle)[..count])
    == Reconstruction { tracks: [], unused: List.filled_by(count, n => n), crowding: Crowding {} }
}

test "the longer of two crossing tracks gets the hit that they share, and the other keeps the rest" {
  straight = Particle { direction: 0.0, curvature: 0.0, vertex_z: 0.0, slope: 0.0 }
  var long = trail(Particle { ..straight, vertex_z: 6000.0, slope: -0.02 }, 10)
  long[8].z += 100  // So it's the rougher one, and it has the higher numbers too.
  var short = copy trail(straight)[..9]
  shared = short.remove(4)
  expect long[4] == Hit { ..shared, number: 14 }
  expect hits_of_tracks(short + long) == [[0, 1, 2, 3, 5, 6, 7, 8], List.filled_by(10, n => 10 + n)]
}

// Takes the angles and zs of some whole trails, one after another.
fn hits_at(places: [(Int, Int)]) -> List<Hit> {
  List.filled_by(places.size, n => Hit {
    number: n,
    layer: u8(n % 10),
    angle: u32(places[n].0),
    z: i32(places[n].1),
  })
}

test "two particles that graze each other make two whole tracks" {
  // These are from the collision with seed 10. The inner hits of both lean toward the outer hits of
  // the first, which once let the outer half of the second win by itself.
  places = [
    (164306, -71195),
    (161521, -111363),
    (158652, -152009),
    (155753, -193109),
    (152829, -234682),
    (149870, -276834),
    (146871, -319925),
    (143767, -363960),
    (140593, -409100),
    (137312, -455759),
    (164068, -71163),
    (161278, -111572),
    (158511, -152220),
    (155699, -193271),
    (152840, -234615),
    (149989, -276841),
    (147023, -319823),
    (144038, -363709),
    (140952, -408502),
    (137792, -454907),
  ]

  expect hits_of_tracks(hits_at(places)).map(track => track.size) == [10, 10]
}

test "a stray hit doesn't cut one of two grazing particles in two" {
  // These are from the collision with seed 227. The inner hits of the first lean toward the outer
  // hits of the second, and the stray leads into the first's outer half.
  places = [
    (63514, -72348),
    (61670, -105679),
    (59760, -139062),
    (57866, -172646),
    (55972, -206381),
    (54042, -240258),
    (52101, -274700),
    (50153, -309248),
    (48194, -344142),
    (46192, -379498),
    (63331, -72470),
    (61519, -105677),
    (59669, -139088),
    (57826, -172732),
    (55985, -206412),
    (54106, -240314),
    (52249, -274534),
    (50357, -309009),
    (48459, -343821),
    (46524, -379128),
  ]

  hits = hits_at(places) + [Hit { number: 20, layer: 3, angle: 58_029, z: -171_665 }]
  expect hits_of_tracks(hits).map(track => track.size) == [10, 10]
}

test "coinciding tracks are settled by hit number" {
  var hits = List<Hit>()
  for copy_number in 0..8 { hits.extend(trail(particle, 10 * copy_number)) }

  expect hits_of_tracks(hits) == List.filled_by(8, track => List.filled_by(10, n => 10 * track + n))
}

test "each hit appears once, and each track moves outward" (seed: Int, strays: List<Hit>) {
  var hits = jet(seed) + strays
  for number, edit hit in hits { hit.number = number }

  found = in_order(hits)
  expect (found.tracks.flat_map(track => track.hits().list()) + found.unused).sorted()
    == hits.map(hit => hit.number)
  for track in found.tracks {
    expect track.hits().size >= 5
    for i in 1..track.hits().size {
      expect hits[track.hits()[i - 1]].layer < hits[track.hits()[i]].layer
    }
  }
}

test "neither the order of the hits nor where the sectors fall changes anything" (
  seed: Int,
  turn: detector.Angle,
) {
  var moved = jet(seed).map(hit => rotated(hit, turn)), rng = random.new(seed)
  rng.shuffle(edit moved)
  expect in_order(moved, sector_count: 1 + turn % 5) == in_order(jet(seed))
}

test "finding vertices changes nothing else, and neither do order and sectors" (seed: Int) {
  var hits = each(jet(seed), piled_jet(seed), tangle(seed)), rng = random.new(seed)
  found = in_order(hits, finds_vertices: true)
  expect found.tracks.all(track => track.provenance is not none)
  tracks = found.tracks.map(track => Track { ..track, provenance: none })
  expect Reconstruction { ..found, tracks, vertices: [] } == in_order(hits)

  rng.shuffle(edit hits)
  expect in_order(hits, sector_count: 5, finds_vertices: true) == found
}

fn expect_same_as_model(hits: [Hit], rounds: Size = round_count) {
  found = in_order(hits, rounds)
  expect in_order(hits, rounds, sector_count: 32) == found
  chains =
    found.tracks.map(track => model.Chain { numbers: track.hits(), roughness: track.roughness })
  expect (chains, found.crowding) == model.tracks_after(rounds, hits)
}

test "a jet's tracks are those of the plain model, after any number of rounds" (seed: Int) {
  expect_same_as_model(jet(seed), each(1, 2, round_count))
}

test "a patch of a crowded collision has the plain model's tracks" {
  set_time_limit(120s)
  expect_same_as_model(patch(each(0..4)))
}

test "a jet with too many hits on one layer has the plain model's tracks" {
  set_time_limit(120s)
  expect_same_as_model(piled_jet(each(0..16)))
}

test "a pile that a hit has to look through cuts a track where the plain model does" {
  set_time_limit(120s)

  // The hit on layer 2 can reach the wedges from -11,250 up to 11,250 of layer 4, where a likely z
  // is from -5654 to 5653. None of the pile is near enough to be its partner.
  var hits = trail(Particle { direction: 0.0, curvature: 0.0, vertex_z: 0.0, slope: 0.0 })
  hits.remove(3)
  (count, turn, z, is_cut) = each(
    (2047, 7000, 0, false),
    (2048, 11_249, 5653, true),
    (2048, -11_250, -5654, true),
    (2048, 11_250, 0, false),
    (2048, -11_251, 0, false),
    (2048, 7000, 5654, false),
    (2048, 7000, -5655, false),
  )
  hits.extend(List.filled_by(count, n => rotated(Hit { ..hits[3], number: 10 + n, z: Z(z) }, turn)))
  expect_same_as_model(hits)
  expect hits_of_tracks(hits).map(track => track.size) == [if is_cut { 6 } else { 9 }]
}

// Whatever the rounds do, the best track has to be as good as any chain, the next as good as any
// that the first leaves, and so on, until no chain is left.
fn expect_no_better_chain(hits: [Hit]) {
  tracks = in_order(hits).tracks
    .map(track => model.Chain { numbers: track.hits(), roughness: track.roughness })
    .sorted_by(chain => (-chain.numbers.size, chain.roughness))
  expect model.best_chains_left(hits, tracks)
      .filter_map(best => best.map(chain => (chain.numbers.size, chain.roughness)))
    == tracks.map(chain => (chain.numbers.size, chain.roughness))
}

test "no track takes a hit from a longer or smoother chain that's still free" (seed: Int) {
  expect_no_better_chain(jet(seed))
  expect_no_better_chain(tangle(seed))
}

test "no track of a crowded patch takes a hit from a longer or smoother chain" {
  set_time_limit(120s)
  expect_no_better_chain(patch(each(0..4)))
}
