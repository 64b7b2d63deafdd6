// Turns a collision's hits into tracks: segments, links, and then rounds of growth and competition.
part proofs/reconstruction

import parallel
import ./automaton { Automaton }
import ./competition { Candidate }
import ./detector { Curvature, Hit, Layers, count_among, count_numbered, layer_count, points_on }
import ./grid { Grid }
import ./helix { Fit, Origin, fit_lanes }
import ./ledger { Entry, Ledger, hits_of, is_outward }
import ./sectors
import ./vertexing { Vertex, VertexNumber }

pub const round_count = 16

pub data Track {
  slots: [Int; layer_count] = [0; layer_count],
  length: u8 where it <= layer_count = 0,
  roughness: u16 = 0,
  curvature: Curvature = Curvature.units(0),
  provenance: Provenance? = none,  // This is none unless vertices were asked for.
}

// Where a track came from.
pub data Provenance {
  origin: Origin,
  vertex: VertexNumber?,  // This is none if no vertex is in reach of its start.
}

// Returns the numbers of its hits, from the innermost outward.
pub fn Track.hits(self) -> [Int] { @slots[..@length] }

// Counts of where the search was cut short, so that tracks may have been missed.
pub data Crowding {
  unjoined_hits: Size = 0,
  partly_linked_hits: Size = 0,
  unsettled_candidates: Size = 0,
}

pub fn Crowding.has_cut_search_short(self) -> Bool { self != Crowding {} }

// The tracks and the unused hits are in no particular order.
pub data Reconstruction {
  tracks: List<Track>,
  unused: List<Int>,
  crowding: Crowding,
  vertices: List<Vertex> = [],
}

// All the numbers that it lists.
pub spec fn Reconstruction.numbers(self) -> [Int] {
  @tracks.flat_map(track => track.hits()) + @unused
}

// The rules that a reconstruction of the hits in `parts` has to keep.
pub spec fn Reconstruction.is_sound(self, parts: [Layers]) -> Bool {
  // Each hit is listed once, in a track or as unused, and nothing else is.
  (every number: Int {
    @numbers().count_of(number) == Int(count_numbered(parts, number) > 0)
  }) and every track in @tracks { moves_outward(track.hits(), parts) }
}

// Each track says where it came from, and the vertices are those of the tracks' starts.
pub spec fn Reconstruction.has_vertices(self) -> Bool {
  (every track in @tracks { track.provenance is not none })
    and vertexing.is_grouping(
      @vertices,
      @tracks.map(track => track.provenance?.vertex),
      @tracks.map(track => Int(track.provenance?.origin.start else 0)),
    )
}

pub spec fn Reconstruction.without_vertices(self) -> Reconstruction {
  Reconstruction {
    ..self,
    tracks: @tracks.map(track => Track { ..track, provenance: none }),
    vertices: [],
  }
}

// There are five hits or more, and each is one or two layers beyond the last.
spec fn moves_outward(numbers: [Int], parts: [Layers]) -> Bool {
  numbers.size >= 5 and every i in 1..numbers.size {
    any outer in 0..layer_count {
      any inner in max(outer - 2, 0)..outer {
        is_on(inner, numbers[i - 1], parts) and is_on(outer, numbers[i], parts)
      }
    }
  }
}

spec fn is_on(layer: Int, number: Int, parts: [Layers]) -> Bool {
  0 <= layer < layer_count and any point in points_on(parts, layer) { point.number == number }
}

// The result doesn't depend on `sector_count`, which is best set to the number of threads.
pub fn reconstruct(
  take parts: List<Layers>,
  rounds: Size = round_count,
  sector_count: Int = 1,
  finds_vertices: Bool = false,
) -> Reconstruction {
  // Ties are settled by hit number, so they'd otherwise depend on the order of the hits.
  proved require every number: Int { count_numbered(parts, number) <= 1 }
  claim result.is_sound(old parts)
  claim if finds_vertices { result.has_vertices() } else { result == result.without_vertices() }

  grid = Grid(parts)
  found = sectors.search(grid, sector_count)
  var ledger = Ledger(grid.layers)
  unsettled_candidates = settle(Automaton(grid, take found.batches), edit ledger, rounds)
  tracks = tracks_for(ledger.tracks, grid)
  unused_hits = ledger.unused()
  unused = unused_hits.map(hit => grid.hits[hit].number)
  proof numbers_are_the_grids(grid, ledger.tracks, tracks, unused_hits, unused)
  prove every i, track in tracks { moves_outward(track.hits(), old parts) } by {
    numbers_move_outward(old parts, grid, ledger.tracks[i], track)
  }

  crowding = Crowding {
    unjoined_hits: found.unjoined_hits,
    partly_linked_hits: found.partly_linked_hits,
    unsettled_candidates,
  }

  var outcome = Reconstruction { tracks, unused, crowding }
  if finds_vertices {
    outcome.add_vertices(origins_for(ledger.tracks, outcome.tracks, grid))
  }

  outcome
}

// Asking for vertices changes no track's hits, curvature or roughness, no unused hit and no
// crowding.
pub proof fn vertices_change_nothing_else(parts: List<Layers>, rounds: Size, sector_count: Int) {
  require every number: Int { count_numbered(parts, number) <= 1 }
  claim if reconstruct(parts, rounds, sector_count, true) returns traced {
    if reconstruct(parts, rounds, sector_count, false) returns plain {
      traced.without_vertices() == plain
    }
  }
}

// In each round the winners take their hits, and chains regrow through what's left. Returns how
// many candidates remain after the last round.
fn settle(take automaton: Automaton, edit ledger: Ledger, rounds: Size) -> Int {
  claim ledger.layers == old ledger.layers

  var offers = automaton.grow()
  for _ in 0..rounds {
    candidates = offers.candidates
    if candidates.is_empty() { break }
    for winner in competition.winners(candidates, ledger.layers.size) {
      Candidate { slots, score, .. } = candidates[winner]
      ledger.award(Entry { slots, length: score.length, roughness: score.roughness })
    }

    offers = automaton.regrow(hit => ledger.is_free(hit))
  }

  offers.count
}

// The track has the entry's roughness, and the numbers of its hits.
spec fn is_track_for(track: Track, entry: Entry, grid: Grid) -> Bool {
  track.length == entry.length
    and track.provenance is none
    and track.roughness == entry.roughness
    and every i in 0..Int(entry.length) {
      entry.slots[i] < grid.hits.size and track.slots[i] == grid.hits[entry.slots[i]].number
    }
}

fn tracks_for(entries: [Entry], grid: Grid) -> List<Track> {
  claim result.size == entries.size
    and every i, track in result { is_track_for(track, entries[i], grid) }

  var tracks = List.filled(entries.size, Track {})
  tracks.parallel_chunks(fit_lanes, (first, edit own) => {
    // The next tracks' hits are scattered, so they are fetched while these are fitted.
    for entry in entries[first + own.size..].first_items(fit_lanes) {
      for hit in entry.slots { grid.hits.prefetch(hit) }
    }

    fill_tracks(entries[first..first + own.size], grid, edit own)
  })

  tracks
}

// Takes up to `fit_lanes` entries, and a track for each.
fn fill_tracks(entries: [Entry], grid: Grid, edit tracks: [Track]) {
  require tracks.size == entries.size
  proved require every track in tracks { track.provenance is none }
  claim every lane, track in tracks { is_track_for(track, entries[lane], grid) }

  var fit = Fit()
  for lane, entry in entries {
    invariant every done in 0..lane { is_track_for(tracks[done], entries[done], grid) }

    edit track = tracks[lane]
    (track.length, track.roughness) = (entry.length, entry.roughness)
    first_angle = grid.hits[entry.slots[0]].angle
    for i, hit in entry.hits() {
      track.slots[i] = grid.hits[hit].number
      fit.add_hit(lane, grid.layers[hit], detector.turn(first_angle, grid.hits[hit].angle))
    }
  }

  curvatures = fit.curvatures(entries.size)
  for lane, edit track in tracks { track.curvature = curvatures[lane] }
}

// Takes the entries, and the track for each.
fn origins_for(entries: [Entry], tracks: [Track], grid: Grid) -> List<Origin> {
  parallel.filled_by(entries.size, index => {
    entry = entries[index]
    var hits = [Hit { number: 0, layer: 0, angle: 0, z: 0 }; layer_count]
    for i, hit in entry.hits() { hits[i] = grid.hits[hit].on_layer(grid.layers[hit]) }

    Origin(hits[..entry.length], tracks[index].curvature)
  })
}

// Takes the origin of each track.
fn Reconstruction.add_vertices(edit self, origins: [Origin]) {
  require origins.size == @tracks.size
  claim @has_vertices() and @without_vertices() == (old self).without_vertices()

  grouping = vertexing.group(origins.map(origin => Int(origin.start)))
  for i, edit track in @tracks {
    track.provenance = Provenance { origin: origins[i], vertex: grouping.joined[i] }
  }

  @vertices = grouping.vertices
}
