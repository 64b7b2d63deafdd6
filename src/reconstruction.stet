// Turns a collision's hits into tracks: segments, links, and then rounds of growth and competition.
part proofs/reconstruction

import ./automaton { Automaton }
import ./detector { Layers, count_numbered }
import ./fitting { origins_for, tracks_for }
import ./grid { Grid }
import ./helix { Origin }
import ./ledger { Ledger }
import ./outcome { Crowding, Provenance, Reconstruction, moves_outward }
import ./sectors
import ./settling { round_count, settle }
import ./vertexing

// The result doesn't depend on `sector_count`, which is best set to the number of threads.
pub fn reconstruct(
  take parts: List<Layers>,
  rounds: Size = round_count,
  sector_count: Int = 1,
  finds_vertices: Bool = false,
) -> Reconstruction {
  // Ties are settled by hit number, so they'd otherwise depend on the order of the hits.
  proved require every number: Int { count_numbered(parts, number) <= 1 }
  claim result.is_sound(old parts)
  claim if finds_vertices { result.has_vertices() } else { result == result.without_vertices() }

  grid = Grid(parts)
  found = sectors.search(grid, sector_count)
  var ledger = Ledger(grid.layers)
  unsettled_candidates = settle(Automaton(grid, take found.batches), edit ledger, rounds)
  tracks = tracks_for(ledger.tracks, grid)
  unused_hits = ledger.unused()
  unused = unused_hits.map(hit => grid.hits[hit].number)
  proof numbers_are_the_grids(grid, ledger.tracks, tracks, unused_hits, unused)
  prove every i, track in tracks { moves_outward(track.hits(), old parts) } by {
    numbers_move_outward(old parts, grid, ledger.tracks[i], track)
  }

  crowding = Crowding {
    unjoined_hits: found.unjoined_hits,
    partly_linked_hits: found.partly_linked_hits,
    unsettled_candidates,
  }

  var reconstruction = Reconstruction { tracks, unused, crowding }
  if finds_vertices {
    add_vertices(edit reconstruction, origins_for(ledger.tracks, reconstruction.tracks, grid))
  }

  reconstruction
}

// Asking for vertices changes no track's hits, curvature or roughness, no unused hit and no
// crowding.
pub proof fn vertices_change_nothing_else(parts: List<Layers>, rounds: Size, sector_count: Int) {
  require every number: Int { count_numbered(parts, number) <= 1 }
  claim if reconstruct(parts, rounds, sector_count, true) returns traced {
    if reconstruct(parts, rounds, sector_count, false) returns plain {
      traced.without_vertices() == plain
    }
  }
}

// Takes the origin of each track.
fn add_vertices(edit found: Reconstruction, origins: [Origin]) {
  require origins.size == found.tracks.size
  claim found.has_vertices() and found.without_vertices() == (old found).without_vertices()

  grouping = vertexing.group(origins.map(origin => Int(origin.start)))
  for i, edit track in found.tracks {
    track.provenance = Provenance { origin: origins[i], vertex: grouping.joined[i] }
  }

  found.vertices = grouping.vertices
}
