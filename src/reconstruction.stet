// Turns a collision's hits into tracks: segments, links, and then rounds of growth and competition.
import parallel
import ./automaton { Automaton }
import ./competition
import ./detector { Curvature, Hit }
import ./grid { Grid }
import ./helix
import ./ledger { Entry, Ledger }
import ./sectors

pub const round_count = 16

// Its hits are their numbers, from the innermost outward.
pub data Track { hits: List<Int>, curvature: Curvature, roughness: Int }

// Counts of where the search was cut short, so that tracks may have been missed.
pub data Crowding {
  unjoined_hits: Int = 0,
  partly_linked_hits: Int = 0,
  unsettled_candidates: Int = 0,
}

// The tracks are in order of their first hits' numbers, and the unused hits are in order too.
pub data Reconstruction { tracks: List<Track>, unused: List<Int>, crowding: Crowding }

// No two of the hits may have the same number. The result doesn't depend on `sector_count`, which
// is best set to the number of threads.
pub fn reconstruct(
  grid: Grid,
  rounds: Size = round_count,
  sector_count: Int = 1,
) -> Reconstruction {
  found = sectors.search(grid, sector_count)
  var automaton = Automaton(grid, take found.batches), ledger = Ledger(grid.layers)
  unsettled_candidates = settle(edit automaton, edit ledger, rounds)

  var tracks = parallel.map(ledger.tracks, entry => track_for(entry, grid))
  tracks.sort_by_int(track => track.hits[0])

  var unused = ledger.unused().map(hit => grid.hits[hit].number)
  unused.sort_by_int(number => number)

  crowding = Crowding {
    unjoined_hits: found.unjoined_hits,
    partly_linked_hits: found.partly_linked_hits,
    unsettled_candidates,
  }

  Reconstruction { tracks, unused, crowding }
}

// In each round the winners take their hits, and chains regrow through what's left. Returns how
// many candidates remain after the last round.
fn settle(edit automaton: Automaton, edit ledger: Ledger, rounds: Size) -> Int {
  var offers = automaton.grow()
  for _ in 0..rounds {
    candidates = offers.candidates
    if candidates.is_empty() { break }
    for winner in competition.winners(candidates, ledger.layers.size) {
      ledger.award(Entry {
        hits: candidates[winner].hits(),
        roughness: candidates[winner].score.roughness,
      })
    }

    offers = automaton.regrow(hit => ledger.is_free(hit))
  }

  offers.count
}

fn track_for(entry: Entry, grid: Grid) -> Track {
  hits = entry.hits.map(hit => Hit {
    number: grid.hits[hit].number,
    layer: grid.layers[hit],
    angle: grid.hits[hit].angle,
    z: grid.hits[hit].z,
  })

  Track {
    hits: hits.map(hit => hit.number),
    curvature: helix.fit_curvature(hits),
    roughness: entry.roughness,
  }
}
