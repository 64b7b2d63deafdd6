// Turns a collision's hits into tracks: segments, links, and then rounds of growth and competition.
import ./automaton { Automaton }
import ./competition { Candidate }
import ./detector { Curvature, layer_count }
import ./grid { Grid }
import ./helix { Fit, fit_lanes }
import ./ledger { Entry, Ledger }
import ./sectors

pub const round_count = 16

pub data Track {
  slots: [Int; layer_count] = [0; layer_count],
  length: u8 where it <= layer_count = 0,
  roughness: u16 = 0,
  curvature: Curvature = Curvature.units(0),
}

// Returns the numbers of its hits, from the innermost outward.
pub fn Track.hits(self) -> [Int] { @slots[..@length] }

// Counts of where the search was cut short, so that tracks may have been missed.
pub data Crowding {
  unjoined_hits: Int = 0,
  partly_linked_hits: Int = 0,
  unsettled_candidates: Int = 0,
}

// The tracks and the unused hits are in no particular order.
pub data Reconstruction { tracks: List<Track>, unused: List<Int>, crowding: Crowding }

// No two of the hits may have the same number. The result doesn't depend on `sector_count`, which
// is best set to the number of threads.
pub fn reconstruct(
  grid: Grid,
  rounds: Size = round_count,
  sector_count: Int = 1,
) -> Reconstruction {
  found = sectors.search(grid, sector_count)
  var ledger = Ledger(grid.layers)
  unsettled_candidates = settle(Automaton(grid, take found.batches), edit ledger, rounds)

  var tracks = List.filled(ledger.tracks.size, Track {})
  tracks.parallel_chunks(fit_lanes, (first, edit own) => {
    // The next tracks' hits are scattered, so they are fetched while these are fitted.
    for entry in ledger.tracks[first + own.size..].first_items(fit_lanes) {
      for hit in entry.slots { grid.hits.prefetch(hit) }
    }

    fill_tracks(ledger.tracks[first..first + own.size], grid, edit own)
  })

  unused = ledger.unused().map(hit => grid.hits[hit].number)
  crowding = Crowding {
    unjoined_hits: found.unjoined_hits,
    partly_linked_hits: found.partly_linked_hits,
    unsettled_candidates,
  }

  Reconstruction { tracks, unused, crowding }
}

// In each round the winners take their hits, and chains regrow through what's left. Returns how
// many candidates remain after the last round.
fn settle(take automaton: Automaton, edit ledger: Ledger, rounds: Size) -> Int {
  var offers = automaton.grow()
  for _ in 0..rounds {
    candidates = offers.candidates
    if candidates.is_empty() { break }
    for winner in competition.winners(candidates, ledger.layers.size) {
      Candidate { slots, score, .. } = candidates[winner]
      ledger.award(Entry { slots, length: score.length, roughness: score.roughness })
    }

    offers = automaton.regrow(hit => ledger.is_free(hit))
  }

  offers.count
}

// Takes up to `fit_lanes` entries, and a track for each.
fn fill_tracks(entries: [Entry], grid: Grid, edit tracks: [Track]) {
  var fit = Fit()
  for lane, entry in entries {
    edit track = tracks[lane]
    (track.length, track.roughness) = (entry.length, entry.roughness)
    first_angle = grid.hits[entry.slots[0]].angle
    for i, hit in entry.hits() {
      track.slots[i] = grid.hits[hit].number
      fit.add_hit(lane, grid.layers[hit], detector.turn(first_angle, grid.hits[hit].angle))
    }
  }

  curvatures = fit.curvatures(entries.size)
  for lane, edit track in tracks { track.curvature = curvatures[lane] }
}
