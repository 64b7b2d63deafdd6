// Feeds the ledger's entries to helix's two fits, for their curvatures and for their origins.
import parallel
import ./detector { Hit, layer_count }
import ./grid { Grid }
import ./helix { Fit, Origin, fit_lanes }
import ./ledger { Entry }
import ./outcome { Track }

// The track has the entry's roughness, and the numbers of its hits.
pub spec fn is_track_for(track: Track, entry: Entry, grid: Grid) -> Bool {
  track.length == entry.length
    and track.provenance is none
    and track.roughness == entry.roughness
    and every i in 0..Int(entry.length) {
      entry.slots[i] < grid.hits.size and track.slots[i] == grid.hits[entry.slots[i]].number
    }
}

pub fn tracks_for(entries: [Entry], grid: Grid) -> List<Track> {
  claim result.size == entries.size
    and every i, track in result { is_track_for(track, entries[i], grid) }

  var tracks = List.filled(entries.size, Track {})
  tracks.parallel_chunks(fit_lanes, (first, edit own) => {
    // The next tracks' hits are scattered, so they are fetched while these are fitted.
    for entry in entries[first + own.size..].first_items(fit_lanes) {
      for hit in entry.slots { grid.hits.prefetch(hit) }
    }

    fill_tracks(entries[first..first + own.size], grid, edit own)
  })

  tracks
}

// Takes up to `fit_lanes` entries, and a track for each.
fn fill_tracks(entries: [Entry], grid: Grid, edit tracks: [Track]) {
  require tracks.size == entries.size
  proved require every track in tracks { track.provenance is none }
  claim every lane, track in tracks { is_track_for(track, entries[lane], grid) }

  var fit = Fit()
  for lane, entry in entries {
    invariant every done in 0..lane { is_track_for(tracks[done], entries[done], grid) }

    edit track = tracks[lane]
    (track.length, track.roughness) = (entry.length, entry.roughness)
    first_angle = grid.hits[entry.slots[0]].angle
    for i, hit in entry.hits() {
      track.slots[i] = grid.hits[hit].number
      fit.add_hit(lane, grid.layers[hit], detector.turn(first_angle, grid.hits[hit].angle))
    }
  }

  curvatures = fit.curvatures(entries.size)
  for lane, edit track in tracks { track.curvature = curvatures[lane] }
}

// Takes the entries, and the track for each.
pub fn origins_for(entries: [Entry], tracks: [Track], grid: Grid) -> List<Origin> {
  parallel.filled_by(entries.size, index => {
    entry = entries[index]
    var hits = [Hit { number: 0, layer: 0, angle: 0, z: 0 }; layer_count]
    for i, hit in entry.hits() { hits[i] = grid.hits[hit].on_layer(grid.layers[hit]) }

    Origin(hits[..entry.length], tracks[index].curvature)
  })
}
