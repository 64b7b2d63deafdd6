// Why what the ledger says of its indexes is true of the hits' numbers too.
part of reconstruction

import ../detector { count_among, layer_count, points_on }
import ../fitting { is_track_for }
import ../ledger { Entry, hits_of, is_outward }
import ../outcome { Track, is_on }

spec fn number_at(grid: Grid, hit: Int) -> Int { grid.hits.get(hit)?.number else 0 }

proof fn numbers_are_the_grids(
  grid: Grid,
  entries: [Entry],
  tracks: [Track],
  unused_hits: [Int],
  unused: [Int],
) {
  require is_permutation(hits_of(entries) + unused_hits, range_list(0, grid.hits.size))
  require tracks.size == entries.size,
    every i, track in tracks { is_track_for(track, entries[i], grid) }
  require unused.size == unused_hits.size,
    every i, number in unused { number == number_at(grid, unused_hits[i]) }
  claim every number: Int {
    (tracks.flat_map(track => track.hits()) + unused).count_of(number)
      == count_among(grid.hits, number)
  }

  tracks_have_their_numbers(grid, entries, tracks)
  prove unused == unused_hits.map(hit => number_at(grid, hit))
  prove range_list(0, grid.hits.size).map(hit => number_at(grid, hit))
    == grid.hits.map(hit => hit.number)
  prove every number: Int {
    grid.hits.map(hit => hit.number).count_of(number) == count_among(grid.hits, number)
  }
}

proof fn tracks_have_their_numbers(grid: Grid, entries: [Entry], tracks: [Track]) {
  require tracks.size == entries.size,
    every i, track in tracks { is_track_for(track, entries[i], grid) }
  claim tracks.flat_map(track => track.hits()) == hits_of(entries).map(hit => number_at(grid, hit))
  decreases entries.size

  if entries.size > 0 {
    last = entries.size - 1
    tracks_have_their_numbers(grid, entries[..last], tracks[..last])
  }
}

proof fn numbers_move_outward(parts: [Layers], grid: Grid, entry: Entry, track: Track) {
  require every layer in 0..layer_count {
    is_permutation(grid.hits_on(layer), points_on(parts, layer))
  }

  require is_track_for(track, entry, grid), is_outward(grid.layers, entry.hits()), entry.length >= 5
  claim moves_outward(track.hits(), parts)

  prove every i in 0..Int(entry.length) {
    is_on(grid.layers[entry.hits()[i]], track.hits()[i], parts)
  } by {
    hit_is_on_its_layer(parts, grid, entry.hits()[i])
  }
}

proof fn hit_is_on_its_layer(parts: [Layers], grid: Grid, hit: Int) {
  require every layer in 0..layer_count {
    is_permutation(grid.hits_on(layer), points_on(parts, layer))
  }

  require 0 <= hit < grid.hits.size
  claim is_on(grid.layers[hit], grid.hits[hit].number, parts)

  layer = Int(grid.layers[hit])
  prove range_list(0, grid.hits.size)[hit] == hit
  prove grid.hits_on(layer).has(grid.hits[hit])
}
