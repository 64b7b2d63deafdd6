// Divides the detector into sectors, and has a thread find each one's segments and links. A link
// belongs to the sector of its innermost hit, wherever the others lie, so one that crosses a
// boundary is found exactly once.
//
// A thread works its way around its sector a column at a time, so it only keeps the segments of
// three columns. It also finds those just outside the sector, which its own may be linked to.
import parallel
import ./automaton { Batch, max_batch_size }
import ./detector { Layer, layer_count }
import ./grid { Grid, Strip, bin_count }
import ./links { Linker }
import ./plain_join
import ./segments { Segments }

// A column is the same bins of every layer. No segment ends more than `margin` bins from its start.
const column_bins = 10
const column_count = bin_count / column_bins
const margin = 7

// The batches are in order of their hits.
pub data Found { batches: List<Batch> = [], unjoined_hits: Int = 0, partly_linked_hits: Int = 0 }

// What's found is the same for any number of sectors.
pub fn search(grid: Grid, sector_count: Int) -> Found {
  bounds = sector_bounds(grid, sector_count)
  var all = Found {}
  for found in take parallel.filled_by(
    bounds.size - 1,
    i => search_sector(grid, bounds[i], bounds[i + 1]),
  ) {
    all.unjoined_hits += found.unjoined_hits
    all.partly_linked_hits += found.partly_linked_hits
    all.batches.append(take found.batches)
  }

  all.batches.sort_by(batch => batch.first_hit)
  all
}

fn strip_at(column: Int, layer: Int) -> Strip {
  Strip {
    layer: Layer(layer),
    first_bin: column * column_bins,
    end_bin: (column + 1) * column_bins,
  }
}

// Returns the columns at which sectors start, and then the number of columns. The sectors have
// about the same number of hits, and there are fewer of them if the hits are bunched together.
fn sector_bounds(grid: Grid, sector_count: Int) -> List<Int> {
  var bounds: List<Int> = [0], hits_before = 0, last_sector = 0
  for column in 0..column_count {
    var hit_count = 0
    for layer in 0..layer_count { hit_count += grid.count(strip_at(column, layer)) }

    if hit_count == 0 { continue }
    sector = (hits_before + hit_count / 2) * min(sector_count, column_count) / grid.hits.size
    if sector > last_sector and hits_before > 0 { bounds.push(column) }
    (hits_before, last_sector) = (hits_before + hit_count, sector)
  }

  bounds + [column_count]
}

// Adds the segments that start in a strip. Returns how many of its hits gave up on a layer.
fn join(grid: Grid, strip: Strip, edit segments: Segments) -> Int {
  if grid.count(strip) == 0 { return 0 }
  plain_join.join(grid, strip, edit segments)
}

fn search_sector(grid: Grid, first: Int, end: Int) -> Found {
  var found = Found {}, segments = Segments(grid.hits.size), linker = Linker(grid)

  // Layer 0 is left out of the margins, since no link leads to it.
  for layer in reverse 1..layer_count {
    strip = strip_at(first - 1, layer)
    _ = join(grid, Strip { ..strip, first_bin: strip.end_bin - margin }, edit segments)
  }

  var previous_size = segments.size
  found.join_column(grid, first, edit segments)
  for column in first..end {
    own_size = segments.size - previous_size
    if column + 1 < end {
      found.join_column(grid, column + 1, edit segments)
    } else {
      for layer in reverse 1..layer_count {
        strip = strip_at(end, layer)
        _ = join(grid, Strip { ..strip, end_bin: strip.first_bin + margin }, edit segments)
      }
    }

    found.link_column(grid, column, segments, edit linker)
    segments.drop_first(previous_size)
    previous_size = own_size
  }

  found
}

fn Found.join_column(edit self, grid: Grid, column: Int, edit segments: Segments) {
  for layer in reverse 0..layer_count {
    @unjoined_hits += join(grid, strip_at(column, layer), edit segments)
  }
}

fn Found.link_column(edit self, grid: Grid, column: Int, segments: Segments, edit linker: Linker) {
  for layer in 0..layer_count - 2 {
    (first, end) = grid.range(strip_at(column, layer))
    for hit in first..end by max_batch_size {
      (batch, crowded_count) =
        linker.link(segments, Layer(layer), hit, min(hit + max_batch_size, end))
      @batches.push(batch)
      @partly_linked_hits += crowded_count
    }
  }
}
