// Divides the detector into sectors, and has a thread find each one's segments and links. A link
// belongs to the sector of its innermost hit, wherever the others lie, so one that crosses a
// boundary is found exactly once.
//
// A thread works its way around its sector a column at a time, so it only keeps the segments of
// three columns. It also finds those just outside the sector, which its own may be linked to.
part proofs/sectors

import parallel
import ./automaton { Batch, max_batch_size }
import ./detector { Layer, layer_count }
import ./grid { Grid, Strip, bin_of, column_bins, column_count }
import ./links { Linker }
import ./plain_join
import ./quick_join { Joiner }
import ./segments { Segments }

// No segment ends more than this many bins from its start.
const margin = 7

// The batches are in order of their hits.
pub data Found { batches: List<Batch> = [], unjoined_hits: Int = 0, partly_linked_hits: Int = 0 }

// How many of the batches have the links that start at this hit.
spec fn times_linked(batches: [Batch], hit: Int) -> Int {
  batches.count(batch => batch.first_hit <= hit < batch.end_hit)
}

// Says whether a link could start at this hit, and it's in these columns.
spec fn is_own(grid: Grid, hit: Int, first: Int, end: Int) -> Bool {
  0 <= hit < grid.hits.size
    and grid.layers[hit] < layer_count - 2
    and first * column_bins <= bin_of(grid.hits[hit]) < end * column_bins
}

// Each hit of these columns is linked once, and no other hit is.
spec fn covers(batches: [Batch], grid: Grid, first: Int, end: Int) -> Bool {
  every hit in 0..grid.hits.size {
    times_linked(batches, hit) == Int(is_own(grid, hit, first, end))
  }
}

// What's found is the same for any number of sectors.
pub fn search(grid: Grid, sector_count: Int) -> Found {
  claim covers(result.batches, grid, 0, column_count)

  bounds = sector_bounds(grid, sector_count)
  var all = Found {}
  for sector, found in take parallel.filled_by(
    bounds.size - 1,
    i => search_sector(grid, bounds[i], bounds[i + 1]),
  ) {
    invariant covers(all.batches, grid, 0, bounds[sector])

    all.unjoined_hits += found.unjoined_hits
    all.partly_linked_hits += found.partly_linked_hits
    all.batches.append(take found.batches)
  }

  all.batches.sort_by(batch => batch.first_hit)
  all
}

fn hit_count_of(grid: Grid, column: Int) -> Int {
  var count = 0
  for layer in 0..layer_count { count += grid.count(Strip(column, layer)) }

  count
}

// Returns the columns at which sectors start, and then the number of columns. The sectors have
// about the same number of hits, and there are fewer of them if the hits are bunched together.
fn sector_bounds(grid: Grid, sector_count: Int) -> List<Int> {
  claim result.size >= 2 and result[0] == 0 and result[result.size - 1] == column_count
  claim every i in 1..result.size { 0 <= result[i - 1] < result[i] <= column_count }

  var bounds: List<Int> = [0], hits_before = 0, last_sector = 0
  for column in 0..column_count {
    hit_count = hit_count_of(grid, column)
    if hit_count == 0 { continue }
    sector = (hits_before + hit_count / 2) * min(sector_count, column_count) / grid.hits.size
    if sector > last_sector and hits_before > 0 { bounds.push(column) }
    (hits_before, last_sector) = (hits_before + hit_count, sector)
  }

  bounds + [column_count]
}

// A thread's work on one sector.
type Search {
  grid: read Grid,
  segments: Segments,
  joiner: Box<Joiner>,
  linker: Linker,
  found: Found = Found {},
}

fn Search.new(grid: Grid) -> Search {
  Search { grid, segments: Segments(grid.hits.size), joiner: Box.of(Joiner {}), linker: Linker() }
}

fn search_sector(grid: Grid, first: Int, end: Int) -> Found {
  require 0 <= first < end <= column_count
  claim covers(result.batches, grid, first, end)

  var sector = Search(grid)
  if hit_count_of(grid, first) > 0 {
    sector.join_margin(layer => Strip(first - 1, layer).last_bins(margin))
  }

  var own_start = sector.segments.size
  sector.join_column(first)
  for column in first..end {
    next_start = sector.segments.size
    if column + 1 < end {
      sector.join_column(column + 1)
    } else if hit_count_of(grid, column) > 0 {
      sector.join_margin(layer => Strip(end, layer).first_bins(margin))
    }

    sector.link_column(column)

    // The earlier columns are done with. Dropping two at a time halves the moving.
    dropped = if (column - first) % 2 == 1 { own_start } else { 0 }
    sector.segments.drop_first(dropped)
    own_start = next_start - dropped
  }

  take sector.found
}

// It leaves out layer 0, since no link leads there. The next sector counts the hits that give up.
fn Search.join_margin(edit self, strip_on: fn(Int) -> Strip) {
  for layer in reverse 1..layer_count { _ = @join(strip_on(layer)) }
}

// Adds the segments that start in a strip. Returns how many of its hits gave up on a layer.
fn Search.join(edit self, strip: Strip) -> Int {
  if @grid.count(strip) == 0 or @joiner.join(@grid, strip, edit @segments) { return 0 }
  plain_join.join(@grid, strip, edit @segments)
}

// It works inward, so that the joiner can use each layer twice.
fn Search.join_column(edit self, column: Int) {
  for layer in reverse 0..layer_count {
    crowded_count = @join(Strip(column, layer))
    @found.unjoined_hits += crowded_count
  }
}

fn Search.link_column(edit self, column: Int) {
  require 0 <= column < column_count
  claim every hit in 0..@grid.hits.size {
    times_linked(@found.batches, hit)
      == times_linked(old @found.batches, hit) + Int(is_own(@grid, hit, column, column + 1))
  }

  for layer in 0..layer_count - 2 {
    invariant every hit in 0..@grid.hits.size {
      times_linked(@found.batches, hit)
        == times_linked(old @found.batches, hit)
          + Int(is_own(@grid, hit, column, column + 1) and @grid.layers[hit] < layer)
    }

    (first, end) = @grid.range(Strip(column, layer))
    @link_hits(Layer(layer), first, end)
  }
}

fn Search.link_hits(edit self, layer: Layer, first: Int, end: Int) {
  claim every hit: Int {
    times_linked(@found.batches, hit)
      == times_linked(old @found.batches, hit) + Int(first <= hit < end)
  }

  var start = first
  while start < end {
    invariant first <= start <= max(first, end)
    invariant every hit: Int {
      times_linked(@found.batches, hit)
        == times_linked(old @found.batches, hit) + Int(first <= hit < start)
    }

    stop = min(start + max_batch_size, end)
    (batch, crowded_count) = @linker.link(@grid, @segments, layer, start, stop)
    @found.batches.push(batch)
    @found.partly_linked_hits += crowded_count
    start = stop
  }
}
