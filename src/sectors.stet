// Divides the detector into sectors, and has a thread find each one's segments and links. A link
// belongs to the sector of its innermost hit, wherever the others lie, so one that crosses a
// boundary is found exactly once.
//
// A thread works its way around its sector a column at a time, so it only keeps the segments of
// three columns. It also finds those just outside the sector, which its own may be linked to.
import parallel
import ./automaton { Batch, max_batch_size }
import ./detector { Layer, layer_count }
import ./grid { Grid, Strip, column_count }
import ./links { Linker }
import ./plain_join
import ./quick_join { Joiner }
import ./segments { Segments }

// No segment ends more than this many bins from its start.
const margin = 7

// The batches are in order of their hits.
pub data Found { batches: List<Batch> = [], unjoined_hits: Int = 0, partly_linked_hits: Int = 0 }

// What's found is the same for any number of sectors.
pub fn search(grid: Grid, sector_count: Int) -> Found {
  bounds = sector_bounds(grid, sector_count)
  var all = Found {}
  for found in take parallel.filled_by(
    bounds.size - 1,
    i => search_sector(grid, bounds[i], bounds[i + 1]),
  ) {
    all.unjoined_hits += found.unjoined_hits
    all.partly_linked_hits += found.partly_linked_hits
    all.batches.append(take found.batches)
  }

  all.batches.sort_by(batch => batch.first_hit)
  all
}

fn hit_count_of(grid: Grid, column: Int) -> Int {
  var count = 0
  for layer in 0..layer_count { count += grid.count(Strip(column, layer)) }

  count
}

// Returns the columns at which sectors start, and then the number of columns. The sectors have
// about the same number of hits, and there are fewer of them if the hits are bunched together.
fn sector_bounds(grid: Grid, sector_count: Int) -> List<Int> {
  var bounds: List<Int> = [0], hits_before = 0, last_sector = 0
  for column in 0..column_count {
    hit_count = hit_count_of(grid, column)
    if hit_count == 0 { continue }
    sector = (hits_before + hit_count / 2) * min(sector_count, column_count) / grid.hits.size
    if sector > last_sector and hits_before > 0 { bounds.push(column) }
    (hits_before, last_sector) = (hits_before + hit_count, sector)
  }

  bounds + [column_count]
}

// A thread's work on one sector.
type Search {
  grid: read Grid,
  segments: Segments,
  joiner: Box<Joiner>,
  linker: Linker,
  found: Found = Found {},
}

fn Search.new(grid: Grid) -> Search {
  Search { grid, segments: Segments(grid.hits.size), joiner: Box.of(Joiner {}), linker: Linker() }
}

fn search_sector(grid: Grid, first: Int, end: Int) -> Found {
  var sector = Search(grid)
  if hit_count_of(grid, first) > 0 {
    sector.join_margin(layer => Strip(first - 1, layer).last_bins(margin))
  }

  var own_start = sector.segments.size
  sector.join_column(first)
  for column in first..end {
    next_start = sector.segments.size
    if column + 1 < end {
      sector.join_column(column + 1)
    } else if hit_count_of(grid, column) > 0 {
      sector.join_margin(layer => Strip(end, layer).first_bins(margin))
    }

    sector.link_column(column)

    // The earlier columns are done with. Dropping two at a time halves the moving.
    dropped = if (column - first) % 2 == 1 { own_start } else { 0 }
    sector.segments.drop_first(dropped)
    own_start = next_start - dropped
  }

  take sector.found
}

// It leaves out layer 0, since no link leads there. The next sector counts the hits that give up.
fn Search.join_margin(edit self, strip_on: fn(Int) -> Strip) {
  for layer in reverse 1..layer_count { _ = @join(strip_on(layer)) }
}

// Adds the segments that start in a strip. Returns how many of its hits gave up on a layer.
fn Search.join(edit self, strip: Strip) -> Int {
  if @grid.count(strip) == 0 or @joiner.join(@grid, strip, edit @segments) { return 0 }
  plain_join.join(@grid, strip, edit @segments)
}

// It works inward, so that the joiner can use each layer twice.
fn Search.join_column(edit self, column: Int) {
  for layer in reverse 0..layer_count {
    crowded_count = @join(Strip(column, layer))
    @found.unjoined_hits += crowded_count
  }
}

fn Search.link_column(edit self, column: Int) {
  for layer in 0..layer_count - 2 {
    (first, end) = @grid.range(Strip(column, layer))
    for hit in first..end by max_batch_size {
      (batch, crowded_count) =
        @linker.link(@grid, @segments, Layer(layer), hit, min(hit + max_batch_size, end))
      @found.batches.push(batch)
      @found.partly_linked_hits += crowded_count
    }
  }
}
