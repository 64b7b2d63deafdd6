// Divides a collision's hits into sectors, the wedges of the detector that threads work on.
import parallel
import ./detector { Hit, Layer, full_turn, layer_count }

pub const sector_count = 64
pub const sector_width = full_turn / sector_count

// A hit's position in its Grid. It isn't the hit's number.
pub type HitIndex = u32

// The hits are in order of layer, then sector, then z. A strip is one layer of one sector.
pub type Grid { pub readonly hits: List<Hit>, strip_starts: List<Int> }

fn strip_at(sector: Int, layer: Layer) -> Int { Int(layer) * sector_count + sector }

fn strip_of(hit: Hit) -> Int { strip_at(hit.angle / sector_width, hit.layer) }

pub fn Grid.new(hits: [Hit]) -> Grid {
  var strip_starts = List.filled(sector_count * layer_count + 1, 0)
  for hit in hits { strip_starts[strip_of(hit) + 1] += 1 }
  for strip in 1..strip_starts.size { strip_starts[strip] += strip_starts[strip - 1] }

  var sorted = copy hits, next = copy strip_starts
  for hit in hits {
    strip = strip_of(hit)
    sorted[next[strip]] = hit
    next[strip] += 1
  }

  parallel.parts(edit sorted, strip_starts, (_, edit strip) => strip.sort_by_int(hit => hit.z))
  Grid { hits: sorted, strip_starts }
}

// Returns the index of a strip's first hit, and the index after its last.
pub fn Grid.strip(self, sector: Int, layer: Layer) -> (Int, Int) {
  strip = strip_at(sector, layer)
  (@strip_starts[strip], @strip_starts[strip + 1])
}

test "each hit is in one strip, its own, in order of z" (hits: List<Hit>) {
  grid = Grid(hits)
  var seen = 0
  for layer in 0..layer_count {
    for sector in 0..sector_count {
      (start, end) = grid.strip(sector, Layer(layer))
      own = hits.filter(hit => hit.layer == layer and hit.angle * 64 / 360_000 == sector)
      expect start == seen and grid.hits[start..end] == own.sorted_by(hit => hit.z)
      seen = end
    }
  }

  expect seen == hits.size
}
