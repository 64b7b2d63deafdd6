// Joins the hits of a strip to their partners a pair at a time, however crowded they are.
import ./detector { Point, Layer, layer_count }
import ./grid { Grid, HitIndex, Strip, bin_count, bin_width }
import ./segments { Segments, max_examined, max_partners }
import ./span { Gap, Span, highest_z, lowest_z, max_gap }

// A hit looks through whole wedges, of which there are 64 in a turn.
const wedge_bins = 5
const wedge_width = wedge_bins * bin_width

data Entry { hit: Point, index: HitIndex }

// The wedges of one outer layer that a strip's hits can reach, each in order of z.
type Wedges {
  span: Span,
  first: Int,  // This is negative next to angle 0.
  entries: List<List<Entry>>,
}

fn Wedges.new(grid: Grid, strip: Strip, gap: Gap) -> Wedges {
  first_bin = strip.first_bin.floor_mod(bin_count)
  end_bin = first_bin + strip.end_bin - strip.first_bin
  span = Span(strip.layer, gap)
  reach = span.max_turn.ceil_div(wedge_width)
  first = first_bin / wedge_bins - reach
  entries = List.filled_by(end_bin.ceil_div(wedge_bins) + reach - first, i => {
    bin = (first + i) * wedge_bins
    (start, end) = grid.range(Strip {
      layer: Layer(strip.layer + gap),
      first_bin: bin,
      end_bin: bin + wedge_bins,
    })

    var wedge = List.filled_by(end - start, n => Entry {
      hit: grid.hits[start + n],
      index: HitIndex(start + n),
    })

    wedge.sort_by_int(entry => entry.hit.z)
    wedge
  })

  Wedges { span, first, entries }
}

// Adds the hit's segments to `found`, or adds none and returns false if the layer is too crowded.
fn Wedges.join(self, hit: Point, edit found: Segments) -> Bool {
  low = min(lowest_z(hit.z, @span.least_reach), lowest_z(hit.z, @span.most_reach))
  high = max(highest_z(hit.z, @span.least_reach), highest_z(hit.z, @span.most_reach))
  angle = Int(hit.angle) - @first * wedge_width
  max_turn = @span.max_turn
  var size = found.size, examined = 0
  for wedge in @entries[(angle - max_turn) / wedge_width..(angle + max_turn) / wedge_width + 1] {
    for entry in wedge[wedge.partition_point(entry => entry.hit.z < low)..] {
      if entry.hit.z > high { break }
      examined += 1
      if examined > max_examined { return false }
      shape = @span.shape(hit, entry.hit) else continue
      if size - found.size == max_partners { return false }
      found.curvatures[size] = shape.curvature
      found.slopes[size] = i16.wrap(shape.slope)
      found.outers[size] = entry.index
      size += 1
    }
  }

  found.size = size
  true
}

// Adds the segments that start in a strip. Returns how many of its hits gave up on a layer.
pub fn join(grid: Grid, strip: Strip, edit found: Segments) -> Int {
  gap_count = min(max_gap, layer_count - 1 - Int(strip.layer))
  outer_layers = List.filled_by(gap_count, i => Wedges(grid, strip, i + 1))
  (first, end) = grid.range(strip)
  var crowded_count = 0
  for inner in first..end {
    found.make_room(max_gap * max_partners)
    start = found.size
    var is_crowded = false
    for wedges in outer_layers {
      if not wedges.join(grid.hits[inner], edit found) { is_crowded = true }
    }

    found.set_range(inner, start, found.size)
    crowded_count += Int(is_crowded)
  }

  crowded_count
}
