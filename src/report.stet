// The words of the find command's output.
part digits, proofs/report

import parallel
import ./detector { Curvature, layer_count }
import ./helix { Origin }
import ./outcome { Reconstruction, Track }
import ./vertexing { Vertex, VertexNumber }

// The output has a line for each vertex, then one for each track, in order of their first hits'
// numbers, and then one for each unused hit, in order too.
pub spec fn is_listing(output: [u8], found: Reconstruction) -> Bool {
  any tracks: List<Track> {
    is_in_order(tracks, found.tracks)
      and output
        == lines_for_vertices(found.vertices)
          + lines_for(tracks)
          + found.unused.sorted().flat_map(number => unused_line(number))
  }
}

spec fn is_in_order(tracks: [Track], all: [Track]) -> Bool {
  is_permutation(tracks, all)
    and every i in 1..tracks.size { tracks[i - 1].slots[0] <= tracks[i].slots[0] }
}

spec fn lines_for_vertices(vertices: [Vertex]) -> [u8] {
  range_list(0, vertices.size).flat_map(i => vertex_line(i + 1, vertices[i]))
}

spec fn vertex_line(number: Int, vertex: Vertex) -> [u8] {
  "vertex ".bytes
    + signed_decimal(number)
    + " z ".bytes
    + signed_decimal(vertex.z)
    + " tracks ".bytes
    + decimal(vertex.track_count)
    + ['\n']
}

spec fn lines_for(tracks: [Track]) -> [u8] { tracks.flat_map(track => line_for(track)) }

spec fn line_for(track: Track) -> [u8] {
  "track curvature ".bytes
    + with_four_places(track.curvature.units)
    + " roughness ".bytes
    + decimal(track.roughness)
    + (if track.provenance is some(from) {
      origin_words(from.origin, from.vertex)
    } else {
      "".bytes
    })
    + " hits".bytes
    + spaced(track.hits())
    + ['\n']
}

spec fn origin_words(origin: Origin, vertex: VertexNumber?) -> [u8] {
  " direction ".bytes
    + decimal(origin.direction)
    + " slope ".bytes
    + with_four_places(origin.slope.units)
    + " start ".bytes
    + signed_decimal(origin.start)
    + " vertex ".bytes
    + if vertex is some(number) { decimal(number) } else { "none".bytes }
}

spec fn with_four_places(units: Int) -> [u8] {
  (if units < 0 { "-".bytes } else { "".bytes })
    + decimal(units.abs() / 10_000)
    + ['.']
    + last_four_digits(units.abs())
}

spec fn last_four_digits(n: Int) -> [u8] {
  require n >= 0

  [u8(48 + n / 1000 % 10), u8(48 + n / 100 % 10), u8(48 + n / 10 % 10), u8(48 + n % 10)]
}

spec fn spaced(numbers: [Int]) -> [u8] {
  numbers.flat_map(number => [' '] + signed_decimal(number))
}

spec fn unused_line(number: Int) -> [u8] { "unused ".bytes + signed_decimal(number) + ['\n'] }

// Returns the output in parts.
pub fn text(found: Reconstruction, part_size: Size = 512) -> List<List<u8>> {
  claim is_listing(result.flat_map(part => part), found)

  (order, unused) =
    parallel.both_complete(() => order_of(found.tracks), () => unused_lines(found.unused))
  pieces = order.chunks(part_size).list()
  var parts = parallel.map(pieces, piece => track_lines(found.tracks, piece))
  prove pieces.flat_map(piece => piece) == order
  proof parts_join(found.tracks, pieces, parts)
  parts.insert(0, vertex_lines(found.vertices))
  parts.push(unused)
  parts
}

fn vertex_lines(vertices: [Vertex]) -> List<u8> {
  claim result == lines_for_vertices(vertices)

  var lines = List<u8>()
  for i, vertex in vertices {
    lines.extend("vertex {i + 1} z {vertex.z} tracks {vertex.track_count}\n")
  }

  lines
}

fn order_of(tracks: [Track]) -> List<(Int, Int)> {
  claim is_in_order(picked(tracks, result), tracks)

  var order = List.filled_by(tracks.size, index => (tracks[index].slots[0], index))
  spec unsorted = order
  prove picked(tracks, order) == tracks
  order.sort_by_int(((number, _)) => number)
  prove every entry in order {
    0 <= entry.1 < tracks.size and entry.0 == tracks[entry.1].slots[0]
  }

  proof permutation_map(order, unsorted, entry => tracks.get(entry.1) else Track {})
  order
}

spec fn picked(tracks: [Track], order: [(Int, Int)]) -> [Track] {
  order.map(entry => tracks.get(entry.1) else Track {})
}

fn unused_lines(numbers: [Int]) -> List<u8> {
  claim result == numbers.sorted().flat_map(number => unused_line(number))

  var sorted = copy numbers, lines = List<u8>()
  sorted.sort_by_int(number => number)
  prove sorted == numbers.sorted()
  for number in sorted {
    lines.extend("unused ")
    lines.extend_number(number, 10)
    lines.push('\n')
  }

  lines
}

// A hit's number has at most 19 digits, and the rest of a line takes less than 128 bytes.
const max_line_size = 128 + 20 * layer_count

type Line = [u8; max_line_size]

simd fn track_lines(tracks: [Track], order: [(Int, Int)]) -> List<u8> {
  claim result == lines_for(picked(tracks, order))

  var lines = List<u8>(), line: Line = [0; max_line_size]
  lines.reserve_exact(100 * order.size)
  for position, (_, index) in order {
    if order.get(position + 4) is some((_, later)) { tracks.prefetch(later) }

    end = put_track(edit line, tracks[index])
    lines.extend(line[..end])
  }

  lines
}

// Each of these writes at `at`, or at the start, and returns where it ended.
inline fn put_track(edit line: Line, track: Track) -> Size {
  require -max_short < track.curvature.units < max_short
  claim result <= max_line_size and line[..result] == line_for(track)

  digits = digits_in(track)
  var end = put(edit line, 0, "track curvature -") - Int(track.curvature.units >= 0)
  end = put_with_four_places(edit line, end, digits[layer_count])
  prove line[..end] == "track curvature ".bytes + with_four_places(track.curvature.units)
  end = put(edit line, end, " roughness ")
  end = put_digits(edit line, end, digits[layer_count + 1])
  if track.provenance is some(from) { end = put_origin(edit line, end, from.origin, from.vertex) }
  end = put(edit line, end, " hits")
  spec start = line[..end]
  for k, number in track.hits() {
    invariant end <= max_line_size and line[..end] == start + spaced(track.hits()[..k])

    end = put(edit line, end, " ")
    end = if 0 <= number < max_short {
      put_digits(edit line, end, digits[k])
    } else {
      put_long(edit line, end, number)
    }

    prove spaced(track.hits()[..k + 1])
      == spaced(track.hits()[..k]) + [' '] + signed_decimal(number)
  }

  put(edit line, end, "\n")
}

fn put_origin(edit line: Line, at: Size, origin: Origin, vertex: VertexNumber?) -> Size {
  require -max_short < origin.slope.units < max_short
  claim at <= result <= max_line_size
    and line[..result] == (old line)[..at] + origin_words(origin, vertex)

  var end = put(edit line, at, " direction ")
  end = put_short(edit line, end, origin.direction)
  end = put(edit line, end, " slope -") - Int(origin.slope.units >= 0)
  end = put_with_four_places(edit line, end, digits_of(u64(origin.slope.units.abs())))
  end = put(edit line, end, " start -") - Int(origin.start >= 0)
  end = put_short(edit line, end, Int(origin.start).abs())
  end = put(edit line, end, " vertex ")
  if vertex is some(number) {
    put_short(edit line, end, number)
  } else {
    put(edit line, end, "none")
  }
}

// Returns the digits of a track's hits, and then those of its curvature and its roughness.
inline fn digits_in(track: Track) -> [u64; 16] {
  require -max_short < track.curvature.units < max_short
  claim every k, number in track.slots {
    if 0 <= number < max_short { spells(result[k], number) }
  }

  claim spells(result[layer_count], track.curvature.units.abs())
  claim spells(result[layer_count + 1], track.roughness)

  var numbers = [u64(0); 16], digits = [u64(0); 16]
  for k in 0..layer_count { numbers[k] = u64.wrap(track.slots[k]) }
  numbers[layer_count] = u64(track.curvature.units.abs())
  numbers[layer_count + 1] = u64(track.roughness)
  for k in 0..16 { digits[k] = digits_of(numbers[k]) }

  digits
}
