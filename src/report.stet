// The words of the find command's output.
import parallel
import ./detector { layer_count }
import ./links
import ./reconstruction { Crowding, Reconstruction, Track, round_count }

// Returns the output in parts. The tracks are in order of their first hits' numbers, and then the
// unused hits are in order too.
pub fn text(found: Reconstruction, part_size: Size = 512) -> List<List<u8>> {
  (order, unused) =
    parallel.both_complete(() => order_of(found.tracks), () => unused_lines(found.unused))
  var parts = parallel.map(order.chunks(part_size).list(), part => track_lines(found.tracks, part))
  parts.push(unused)
  parts
}

fn order_of(tracks: [Track]) -> List<(Int, Int)> {
  var order = List.filled_by(tracks.size, index => (tracks[index].slots[0], index))
  order.sort_by_int(((number, _)) => number)
  order
}

fn unused_lines(numbers: [Int]) -> List<u8> {
  var sorted = copy numbers, lines = List<u8>()
  sorted.sort_by_int(number => number)
  for number in sorted {
    lines.extend("unused ")
    lines.extend_number(number, 10)
    lines.push('\n')
  }

  lines
}

// A hit's number has at most 19 digits, and the rest of a line takes less than 64 bytes.
const max_line_size = 64 + 20 * layer_count

type Line = [u8; max_line_size]

simd fn track_lines(tracks: [Track], order: [(Int, Int)]) -> List<u8> {
  var lines = List<u8>(), line: Line = [0; max_line_size]
  lines.reserve_exact(100 * order.size)
  for position, (_, index) in order {
    if order.get(position + 4) is some((_, later)) { tracks.prefetch(later) }

    track = tracks[index]
    var digits = [u64(0); 16]
    for k in 0..layer_count { digits[k] = u64.wrap(track.slots[k]) }
    digits[layer_count] = u64(track.curvature.units.abs())
    digits[layer_count + 1] = u64(track.roughness)
    for k in 0..16 { digits[k] = digits_of(digits[k]) }

    var end = put(edit line, 0, "track curvature -") - Int(track.curvature.units >= 0)
    whole = digits[layer_count] & 0xffff_ffff
    end = put_digits(edit line, end, whole << 32)
    line[end] = '.'
    line.store_le32(end + 1, u32.wrap((digits[layer_count] | zeros) >> 32))
    end = put(edit line, end + 5, " roughness ")
    end = put_digits(edit line, end, digits[layer_count + 1])
    end = put(edit line, end, " hits")
    for k, number in track.hits() {
      line[end] = ' '
      end = if number < max_short {
        put_digits(edit line, end + 1, digits[k])
      } else {
        put_long(edit line, end + 1, number)
      }
    }

    line[end] = '\n'
    lines.extend(line[..end + 1])
  }

  lines
}

// Each of these writes at `at`, and returns where it ended.
inline fn put(edit line: Line, at: Size, text: [u8]) -> Size {
  line[at..at + text.size].copy_from(text)
  at + text.size
}

inline fn put_digits(edit line: Line, at: Size, digits: u64) -> Size {
  skipped = (digits | (1 << 56)).trailing_zeros() / 8
  line.store_le64(at, (digits | zeros) >> (8 * skipped))
  at + 8 - skipped
}

fn put_long(edit line: Line, at: Size, number: Int) -> Size { put(edit line, at, "{number}") }

const max_short = 100_000_000
const zeros: u64 = 0x3030_3030_3030_3030

// Returns the eight digits of a number that's below `max_short`, one in each byte, with the first
// in the lowest. It halves them three times, and divides all the parts by one multiplication.
inline fn digits_of(number: u64) -> u64 {
  short = u64(u32.wrap(number))
  high = (short * 109_951_163) >> 40
  fours = high | ((short -% high * 10_000) <<% 32)
  hundreds = ((fours *% 10_486) >> 20) & 0x0000_007f_0000_007f
  pairs = hundreds | ((fours -% hundreds *% 100) <<% 16)
  tens = ((pairs *% 103) >> 10) & 0x000f_000f_000f_000f
  tens | ((pairs -% tens *% 10) <<% 8)
}

// Returns a line for each way in which the search was cut short.
pub fn warnings(crowding: Crowding) -> List<Text> {
  var lines = List<Text>()
  if crowding.unjoined_hits > 0 {
    lines.push(
      "hits that weren't joined to a layer because it's too crowded: {crowding.unjoined_hits}"
    )
  }

  if crowding.partly_linked_hits > 0 {
    lines.push(
      "hits that kept only their best {links.max_links} links: {crowding.partly_linked_hits}"
    )
  }

  if crowding.unsettled_candidates > 0 {
    lines.push(
      "candidates that were left after {round_count} rounds: {crowding.unsettled_candidates}"
    )
  }

  lines
}

expect warnings(Crowding {}).is_empty()

expect warnings(Crowding { unjoined_hits: 1, partly_linked_hits: 2, unsettled_candidates: 3 }) == [
  "hits that weren't joined to a layer because it's too crowded: 1",
  "hits that kept only their best 64 links: 2",
  "candidates that were left after 16 rounds: 3",
]
