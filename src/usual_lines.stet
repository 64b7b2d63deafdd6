// Reads lines of the usual form with vector instructions. That's four short numbers with one space
// between them, and nothing else. hit_file reads the others.
must not panic

import masks
import ./detector { Angle, Layer, Layers, Point, Z, full_turn, half_length, layer_count }

const block_size = 64

// A usual line fits in a row, and its numbers fit in a word.
const row_size = 32
const word_size = 8

pub type Count = Int where 0 <= it <= block_size

// Each word has the digits of a field in its last bytes, and then that field's value.
pub type Block {
  numbers: [u64; block_size] = [0; block_size],
  angles: [u64; block_size] = [0; block_size],
  distances: [u64; block_size] = [0; block_size],  // These are z without its sign.
  minus_signs: [u32; block_size] = [0; block_size],
  pub readonly layers: [Layer; block_size] = [0; block_size],
}

pub fn Block.new() -> Block { Block {} }

// Takes in the usual lines from `start` on, as many as fit. Returns their count and where they end.
pub simd fn Block.split(edit self, text: [u8], start: Size) -> (Count, Size) {
  claim start + result.0 <= result.1 <= max(start, text.size)

  var at = start, count: Count = 0
  while count < block_size and at + row_size + word_size <= text.size {
    line = text[at..at + row_size + word_size]
    endings = masks.bitmask_x32(k => line[k] == '\n')
    if endings == 0 { break }
    within = (endings -% 1) & ~endings
    spaces = masks.bitmask_x32(k => line[k] == ' ') & within
    others = masks.bitmask_x32(k => line[k] -% '0' > 9) & within & ~spaces
    from_second = spaces & (spaces -% 1)
    from_third = from_second & (from_second -% 1)
    (first, third, end) =
      (spaces.trailing_zeros(), from_third.trailing_zeros(), endings.trailing_zeros())
    if from_third.count_ones() != 1 or from_second.trailing_zeros() != first + 2 { break }
    if others & ~(masks.bitmask_x32(k => line[k] == '-') & (from_third <<% 1)) != 0 { break }

    angle_size = third - first - 3
    distance_size = end - third - 1 - Int(others != 0)
    if not (1 <= first <= word_size
        and 1 <= angle_size <= word_size
        and 1 <= distance_size <= word_size) {
      break
    }

    @numbers[count] = digits_at(line, 0, first)
    @layers[count] = Layer.of(line[first + 1] -% '0') else break
    @angles[count] = digits_at(line, first + 3, angle_size)
    @distances[count] = digits_at(line, end - distance_size, distance_size)
    @minus_signs[count] = others
    count += 1
    at += end + 1
  }

  (count, at)
}

inline fn digits_at(line: [u8], start: Int, size: Int) -> u64 {
  require 0 <= start <= line.size - word_size, 1 <= size <= word_size

  line.load_le64(start) <<% (8 * (word_size - size))
}

// Joins neighboring digits, then pairs, then fours. No step carries into the next part.
inline fn value_of(digits: u64) -> u64 {
  ones = digits & 0x0f0f_0f0f_0f0f_0f0f
  pairs = (ones *% 10 +% (ones >> 8)) & 0x00ff_00ff_00ff_00ff
  fours = (pairs *% 100 +% (pairs >> 16)) & 0x0000_ffff_0000_ffff
  (fours & 0xffff) * 10_000 + (fours >> 32)
}

// Adds the hits of the lines that `split` took, or adds none and returns false if one is outside
// the detector.
pub simd fn Block.add_to(edit self, edit hits: Layers, count: Count) -> Bool {
  claim @layers == old @layers
  claim every layer in 0..layer_count {
    hits.points[layer].size
      == (old hits).points[layer].size
        + if result { @layers[..count].count(own => own == layer) } else { 0 }
  }

  var is_outside = false
  for at in 0..count by 8 {
    for k in 0..8 { @numbers[at + k] = value_of(@numbers[at + k]) }
    for k in 0..8 { @angles[at + k] = value_of(@angles[at + k]) }
    for k in 0..8 { @distances[at + k] = value_of(@distances[at + k]) }
  }

  for i in 0..count {
    is_outside |= (@angles[i] >= full_turn) | (@distances[i] > half_length)
  }

  if is_outside { return false }

  for i in 0..count {
    distance = Z(@distances[i])
    hits.points[@layers[i]].push(Point {
      number: Int(@numbers[i]),
      angle: Angle(@angles[i]),
      z: if @minus_signs[i] != 0 { -distance } else { distance },
    })
  }

  true
}
