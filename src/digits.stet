// Writes numbers into a line, eight digits at a time.
part of report

const max_short = 100_000_000
const zeros: u64 = 0x3030_3030_3030_3030

// A word of digits has one in each byte, with the first in the lowest.
spec fn digit(digits: u64, place: Int) -> Int {
  require 0 <= place < 8

  Int(u8.wrap(digits >> (8 * place)))
}

spec fn are_digits(digits: u64) -> Bool {
  every place in 0..8 { digit(digits, place) <= 9 }
}

spec fn first_half(digits: u64) -> Int {
  1000 * digit(digits, 0) + 100 * digit(digits, 1) + 10 * digit(digits, 2) + digit(digits, 3)
}

spec fn second_half(digits: u64) -> Int {
  1000 * digit(digits, 4) + 100 * digit(digits, 5) + 10 * digit(digits, 6) + digit(digits, 7)
}

spec fn value(digits: u64) -> Int { 10_000 * first_half(digits) + second_half(digits) }

spec fn spells(digits: u64, number: Int) -> Bool { are_digits(digits) and value(digits) == number }

// Halves a number's digits three times, and divides all the parts by one multiplication.
inline fn digits_of(number: u64) -> u64 {
  claim if number < max_short { spells(result, Int(number)) }

  short = u64(u32.wrap(number))
  high = (short * 109_951_163) >> 40
  prove if number < max_short { high == number / 10_000 }
  fours = high | ((short -% high * 10_000) <<% 32)

  digits_of_pairs(pairs_of_fours(fours))
}

spec fn pair(pairs: u64, place: Int) -> Int {
  require 0 <= place < 4

  Int(u16.wrap(pairs >> (16 * place)))
}

inline fn pairs_of_fours(fours: u64) -> u64 {
  spec first = Int(fours & 0xffff_ffff)
  spec second = Int(fours >> 32)
  claim if first < 10_000 and second < 10_000 {
    pair(result, 0) == first / 100
      and pair(result, 1) == first % 100
      and pair(result, 2) == second / 100
      and pair(result, 3) == second % 100
  }

  hundreds = ((fours *% 10_486) >> 20) & 0x0000_007f_0000_007f
  prove if first < 10_000 and second < 10_000 { hundreds == first / 100 + ((second / 100) << 32) }
  rests = fours -% hundreds *% 100
  proof if first < 10_000 and second < 10_000 {
    interleaved(
      hundreds,
      rests,
      u8(first / 100),
      u8(first % 100),
      u8(second / 100),
      u8(second % 100),
    )
  }

  hundreds | (rests <<% 16)
}

inline fn digits_of_pairs(pairs: u64) -> u64 {
  claim if every place in 0..4 { pair(pairs, place) < 100 } {
    every place in 0..4 {
      digit(result, 2 * place + 1) <= 9
        and 10 * digit(result, 2 * place) + digit(result, 2 * place + 1) == pair(pairs, place)
    }
  } by bits

  tens = ((pairs *% 103) >> 10) & 0x000f_000f_000f_000f
  tens | ((pairs -% tens *% 10) <<% 8)
}

// Each of these writes at `at`, and returns where it ended. What comes after that means nothing.
inline fn put(edit line: Line, at: Size, text: [u8]) -> Size {
  claim at <= result <= max_line_size and line[..result] == (old line)[..at] + text

  line[at..at + text.size].copy_from(text)
  at + text.size
}

inline fn put_digits(edit line: Line, at: Size, digits: u64) -> Size {
  proved require are_digits(digits)
  claim at <= result <= max_line_size
    and line[..result] == (old line)[..at] + decimal(value(digits))

  skipped = (digits | (1 << 56)).trailing_zeros() / 8
  prove (every place in 0..7 {
    if place < skipped { digit(digits, place) == 0 }
  }) and (skipped == 7 or digit(digits, skipped) != 0) by {
    cases skipped
  }

  line.store_le64(at, (digits | zeros) >> (8 * skipped))
  prove every place in skipped..8 { line[at + place - skipped] == 48 + digit(digits, place) }

  proof spelled(digits, skipped, line[at..at + 8 - skipped])
  at + 8 - skipped
}

inline fn put_with_four_places(edit line: Line, at: Size, digits: u64) -> Size {
  proved require are_digits(digits)
  claim at <= result <= max_line_size
    and line[..result]
      == (old line)[..at]
        + decimal(value(digits) / 10_000)
        + ['.']
        + last_four_digits(value(digits))

  whole = (digits & 0xffff_ffff) << 32
  prove spells(whole, first_half(digits)) by bits
  prove value(digits) / 10_000 == first_half(digits)
  end = put_digits(edit line, at, whole)
  spec before = line[..end]
  line[end] = '.'
  line.store_le32(end + 1, u32.wrap((digits | zeros) >> 32))
  prove every place in 4..8 { line[end + place - 3] == 48 + digit(digits, place) }
  prove line[end + 1..end + 5] == last_four_digits(value(digits))
  prove line[..end + 5] == before + ['.'] + line[end + 1..end + 5]
  end + 5
}

inline fn put_short(edit line: Line, at: Size, number: Int) -> Size {
  require 0 <= number < max_short
  claim at <= result <= max_line_size and line[..result] == (old line)[..at] + decimal(number)

  put_digits(edit line, at, digits_of(u64(number)))
}

fn put_long(edit line: Line, at: Size, number: Int) -> Size {
  claim at <= result <= max_line_size
    and line[..result] == (old line)[..at] + signed_decimal(number)

  put(edit line, at, "{number}")
}
