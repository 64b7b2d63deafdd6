// Why the quick ways of printing give the plain words.
part of report

proof fn spelled(digits: u64, skipped: Int, text: [u8]) {
  require are_digits(digits), 0 <= skipped < 8, text.size == 8 - skipped
  require every place in 0..skipped { digit(digits, place) == 0 }
  require skipped == 7 or digit(digits, skipped) != 0
  require every place in skipped..8 { text[place - skipped] == 48 + digit(digits, place) }
  claim text == decimal(value(digits))

  prove value_of_digits(text, 10) == value(digits)

  one_decimal(text)
}

proof fn parts_join(tracks: [Track], pieces: [[(Int, Int)]], parts: [List<u8>]) {
  require parts.size == pieces.size,
    every i, part in parts { part == lines_for(picked(tracks, pieces[i])) }
  claim parts.flat_map(part => part) == lines_for(picked(tracks, pieces.flat_map(piece => piece)))
  decreases parts.size

  if parts.size > 0 {
    last = parts.size - 1
    parts_join(tracks, pieces[..last], parts[..last])
  }
}

proof fn interleaved(evens: u64, odds: u64, a: u8, b: u8, c: u8, d: u8) {
  require evens == Int(a) + (Int(c) << 32), odds == Int(b) + (Int(d) << 32)

  spec pairs = evens | (odds <<% 16)
  claim pair(pairs, 0) == a and pair(pairs, 1) == b and pair(pairs, 2) == c and pair(pairs, 3) == d
}
