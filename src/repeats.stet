// Finds a number that two hits have, and the line at which it comes again.
must not panic

part proofs/repeats

import ./detector { count_among, count_on_layers, layer_count }
import ./file_piece { Piece, count_on }

// How many of the hits have this number.
pub spec fn count_in(pieces: [Piece], number: Int) -> Int {
  pieces.sum(piece => count_on_layers(piece.hits.points, number))
}

// Hits are only sorted if their numbers end in the same bits as another's, which few do.
pub fn least_repeated_number(pieces: [Piece]) -> Int? {
  claim every number: Int {
    if count_in(pieces, number) > 1 { result is some(least) and least <= number }
  }

  claim if result is some(least) { count_in(pieces, least) > 1 }

  var hit_count: i128 = 0
  for piece in pieces {
    for points in piece.hits.points { hit_count += points.size }
  }

  // There are 8 to 16 bits for each hit. Any size would be right, and a larger one has fewer
  // clashes.
  var marks = List.filled(1 << Int(min(hit_count / 8, 1 << 30)).bit_width(), u64(0))
  clashes = find_clashes(pieces, edit marks)
  if clashes.is_empty() { return none }

  marks.fill(0)
  for number in clashes { mark(edit marks, number) }

  var suspects = marked_numbers(pieces, marks)
  suspects.sort_by_int(number => number)
  least_repeat(suspects)
}

// Numbers that end in the same bits share a mark.
inline fn is_marked(marks: [u64], number: Int) -> Bool {
  require marks.size > 0

  marks[(number >> 6) & (marks.size - 1)] & (u64(1) << (number & 63)) != 0
}

inline fn mark(edit marks: [u64], number: Int) {
  require marks.size > 0
  claim is_marked(marks, number)
  claim every other: Int {
    if is_marked(old marks, other) { is_marked(marks, other) }
  }

  marks[(number >> 6) & (marks.size - 1)] |= u64(1) << (number & 63)
}

// Counts the hits with this number that come before one layer of one piece.
spec fn count_before(pieces: [Piece], piece: Int, layer: Int, number: Int) -> Int {
  require 0 <= piece < pieces.size, 0 <= layer <= layer_count

  count_in(pieces[..piece], number) + count_on_layers(pieces[piece].hits.points[..layer], number)
}

// Marks each hit's number, and returns those that were marked already.
fn find_clashes(pieces: [Piece], edit marks: [u64]) -> List<Int> {
  require marks.size > 0
  claim every number: Int {
    if count_in(pieces, number) > 1 { result.has(number) }
  }

  var clashes = List<Int>()
  for i, piece in pieces {
    for layer, points in piece.hits.points {
      invariant every number: Int {
        has_seen(marks, clashes, number, count_before(pieces, i, layer, number))
      }

      for at, point in points {
        invariant every number: Int {
          has_seen(
            marks,
            clashes,
            number,
            count_before(pieces, i, layer, number) + count_among(points[..at], number),
          )
        }

        if is_marked(marks, point.number) { clashes.push(point.number) }
        mark(edit marks, point.number)
      }
    }
  }

  clashes
}

spec fn has_seen(marks: [u64], clashes: [Int], number: Int, count: Int) -> Bool {
  require 0 < marks.size <= 1 << 48

  (count < 1 or is_marked(marks, number)) and (count < 2 or clashes.has(number))
}

fn marked_numbers(pieces: [Piece], marks: [u64]) -> List<Int> {
  require marks.size > 0
  claim every number: Int { has_listed(marks, result, number, count_in(pieces, number)) }

  var numbers = List<Int>()
  for i, piece in pieces {
    for layer, points in piece.hits.points {
      invariant every number: Int {
        has_listed(marks, numbers, number, count_before(pieces, i, layer, number))
      }

      for at, point in points {
        invariant every number: Int {
          has_listed(
            marks,
            numbers,
            number,
            count_before(pieces, i, layer, number) + count_among(points[..at], number),
          )
        }

        if is_marked(marks, point.number) { numbers.push(point.number) }
      }
    }
  }

  numbers
}

spec fn has_listed(marks: [u64], numbers: [Int], number: Int, count: Int) -> Bool {
  require 0 < marks.size <= 1 << 48

  numbers.count_of(number) == if is_marked(marks, number) { count } else { 0 }
}

fn least_repeat(sorted: [Int]) -> Int? {
  proved require sorted.is_sorted()
  claim every number: Int {
    if sorted.count_of(number) > 1 { result is some(least) and least <= number }
  }

  claim if result is some(least) { sorted.count_of(least) > 1 }

  for i in 1..sorted.size {
    if sorted[i - 1] == sorted[i] { return sorted[i] }
  }

  none
}

// Returns the second line whose hit has this number.
pub fn line_of_repeat(pieces: [Piece], number: Int) -> i128 {
  proved require count_in(pieces, number) > 1

  var line_number: i128 = 0, is_seen = false
  for i, piece in pieces {
    invariant count_in(pieces[..i], number) == Int(is_seen)
    invariant 0 <= line_number <= i << 56

    var passed = [0; layer_count]
    for at, line in piece.line_layers {
      invariant 0 <= line_number <= (i << 56) + at
      invariant every layer in 0..layer_count {
        passed[layer] == count_on(piece.line_layers[..at], layer)
      }

      invariant count_in(pieces[..i], number) + count_passed(piece.hits, passed, number)
        == Int(is_seen)

      line_number += 1
      layer = line else continue
      spec earlier = passed
      if piece.hits.points[layer][passed[layer]].number == number {
        if is_seen { return line_number }
        is_seen = true
      }

      passed[layer] += 1
      proof one_more_passed(piece.hits, earlier, passed, layer, number)
    }
  }

  panic("the number isn't repeated")
}
