// Finds a number that two hits have. Hits are only sorted if their numbers end in the same bits as
// another's, which few do.
must not panic

import ./detector { Layers, count_among, count_numbered, count_on_layers, layer_count }

pub fn least_repeated_number(parts: [Layers]) -> Int? {
  claim every number: Int {
    if count_numbered(parts, number) > 1 { result is some(least) and least <= number }
  }

  claim if result is some(least) { count_numbered(parts, least) > 1 }

  var hit_count: i128 = 0
  for part in parts {
    for points in part.points { hit_count += points.size }
  }

  // There are 8 to 16 bits for each hit. Any size would be right, and a larger one has fewer
  // clashes.
  var marks = List.filled(1 << Int(min(hit_count / 8, 1 << 30)).bit_width(), u64(0))
  clashes = find_clashes(parts, edit marks)
  if clashes.is_empty() { return none }

  marks.fill(0)
  for number in clashes { mark(edit marks, number) }

  var suspects = marked_numbers(parts, marks)
  suspects.sort_by_int(number => number)
  least_repeat(suspects)
}

// Numbers that end in the same bits share a mark.
inline fn is_marked(marks: [u64], number: Int) -> Bool {
  require marks.size > 0

  marks[(number >> 6) & (marks.size - 1)] & (u64(1) << (number & 63)) != 0
}

inline fn mark(edit marks: [u64], number: Int) {
  require marks.size > 0
  claim is_marked(marks, number)
  claim every other: Int {
    if is_marked(old marks, other) { is_marked(marks, other) }
  }

  marks[(number >> 6) & (marks.size - 1)] |= u64(1) << (number & 63)
}

// Counts the hits with this number that come before one layer of one part.
spec fn count_before(parts: [Layers], part: Int, layer: Int, number: Int) -> Int {
  require 0 <= part < parts.size, 0 <= layer <= layer_count

  count_numbered(parts[..part], number) + count_on_layers(parts[part].points[..layer], number)
}

// Marks each hit's number, and returns those that were marked already.
fn find_clashes(parts: [Layers], edit marks: [u64]) -> List<Int> {
  require marks.size > 0
  claim every number: Int {
    if count_numbered(parts, number) > 1 { result.has(number) }
  }

  var clashes = List<Int>()
  for i, part in parts {
    for layer, points in part.points {
      invariant every number: Int {
        has_seen(marks, clashes, number, count_before(parts, i, layer, number))
      }

      for at, point in points {
        invariant every number: Int {
          has_seen(
            marks,
            clashes,
            number,
            count_before(parts, i, layer, number) + count_among(points[..at], number),
          )
        }

        if is_marked(marks, point.number) { clashes.push(point.number) }
        mark(edit marks, point.number)
      }
    }
  }

  clashes
}

spec fn has_seen(marks: [u64], clashes: [Int], number: Int, count: Int) -> Bool {
  require 0 < marks.size <= 1 << 48

  (count < 1 or is_marked(marks, number)) and (count < 2 or clashes.has(number))
}

fn marked_numbers(parts: [Layers], marks: [u64]) -> List<Int> {
  require marks.size > 0
  claim every number: Int {
    has_listed(marks, result, number, count_numbered(parts, number))
  }

  var numbers = List<Int>()
  for i, part in parts {
    for layer, points in part.points {
      invariant every number: Int {
        has_listed(marks, numbers, number, count_before(parts, i, layer, number))
      }

      for at, point in points {
        invariant every number: Int {
          has_listed(
            marks,
            numbers,
            number,
            count_before(parts, i, layer, number) + count_among(points[..at], number),
          )
        }

        if is_marked(marks, point.number) { numbers.push(point.number) }
      }
    }
  }

  numbers
}

spec fn has_listed(marks: [u64], numbers: [Int], number: Int, count: Int) -> Bool {
  require 0 < marks.size <= 1 << 48

  numbers.count_of(number) == if is_marked(marks, number) { count } else { 0 }
}

fn least_repeat(sorted: [Int]) -> Int? {
  proved require sorted.is_sorted()
  claim every number: Int {
    if sorted.count_of(number) > 1 { result is some(least) and least <= number }
  }

  claim if result is some(least) { sorted.count_of(least) > 1 }

  for i in 1..sorted.size {
    if sorted[i - 1] == sorted[i] { return sorted[i] }
  }

  none
}
