// The file of a collision's hits. It's cut into pieces, which are parsed side by side.
must not panic

part proofs/hit_file

import parallel
import ./detector { Layer, Layers, count_among, count_numbered, layer_count }
import ./hit_line { Problem, parse_line }
import ./repeats { least_repeated_number }
import ./skipping { SkipCount }
import ./usual_lines { Block }

pub type Error = bad_line(line_number: i128, Problem) | repeated_number(line_number: i128, Int)

pub fn Error.message(self) -> Text {
  match self {
    :bad_line(line_number, problem) => "line {line_number}: {problem.message}"
    :repeated_number(line_number, number) =>
      "line {line_number}: more than one hit has the number {number}"
  }
}

pub spec fn is_cut_off(text: [u8]) -> Bool { text.size > 0 and text[text.size - 1] != '\n' }

// For each line of a part, the layer of its hit, or none if it gave no hit. A layer's hits are kept
// in the order of their lines, so this is enough to find a hit's line again.
type LineLayers = List<Layer?>

spec fn count_on(lines: [Layer?], layer: Int) -> Int {
  lines.count(line => line is some(own) and own == layer)
}

spec fn has_a_line_for_each_hit(lines: [Layer?], hits: Layers) -> Bool {
  every layer in 0..layer_count { count_on(lines, layer) == hits.points[layer].size }
}

// Takes a file a few lines at a time, so that the whole of its text is never in memory.
pub type Parser {
  pub readonly max_skipped: SkipCount,  // How many bad lines it may pass over.
  piece_size: Size,                     // How much text each thread takes at once.
  parts: List<Layers> = [],
  line_layers: List<LineLayers> = [],  // For each part, and then for any with a problem.
  pub readonly skipped_count: SkipCount = 0,
  problem: Problem? = none,  // This is on the last line that was counted.
}
  claim @skipped_count <= @max_skipped
  claim @line_layers.size == @parts.size + Int(@problem is not none)
  claim every i, part in @parts { has_a_line_for_each_hit(@line_layers[i], part) }

pub fn Parser.new(max_skipped: SkipCount = 0, piece_size: Size = 1 << 15) -> Parser {
  Parser { max_skipped, piece_size }
}

pub spec fn Parser.has_bad_line(self) -> Bool { @problem is not none }

// The text has to be whole lines, or the file is refused.
pub fn Parser.add(edit self, text: [u8]) {
  if @problem is not none { return }
  end = (text.find_last('\n') else -1) + 1
  texts = pieces(text[..end], @piece_size)
  for i, attempt in take parallel.map(texts, piece => parse_piece(piece, @skips_left())) {
    // Each piece could use all the skips. But which line is refused, and why, depends on how many
    // the earlier ones have left it, so a piece that can't be accepted is read again.
    var parsed = attempt
    if parsed.problem is not none or parsed.skipped_count > @skips_left() {
      parsed = parse_piece(texts[i], @skips_left())
    }

    @line_layers.push(take parsed.line_layers)
    @skipped_count += parsed.skipped_count
    @problem = parsed.problem
    if @problem is not none { return }
    @parts.push(take parsed.hits)
  }

  // This line is never skipped, since any number of others may have been lost after it.
  if end < text.size {
    @line_layers.push([none])
    @problem = :no_ending
  }
}

fn Parser.skips_left(self) -> SkipCount { @max_skipped - @skipped_count }

pub fn Parser.finish(take self) -> List<Layers> {
  // No two hits of a file that's accepted have the same number.
  claim if succeeds {
    result == old @parts and every number: Int { count_numbered(result, number) <= 1 }
  }

  // A file is only refused for a bad line, or for a number that really is repeated.
  claim if old @problem is none {
    succeeds or (fails :repeated_number(_, number) and count_numbered(old @parts, number) > 1)
  }

  claim if old @problem is not none { fails :bad_line(_, _) }

  if @problem is some(problem) {
    var line_number: i128 = 0
    for lines in @line_layers { line_number += lines.size }

    fail Error.bad_line(line_number, problem)
  }

  if least_repeated_number(@parts) is some(number) {
    fail Error.repeated_number(@line_of_repeat(number), number)
  }

  take @parts
}

// Returns the second line whose hit has this number.
fn Parser.line_of_repeat(self, number: Int) -> i128 {
  proved require count_numbered(@parts, number) > 1

  var line_number: i128 = 0, is_seen = false
  for i, part in @parts {
    invariant count_numbered(@parts[..i], number) == Int(is_seen)
    invariant 0 <= line_number <= i << 56

    var passed = [0; layer_count]
    for at, line in @line_layers[i] {
      invariant 0 <= line_number <= (i << 56) + at
      invariant every layer in 0..layer_count {
        passed[layer] == count_on(@line_layers[i][..at], layer)
      }

      invariant count_numbered(@parts[..i], number) + count_passed(part, passed, number)
        == Int(is_seen)

      line_number += 1
      layer = line else continue
      spec earlier = passed
      if part.points[layer][passed[layer]].number == number {
        if is_seen { return line_number }
        is_seen = true
      }

      passed[layer] += 1
      proof one_more_passed(part, earlier, passed, layer, number)
    }
  }

  panic("the number isn't repeated")
}

// Cuts the text after line endings.
fn pieces(text: [u8], least_size: Size) -> List<[u8]> {
  var pieces = List<[u8]>(), start = 0
  while start < text.size {
    middle = min(start + least_size, text.size)
    end = min(middle + text[middle..].find_or_end('\n') + 1, text.size)
    pieces.push(text[start..end])
    start = end
  }

  pieces
}

// If there's a problem, it's on the last line that was counted.
data Parsed {
  hits: Layers = Layers {},
  line_layers: LineLayers = [],
  skipped_count: SkipCount = 0,
  problem: Problem? = none,
}

fn parse_piece(text: [u8], max_skipped: SkipCount) -> Parsed {
  claim result.skipped_count <= max_skipped
  claim has_a_line_for_each_hit(result.line_layers, result.hits)

  // A line that's found to be bad is only passed over if it's short, and is counted as skipped.
  claim result.problem is not none or are_bad_lines_skipped(result.skipped_count)

  var parsed = Parsed {}, block = Block(), at: Size = 0
  for edit points in parsed.hits.points { points.reserve_exact(text.size / usual_bytes_per_point) }

  while at < text.size {
    invariant has_a_line_for_each_hit(parsed.line_layers, parsed.hits)
    invariant are_bad_lines_skipped(parsed.skipped_count)

    (count, end) = block.split(text, at)
    if count > 0 and block.add_to(edit parsed.hits, count) {
      add_lines(edit parsed.line_layers, block.layers[..count])
      at = end
      continue
    }

    // These lines are unusual, or one of them is wrong.
    loop {
      invariant has_a_line_for_each_hit(parsed.line_layers, parsed.hits)
      invariant are_bad_lines_skipped(parsed.skipped_count)

      (line, _) = text[at..].cut('\n')
      hit = parse_line(line) catch problem {
        parsed.problem = skipping.refusal(problem, line.size, max_skipped - parsed.skipped_count)
        if parsed.problem is not none {
          parsed.line_layers.push(none)
          return parsed
        }

        parsed.skipped_count += 1
        none
      }

      parsed.line_layers.push(hit?.layer)
      if hit is some(found) { parsed.hits.add(found) }
      at += line.size + 1
      if at >= end { break }
    }
  }

  parsed
}

spec fn are_bad_lines_skipped(skipped_count: Int) -> Bool {
  every parse_line(line) failed _ { line.size <= 256 and skipped_count > 0 }
}

fn add_lines(edit lines: LineLayers, layers: [Layer]) {
  claim every layer in 0..layer_count {
    count_on(lines, layer) == count_on(old lines, layer) + layers.count(own => own == layer)
  }

  for layer in layers { lines.push(layer) }
}

// A layer has a tenth of the lines, which take about 22 bytes. This leaves room for a few more.
const usual_bytes_per_point = 190
