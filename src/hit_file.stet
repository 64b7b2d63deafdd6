// The file of a collision's hits. It's cut into pieces, which are parsed side by side.
must not panic

import parallel
import ./detector { Layers, count_numbered }
import ./file_piece { Piece, parse_piece }
import ./hit_line { Problem }
import ./repeats { count_in, least_repeated_number, line_of_repeat }
import ./skipping { SkipCount }

pub type Error = bad_line(line_number: i128, Problem) | repeated_number(line_number: i128, Int)

pub fn Error.message(self) -> Text {
  match self {
    :bad_line(line_number, problem) => "line {line_number}: {problem.message}"
    :repeated_number(line_number, number) =>
      "line {line_number}: more than one hit has the number {number}"
  }
}

pub spec fn is_cut_off(text: [u8]) -> Bool { text.size > 0 and text[text.size - 1] != '\n' }

// Takes a file a few lines at a time, so that the whole of its text is never in memory.
pub type Parser {
  pub readonly max_skipped: SkipCount,  // How many bad lines it may pass over.
  piece_size: Size,                     // How much text each thread takes at once.
  pieces: List<Piece> = [],
  pub readonly skipped_count: SkipCount = 0,
  problem: Problem? = none,  // If a line is refused, `pieces` ends just before it.
}
  claim @skipped_count <= @max_skipped

pub fn Parser.new(max_skipped: SkipCount = 0, piece_size: Size = 1 << 15) -> Parser {
  Parser { max_skipped, piece_size }
}

pub spec fn Parser.has_bad_line(self) -> Bool { @problem is not none }

// The text has to be whole lines, or the file is refused.
pub fn Parser.add(edit self, text: [u8]) {
  if @problem is not none { return }
  end = (text.find_last('\n') else -1) + 1
  texts = cut_into_pieces(text[..end], @piece_size)
  for i, attempt in take parallel.map(texts, piece => parse_piece(piece, @skips_left())) {
    // Each piece could use all the skips. But which line is refused, and why, depends on how many
    // the earlier ones have left it, so a piece that can't be accepted is read again.
    var parsed = attempt
    if parsed.problem is not none or parsed.skipped_count > @skips_left() {
      parsed = parse_piece(texts[i], @skips_left())
    }

    @pieces.push(take parsed.piece)
    @skipped_count += parsed.skipped_count
    @problem = parsed.problem
    if @problem is not none { return }
  }

  // This line is never skipped, since any number of others may have been lost after it.
  if end < text.size { @problem = :no_ending }
}

fn Parser.skips_left(self) -> SkipCount { @max_skipped - @skipped_count }

pub fn Parser.finish(take self) -> List<Layers> {
  // No two hits of a file that's accepted have the same number.
  claim if succeeds {
    result == (old @pieces).map(piece => piece.hits)
      and every number: Int { count_numbered(result, number) <= 1 }
  }

  // A file is only refused for a bad line, or for a number that really is repeated.
  claim if old @problem is none {
    succeeds or (fails :repeated_number(_, number) and count_in(old @pieces, number) > 1)
  }

  claim if old @problem is not none { fails :bad_line(_, _) }

  if @problem is some(problem) { fail Error.bad_line(@next_line_number(), problem) }
  if least_repeated_number(@pieces) is some(number) {
    fail Error.repeated_number(line_of_repeat(@pieces, number), number)
  }

  var parts = List<Layers>()
  for piece in take @pieces { parts.push(piece.into_hits()) }

  parts
}

fn Parser.next_line_number(self) -> i128 {
  var line_number: i128 = 1
  for piece in @pieces { line_number += piece.line_count() }

  line_number
}

// Cuts the text after line endings.
fn cut_into_pieces(text: [u8], least_size: Size) -> List<[u8]> {
  var pieces = List<[u8]>(), start = 0
  while start < text.size {
    middle = min(start + least_size, text.size)
    end = min(middle + text[middle..].find_or_end('\n') + 1, text.size)
    pieces.push(text[start..end])
    start = end
  }

  pieces
}
