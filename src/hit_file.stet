// The file of a collision's hits. Each line is `NUMBER LAYER ANGLE Z`, and `#` starts a comment.
must not panic

import parallel
import ./detector { Angle, Hit, Layer, Z }

pub table Problem | message: Str {
  field_count     | "expected four fields: NUMBER LAYER ANGLE Z"
  number          | "the hit number has to be a whole number from 0 to 2^63 - 1"
  layer           | "the layer has to be a whole number from 0 to 9"
  angle           | "the angle has to be a whole number from 0 to 359999"
  z               | "z has to be a whole number from -750000 to 750000"
}

pub type Error = bad_line(line_number: Int, Problem) | repeated_number(Int)

pub fn Error.message(self) -> Text {
  match self {
    :bad_line(line_number, problem) => "line {line_number}: {problem.message}"
    :repeated_number(number) => "more than one hit has the number {number}"
  }
}

// Returns the hits in order of their numbers, so nothing later depends on the order of the lines.
pub fn parse(text: [u8], piece_size: Size = 1 << 16) -> List<Hit> {
  claim if succeeds {
    every i in 1..result.size { result[i - 1].number < result[i].number }
  }

  var hits = parallel.map(pieces(text, piece_size), piece => parse_piece(text, piece)).flatten()
  hits.sort_by_int(hit => hit.number)
  for i in 1..hits.size {
    if hits[i - 1].number == hits[i].number { fail Error.repeated_number(hits[i].number) }
  }

  hits
}

// Some whole lines of the file, and the offset at which they start.
data Piece { start: Size, lines: [u8] }

fn pieces(text: [u8], least_size: Size) -> List<Piece> {
  var pieces = List<Piece>(), start = 0
  while start < text.size {
    middle = min(start + least_size, text.size)
    end = middle + text[middle..].find_or_end('\n')
    pieces.push(Piece { start, lines: text[start..end] })
    start = end + 1
  }

  pieces
}

fn parse_piece(text: [u8], piece: Piece) -> List<Hit> {
  var hits = List<Hit>()
  for index, line in piece.lines.split('\n') {
    parsed = parse_line(line) catch problem {
      earlier_lines = text.first_items(piece.start).count(byte => byte == '\n')
      fail Error.bad_line(earlier_lines + index + 1, problem)
    }

    if parsed is some(hit) { hits.push(hit) }
  }

  hits
}

// Returns none for a line that's blank or only has a comment.
fn parse_line(line: [u8]) -> Hit? {
  (content, _) = line.cut('#')
  var fields = content.words()
  number = try fields.next()
  (some(layer), some(angle), some(z), none) =
    (fields.next(), fields.next(), fields.next(), fields.next()) else fail Problem.field_count

  Hit {
    number: number.parse_digits(10) else fail Problem.number,
    layer: parse_layer(layer) else fail Problem.layer,
    angle: parse_angle(angle) else fail Problem.angle,
    z: parse_z(z) else fail Problem.z,
  }
}

fn parse_layer(field: [u8]) -> Layer? { Layer.of(try field.parse_digits(10)) }
fn parse_angle(field: [u8]) -> Angle? { Angle.of(try field.parse_digits(10)) }
fn parse_z(field: [u8]) -> Z? { Z.of(try field.to_int()) }

// Returns a hit's line, without its line ending.
pub fn line_for(hit: Hit) -> Text { "{hit.number} {hit.layer} {hit.angle} {hit.z}" }
