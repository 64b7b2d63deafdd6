// One line of a file of hits. It's `NUMBER LAYER ANGLE Z`, and `#` starts a comment.
must not panic

import ./detector { Angle, Hit, Layer, Z }

// Why a line is refused. `parse_line` finds all but the last two.
pub table Problem | message: Str {
  field_count     | "expected four fields: NUMBER LAYER ANGLE Z"
  number          | "the hit number has to be a whole number from 0 to 2^63 - 1"
  layer           | "the layer has to be a whole number from 0 to 9"
  angle           | "the angle has to be a whole number from 0 to 359999"
  z               | "z has to be a whole number from -750000 to 750000"
  damaged_comment | "the comment holds a CR or a zero byte, so it may hide hits"
  too_long        | "this bad line is too long to skip, since it may hide many hits"
  no_ending       | "the last line has no ending, so the file may have been cut off"
}

// Returns none for a line that's blank or only has a comment.
pub fn parse_line(line: [u8]) -> Hit? {
  claim if succeeds { not has_damaged_comment(line) }
  claim if fails :damaged_comment { has_damaged_comment(line) }

  (content, comment) = line.cut('#')
  hit = parse_fields(content)
  if comment is some(text) and is_damaged(text) { fail Problem.damaged_comment }
  hit
}

// Somewhere after a `#` there's a zero byte, or a CR that has anything but CRs after it.
spec fn has_damaged_comment(line: [u8]) -> Bool {
  any at in 0..line.size {
    (any start in 0..at { line[start] == '#' })
      and (line[at] == 0
        or (line[at] == '\r' and any later in at..line.size { line[later] != '\r' }))
  }
}

const signs_of_damage = ascii_set("\0\r")

// The CRs at the end of a comment are part of its line's ending.
fn is_damaged(comment: [u8]) -> Bool {
  comment.trim_end_chars("\r").find_in(signs_of_damage) is not none
}

fn parse_fields(content: [u8]) -> Hit? {
  var fields = content.words()
  number = try fields.next()
  (some(layer), some(angle), some(z), none) =
    (fields.next(), fields.next(), fields.next(), fields.next()) else fail Problem.field_count

  Hit {
    number: number.parse_digits(10) else fail Problem.number,
    layer: parse_layer(layer) else fail Problem.layer,
    angle: parse_angle(angle) else fail Problem.angle,
    z: parse_z(z) else fail Problem.z,
  }
}

fn parse_layer(field: [u8]) -> Layer? { Layer.of(try field.parse_digits(10)) }
fn parse_angle(field: [u8]) -> Angle? { Angle.of(try field.parse_digits(10)) }
fn parse_z(field: [u8]) -> Z? { Z.of(try field.to_int()) }

// Returns a hit's line, without its line ending.
pub fn line_for(hit: Hit) -> Text { "{hit.number} {hit.layer} {hit.angle} {hit.z}" }
