import sim
import ./detector { Angle, Hit, Layer, Z }
import ./hit_line { line_for, plain_parse_line }
import ./samples { hits_in }
import ./simulation { Truth }
import ./usual_lines { Block }

// Returns the hits in order of their numbers, and how many lines were skipped.
fn parse_skipping(
  text: [u8],
  max_skipped: SkipCount,
  piece_size: Size = 1 << 15,
) -> (List<Hit>, Int) {
  var parser = Parser(max_skipped, piece_size)
  parser.add(text)
  skipped_count = parser.skipped_count
  (hits_in(parser.finish()), skipped_count)
}

fn parse(text: [u8], piece_size: Size = 1 << 15) -> List<Hit> {
  parse_skipping(text, 0, piece_size).0
}

fn plain_parse(text: [u8], max_skipped: Int) -> (List<Hit>, Int) {
  var hits = List<Hit>(), repeats = List<(Int, Int)>(), bad_count = 0
  lines = text.split('\n').list()
  for index, line in lines {
    if index == lines.size - 1 and not line.is_empty() {
      fail Error.bad_line(index + 1, :no_ending)
    }

    parsed = plain_parse_line(line) catch problem {
      bad_count += 1
      if bad_count > max_skipped { fail Error.bad_line(index + 1, problem) }
      if line.size > 256 { fail Error.bad_line(index + 1, :too_long) }
      continue
    }

    hit = parsed else continue
    if hits.any(earlier => earlier.number == hit.number) { repeats.push((hit.number, index + 1)) }
    hits.push(hit)
  }

  if repeats.min() is some((number, line)) { fail Error.repeated_number(line, number) }
  (hits.sorted_by(hit => hit.number), bad_count)
}

fn expect_same_as_plain(text: [u8], piece_size: Size = 1 << 15, max_skipped: SkipCount = 0) {
  expected = plain_parse(text, max_skipped) catch error {
    _ = parse_skipping(text, max_skipped, piece_size) catch found {
      expect found == error
      return
    }

    panic("the file was accepted")
  }

  expect parse_skipping(text, max_skipped, piece_size) == expected
}

test "comments, blank lines, tabs and CR LF are accepted, and hits come back in order" {
  expect parse("# a collision\n\n9223372036854775807\t9 359999 750000\r\n 0 0 0 -750000 # x\n") == [
    Hit { number: 0, layer: 0, angle: 0, z: -750_000 },
    Hit { number: Int.max_value(), layer: 9, angle: 359_999, z: 750_000 },
  ]
  expect parse("").is_empty()
}

test "a bad line is refused, with its number and its problem" {
  expect parse("1 0 0 0\n\n2 0 0\n") fails :bad_line(3, :field_count)
  expect parse("1 0 0 0 0\n") fails :bad_line(1, :field_count)
  expect parse("{each("-1", "x", "9223372036854775808")} 0 0 0\n") fails :bad_line(1, :number)
}

test "a hit outside the detector is refused" {
  expect parse("1 {each("-1", "10", "256")} 0 0\n") fails :bad_line(1, :layer)
  expect parse("1 0 {each("-1", "360000", "1.5")} 0\n") fails :bad_line(1, :angle)
  expect parse("1 0 0 {each("-750001", "750001", "-")}\n") fails :bad_line(1, :z)
}

test "two hits can't share a number" {
  expect parse("7 0 0 0\n3 0 0 0\n7 1 5 5\n") fails :repeated_number(3, 7)
}

test "what's written reads back the same" (places: List<(Layer, Angle, Z)>) {
  var hits = List<Hit>()
  for number, (layer, angle, z) in places { hits.push(Hit { number, layer, angle, z }) }

  expect parse(hits.reversed().map(hit => "{line_for(hit)}\n").join("")) == hits
}

test "it doesn't matter where the file is cut into pieces" {
  piece_size = each(0..30)
  text = "1 0 0 0\n\n2 1 5 5 # two\n3 2 9 9\n"
  expect parse(text, piece_size) == parse(text) and parse(text).size == 3
  expect parse("{text}4 0 0\nx 0 0 0", piece_size) fails :bad_line(5, :field_count)
  expect parse("{text}4 0 0 0", piece_size) fails :bad_line(5, :no_ending)
}

test "any one wrong byte in a usual line has the plain reader's result" {
  line = each("12345678 9 359999 -750000\n", "0 0 0 0\n", "7 3 00036000 00075000\n")
  max_skipped = each(0..=2)
  for at in 0..line.size {
    for byte in "0179 -+#/:\t\r\n".bytes + [0, 0xb0] {
      for skipped in 0..=1 {
        changed = concat([line.bytes[..at], [byte], line.bytes[at + skipped..]])
        text = concat(["3 1 4 -1\n", changed, "5 9 2 6\n", "\n".repeat(40)])
        expect_same_as_plain(text, max_skipped: max_skipped)
      }
    }
  }
}

fn any_digits(most: Int) -> Text { "{Sim.below(10.pow(1 + Sim.below(most)))}" }

test "generated files have the plain reader's result" (line_count: u8, piece_size: u16) {
  var text = ""
  for _ in 0..line_count {
    number = if Sim.below(50) == 0 { any_digits(18) } else { "{Sim.below(100_000_000)}" }
    text.add("{number} {Sim.below(10)} {any_digits(5)} {sim.one_of(["", "-"])}{any_digits(5)}")
    text.add(if Sim.below(20) == 0 { sim.one_of(["\r\n", " # x\n", "0\n"]) } else { "\n" })
  }

  expect_same_as_plain(text, piece_size)
  expect_same_as_plain(text[..Sim.below(text.size + 1)], piece_size)
  expect_same_as_plain(text, piece_size, max_skipped: Sim.below(4))
  expect_same_as_plain(text[..Sim.below(text.size + 1)], piece_size, max_skipped: Sim.below(4))
}

test "the least repeated number is named, even among numbers with the same low bits" (
  picks: List<(u8, Layer)>,
) {
  lines = picks.map(((pick, layer)) => "{(Int(pick % 4) << 40) + 32 * Int(pick / 4)} {layer} 0 0\n")
  expect_same_as_plain(lines.join(""), 30)
}

// Returns the message for a file that's given to the parser a few lines at a time, or none.
fn refusal(lines: [Text], lines_at_once: Int, piece_size: Size) -> Text? {
  var parser = Parser(1_000_000, piece_size)
  for chunk in lines.chunks(lines_at_once) { parser.add(chunk.join("")) }

  _ = parser.finish() catch error { return error.message() }
  none
}

test "a repeat is given the line at which its number is first seen again" (
  line_count: u8,
  piece_size: u16,
) {
  var lines = List<Text>(), seen = Set<Int>(), repeats = List<(Int, Int)>()
  (number_count, rarity) = (sim.one_of([3, 300, 10_000]), sim.one_of([2, 40]))
  for line_number in 1..=Int(line_count) {
    number = Sim.below(number_count)
    is_unusual = Sim.below(rarity) == 0
    if is_unusual and Sim.below(2) == 0 {
      lines.push(sim.one_of(["\n", "# {number} 0 0 0\n", "{number}{sim.one_of(bad_endings)}\n"]))
      continue
    }

    hit = "{number} {Sim.below(10)} {any_digits(5)} 0"
    lines.push(if is_unusual { "0{hit} # x\r\n" } else { "{hit}\n" })
    if seen.has(number) { repeats.push((number, line_number)) }
    seen.add(number)
  }

  expected =
    repeats.min().map(((number, line)) => "line {line}: more than one hit has the number {number}")
  expect refusal(lines, sim.one_of([1, 7, 255]), piece_size) == expected
}

test "lines are counted across the parts of a file, and the first bad one is named" {
  var parser = Parser()
  for text in ["1 0 0 0\n\n", "", "1 0 0 0\n2 0 0\n", "x 0 0 0"] { parser.add(text) }

  expect parser.finish() fails :bad_line(4, :field_count)
}

test "the pieces share one limit on skipping, and the first bad line after it is named" {
  piece_size = each(0..50)
  text = "x 0 0 0\n1 0 0 0\n\n2 10 0 0\n# no\n3 0 -1 0\n4 0 0 z\n2 1 5 5\n"
  expect parse_skipping(text, 0, piece_size) fails :bad_line(1, :number)
  expect parse_skipping(text, 1, piece_size) fails :bad_line(4, :layer)
  expect parse_skipping(text, 2, piece_size) fails :bad_line(6, :angle)
  expect parse_skipping(text, 3, piece_size) fails :bad_line(7, :z)
  expect parse_skipping(text, each(4, 5), piece_size) == (parse("1 0 0 0\n2 1 5 5\n"), 4)
}

test "a line is only too long to skip if the earlier pieces have left it a skip" {
  piece_size = each(0, 5, 1000)
  text = "x\n1 0 0 0\n{"2 10 0 0".pad_end(257)}\n"
  expect parse_skipping(text, 1, piece_size) fails :bad_line(3, :layer)
  expect parse_skipping(text, 2, piece_size) fails :bad_line(3, :too_long)
}

test "the parts of a file share one limit on skipping" {
  var parser = Parser(max_skipped: 2)
  for text in ["x\n1 0 0 0\n", "", "x\n\n", "2 0 0 0\n3 10 0 0\nx\n"] { parser.add(text) }

  expect parser.finish() fails :bad_line(6, :layer)
}

test "neither a line with no ending nor a repeated number is skipped" {
  expect parse_skipping(
    "x\n1 0 0 0\n{each("2 0 0 0", "2 0", "#")}",
    each(1, 2, 1_000_000),
  ) fails :bad_line(3, :no_ending)
  expect parse_skipping("7 0 0 0\nx\n7 1 5 5\n", 9) fails :repeated_number(3, 7)
}

// The last two have the usual form, so the quick way takes them in before it finds them out.
const bad_endings: List<Text> = [
  "", " 1 2", " 1 2 3 4", " 10 2 3", " 1 2?~ 3", " 1 360000 3", " 1 2 -750001",
]

test "skipping lines gives the hits that deleting them does" (line_count: u8, piece_size: u16) {
  var text = "", kept = "", bad_count = 0
  rarity = sim.one_of([1, 3, 40])
  for number in 0..Int(line_count) {
    if Sim.below(rarity) == 0 {
      text.add("{Sim.below(line_count)}{sim.one_of(bad_endings)}\n")
      bad_count += 1
    }

    line = if Sim.below(30) == 0 {
      sim.one_of(["\n", " \r\n", "# x\n"])
    } else {
      "{number} {Sim.below(10)} {any_digits(5)} -{any_digits(5)}\n"
    }

    text.add(line)
    kept.add(line)
  }

  expect parse_skipping(text, bad_count + Sim.below(2), piece_size) == (parse(kept), bad_count)
  expect_same_as_plain(text, piece_size, max_skipped: Sim.below(bad_count + 1))
}

test "any short comment, on any kind of line, has the plain reader's result" {
  start = each("", " \r", "1 2 3 4", "1\r2 3 4\r ", "1 2 3", "1 10 3 4")
  max_skipped = each(0, 1)
  bytes: List<List<u8>> = [[], [0], ['\r'], [' '], ['#'], ['x'], [0xff]]
  for a in bytes {
    for b in bytes {
      for c in bytes {
        text = concat(["5 9 2 6\n{start}#", a, b, c, "\n6 9 2 6\n", "\n".repeat(40)])
        expect_same_as_plain(text, max_skipped: max_skipped)
      }
    }
  }
}

test "lines of sizes around the limit on skipping have the plain reader's result" (
  piece_size: u16,
) {
  var text = ""
  line_count = Sim.below(12)
  for number in 0..line_count {
    start = "{number}{sim.one_of([" 1 2 3", " 1 2 3 #", sim.one_of(bad_endings)])}"
    text.add(start.pad_end(sim.one_of([0, 0, 255, 256, 257, 600])) + sim.one_of(["\n", "\r\n"]))
  }

  for max_skipped in 0..=line_count { expect_same_as_plain(text, piece_size, max_skipped) }
}

// A hit's line takes at least 8 bytes, so a line that's short enough to skip held at most 32.
test "damage only takes hits from an accepted file if lines were skipped, and then few" (
  seed: Int,
  truth: Truth,
  piece_size: u16,
) {
  collision = simulation.collide(seed, 200)
  hits = collision.deposits.map(deposit => deposit.hit)
  var text = collision.file(truth).into_bytes()
  start = Sim.below(text.size)
  end = min(start + Sim.below(sim.one_of([30, 300, 3000])), text.size)
  is_wiped = Sim.below(2) == 0
  for edit byte in text[start..end] {
    if is_wiped { byte = 0 } else if byte == '\n' { byte = '\r' }
  }

  (found, skipped_count) = parse_skipping(text, Sim.below(3), piece_size) catch _ { return }
  expect hits.count(hit => not found.has(hit)) <= 32 * skipped_count
}

test "usual lines are read the quick way, up to one that isn't" {
  var block = Block(), hits = Layers {}
  expect block.split("12345678 9 359999 -750000\n0 0 0 0\n1  0 0 0\n" + "\n".repeat(40), 0)
    == (2, 34)
  expect block.add_to(edit hits, 2) and hits_in([hits]).size == 2
}
