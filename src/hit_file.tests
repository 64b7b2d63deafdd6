import sim
import ./samples { hits_in }

// Returns the hits in order of their numbers.
fn parse(text: [u8], piece_size: Size = 1 << 15) -> List<Hit> {
  var parser = Parser(piece_size)
  parser.add(text)
  hits_in(parser.finish())
}

fn plain_parse(text: [u8]) -> List<Hit> {
  var hits = List<Hit>()
  lines = text.split('\n').list()
  for index, line in lines {
    if index == lines.size - 1 and not line.is_empty() {
      fail Error.bad_line(index + 1, :no_ending)
    }

    parsed = parse_line(line) catch problem { fail Error.bad_line(index + 1, problem) }
    if parsed is some(hit) { hits.push(hit) }
  }

  hits.sort_by(hit => hit.number)
  for i in 1..hits.size {
    if hits[i - 1].number == hits[i].number { fail Error.repeated_number(hits[i].number) }
  }

  hits
}

fn expect_same_as_plain(text: [u8], piece_size: Size = 1 << 15) {
  expected = plain_parse(text) catch error {
    _ = parse(text, piece_size) catch found {
      expect found == error
      return
    }

    panic("the file was accepted")
  }

  expect parse(text, piece_size) == expected
}

test "comments, blank lines, tabs and CR LF are accepted, and hits come back in order" {
  expect parse("# a collision\n\n9223372036854775807\t9 359999 750000\r\n 0 0 0 -750000 # x\n") == [
    Hit { number: 0, layer: 0, angle: 0, z: -750_000 },
    Hit { number: Int.max_value(), layer: 9, angle: 359_999, z: 750_000 },
  ]
  expect parse("").is_empty()
}

test "a bad line is refused, with its number and its problem" {
  expect parse("1 0 0 0\n\n2 0 0\n") fails :bad_line(3, :field_count)
  expect parse("1 0 0 0 0\n") fails :bad_line(1, :field_count)
  expect parse("{each("-1", "x", "9223372036854775808")} 0 0 0\n") fails :bad_line(1, :number)
}

test "a hit outside the detector is refused" {
  expect parse("1 {each("-1", "10", "256")} 0 0\n") fails :bad_line(1, :layer)
  expect parse("1 0 {each("-1", "360000", "1.5")} 0\n") fails :bad_line(1, :angle)
  expect parse("1 0 0 {each("-750001", "750001", "-")}\n") fails :bad_line(1, :z)
}

test "two hits can't share a number" {
  expect parse("7 0 0 0\n3 0 0 0\n7 1 5 5\n") fails :repeated_number(7)
}

test "what's written reads back the same" (places: List<(Layer, Angle, Z)>) {
  var hits = List<Hit>()
  for number, (layer, angle, z) in places { hits.push(Hit { number, layer, angle, z }) }

  expect parse(hits.reversed().map(hit => "{line_for(hit)}\n").join("")) == hits
}

test "it doesn't matter where the file is cut into pieces" {
  piece_size = each(0..30)
  text = "1 0 0 0\n\n2 1 5 5 # two\n3 2 9 9\n"
  expect parse(text, piece_size) == parse(text) and parse(text).size == 3
  expect parse("{text}4 0 0\nx 0 0 0", piece_size) fails :bad_line(5, :field_count)
  expect parse("{text}4 0 0 0", piece_size) fails :bad_line(5, :no_ending)
}

test "any one wrong byte in a usual line has the plain reader's result" {
  line = each("12345678 9 359999 -750000\n", "0 0 0 0\n", "7 3 00036000 00075000\n")
  for at in 0..line.size {
    for byte in "0179 -+#/:\t\r\n".bytes + [0, 0xb0] {
      for skipped in 0..=1 {
        changed = concat([line.bytes[..at], [byte], line.bytes[at + skipped..]])
        expect_same_as_plain(concat(["3 1 4 -1\n", changed, "5 9 2 6\n", "\n".repeat(40)]))
      }
    }
  }
}

fn any_digits(most: Int) -> Text { "{Sim.below(10.pow(1 + Sim.below(most)))}" }

test "generated files have the plain reader's result" (line_count: u8, piece_size: u16) {
  var text = ""
  for _ in 0..line_count {
    number = if Sim.below(50) == 0 { any_digits(18) } else { "{Sim.below(100_000_000)}" }
    text.add("{number} {Sim.below(10)} {any_digits(5)} {sim.one_of(["", "-"])}{any_digits(5)}")
    text.add(if Sim.below(20) == 0 { sim.one_of(["\r\n", " # x\n", "0\n"]) } else { "\n" })
  }

  expect_same_as_plain(text, piece_size)
  expect_same_as_plain(text[..Sim.below(text.size + 1)], piece_size)
}

test "the least repeated number is named, even among numbers with the same low bits" (
  picks: List<(u8, Layer)>,
) {
  lines = picks.map(((pick, layer)) => "{(Int(pick % 4) << 40) + 32 * Int(pick / 4)} {layer} 0 0\n")
  expect_same_as_plain(lines.join(""), 30)
}

test "lines are counted across the parts of a file, and the first bad one is named" {
  var parser = Parser()
  for text in ["1 0 0 0\n\n", "", "1 0 0 0\n2 0 0\n", "x 0 0 0"] { parser.add(text) }

  expect parser.finish() fails :bad_line(4, :field_count)
}

test "usual lines are read the quick way, up to one that isn't" {
  var block = Block(), hits = Layers {}
  expect block.split("12345678 9 359999 -750000\n0 0 0 0\n1  0 0 0\n" + "\n".repeat(40), 0)
    == (2, 34)
  expect block.add_to(edit hits, 2) and hits_in([hits]).size == 2
}
