test "comments, blank lines, tabs and CR LF are accepted, and hits come back in order" {
  expect parse("# a collision\n\n9223372036854775807\t9 359999 750000\r\n 0 0 0 -750000 # x") == [
    Hit { number: 0, layer: 0, angle: 0, z: -750_000 },
    Hit { number: Int.max_value(), layer: 9, angle: 359_999, z: 750_000 },
  ]
  expect parse("").is_empty()
}

test "a bad line is refused, with its number and its problem" {
  expect parse("1 0 0 0\n\n2 0 0") fails :bad_line(3, :field_count)
  expect parse("1 0 0 0 0") fails :bad_line(1, :field_count)
  expect parse("{each("-1", "x", "9223372036854775808")} 0 0 0") fails :bad_line(1, :number)
}

test "a hit outside the detector is refused" {
  expect parse("1 {each("-1", "10", "256")} 0 0") fails :bad_line(1, :layer)
  expect parse("1 0 {each("-1", "360000", "1.5")} 0") fails :bad_line(1, :angle)
  expect parse("1 0 0 {each("-750001", "750001", "-")}") fails :bad_line(1, :z)
}

test "two hits can't share a number" {
  expect parse("7 0 0 0\n3 0 0 0\n7 1 5 5\n") fails :repeated_number(7)
}

test "what's written reads back the same" (places: List<(Layer, Angle, Z)>) {
  var hits = List<Hit>()
  for number, (layer, angle, z) in places { hits.push(Hit { number, layer, angle, z }) }

  expect parse(hits.reversed().map(line_for).join("\n")) == hits
}

test "it doesn't matter where the file is cut into pieces" {
  piece_size = each(0..30)
  text = "1 0 0 0\n\n2 1 5 5 # two\n3 2 9 9\n"
  expect parse(text, piece_size) == parse(text) and parse(text).size == 3
  expect parse("{text}4 0 0\nx 0 0 0", piece_size) fails :bad_line(5, :field_count)
}
