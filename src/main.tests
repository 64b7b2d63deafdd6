// These tests run the real main on a simulated machine.
import random
import sim
import server/scenarios { CommandResult, run_command, start_command, write_file }
import ./detector
import ./hit_line
import ./model
import ./samples

// The hit numbered 5 is a stray, and the others make a track.
const six_hits: List<Text> = [
  "4 0 188158 -22056",
  "3 1 188584 -35061",
  "1 2 189007 -48085",
  "5 2 10000 0",
  "2 3 189432 -61069",
  "0 4 189858 -74091",
]

// A file of those hits, and what find prints for it.
const five_and_a_stray: Text = "# number layer angle z\n{ended(six_hits)}"
const track_and_stray = "track curvature 0.2965 roughness 22 hits 4 3 1 2 0\nunused 5\n"

fn ended(lines: [Text]) -> Text { lines.map(line => "{line}\n").join("") }

fn with_tool(scene: fn()) {
  scenarios.run(main, autostart: false, files: [("hits", five_and_a_stray)], scene)
}

// Returns a line for each of `counts[layer]` hits on each layer. They're all on one straight line.
fn piles_of(counts: [Int], first_number: Int = 0, angle: Int = 90_000) -> Text {
  var text = "", number = first_number
  for layer, count in counts {
    for _ in 0..count {
      text.add("{number} {layer} {angle} 0\n")
      number += 1
    }
  }

  text
}

fn unused_lines(count: Size, first_number: Int = 0) -> Text {
  ended(List.filled_by(count, n => "unused {first_number + n}"))
}

fn skip_warning(count: Int) -> Text { "tracks: warning: bad lines that were skipped: {count}\n" }

fn unjoined_warning(count: Int) -> Text {
  "tracks: warning: hits that weren't joined to a layer because it's too crowded: {count}\n"
}

fn links_warning(count: Int) -> Text {
  "tracks: warning: hits that kept only their best 64 links: {count}\n"
}

fn refused(message: Str) -> CommandResult {
  CommandResult { exit_code: 1, stderr: "tracks: {message}\n" }
}

fn refused_as_cut_off(line_number: Int) -> CommandResult {
  refused("line {line_number}: the last line has no ending, so the file may have been cut off")
}

test "find prints the tracks and the unused hits" with scenarios {
  expected = CommandResult { stdout: track_and_stray }

  with_tool(() => {
    expect run_command("find hits") == expected
    expect run_command("find --threads 1 hits") == expected
    expect run_command("find", input: five_and_a_stray) == expected
    expect run_command("find -", input: five_and_a_stray) == expected
    expect run_command("find", input: "") == CommandResult {}
  })
}

test "find refuses bad input, and prints no tracks" with scenarios {
  with_tool(() => {
    expect run_command("find", input: "1 0 0 0\n2 10 0 0\n")
      == refused("line 2: the layer has to be a whole number from 0 to 9")

    expect run_command("find", input: "1 0 0 0\n1 1 0 0\n")
      == refused("line 2: more than one hit has the number 1")

    expect run_command("find x")
      == CommandResult { exit_code: 2, stderr: "tracks: \"x\": no such file or folder\n" }
    expect run_command("find --threads 0 hits").exit_code == 2
  })
}

test "find refuses input that was cut off, whatever its last line holds" with scenarios {
  (text, line_number) = each(
    (five_and_a_stray.trim_suffix("1\n"), 7),
    (five_and_a_stray + "6 3 18", 8),
    (five_and_a_stray + "  ", 8),
    (five_and_a_stray + "0 9 0 0\n# the e", 9),  // It repeats a number too.
    (five_and_a_stray.replace("\n", "\r"), 1),
  )
  with_tool(() => {
    write_file("cut", text)
    expect run_command("find cut") == refused_as_cut_off(line_number)
    expect run_command("find", input: text) == refused_as_cut_off(line_number)
  })
}

test "a collision is only accepted if it's cut after a whole line" (
  seed: Int,
  shows_truth: Bool,
  uses_cr: Bool,
) with scenarios {
  whole =
    simulation.collide(seed, 3).file(shows_truth).replace("\n", if uses_cr { "\r\n" } else { "\n" })
  with_tool(() => {
    for size in 1..=whole.size {
      text = whole[..size]
      result = run_command("find", input: text)
      if text.ends_with("\n") {
        expect result.exit_code == 0
      } else {
        expect result == refused_as_cut_off(text.count("\n") + 1)
      }
    }
  })
}

test "a bad line is named ahead of a missing ending" with scenarios {
  with_tool(() => {
    expect run_command("find", input: "1 0 0 0\n2 10 0 0\n3 0 0 0")
      == refused("line 2: the layer has to be a whole number from 0 to 9")
  })
}

test "find says when hits are too crowded to search in full" with scenarios {
  piles = piles_of([1, 1, 65], angle: 0)
  with_tool(() => {
    expect run_command("find", input: piles)
      == CommandResult { exit_code: 4, stdout: unused_lines(67), stderr: unjoined_warning(2) }
  })
}

test "a search that was cut short exits with 4, and still prints its tracks" with scenarios {
  (counts, exit_code, stderr) = each(
    ([1, 64, 0], 0, ""),
    ([1, 65, 0], 4, unjoined_warning(1)),
    ([1, 8, 8], 0, ""),
    ([1, 5, 13], 4, links_warning(1)),
  )
  input = (five_and_a_stray + piles_of(counts, 10)).replace("\n", each("\n", "\r\n"))
  stdout = track_and_stray + unused_lines(counts.sum(), 10)
  with_tool(() => {
    expect run_command("find", input) == CommandResult { exit_code, stdout, stderr }
    expect run_command("find --threads 1", input) == CommandResult { exit_code, stdout, stderr }
  })
}

test "a track that piles have cut short doesn't pass for a whole one" with scenarios {
  with_tool(() => {
    result = run_command("find", input: piles_of([1, 1, 1, 1, 1, 65, 65, 1, 1, 1]))
    expect result.stdout.starts_with("track curvature 0.0000 roughness 0 hits 0 1 2 3 4\nunused")
    expect result.exit_code == 4
  })
}

test "the exit code says whether the plain model's search is cut short, in any line order"
    with scenarios {
  set_time_limit(120s)
  seed = each(0..16)
  var hits = samples.piled_jet(seed), rng = random.new(seed)
  (_, crowding) = model.tracks_after(reconstruction.round_count, hits)
  with_tool(() => {
    for command in ["find", "find --threads 1"] {
      rng.shuffle(edit hits)
      input = ended(hits.map(hit => hit_line.line_for(hit)))
      expect run_command(command, input).exit_code == if crowding == Crowding {} { 0 } else { 4 }
    }
  })
}

// Returns tracks of five hits that curve each way in turn. Each shares a hit with the next, and
// beats it by hit number, so a round only settles two of them.
fn zigzag(track_count: Int) -> Text {
  var places = List<(Int, Int)>()
  for track in 0..track_count {
    for layer, turn in [-2875, -1440, -2, 1440, 2886] {
      places.push_unique((layer, 5000 + 2880 * track + if track % 2 == 0 { turn } else { -turn }))
    }
  }

  List.filled_by(places.size, n => "{n} {places[n].0} {places[n].1} 0\n").join("")
}

test "it exits with 4 if the rounds run out, but not if the last one is enough" with scenarios {
  (track_count, exit_code, stderr) =
    each((32, 0, ""), (33, 4, "tracks: warning: candidates that were left after 16 rounds: 1\n"))
  with_tool(() => {
    result = run_command("find", input: zigzag(track_count))
    expect (result.exit_code, result.stderr) == (exit_code, stderr)
    expect result.stdout.count("track") == 16
  })
}

test "find --vertices says where a track came from, even if it has no vertex" with scenarios {
  input = "1 0 0 1\n2 1 0 0\n3 2 0 0\n4 3 359999 0\n5 4 0 0\n6 2 10000 0\n"
  stdout = "track curvature 0.0000 roughness 0 direction 0 slope 0.0000 start 1 vertex none"
    + " hits 1 2 3 4 5\nunused 6\n"
  with_tool(() => {
    expect run_command("find --vertices", input) == CommandResult { stdout }
    expect run_command("find --vertices", input: "") == CommandResult {}
  })
}

test "find --vertices follows curved tracks back to their vertex" with scenarios {
  lines = [
    "42 2 202292 476928\n40 0 201156 236786\n68 8 59477 148351\n57 7 270653 -3183\n",
    "54 4 270434 -3156\n11 1 7196 162356\n16 6 21337 448187\n51 1 270225 -3261\n",
    "44 4 203459 717181\n24 4 350322 -184199\n19 9 30503 633363\n17 7 24324 508350\n",
    "59 9 270793 -3198\n13 3 12747 274332\n58 8 270714 -3118\n62 2 50725 56853\n",
    "12 2 9956 218159\n50 0 270153 -3150\n15 5 18423 389333\n39 9 86628 -702046\n",
    "23 3 352061 -153769\n66 6 56537 117545\n52 2 270272 -3167\n60 0 47844 26788\n",
    "64 4 53640 87178\n21 1 355546 -93370\n55 5 270516 -3170\n29 9 341423 -339420\n",
    "35 5 99510 -432345\n10 0 4430 106986\n43 3 202860 596982\n18 8 27353 569969\n",
    "20 0 357270 -63250\n36 6 96429 -497014\n53 3 270363 -3280\n41 1 201709 356807\n",
    "7 3 90000 1234\n38 8 89991 -631560\n37 7 93261 -563277\n56 6 270571 -3162\n",
    "14 4 15555 331439\n27 7 345041 -276592\n26 6 346825 -245569\n",
  ]

  stdout = """
    vertex 1 z -3239 tracks 6
    track curvature 1.8999 roughness 1531 direction 359004 slope 1.1001 start -3224 vertex 1 hits 10 11 12 13 14 15 16 17 18 19
    track curvature -1.2006 roughness 262 direction 707 slope -0.5998 start -3262 vertex 1 hits 20 21 23 24 26 27 29
    track curvature -2.0013 roughness 146 direction 120018 slope -1.1997 start -3320 vertex 1 hits 35 36 37 38 39
    track curvature 0.4046 roughness 300 direction 199973 slope 2.3998 start -3208 vertex 1 hits 40 41 42 43 44
    track curvature 0.0499 roughness 2246 direction 270005 slope 0.0001 start -3217 vertex 1 hits 50 51 52 53 54 55 56 57 58 59
    track curvature 1.0002 roughness 681 direction 44998 slope 0.2999 start -3206 vertex 1 hits 60 62 64 66 68
    unused 7

    """
  with_tool(() => {
    write_file("hits.txt", lines.join(""))
    expect run_command("find hits.txt --vertices --threads 3") == CommandResult { stdout }
  })
}

// Takes the start of each of some straight tracks, and the vertex that it should name. Returns
// their hits and their lines of output.
fn straight_tracks(tracks: [(Int, Str)]) -> (Text, Text) {
  var hits = "", output = ""
  for i, (start, vertex) in tracks {
    (direction, rise, slope) =
      (25_000 * i, [0, 25_000, -12_500][i % 3], ["0.0000", "0.5000", "-0.2500"][i % 3])
    output.add("track curvature 0.0000 roughness 0 direction {direction} slope {slope}")
    output.add(" start {start} vertex {vertex} hits")
    for layer in 0..5 {
      number = 10 * (i + 1) + layer
      hits.add("{number} {layer} {direction} {start + rise * (layer + 2)}\n")
      output.add(" {number}")
    }

    output.push('\n')
  }

  (hits, output)
}

// Takes the vertex lines, and runs of starts that should each name one vertex.
fn expect_vertices(vertex_lines: Str, runs: [(List<Int>, Str)]) {
  (hits, track_lines) =
    straight_tracks(runs.flat_map(((starts, vertex)) => starts.map(start => (start, vertex))))
  with_tool(() => {
    for input in [hits, hits.lines().reversed().join("\n") + "\n"] {
      expect run_command("find --vertices", input)
        == CommandResult { stdout: vertex_lines + track_lines }
    }
  })
}

test "the limits on support and on joining a vertex are inclusive" with scenarios {
  expect_vertices("vertex 1 z 1000 tracks 6\n", [
    ([1000, 900, 1100, 1000, 1000, 1300], "1"),
    ([699, -5000, -5000, -5000, -5000, -4899], "none"),
  ])
}

test "a vertex's halves go up, and a track between two joins the lower" with scenarios {
  expect_vertices("vertex 1 z -200 tracks 7\nvertex 2 z 200 tracks 6\n", [
    ([-200, -200, -200, -200, -200, -203], "1"),
    ([200, 200, 200, 200, 200, 197], "2"),
    ([0], "1"),
  ])
}

test "peaks merge if they're 200 micrometers apart, but not if they're 201" with scenarios {
  expect_vertices("vertex 1 z 4000 tracks 10\n", [
    (List.filled(5, 4200) + List.filled(5, 4000), "1"),
  ])
  expect_vertices("vertex 1 z -7 tracks 5\nvertex 2 z 194 tracks 6\n", [
    (List.filled(5, -7), "1"),
    (List.filled(6, 194), "2"),
  ])
}

test "a search that was cut short still gives its vertices, and exits with 4" with scenarios {
  (hits, track_lines) = straight_tracks([50, 40, 60, 50, 52].map(start => (start, "1")))
  pile = piles_of([1, 65], 1000, angle: 200_000)
  with_tool(() => {
    expect run_command("find --vertices", input: hits + pile) == CommandResult {
      exit_code: 4,
      stdout: "vertex 1 z 50 tracks 5\n" + track_lines + unused_lines(66, 1000),
      stderr: unjoined_warning(1),
    }
  })
}

const one_garbled: Text = "{ended(six_hits[..2])}6 7 19?~04 -1131\n{ended(six_hits[2..])}"

const five_garbled: Text = """
  # run 12
  7 3 1800
  {six_hits[0]}

  x8 1 5000 0
  {six_hits[1]}
  3 10 188584 -35061
  {six_hits[2]} # fine
  9 5 360000 0
  {six_hits[3]}
  {six_hits[4]}
  10 5 190283 750001
  {six_hits[5]}

  """

test "find --skip-bad passes over bad lines, and says how many" with scenarios {
  (input, limit, stdout, stderr) = each(
    (one_garbled, 1, track_and_stray, skip_warning(1)),
    (five_garbled.replace("\n", "\r\n"), 5, track_and_stray, skip_warning(5)),
    ("number layer angle z\n1 0 0 0.5\n", 2, "", skip_warning(2)),
    (five_and_a_stray, 3, track_and_stray, ""),
  )
  with_tool(() => {
    expect run_command("find --skip-bad {limit}", input) == CommandResult { stdout, stderr }
  })
}

test "find --skip-bad works on a file, with the other options" with scenarios {
  hits = "1 0 90000 51000\n2 1 90000 76000\n3 2 90000 101000 7 9 4000\n4 3 90000 126000\n"
    + "5 4 90000 151000\n6 5 90000 176000\n"
  stdout = "track curvature 0.0000 roughness 0 direction 90000 slope 0.5000 start 1000 vertex none"
    + " hits 1 2 4 5 6\n"
  with_tool(() => {
    write_file("hits.txt", hits)
    expect run_command("find hits.txt --vertices --skip-bad 1000000 --threads 3")
      == CommandResult { stdout, stderr: skip_warning(1) }
  })
}

test "input that's refused in spite of --skip-bad gets no warning" with scenarios {
  (input, limit, message) = each(
    (five_garbled, 0, "line 2: expected four fields: NUMBER LAYER ANGLE Z"),
    (
      five_garbled.replace("\n", "\r\n"),
      3,
      "line 9: the angle has to be a whole number from 0 to 359999",
    ),
    (one_garbled + "4 9 0 0\n", 2, "line 8: more than one hit has the number 4"),
  )
  with_tool(() => {
    expect run_command("find --skip-bad {limit}", input) == refused(message)
  })
}

test "the lowest repeated number is given the second good line that has it" with scenarios {
  hits = "# run 12\n3 10 0 0\n4 0 188158 -22056\n4 9 0 0\n\n3 8 0 0\n1 2 189007 -48085\n"
    + "5 2 10000 0\n2 3 189432 -61069\n003 9 5000 0 # again\n3 1 188584 -35061\n0 4 189858 -74091\n"
  with_tool(() => {
    write_file("hits.txt", hits)
    expect run_command("find hits.txt --skip-bad 1 --threads 3")
      == refused("line 10: more than one hit has the number 3")
  })
}

test "find --skip-bad still refuses input that was cut off" with scenarios {
  input = one_garbled + each("6 3 18", "6 3 18 0", "# the e")
  limit = each(1, 2, 1_000_000)
  with_tool(() => {
    expect run_command("find --skip-bad {limit}", input) == refused_as_cut_off(8)
  })
}

fn zeros(count: Size) -> Text { "\0".repeat(count) }

// Returns a line of this size, without its ending, in which zeros have spoiled the angle.
fn wiped_line(size: Size) -> Text { "6 7 19{zeros(size - 12)} -1131" }

test "a bad line of over 256 bytes, counting its CR, is never skipped" with scenarios {
  (line, ending, limit, message) = each(
    (wiped_line(256), "\r\n", 5, "this bad line is too long to skip, since it may hide many hits"),
    (wiped_line(257), "\n", 2, "this bad line is too long to skip, since it may hide many hits"),
    (wiped_line(257), "\n", 1, "the angle has to be a whole number from 0 to 359999"),
  )
  input = "{six_hits[0]}\nx\n{six_hits[1]}\n{line}\n{ended(six_hits[2..])}".replace("\n", ending)
  with_tool(() => {
    expect run_command("find --skip-bad {limit}", input) == refused("line 4: {message}")
  })
}

test "a bad line of 256 bytes is skipped, and good lines may be longer" with scenarios {
  input = ended([
    "# " + "long ".repeat(80),
    six_hits[0],
    six_hits[1],
    wiped_line(256),
    six_hits[2] + " ".repeat(300),
    six_hits[3] + " # " + "é".repeat(200),
    six_hits[4],
    six_hits[5],
  ])
  with_tool(() => {
    expect run_command("find --skip-bad 1", input)
      == CommandResult { stdout: track_and_stray, stderr: skip_warning(1) }
  })
}

test "a comment that has swallowed the hits is refused" with scenarios {
  input = five_and_a_stray.replace("\n", "\r") + "\n"
  stderr = "tracks: line 1: the comment holds a CR or a zero byte, so it may hide hits\n"
  with_tool(() => {
    expect run_command("find", input) == CommandResult { exit_code: 1, stderr }
  })
}

test "lines with damaged comments are skipped, and other CRs do no harm" with scenarios {
  input = "# run 12\r\r\n{six_hits[0]}\r # fine\r\n{ended(six_hits[1..3])}"
    + "6 7 1000 0 # noi{zeros(3)}se\n7 8 2000 0 # noise\r8 9 3000 0\n"
    + ended(six_hits[3..])
  with_tool(() => {
    expect run_command("find --skip-bad 2", input)
      == CommandResult { stdout: track_and_stray, stderr: skip_warning(2) }
  })
}

test "a last line with no ending is refused for that, even if it's long and damaged"
    with scenarios {
  input = "{ended(six_hits)}# the end{zeros(301)}"
  with_tool(() => {
    expect run_command("find --skip-bad 5", input) == refused_as_cut_off(7)
  })
}

test "the warning about skipped lines comes before one about crowding" with scenarios {
  input = "29 2 90000\n" + five_and_a_stray + piles_of([1, 5, 13], 10)
  with_tool(() => {
    expect run_command("find --skip-bad 2", input) == CommandResult {
      exit_code: 4,
      stdout: track_and_stray + unused_lines(19, 10),
      stderr: skip_warning(1) + links_warning(1),
    }
  })
}

// Returns the hits of straight tracks of seven hits, then some strays, and the output for them all.
fn tracks_and_strays(track_count: Int, stray_count: Int) -> (Text, Text) {
  var hits = "", output = ""
  for track in 1..=track_count {
    output.add("track curvature 0.0000 roughness 0 hits")
    for layer in 0..7 {
      hits.add("{10 * track + layer} {layer} {25_000 * track} 0\n")
      output.add(" {10 * track + layer}")
    }

    output.push('\n')
  }

  for stray in 0..stray_count {
    hits.add("{100 + stray} 9 {200_000 + 2000 * stray} 0\n")
    output.add("unused {100 + stray}\n")
  }

  (hits, output)
}

test "find warns if over half of at least 100 hits are unused" with scenarios {
  (track_count, stray_count, warning) = each(
    (7, 51, "tracks: warning: most hits are unused: 51 of 100\n"),
    (7, 50, ""),  // The skipped line doesn't make these 100.
    (8, 56, ""),
    (8, 57, "tracks: warning: most hits are unused: 57 of 113\n"),
  )
  (hits, stdout) = tracks_and_strays(track_count, stray_count)
  with_tool(() => {
    expect run_command("find --skip-bad 1", input: "# hits\nx\n{hits}")
      == CommandResult { stdout, stderr: skip_warning(1) + warning }
  })
}

test "whatever became of a collision, the last warning says if its output is mostly unused hits" (
  seed: Int,
  dead_layers: u16,
  is_moved: Bool,
) with scenarios {
  var input = ""
  for deposit in simulation.collide(seed, 90 + Sim.below(200)).deposits {
    var hit = copy deposit.hit
    if is_moved { hit.z = detector.Z.of(hit.z + 20_000) else continue }
    if (dead_layers >> hit.layer) & 1 == 0 { input.add("{hit_line.line_for(hit)}\n") }
  }

  var earlier_warnings = ""
  if Sim.below(2) == 0 {
    input.add("x\n")
    earlier_warnings.add(skip_warning(1))
  }

  is_crowded = Sim.below(2) == 0
  if is_crowded {
    input.add(piles_of([1, 65], 1000))
    earlier_warnings.add("tracks: warning: hits that weren't joined")
  }

  hit_count = input.lines().count(line => line != "x")
  options = sim.one_of(["", " --vertices", " --threads 1"])
  with_tool(() => {
    result = run_command("find --skip-bad 1{options}", input)
    unused_count = result.stdout.count("unused")
    is_due = hit_count >= 100 and unused_count > hit_count - unused_count
    warning = "tracks: warning: most hits are unused: {unused_count} of {hit_count}\n"
    expect result.stderr.count("most hits") == Int(is_due)
    expect result.stderr.ends_with(warning) == is_due
    expect result.stderr.starts_with(earlier_warnings)
    expect result.exit_code == if is_crowded { 4 } else { 0 }
  })
}

test "find --skip-bad takes a whole number from 0 to 1000000" with scenarios {
  with_tool(() => {
    for limit in ["1000001", "-1", "2.5", "many", ""] {
      result = run_command("find --skip-bad {limit}", input: one_garbled)
      expect result.exit_code == 2 and result.stdout == "" and result.stderr.contains("skip-bad")
    }
  })
}

test "simulate prints a collision" with scenarios {
  with_tool(() => {
    expect run_command("simulate --hits 40 --seed 3")
      == CommandResult { stdout: simulation.collide(3, 40).file(false) }
    expect run_command("simulate --hits 40 --truth").stdout.count("# noise") == 2
    expect run_command("simulate --hits -1").exit_code == 2
  })
}

test "simulate takes from 1 to 100 vertices" with scenarios {
  with_tool(() => {
    for count in [1, 100] {
      expect run_command("simulate --hits 40 --truth --vertices {count}")
        == CommandResult { stdout: simulation.collide(1, 40, count).file(true, shows_starts: true) }
    }

    for count in ["0", "101", "-1", "2.5", "many", ""] {
      result = run_command("simulate --hits 10 --vertices {count}")
      expect result.exit_code == 2 and result.stdout == "" and result.stderr.contains("vertices")
    }
  })
}

test "a reader that goes away ends the tool with 141" with scenarios {
  with_tool(() => {
    process = start_command("simulate --hits 10")
    process.close_output()
    expect process.wait_for_exit(1m) == 141
  })
}
