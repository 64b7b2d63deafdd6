// What `find --vertices` adds.
import server/scenarios { CommandResult, run_command, write_file }
import ../main { piles_of, unjoined_warning, unused_lines, with_tool }

// Takes the start of each of some straight tracks, and the vertex that it should name. Returns
// their hits and their lines of output.
fn straight_tracks(tracks: [(Int, Str)]) -> (Text, Text) {
  var hits = "", output = ""
  for i, (start, vertex) in tracks {
    (direction, rise, slope) =
      (25_000 * i, [0, 25_000, -12_500][i % 3], ["0.0000", "0.5000", "-0.2500"][i % 3])
    output.add("track curvature 0.0000 roughness 0 direction {direction} slope {slope}")
    output.add(" start {start} vertex {vertex} hits")
    for layer in 0..5 {
      number = 10 * (i + 1) + layer
      hits.add("{number} {layer} {direction} {start + rise * (layer + 2)}\n")
      output.add(" {number}")
    }

    output.push('\n')
  }

  (hits, output)
}

// Takes the vertex lines, and runs of starts that should each name one vertex.
fn expect_vertices(vertex_lines: Str, runs: [(List<Int>, Str)]) {
  (hits, track_lines) =
    straight_tracks(runs.flat_map(((starts, vertex)) => starts.map(start => (start, vertex))))
  with_tool(() => {
    for input in [hits, hits.lines().reversed().join("\n") + "\n"] {
      expect run_command("find --vertices", input)
        == CommandResult { stdout: vertex_lines + track_lines }
    }
  })
}

test "find --vertices says where a track came from, even if it has no vertex" with scenarios {
  input = "1 0 0 1\n2 1 0 0\n3 2 0 0\n4 3 359999 0\n5 4 0 0\n6 2 10000 0\n"
  stdout = "track curvature 0.0000 roughness 0 direction 0 slope 0.0000 start 1 vertex none"
    + " hits 1 2 3 4 5\nunused 6\n"
  with_tool(() => {
    expect run_command("find --vertices", input) == CommandResult { stdout }
    expect run_command("find --vertices", input: "") == CommandResult {}
  })
}

test "find --vertices follows curved tracks back to their vertex" with scenarios {
  lines = [
    "42 2 202292 476928\n40 0 201156 236786\n68 8 59477 148351\n57 7 270653 -3183\n",
    "54 4 270434 -3156\n11 1 7196 162356\n16 6 21337 448187\n51 1 270225 -3261\n",
    "44 4 203459 717181\n24 4 350322 -184199\n19 9 30503 633363\n17 7 24324 508350\n",
    "59 9 270793 -3198\n13 3 12747 274332\n58 8 270714 -3118\n62 2 50725 56853\n",
    "12 2 9956 218159\n50 0 270153 -3150\n15 5 18423 389333\n39 9 86628 -702046\n",
    "23 3 352061 -153769\n66 6 56537 117545\n52 2 270272 -3167\n60 0 47844 26788\n",
    "64 4 53640 87178\n21 1 355546 -93370\n55 5 270516 -3170\n29 9 341423 -339420\n",
    "35 5 99510 -432345\n10 0 4430 106986\n43 3 202860 596982\n18 8 27353 569969\n",
    "20 0 357270 -63250\n36 6 96429 -497014\n53 3 270363 -3280\n41 1 201709 356807\n",
    "7 3 90000 1234\n38 8 89991 -631560\n37 7 93261 -563277\n56 6 270571 -3162\n",
    "14 4 15555 331439\n27 7 345041 -276592\n26 6 346825 -245569\n",
  ]

  stdout = """
    vertex 1 z -3239 tracks 6
    track curvature 1.8999 roughness 1531 direction 359004 slope 1.1001 start -3224 vertex 1 hits 10 11 12 13 14 15 16 17 18 19
    track curvature -1.2006 roughness 262 direction 707 slope -0.5998 start -3262 vertex 1 hits 20 21 23 24 26 27 29
    track curvature -2.0013 roughness 146 direction 120018 slope -1.1997 start -3320 vertex 1 hits 35 36 37 38 39
    track curvature 0.4046 roughness 300 direction 199973 slope 2.3998 start -3208 vertex 1 hits 40 41 42 43 44
    track curvature 0.0499 roughness 2246 direction 270005 slope 0.0001 start -3217 vertex 1 hits 50 51 52 53 54 55 56 57 58 59
    track curvature 1.0002 roughness 681 direction 44998 slope 0.2999 start -3206 vertex 1 hits 60 62 64 66 68
    unused 7

    """
  with_tool(() => {
    write_file("hits.txt", lines.join(""))
    expect run_command("find hits.txt --vertices --threads 3") == CommandResult { stdout }
  })
}

test "the limits on support and on joining a vertex are inclusive" with scenarios {
  expect_vertices("vertex 1 z 1000 tracks 6\n", [
    ([1000, 900, 1100, 1000, 1000, 1300], "1"),
    ([699, -5000, -5000, -5000, -5000, -4899], "none"),
  ])
}

test "a vertex's halves go up, and a track between two joins the lower" with scenarios {
  expect_vertices("vertex 1 z -200 tracks 7\nvertex 2 z 200 tracks 6\n", [
    ([-200, -200, -200, -200, -200, -203], "1"),
    ([200, 200, 200, 200, 200, 197], "2"),
    ([0], "1"),
  ])
}

test "peaks merge if they're 200 micrometers apart, but not if they're 201" with scenarios {
  expect_vertices("vertex 1 z 4000 tracks 10\n", [
    (List.filled(5, 4200) + List.filled(5, 4000), "1"),
  ])
  expect_vertices("vertex 1 z -7 tracks 5\nvertex 2 z 194 tracks 6\n", [
    (List.filled(5, -7), "1"),
    (List.filled(6, 194), "2"),
  ])
}

test "a search that was cut short still gives its vertices, and exits with 4" with scenarios {
  (hits, track_lines) = straight_tracks([50, 40, 60, 50, 52].map(start => (start, "1")))
  pile = piles_of([1, 65], 1000, angle: 200_000)
  with_tool(() => {
    expect run_command("find --vertices", input: hits + pile) == CommandResult {
      exit_code: 4,
      stdout: "vertex 1 z 50 tracks 5\n" + track_lines + unused_lines(66, 1000),
      stderr: unjoined_warning(1),
    }
  })
}
