// The tracks and the unused hits that find prints.
import server/scenarios { CommandResult, run_command }
import ../main { ended, five_and_a_stray, track_and_stray, unused_lines, with_tool }

// Returns the lines of a straight path's hits. Each hit's number is `base` plus its layer, and each
// layer adds `rise` to z.
fn straight_hits(base: Int, layers: [Int], angle: Int, z: Int = 0, rise: Int = 0) -> Text {
  ended(layers.map(layer => "{base + layer} {layer} {angle} {z + rise * layer}"))
}

fn straight_track(numbers: Str) -> Text { "track curvature 0.0000 roughness 0 hits {numbers}\n" }

fn expect_output(command: Str, input: Str, stdout: Str) {
  with_tool(() => {
    expect run_command(command, input) == CommandResult { stdout }
  })
}

test "find prints the tracks and the unused hits" with scenarios {
  expected = CommandResult { stdout: track_and_stray }

  with_tool(() => {
    expect run_command("find hits") == expected
    expect run_command("find --threads 1 hits") == expected
    expect run_command("find", input: five_and_a_stray) == expected
    expect run_command("find -", input: five_and_a_stray) == expected
    expect run_command("find", input: "") == CommandResult {}
  })
}

test "the longer of two crossing tracks gets the hit that they share" with scenarios {
  input = straight_hits(0, [0, 1, 2, 3, 5, 6, 7, 8], 90_000)
    + straight_hits(10, [0, 1, 2, 3, 4, 5, 6, 7, 8, 9], 90_000, z: 4000, rise: -1000)
  stdout = straight_track("0 1 2 3 5 6 7 8") + straight_track("10 11 12 13 14 15 16 17 18 19")
  expect_output("find", input, stdout)
}

test "the smoother chain wins, even against a lower hit number" with scenarios {
  input = "1 0 45000 200\n" + straight_hits(10, [0, 1, 2, 3, 4], 45_000)
  expect_output("find", input, straight_track("10 11 12 13 14") + "unused 1\n")
}

test "hit numbers settle a tie on each layer" with scenarios {
  numbers = [9, 2, 1, 8, 7, 3, 0, 6, 5, 4]
  input = ended(List.filled_by(numbers.size, i => "{numbers[i]} {i / 2} 11250 0"))
  stdout = straight_track("2 1 3 0 4") + straight_track("9 8 7 6 5")
  expect_output("find --threads 2", input, stdout)
}

test "a track needs five hits, and may skip layers but not two in a row" with scenarios {
  input = straight_hits(10, [1, 3, 5, 7, 9], 30_000)
    + straight_hits(20, [0, 1, 2, 3, 6, 7, 8, 9], 150_000)
    + straight_hits(30, [0, 1, 2, 3], 270_000)
  unused = unused_lines(4, 20) + unused_lines(4, 26) + unused_lines(4, 30)
  expect_output("find -", input, straight_track("11 13 15 17 19") + unused)
}

test "a track may start 10 mm from the center, but not 13 mm" with scenarios {
  layers = [0, 1, 2, 3, 4]
  input = straight_hits(10, layers, 100_000, z: 10_000)
    + straight_hits(20, layers, 200_000, z: -10_000)
    + straight_hits(30, layers, 300_000, z: 13_000)
  stdout = straight_track("10 11 12 13 14") + straight_track("20 21 22 23 24") + unused_lines(5, 30)
  expect_output("find", input, stdout)
}

test "hits at the limits of their fields make a track, however they're spaced" with scenarios {
  input = ended([
    "9223372036854775807 0 359999 250000",
    "100000000\t1\t359999\t375000",
    "  99999999  2 359999 500000 ",
    "007 03 359999 625000",
    "0 4 359999 750000",
    "9223372036854775806 9 0 -750000",
    "10 9 5 0",
  ])
  stdout = straight_track("9223372036854775807 100000000 99999999 7 0")
    + "unused 10\nunused 9223372036854775806\n"
  expect_output("find", input, stdout)
}
