// These tests run the real main on a simulated machine.
import random
import server/scenarios { CommandResult, run_command, start_command, write_file }
import ./model
import ./samples

const five_and_a_stray = """
  # number layer angle z
  4 0 188158 -22056
  3 1 188584 -35061
  1 2 189007 -48085
  5 2 10000 0
  2 3 189432 -61069
  0 4 189858 -74091

  """

fn with_tool(scene: fn()) {
  scenarios.run(main, autostart: false, files: [("hits", five_and_a_stray)], scene)
}

test "find prints the tracks and the unused hits" with scenarios {
  expected = CommandResult {
    stdout: "track curvature 0.2965 roughness 22 hits 4 3 1 2 0\nunused 5\n",
  }

  with_tool(() => {
    expect run_command("find hits") == expected
    expect run_command("find --threads 1 hits") == expected
    expect run_command("find", input: five_and_a_stray) == expected
    expect run_command("find -", input: five_and_a_stray) == expected
    expect run_command("find", input: "") == CommandResult {}
  })
}

test "find refuses bad input, and prints no tracks" with scenarios {
  with_tool(() => {
    expect run_command("find", input: "1 0 0 0\n2 10 0 0\n") == CommandResult {
      exit_code: 1,
      stderr: "tracks: line 2: the layer has to be a whole number from 0 to 9\n",
    }

    expect run_command("find", input: "1 0 0 0\n1 1 0 0\n")
      == CommandResult { exit_code: 1, stderr: "tracks: more than one hit has the number 1\n" }
    expect run_command("find x")
      == CommandResult { exit_code: 2, stderr: "tracks: \"x\": no such file or folder\n" }
    expect run_command("find --threads 0 hits").exit_code == 2
  })
}

fn refused_as_cut_off(line_number: Int) -> CommandResult {
  reason = "the last line has no ending, so the file may have been cut off"
  CommandResult { exit_code: 1, stderr: "tracks: line {line_number}: {reason}\n" }
}

test "find refuses input that was cut off, whatever its last line holds" with scenarios {
  (text, line_number) = each(
    (five_and_a_stray.trim_suffix("1\n"), 7),
    (five_and_a_stray + "6 3 18", 8),
    (five_and_a_stray + "  ", 8),
    (five_and_a_stray + "0 9 0 0\n# the e", 9),  // It repeats a number too.
    (five_and_a_stray.replace("\n", "\r"), 1),
  )
  with_tool(() => {
    write_file("cut", text)
    expect run_command("find cut") == refused_as_cut_off(line_number)
    expect run_command("find", input: text) == refused_as_cut_off(line_number)
  })
}

test "a collision is only accepted if it's cut after a whole line" (
  seed: Int,
  shows_truth: Bool,
  uses_cr: Bool,
) with scenarios {
  whole =
    simulation.collide(seed, 3).file(shows_truth).replace("\n", if uses_cr { "\r\n" } else { "\n" })
  with_tool(() => {
    for size in 1..=whole.size {
      text = whole[..size]
      result = run_command("find", input: text)
      if text.ends_with("\n") {
        expect result.exit_code == 0
      } else {
        expect result == refused_as_cut_off(text.count("\n") + 1)
      }
    }
  })
}

test "a bad line is named ahead of a missing ending" with scenarios {
  with_tool(() => {
    expect run_command("find", input: "1 0 0 0\n2 10 0 0\n3 0 0 0") == CommandResult {
      exit_code: 1,
      stderr: "tracks: line 2: the layer has to be a whole number from 0 to 9\n",
    }
  })
}

test "find says when hits are too crowded to search in full" with scenarios {
  piles = List.filled_by(67, n => "{n} {min(n, 2)} 0 0\n").join("")
  with_tool(() => {
    expect run_command("find", input: piles) == CommandResult {
      exit_code: 4,
      stdout: List.filled_by(67, n => "unused {n}\n").join(""),
      stderr: "tracks: warning: hits that weren't joined to a layer because it's too crowded: 2\n",
    }
  })
}

// Returns a line for each of `counts[layer]` hits on each layer. They're all on one straight line.
fn piles_of(counts: [Int], first_number: Int = 0) -> Text {
  var text = "", number = first_number
  for layer, count in counts {
    for _ in 0..count {
      text.add("{number} {layer} 90000 0\n")
      number += 1
    }
  }

  text
}

test "a search that was cut short exits with 4, and still prints its tracks" with scenarios {
  (counts, exit_code, stderr) = each(
    ([1, 64, 0], 0, ""),
    (
      [1, 65, 0],
      4,
      "tracks: warning: hits that weren't joined to a layer because it's too crowded: 1\n",
    ),
    ([1, 8, 8], 0, ""),
    ([1, 5, 13], 4, "tracks: warning: hits that kept only their best 64 links: 1\n"),
  )
  input = (five_and_a_stray + piles_of(counts, 10)).replace("\n", each("\n", "\r\n"))
  stdout = "track curvature 0.2965 roughness 22 hits 4 3 1 2 0\nunused 5\n"
    + List.filled_by(counts.sum(), n => "unused {10 + n}\n").join("")
  with_tool(() => {
    expect run_command("find", input) == CommandResult { exit_code, stdout, stderr }
    expect run_command("find --threads 1", input) == CommandResult { exit_code, stdout, stderr }
  })
}

test "a track that piles have cut short doesn't pass for a whole one" with scenarios {
  with_tool(() => {
    result = run_command("find", input: piles_of([1, 1, 1, 1, 1, 65, 65, 1, 1, 1]))
    expect result.stdout.starts_with("track curvature 0.0000 roughness 0 hits 0 1 2 3 4\nunused")
    expect result.exit_code == 4
  })
}

test "the exit code says whether the plain model's search is cut short, in any line order"
    with scenarios {
  set_time_limit(120s)
  seed = each(0..16)
  var hits = samples.piled_jet(seed), rng = random.new(seed)
  (_, crowding) = model.tracks_after(reconstruction.round_count, hits)
  with_tool(() => {
    for command in ["find", "find --threads 1"] {
      rng.shuffle(edit hits)
      input = hits.map(hit => "{hit_file.line_for(hit)}\n").join("")
      expect run_command(command, input).exit_code == if crowding == Crowding {} { 0 } else { 4 }
    }
  })
}

// Returns tracks of five hits that curve each way in turn. Each shares a hit with the next, and
// beats it by hit number, so a round only settles two of them.
fn zigzag(track_count: Int) -> Text {
  var places = List<(Int, Int)>()
  for track in 0..track_count {
    for layer, turn in [-2875, -1440, -2, 1440, 2886] {
      places.push_unique((layer, 5000 + 2880 * track + if track % 2 == 0 { turn } else { -turn }))
    }
  }

  List.filled_by(places.size, n => "{n} {places[n].0} {places[n].1} 0\n").join("")
}

test "it exits with 4 if the rounds run out, but not if the last one is enough" with scenarios {
  (track_count, exit_code, stderr) =
    each((32, 0, ""), (33, 4, "tracks: warning: candidates that were left after 16 rounds: 1\n"))
  with_tool(() => {
    result = run_command("find", input: zigzag(track_count))
    expect (result.exit_code, result.stderr) == (exit_code, stderr)
    expect result.stdout.count("track") == 16
  })
}

test "simulate prints a collision" with scenarios {
  with_tool(() => {
    expect run_command("simulate --hits 40 --seed 3")
      == CommandResult { stdout: simulation.collide(3, 40).file(false) }
    expect run_command("simulate --hits 40 --truth").stdout.count("# noise") == 2
    expect run_command("simulate --hits -1").exit_code == 2
  })
}

test "simulate takes from 1 to 100 vertices" with scenarios {
  with_tool(() => {
    for count in [1, 100] {
      expect run_command("simulate --hits 40 --truth --vertices {count}")
        == CommandResult { stdout: simulation.collide(1, 40, count).file(true, shows_starts: true) }
    }

    for count in ["0", "101", "-1", "2.5", "many", ""] {
      result = run_command("simulate --hits 10 --vertices {count}")
      expect result.exit_code == 2 and result.stdout == "" and result.stderr.contains("vertices")
    }
  })
}

test "a reader that goes away ends the tool with 141" with scenarios {
  with_tool(() => {
    process = start_command("simulate --hits 10")
    process.close_output()
    expect process.wait_for_exit(1m) == 141
  })
}
