// What find does when hits are too crowded to search in full.
import random
import server/scenarios { CommandResult, run_command }
import ../hit_line
import ../main {
  ended, five_and_a_stray, links_warning, piles_of, track_and_stray, unjoined_warning, unused_lines,
  with_tool,
}
import ../model
import ../outcome { Crowding }
import ../samples
import ../settling

// Returns tracks of five hits that curve each way in turn. Each shares a hit with the next, and
// beats it by hit number, so a round only settles two of them.
fn zigzag(track_count: Int) -> Text {
  var places = List<(Int, Int)>()
  for track in 0..track_count {
    for layer, turn in [-2875, -1440, -2, 1440, 2886] {
      places.push_unique((layer, 5000 + 2880 * track + if track % 2 == 0 { turn } else { -turn }))
    }
  }

  List.filled_by(places.size, n => "{n} {places[n].0} {places[n].1} 0\n").join("")
}

test "find says when hits are too crowded to search in full" with scenarios {
  piles = piles_of([1, 1, 65], angle: 0)
  with_tool(() => {
    expect run_command("find", input: piles)
      == CommandResult { exit_code: 4, stdout: unused_lines(67), stderr: unjoined_warning(2) }
  })
}

test "a search that was cut short exits with 4, and still prints its tracks" with scenarios {
  (counts, exit_code, stderr) = each(
    ([1, 64, 0], 0, ""),
    ([1, 65, 0], 4, unjoined_warning(1)),
    ([1, 8, 8], 0, ""),
    ([1, 5, 13], 4, links_warning(1)),
  )
  input = (five_and_a_stray + piles_of(counts, 10)).replace("\n", each("\n", "\r\n"))
  stdout = track_and_stray + unused_lines(counts.sum(), 10)
  with_tool(() => {
    expect run_command("find", input) == CommandResult { exit_code, stdout, stderr }
    expect run_command("find --threads 1", input) == CommandResult { exit_code, stdout, stderr }
  })
}

test "a track that piles have cut short doesn't pass for a whole one" with scenarios {
  with_tool(() => {
    result = run_command("find", input: piles_of([1, 1, 1, 1, 1, 65, 65, 1, 1, 1]))
    expect result.stdout.starts_with("track curvature 0.0000 roughness 0 hits 0 1 2 3 4\nunused")
    expect result.exit_code == 4
  })
}

test "the exit code says whether the plain model's search is cut short, in any line order"
    with scenarios {
  set_time_limit(120s)
  seed = each(0..16)
  var hits = samples.piled_jet(seed), rng = random.new(seed)
  (_, crowding) = model.tracks_after(settling.round_count, hits)
  with_tool(() => {
    for command in ["find", "find --threads 1"] {
      rng.shuffle(edit hits)
      input = ended(hits.map(hit => hit_line.line_for(hit)))
      expect run_command(command, input).exit_code == if crowding == Crowding {} { 0 } else { 4 }
    }
  })
}

test "it exits with 4 if the rounds run out, but not if the last one is enough" with scenarios {
  (track_count, exit_code, stderr) =
    each((32, 0, ""), (33, 4, "tracks: warning: candidates that were left after 16 rounds: 1\n"))
  with_tool(() => {
    result = run_command("find", input: zigzag(track_count))
    expect (result.exit_code, result.stderr) == (exit_code, stderr)
    expect result.stdout.count("track") == 16
  })
}
