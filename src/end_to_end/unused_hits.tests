// The warning that most hits are unused.
import sim
import server/scenarios { CommandResult, run_command }
import ../detector
import ../hit_line
import ../main { piles_of, skip_warning, with_tool }
import ../simulation

// Returns the hits of straight tracks of seven hits, then some strays, and the output for them all.
fn tracks_and_strays(track_count: Int, stray_count: Int) -> (Text, Text) {
  var hits = "", output = ""
  for track in 1..=track_count {
    output.add("track curvature 0.0000 roughness 0 hits")
    for layer in 0..7 {
      hits.add("{10 * track + layer} {layer} {25_000 * track} 0\n")
      output.add(" {10 * track + layer}")
    }

    output.push('\n')
  }

  for stray in 0..stray_count {
    hits.add("{100 + stray} 9 {200_000 + 2000 * stray} 0\n")
    output.add("unused {100 + stray}\n")
  }

  (hits, output)
}

test "find warns if over half of at least 100 hits are unused" with scenarios {
  (track_count, stray_count, warning) = each(
    (7, 51, "tracks: warning: most hits are unused: 51 of 100\n"),
    (7, 50, ""),  // The skipped line doesn't make these 100.
    (8, 56, ""),
    (8, 57, "tracks: warning: most hits are unused: 57 of 113\n"),
  )
  (hits, stdout) = tracks_and_strays(track_count, stray_count)
  with_tool(() => {
    expect run_command("find --skip-bad 1", input: "# hits\nx\n{hits}")
      == CommandResult { stdout, stderr: skip_warning(1) + warning }
  })
}

test "whatever became of a collision, the last warning says if its output is mostly unused hits" (
  seed: Int,
  dead_layers: u16,
  is_moved: Bool,
) with scenarios {
  var input = ""
  for deposit in simulation.collide(seed, 90 + Sim.below(200)).deposits {
    var hit = copy deposit.hit
    if is_moved { hit.z = detector.Z.of(hit.z + 20_000) else continue }
    if (dead_layers >> hit.layer) & 1 == 0 { input.add("{hit_line.line_for(hit)}\n") }
  }

  var earlier_warnings = ""
  if Sim.below(2) == 0 {
    input.add("x\n")
    earlier_warnings.add(skip_warning(1))
  }

  is_crowded = Sim.below(2) == 0
  if is_crowded {
    input.add(piles_of([1, 65], 1000))
    earlier_warnings.add("tracks: warning: hits that weren't joined")
  }

  hit_count = input.lines().count(line => line != "x")
  options = sim.one_of(["", " --vertices", " --threads 1"])
  with_tool(() => {
    result = run_command("find --skip-bad 1{options}", input)
    unused_count = result.stdout.count("unused")
    is_due = hit_count >= 100 and unused_count > hit_count - unused_count
    warning = "tracks: warning: most hits are unused: {unused_count} of {hit_count}\n"
    expect result.stderr.count("most hits") == Int(is_due)
    expect result.stderr.ends_with(warning) == is_due
    expect result.stderr.starts_with(earlier_warnings)
    expect result.exit_code == if is_crowded { 4 } else { 0 }
  })
}
