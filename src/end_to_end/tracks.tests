// The tracks and the unused hits that find prints.
import server/scenarios { CommandResult, run_command }
import ../main { five_and_a_stray, track_and_stray, with_tool }

test "find prints the tracks and the unused hits" with scenarios {
  expected = CommandResult { stdout: track_and_stray }

  with_tool(() => {
    expect run_command("find hits") == expected
    expect run_command("find --threads 1 hits") == expected
    expect run_command("find", input: five_and_a_stray) == expected
    expect run_command("find -", input: five_and_a_stray) == expected
    expect run_command("find", input: "") == CommandResult {}
  })
}
