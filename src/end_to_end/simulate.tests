// The simulate command.
import server/scenarios { CommandResult, run_command, start_command }
import ../main { with_tool }
import ../simulation

test "simulate prints a collision" with scenarios {
  with_tool(() => {
    expect run_command("simulate --hits 40 --seed 3")
      == CommandResult { stdout: simulation.collide(3, 40).file(:hidden) }
    expect run_command("simulate --hits 40 --truth").stdout.count("# noise") == 2
    expect run_command("simulate --hits -1").exit_code == 2
  })
}

test "simulate takes from 1 to 100 vertices" with scenarios {
  with_tool(() => {
    for count in [1, 100] {
      expect run_command("simulate --hits 40 --truth --vertices {count}")
        == CommandResult { stdout: simulation.collide(1, 40, count).file(:sources_and_starts) }
      expect run_command("simulate --hits 40 --vertices {count}")
        == CommandResult { stdout: simulation.collide(1, 40, count).file(:hidden) }
    }

    for count in ["0", "101", "-1", "2.5", "many", ""] {
      result = run_command("simulate --hits 10 --vertices {count}")
      expect result.exit_code == 2 and result.stdout == "" and result.stderr.contains("vertices")
    }
  })
}

test "a reader that goes away ends the tool with 141" with scenarios {
  with_tool(() => {
    process = start_command("simulate --hits 10")
    process.close_output()
    expect process.wait_for_exit(1m) == 141
  })
}
