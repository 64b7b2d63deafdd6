// These tests run the real main on a simulated machine.
import server/scenarios { CommandResult, run_command, start_command }

fn with_tool(scene: fn()) { scenarios.run(main, autostart: false, scene) }

test "simulate prints a collision" with scenarios {
  with_tool(() => {
    expect run_command("simulate --hits 40 --seed 3")
      == CommandResult { stdout: simulation.collide(3, 40).file(false) }
    expect run_command("simulate --hits 40 --truth").stdout.count("# noise") == 2
    expect run_command("simulate --hits -1").exit_code == 2
  })
}

test "a reader that goes away ends the tool with 141" with scenarios {
  with_tool(() => {
    process = start_command("simulate --hits 10")
    process.close_output()
    expect process.wait_for_exit(1m) == 141
  })
}
