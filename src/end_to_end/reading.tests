// The input that find refuses.
import server/scenarios { CommandResult, run_command, write_file }
import ../main { five_and_a_stray, refused, refused_as_cut_off, with_tool }
import ../simulation { Truth }

test "find refuses bad input, and prints no tracks" with scenarios {
  with_tool(() => {
    expect run_command("find", input: "1 0 0 0\n2 10 0 0\n")
      == refused("line 2: the layer has to be a whole number from 0 to 9")

    expect run_command("find", input: "1 0 0 0\n1 1 0 0\n")
      == refused("line 2: more than one hit has the number 1")

    expect run_command("find x")
      == CommandResult { exit_code: 2, stderr: "tracks: \"x\": no such file or folder\n" }
    expect run_command("find --threads 0 hits").exit_code == 2
  })
}

test "find refuses input that was cut off, whatever its last line holds" with scenarios {
  (text, line_number) = each(
    (five_and_a_stray.trim_suffix("1\n"), 7),
    (five_and_a_stray + "6 3 18", 8),
    (five_and_a_stray + "  ", 8),
    (five_and_a_stray + "0 9 0 0\n# the e", 9),  // It repeats a number too.
    (five_and_a_stray.replace("\n", "\r"), 1),
  )
  with_tool(() => {
    write_file("cut", text)
    expect run_command("find cut") == refused_as_cut_off(line_number)
    expect run_command("find", input: text) == refused_as_cut_off(line_number)
  })
}

test "a collision is only accepted if it's cut after a whole line" (
  seed: Int,
  truth: Truth,
  uses_cr: Bool,
) with scenarios {
  whole = simulation.collide(seed, 3).file(truth).replace("\n", if uses_cr { "\r\n" } else { "\n" })
  with_tool(() => {
    for size in 1..=whole.size {
      text = whole[..size]
      result = run_command("find", input: text)
      if text.ends_with("\n") {
        expect result.exit_code == 0
      } else {
        expect result == refused_as_cut_off(text.count("\n") + 1)
      }
    }
  })
}

test "a bad line is named ahead of a missing ending" with scenarios {
  with_tool(() => {
    expect run_command("find", input: "1 0 0 0\n2 10 0 0\n3 0 0 0")
      == refused("line 2: the layer has to be a whole number from 0 to 9")
  })
}

test "a comment that has swallowed the hits is refused" with scenarios {
  input = five_and_a_stray.replace("\n", "\r") + "\n"
  stderr = "tracks: line 1: the comment holds a CR or a zero byte, so it may hide hits\n"
  with_tool(() => {
    expect run_command("find", input) == CommandResult { exit_code: 1, stderr }
  })
}
