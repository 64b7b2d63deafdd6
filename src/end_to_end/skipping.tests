// Which lines `find --skip-bad` passes over, and what it says of them.
import server/scenarios { CommandResult, run_command, write_file }
import ../main {
  ended, five_and_a_stray, links_warning, piles_of, refused, refused_as_cut_off, six_hits,
  skip_warning, track_and_stray, unused_lines, with_tool,
}

const one_garbled: Text = "{ended(six_hits[..2])}6 7 19?~04 -1131\n{ended(six_hits[2..])}"

const five_garbled: Text = """
  # run 12
  7 3 1800
  {six_hits[0]}

  x8 1 5000 0
  {six_hits[1]}
  3 10 188584 -35061
  {six_hits[2]} # fine
  9 5 360000 0
  {six_hits[3]}
  {six_hits[4]}
  10 5 190283 750001
  {six_hits[5]}

  """

fn zeros(count: Size) -> Text { "\0".repeat(count) }

// Returns a line of this size, without its ending, in which zeros have spoiled the angle.
fn wiped_line(size: Size) -> Text { "6 7 19{zeros(size - 12)} -1131" }

test "find --skip-bad takes a whole number from 0 to 1000000" with scenarios {
  with_tool(() => {
    for limit in ["1000001", "-1", "2.5", "many", ""] {
      result = run_command("find --skip-bad {limit}", input: one_garbled)
      expect result.exit_code == 2 and result.stdout == "" and result.stderr.contains("skip-bad")
    }
  })
}

test "find --skip-bad passes over bad lines, and says how many" with scenarios {
  (input, limit, stdout, stderr) = each(
    (one_garbled, 1, track_and_stray, skip_warning(1)),
    (five_garbled.replace("\n", "\r\n"), 5, track_and_stray, skip_warning(5)),
    ("number layer angle z\n1 0 0 0.5\n", 2, "", skip_warning(2)),
    (five_and_a_stray, 3, track_and_stray, ""),
  )
  with_tool(() => {
    expect run_command("find --skip-bad {limit}", input) == CommandResult { stdout, stderr }
  })
}

test "find --skip-bad works on a file, with the other options" with scenarios {
  hits = "1 0 90000 51000\n2 1 90000 76000\n3 2 90000 101000 7 9 4000\n4 3 90000 126000\n"
    + "5 4 90000 151000\n6 5 90000 176000\n"
  stdout = "track curvature 0.0000 roughness 0 direction 90000 slope 0.5000 start 1000 vertex none"
    + " hits 1 2 4 5 6\n"
  with_tool(() => {
    write_file("hits.txt", hits)
    expect run_command("find hits.txt --vertices --skip-bad 1000000 --threads 3")
      == CommandResult { stdout, stderr: skip_warning(1) }
  })
}

test "the warning about skipped lines comes before one about crowding" with scenarios {
  input = "29 2 90000\n" + five_and_a_stray + piles_of([1, 5, 13], 10)
  with_tool(() => {
    expect run_command("find --skip-bad 2", input) == CommandResult {
      exit_code: 4,
      stdout: track_and_stray + unused_lines(19, 10),
      stderr: skip_warning(1) + links_warning(1),
    }
  })
}

test "lines with damaged comments are skipped, and other CRs do no harm" with scenarios {
  input = "# run 12\r\r\n{six_hits[0]}\r # fine\r\n{ended(six_hits[1..3])}"
    + "6 7 1000 0 # noi{zeros(3)}se\n7 8 2000 0 # noise\r8 9 3000 0\n"
    + ended(six_hits[3..])
  with_tool(() => {
    expect run_command("find --skip-bad 2", input)
      == CommandResult { stdout: track_and_stray, stderr: skip_warning(2) }
  })
}

test "a bad line of 256 bytes is skipped, and good lines may be longer" with scenarios {
  input = ended([
    "# " + "long ".repeat(80),
    six_hits[0],
    six_hits[1],
    wiped_line(256),
    six_hits[2] + " ".repeat(300),
    six_hits[3] + " # " + "é".repeat(200),
    six_hits[4],
    six_hits[5],
  ])
  with_tool(() => {
    expect run_command("find --skip-bad 1", input)
      == CommandResult { stdout: track_and_stray, stderr: skip_warning(1) }
  })
}

test "a bad line of over 256 bytes, counting its CR, is never skipped" with scenarios {
  (line, ending, limit, message) = each(
    (wiped_line(256), "\r\n", 5, "this bad line is too long to skip, since it may hide many hits"),
    (wiped_line(257), "\n", 2, "this bad line is too long to skip, since it may hide many hits"),
    (wiped_line(257), "\n", 1, "the angle has to be a whole number from 0 to 359999"),
  )
  input = "{six_hits[0]}\nx\n{six_hits[1]}\n{line}\n{ended(six_hits[2..])}".replace("\n", ending)
  with_tool(() => {
    expect run_command("find --skip-bad {limit}", input) == refused("line 4: {message}")
  })
}

test "input that's refused in spite of --skip-bad gets no warning" with scenarios {
  (input, limit, message) = each(
    (five_garbled, 0, "line 2: expected four fields: NUMBER LAYER ANGLE Z"),
    (
      five_garbled.replace("\n", "\r\n"),
      3,
      "line 9: the angle has to be a whole number from 0 to 359999",
    ),
    (one_garbled + "4 9 0 0\n", 2, "line 8: more than one hit has the number 4"),
  )
  with_tool(() => {
    expect run_command("find --skip-bad {limit}", input) == refused(message)
  })
}

test "the lowest repeated number is given the second good line that has it" with scenarios {
  hits = "# run 12\n3 10 0 0\n4 0 188158 -22056\n4 9 0 0\n\n3 8 0 0\n1 2 189007 -48085\n"
    + "5 2 10000 0\n2 3 189432 -61069\n003 9 5000 0 # again\n3 1 188584 -35061\n0 4 189858 -74091\n"
  with_tool(() => {
    write_file("hits.txt", hits)
    expect run_command("find hits.txt --skip-bad 1 --threads 3")
      == refused("line 10: more than one hit has the number 3")
  })
}

test "find --skip-bad still refuses input that was cut off" with scenarios {
  input = one_garbled + each("6 3 18", "6 3 18 0", "# the e")
  limit = each(1, 2, 1_000_000)
  with_tool(() => {
    expect run_command("find --skip-bad {limit}", input) == refused_as_cut_off(8)
  })
}

test "a last line with no ending is refused for that, even if it's long and damaged"
    with scenarios {
  input = "{ended(six_hits)}# the end{zeros(301)}"
  with_tool(() => {
    expect run_command("find --skip-bad 5", input) == refused_as_cut_off(7)
  })
}
