// What the tests in end_to_end/ share.
import server/scenarios { CommandResult }

// The scene can run the real main, on a simulated machine that has a file named `hits`.
pub fn with_tool(scene: fn()) {
  scenarios.run(main, autostart: false, files: [("hits", five_and_a_stray)], scene)
}

// The hit numbered 5 is a stray, and the others make a track.
pub const six_hits: List<Text> = [
  "4 0 188158 -22056",
  "3 1 188584 -35061",
  "1 2 189007 -48085",
  "5 2 10000 0",
  "2 3 189432 -61069",
  "0 4 189858 -74091",
]

// A file of those hits, and what find prints for it.
pub const five_and_a_stray: Text = "# number layer angle z\n{ended(six_hits)}"
pub const track_and_stray = "track curvature 0.2965 roughness 22 hits 4 3 1 2 0\nunused 5\n"

pub fn ended(lines: [Text]) -> Text { lines.map(line => "{line}\n").join("") }

// Returns a line for each of `counts[layer]` hits on each layer. They're all on one straight line.
pub fn piles_of(counts: [Int], first_number: Int = 0, angle: Int = 90_000) -> Text {
  var text = "", number = first_number
  for layer, count in counts {
    for _ in 0..count {
      text.add("{number} {layer} {angle} 0\n")
      number += 1
    }
  }

  text
}

pub fn unused_lines(count: Size, first_number: Int = 0) -> Text {
  ended(List.filled_by(count, n => "unused {first_number + n}"))
}

pub fn skip_warning(count: Int) -> Text {
  "tracks: warning: bad lines that were skipped: {count}\n"
}

pub fn unjoined_warning(count: Int) -> Text {
  "tracks: warning: hits that weren't joined to a layer because it's too crowded: {count}\n"
}

pub fn links_warning(count: Int) -> Text {
  "tracks: warning: hits that kept only their best 64 links: {count}\n"
}

pub fn refused(message: Str) -> CommandResult {
  CommandResult { exit_code: 1, stderr: "tracks: {message}\n" }
}

pub fn refused_as_cut_off(line_number: Int) -> CommandResult {
  refused("line {line_number}: the last line has no ending, so the file may have been cut off")
}
