import cli
import cores
import io
import system
import ./hit_file
import ./reconstruction
import ./report
import ./simulation

// Reconstructs the paths of particles from the hits that they left in a detector.
type Command =
  // print the tracks and the unused hits in a file or standard input
  | find(file: cli.FileOrDash?, Find)
  | simulate(Simulate)  // make up a collision, and print its hits

data Find {
  threads: ThreadCount?,  // use at most this many threads, and not one for each core
}

type ThreadCount = Int where it >= 1, "has to be at least 1"

data Simulate {
  hits: Size = 100_000,  // how many hits it has
  seed: Int = 1,         // which collision to make
  truth: Bool,           // say in a comment which particle left each hit
}

Command is cli.Cli

fn find(file: cli.FileOrDash?, options: Find) -> u8 {
  if options.threads is some(count) { cores.at_most(count) }

  text = io.reader_or_stdin(file?.path()).read_all() catch e { return io.report(2, "tracks: {e}") }
  hits = hit_file.parse(text) catch e {
    return io.report(1, "tracks: {system.unquoted_line(e.message())}")
  }

  found = reconstruction.reconstruct(hits, sector_count: cores.count())
  for warning in report.warnings(found.crowding) {
    Log.line("tracks: warning: {system.unquoted_line(warning)}")
  }

  print(report.text(found))
}

fn simulate(options: Simulate) -> u8 {
  print(simulation.collide(options.seed, options.hits).file(options.truth))
}

fn print(text: Str) -> u8 {
  io.with_stdout(add => add(text)) catch e { return io.report(3, "tracks: output was lost: {e}") }

  0
}

fn main() -> u8 {
  command = cli.read<Command>("tracks") catch e { return cli.report(e) }
  match command {
    :find(file, options) => find(file, options)
    :simulate(options) => simulate(options)
  }
}
