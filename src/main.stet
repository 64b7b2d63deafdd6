part find_rules

import cli
import cores
import io
import system
import unix { Stderr }
import ./exit_code
import ./hit_file { Parser }
import ./outcome { Reconstruction }
import ./reading
import ./reconstruction
import ./report
import ./simulation { Truth, VertexCount }
import ./skipping { SkipCount }
import ./warnings { Warning }

// Reconstructs the paths of particles from the hits that they left in a detector.
type Command =
  // print the tracks and the unused hits in a file or standard input
  | find(file: cli.FileOrDash?, Find)
  | simulate(Simulate)  // make up a collision, and print its hits

data Find {
  threads: ThreadCount?,    // use at most this many threads, and not one for each core
  vertices: Bool,           // also say where each track started, and group the tracks by that
  skip_bad: SkipCount = 0,  // pass over up to this many bad lines, with a warning
}

type ThreadCount = Int where it >= 1, "has to be at least 1"

data Simulate {
  hits: Size = 100_000,    // how many hits it has
  seed: Int = 1,           // which collision to make
  truth: Bool,             // say in a comment which particle left each hit
  vertices: VertexCount?,  // start the particles from this many points, and say which in --truth
}

Command is cli.Cli

fn find(file: cli.FileOrDash?, options: Find) -> u8 {
  claim if result is 0 | 4 { has_printed_sound_result(options.vertices) }
  claim tells_if_search_was_full(result)
  claim refuses_cut_off_input(result)
  claim skips_within_limit_and_warns(options.skip_bad)
  claim before Stderr.write(_) { Log.line never called }
  claim before print(_) { has_reported_any_skipping() }
  claim never uses Stdout except [print]
  claim tells_if_skipping_warning_was_lost(result)
  claim warns_last_of_unused_hits()

  // Input that's refused gets one message, and so no warning.
  claim if result is 1 | 2 { Log.line.calls.size == 1 and Stderr.write never called }

  // A write could make `is_input` false, and then `refuses_cut_off_input` would say nothing.
  claim never uses files except [files.read]

  if options.threads is some(count) { cores.at_most(count) }

  parser = reading.read_hits(file, options.skip_bad) catch e {
    return io.report(exit_code.unreadable, "tracks: {e}")
  }

  skipping_warning = warnings.about_skipping(parser.skipped_count)
  hits = parser.finish() catch e {
    return io.report(exit_code.bad_hits, "tracks: {system.unquoted_line(e.message())}")
  }

  // Nothing else shows that lines were skipped, so losing this warning counts as losing output.
  if skipping_warning is some(warning) and warn_and_confirm(warning) is :failed(reason) {
    return if reason is :closed { exit_code.closed_pipe } else { exit_code.output_lost }
  }

  found =
    reconstruction.reconstruct(hits, sector_count: cores.count(), finds_vertices: options.vertices)
  warn_about(found)
  print_result(found)
}

fn warn_about(found: Reconstruction) {
  for warning in warnings.about_crowding(found.crowding) { warn(warning) }

  if warnings.about_unused_hits(found) is some(warning) { warn(warning) }
}

// The run goes on even if this can't be written.
fn warn(warning: Warning) { Log.line(system.unquoted_line(warning.line())) }

// Unlike `warn`, this says whether it was written.
fn warn_and_confirm(warning: Warning) -> Stderr.write { Stderr.write("{warning.line()}\n") }

// Returns the exit code. Lost output outranks a search that was cut short.
fn print_result(found: Reconstruction) -> u8 {
  claim if result is 0 | 4 {
    io.printed() is some(output) and report.is_listing(output, found)
  }

  code = print(report.text(found))
  if code != exit_code.success { return code }
  if found.crowding.has_cut_search_short() { exit_code.cut_short } else { exit_code.success }
}

fn simulate(options: Simulate) -> u8 {
  collision = simulation.collide(options.seed, options.hits, options.vertices else 1)
  print([collision.file(options.shown_truth()).into_bytes()])
}

fn Simulate.shown_truth(self) -> Truth {
  if not @truth { return :hidden }
  if @vertices is none { :sources } else { :sources_and_starts }
}

// Returns the exit code.
fn print(parts: [List<u8>]) -> u8 {
  claim if result == 0 { io.printed() == parts.flat_map(part => part) }

  // This says the same of each call, which keeps a caller's proof quick.
  claim if result == 0 {
    Stdout.write.calls.flat_map(call => call.args.data) == parts.flat_map(part => part)
  }

  io.with_stdout(add => {
    for part in parts { add(part) }
  }) catch e {
    return io.report(exit_code.output_lost, "tracks: output was lost: {e}")
  }

  exit_code.success
}

fn main() -> u8 {
  command = cli.read<Command>("tracks") catch e { return cli.report(e) }
  match command {
    :find(file, options) => find(file, options)
    :simulate(options) => simulate(options)
  }
}
