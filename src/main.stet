import cli
import cores
import io
import system
import unix { Stderr }
import ./hit_file { Parser, SkipCount, is_cut_off }
import ./reconstruction { Crowding }
import ./report
import ./simulation { VertexCount }
import ./warnings { Warning }

// Reconstructs the paths of particles from the hits that they left in a detector.
type Command =
  // print the tracks and the unused hits in a file or standard input
  | find(file: cli.FileOrDash?, Find)
  | simulate(Simulate)  // make up a collision, and print its hits

data Find {
  threads: ThreadCount?,    // use at most this many threads, and not one for each core
  vertices: Bool,           // also say where each track started, and group the tracks by that
  skip_bad: SkipCount = 0,  // pass over up to this many bad lines, with a warning
}

type ThreadCount = Int where it >= 1, "has to be at least 1"

data Simulate {
  hits: Size = 100_000,    // how many hits it has
  seed: Int = 1,           // which collision to make
  truth: Bool,             // say in a comment which particle left each hit
  vertices: VertexCount?,  // start the particles from this many points, and say which in --truth
}

Command is cli.Cli

fn find(file: cli.FileOrDash?, options: Find) -> u8 {
  // With 0 or 4, all that it has printed is a sound reconstruction of the hits that it read.
  claim if result is 0 | 4 {
    any Parser.finish(_) returned hits {
      any reconstruction.reconstruct(_, _, _, _) returned found {
        found.is_sound(hits)
          and (if options.vertices {
            found.has_vertices()
          } else {
            found == found.without_vertices()
          })
          and io.printed() is some(output)
          and report.is_listing(output, found)
      }
    }
  }

  // A full search exits with 0, and one that was cut short with 4, unless output is lost.
  claim every reconstruction.reconstruct(_, _, _, _) returned found {
    (result == 0) == (found.crowding == Crowding {} and io.with_stdout returned _)
      and (result == 4) == (found.crowding != Crowding {} and io.with_stdout returned _)
  }

  // An input that's accepted had no more lines skipped than was allowed, and the first warning says
  // how many.
  claim every Parser.finish(parser) returned _ {
    parser.skipped_count <= options.skip_bad
      and (parser.skipped_count == 0
        or (Stderr.write.calls.size > 0
          and Stderr.write.calls[0].args.bytes == skipping_line(parser.skipped_count)))
  }

  claim before Stderr.write(_) { Log.line never called }

  // If lines were skipped, nothing is printed unless their warning was written.
  claim before print(_) {
    every Parser.finish(parser) returned _ {
      parser.skipped_count == 0
        or any Stderr.write(bytes) returned :done { bytes == skipping_line(parser.skipped_count) }
    }
  }

  claim never uses Stdout except [print]
  claim every Stderr.write(_) returned outcome {
    if outcome is :failed(reason) {
      result == if reason is :closed { 141 } else { 3 }
    }
  }

  // If most hits are unused, the last warning says so.
  claim after reconstruction.reconstruct(_, _, _, _) returned found {
    if warnings.about_unused_hits(found) is some(warning) {
      last warn(latest) returned _ and latest == warning
    }
  }

  // Input that's refused gets one message, and so no warning.
  claim if result is 1 | 2 { Log.line.calls.size == 1 and Stderr.write never called }

  // Input that was cut off gives no output. It's refused, unless it can't even be read.
  claim every contents: List<u8> {
    if is_input(contents) and is_cut_off(contents) { result is 1 | 2 and io.printed() == "".bytes }
  }

  // A write could make `is_input` false, and then that claim would say nothing.
  claim never uses files except [files.read]

  if options.threads is some(count) { cores.at_most(count) }

  parser = read_hits(file, options.skip_bad) catch e { return io.report(2, "tracks: {e}") }
  skipped_count = parser.skipped_count
  hits = parser.finish() catch e {
    return io.report(1, "tracks: {system.unquoted_line(e.message())}")
  }

  // Nothing else shows that lines were skipped, so losing this warning counts as losing output.
  if skipped_count > 0 and warn_and_confirm(:skipped_lines(skipped_count)) is :failed(reason) {
    return if reason is :closed { 141 } else { 3 }
  }

  found =
    reconstruction.reconstruct(hits, sector_count: cores.count(), finds_vertices: options.vertices)
  for warning in warnings.about_crowding(found.crowding) { warn(warning) }

  if warnings.about_unused_hits(found) is some(warning) { warn(warning) }

  parts = report.text(found)
  prove Stdout.write never called and Stdout.write_unbuffered never called
  prove Console.print never called and Console.line never called
  exit_code = print(parts)
  prove Stdout.write_unbuffered.calls.is_empty()
    and Console.print.calls.is_empty()
    and Console.line never called
  prove if exit_code == 0 {
    Stdout.write.calls.flat_map(call => call.args.data) == parts.flat_map(part => part)
  }

  prove if exit_code == 0 { io.printed() == parts.flat_map(part => part) }
  prove report.is_listing(parts.flat_map(part => part), found)
  if exit_code == 0 and found.crowding.has_cut_search_short() { 4 } else { exit_code }
}

// The run goes on even if this can't be written.
fn warn(warning: Warning) { Log.line(system.unquoted_line(warning.line())) }

// Unlike `warn`, this says whether it was written.
fn warn_and_confirm(warning: Warning) -> Stderr.write { Stderr.write("{warning.line()}\n") }

spec fn skipping_line(count: SkipCount) -> [u8] {
  "tracks: warning: bad lines that were skipped: {count}\n".bytes
}

// Says whether all that was read, from a file or from standard input, agrees with `contents`.
spec fn is_input(contents: [u8]) -> Bool {
  every io.reader_or_stdin(_) returned input { io.holds(input.name, contents) }
}

const read_size = 1 << 18

fn read_hits(file: cli.FileOrDash?, max_skipped: SkipCount) -> Parser {
  claim if succeeds { result.max_skipped == max_skipped }
  claim every contents: List<u8> {
    if succeeds and is_input(contents) and is_cut_off(contents) { result.has_bad_line() }
  }

  var input = io.reader_or_stdin(file?.path()), parser = Parser(max_skipped), wanted = read_size
  while input.fill(wanted) >= wanted {
    invariant every contents: List<u8> {
      if io.holds(input.name, contents) {
        input.position() <= contents.size and not is_cut_off(contents[..input.position()])
      }
    }

    text = input.buffered()
    end = (text.find_last('\n') else -1) + 1
    parser.add(text[..end])
    wanted = max(read_size, 2 * (text.size - end))  // A line can be of any length.
    input.skip(end)
  }

  parser.add(input.buffered())
  parser
}

fn simulate(options: Simulate) -> u8 {
  collision = simulation.collide(options.seed, options.hits, options.vertices else 1)
  print([collision.file(options.truth, shows_starts: options.vertices is not none).into_bytes()])
}

fn print(parts: [List<u8>]) -> u8 {
  claim if result == 0 { io.printed() == parts.flat_map(part => part) }

  // This says the same of each call, which keeps a caller's proof quick.
  claim if result == 0 {
    Stdout.write.calls.flat_map(call => call.args.data) == parts.flat_map(part => part)
  }

  io.with_stdout(add => {
    for part in parts { add(part) }
  }) catch e {
    return io.report(3, "tracks: output was lost: {e}")
  }

  0
}

fn main() -> u8 {
  command = cli.read<Command>("tracks") catch e { return cli.report(e) }
  match command {
    :find(file, options) => find(file, options)
    :simulate(options) => simulate(options)
  }
}
