// Feeds a file, or standard input, to the parser.
import cli
import io
import ./hit_file { Parser, is_cut_off }
import ./skipping { SkipCount }

// Says whether all that was read, from a file or from standard input, agrees with `contents`.
pub spec fn is_input(contents: [u8]) -> Bool {
  every io.reader_or_stdin(_) returned input { io.holds(input.name, contents) }
}

const read_size = 1 << 18

pub fn read_hits(file: cli.FileOrDash?, max_skipped: SkipCount) -> Parser {
  claim if succeeds { result.max_skipped == max_skipped }
  claim every contents: List<u8> {
    if succeeds and is_input(contents) and is_cut_off(contents) { result.has_bad_line() }
  }

  var input = io.reader_or_stdin(file?.path()), parser = Parser(max_skipped), wanted = read_size
  while input.fill(wanted) >= wanted {
    invariant every contents: List<u8> {
      if io.holds(input.name, contents) {
        input.position() <= contents.size and not is_cut_off(contents[..input.position()])
      }
    }

    text = input.buffered()
    end = (text.find_last('\n') else -1) + 1
    parser.add(text[..end])
    wanted = max(read_size, 2 * (text.size - end))  // A line can be of any length.
    input.skip(end)
  }

  parser.add(input.buffered())
  parser
}
