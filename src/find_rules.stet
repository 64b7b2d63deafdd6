// The terms of `find`'s claims. They spell out their exit codes and their words, so that a slip in
// the program's own can't change them too.
part of main

import ./hit_file { is_cut_off }
import ./outcome { Crowding }

// All that it has printed is a sound reconstruction of the hits that it read.
spec fn has_printed_sound_result(shows_vertices: Bool) -> Bool {
  any Parser.finish(_) returned hits {
    any reconstruction.reconstruct(_, _, _, _) returned found {
      found.is_sound(hits)
        and (if shows_vertices { found.has_vertices() } else { found == found.without_vertices() })
        and io.printed() is some(output)
        and report.is_listing(output, found)
    }
  }
}

// A full search exits with 0, and one that was cut short with 4, unless output is lost.
spec fn tells_if_search_was_full(code: u8) -> Bool {
  every reconstruction.reconstruct(_, _, _, _) returned found {
    (code == 0) == (found.crowding == Crowding {} and io.with_stdout returned _)
      and (code == 4) == (found.crowding != Crowding {} and io.with_stdout returned _)
  }
}

// Input that was cut off gives no output. It's refused, unless it can't even be read.
spec fn refuses_cut_off_input(code: u8) -> Bool {
  every contents: List<u8> {
    if reading.is_input(contents) and is_cut_off(contents) {
      code is 1 | 2 and io.printed() == "".bytes
    }
  }
}

// An input that's accepted had no more lines skipped than was allowed, and the first warning says
// how many.
spec fn skips_within_limit_and_warns(max_skipped: SkipCount) -> Bool {
  every Parser.finish(parser) returned _ {
    parser.skipped_count <= max_skipped
      and (parser.skipped_count == 0
        or (Stderr.write.calls.size > 0
          and Stderr.write.calls[0].args.bytes == skipping_line(parser.skipped_count)))
  }
}

// If lines were skipped, their warning has been written.
spec fn has_reported_any_skipping() -> Bool {
  every Parser.finish(parser) returned _ {
    parser.skipped_count == 0
      or any Stderr.write(bytes) returned :done { bytes == skipping_line(parser.skipped_count) }
  }
}

// If that warning can't be written, it exits as it does when output is lost.
spec fn tells_if_skipping_warning_was_lost(code: u8) -> Bool {
  every Stderr.write(_) returned outcome {
    if outcome is :failed(reason) {
      code == if reason is :closed { 141 } else { 3 }
    }
  }
}

spec fn skipping_line(count: SkipCount) -> [u8] {
  "tracks: warning: bad lines that were skipped: {count}\n".bytes
}

// If most hits are unused, the last warning says so.
spec fn warns_last_of_unused_hits() -> Bool {
  after reconstruction.reconstruct(_, _, _, _) returned found {
    if warnings.about_unused_hits(found) is some(warning) {
      last warn(latest) returned _ and latest == warning
    }
  }
}
