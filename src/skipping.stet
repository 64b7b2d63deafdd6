// Which bad lines `find --skip-bad` passes over.
must not panic

import ./hit_line { Problem }

pub type SkipCount = Int where 0 <= it <= 1_000_000, "has to be from 0 to 1000000"

// The most bytes that a skipped line may have before its LF. Damage that wipes out line endings
// makes one long line of many.
const max_skipped_size = 256

// Takes a bad line's problem. Returns the one to refuse the file with, or none to skip the line.
pub fn refusal(problem: Problem, line_size: Size, skips_left: Int) -> Problem? {
  claim (result is none) == (skips_left > 0 and line_size <= 256)

  if skips_left <= 0 { return problem }
  if line_size > max_skipped_size { :too_long } else { none }
}
