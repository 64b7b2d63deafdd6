// What the find command warns of on standard error, and in which words.
import ./links { max_links }
import ./outcome { Crowding, Reconstruction }
import ./settling { round_count }

pub type Warning =
  | skipped_lines(Int)
  | unjoined_hits(Int)
  | partly_linked_hits(Int)
  | unsettled_candidates(Int)
  | mostly_unused(unused_count: Int, hit_count: Int)

// Returns its line, without the line ending.
pub fn Warning.line(self) -> Text { "tracks: warning: {@message()}" }

fn Warning.message(self) -> Text {
  match self {
    :skipped_lines(count) => "bad lines that were skipped: {count}"
    :unjoined_hits(count) => "hits that weren't joined to a layer because it's too crowded: {count}"
    :partly_linked_hits(count) => "hits that kept only their best {max_links} links: {count}"
    :unsettled_candidates(count) => "candidates that were left after {round_count} rounds: {count}"
    :mostly_unused(unused_count, hit_count) => "most hits are unused: {unused_count} of {hit_count}"
  }
}

pub fn about_skipping(skipped_count: Int) -> Warning? {
  if skipped_count > 0 { :skipped_lines(skipped_count) } else { none }
}

// Returns a warning for each way in which the search was cut short.
pub fn about_crowding(crowding: Crowding) -> List<Warning> {
  Crowding { unjoined_hits, partly_linked_hits, unsettled_candidates } = crowding
  var due = List<Warning>()
  if unjoined_hits > 0 { due.push(:unjoined_hits(unjoined_hits)) }
  if partly_linked_hits > 0 { due.push(:partly_linked_hits(partly_linked_hits)) }
  if unsettled_candidates > 0 { due.push(:unsettled_candidates(unsettled_candidates)) }
  due
}

expect about_crowding(Crowding {}).is_empty()

expect about_crowding(Crowding { unjoined_hits: 1, partly_linked_hits: 2, unsettled_candidates: 3 })
    .map(warning => warning.message())
  == [
    "hits that weren't joined to a layer because it's too crowded: 1",
    "hits that kept only their best 64 links: 2",
    "candidates that were left after 16 rounds: 3",
  ]

// Fewer hits than this may well be mostly noise.
const min_hits_to_judge = 100

// Returns a warning if over half of the hits are unused.
pub fn about_unused_hits(found: Reconstruction) -> Warning? {
  claim (result is not none)
    == (found.numbers().size >= 100
      and found.unused.size > found.tracks.flat_map(track => track.hits()).size)
  claim if result is some(warning) {
    warning.message() == "most hits are unused: {found.unused.size} of {found.numbers().size}"
  }

  hit_count = found.unused.size + found.tracks.sum(track => track.hits().size)
  if hit_count < min_hits_to_judge or 2 * found.unused.size <= hit_count { return none }
  :mostly_unused(found.unused.size, hit_count)
}
