// The words of the find command's output.
import ./links
import ./reconstruction { Crowding, Reconstruction, round_count }

pub fn text(found: Reconstruction) -> Text {
  var text = ""
  for track in found.tracks {
    text.add("track curvature {track.curvature} roughness {track.roughness} hits")
    for hit in track.hits() { text.add(" {hit}") }

    text.push('\n')
  }

  for hit in found.unused { text.add("unused {hit}\n") }

  text
}

// Returns a line for each way in which the search was cut short.
pub fn warnings(crowding: Crowding) -> List<Text> {
  var lines = List<Text>()
  if crowding.unjoined_hits > 0 {
    lines.push(
      "hits that weren't joined to a layer because it's too crowded: {crowding.unjoined_hits}"
    )
  }

  if crowding.partly_linked_hits > 0 {
    lines.push(
      "hits that kept only their best {links.max_links} links: {crowding.partly_linked_hits}"
    )
  }

  if crowding.unsettled_candidates > 0 {
    lines.push(
      "candidates that were left after {round_count} rounds: {crowding.unsettled_candidates}"
    )
  }

  lines
}

expect warnings(Crowding {}).is_empty()

expect warnings(Crowding { unjoined_hits: 1, partly_linked_hits: 2, unsettled_candidates: 3 }) == [
  "hits that weren't joined to a layer because it's too crowded: 1",
  "hits that kept only their best 64 links: 2",
  "candidates that were left after 16 rounds: 3",
]
