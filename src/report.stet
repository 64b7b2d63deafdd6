// The words of the find command's output.
import ./links
import ./reconstruction { Crowding, Reconstruction, round_count }
import ./segments

pub fn text(found: Reconstruction) -> Text {
  var text = ""
  for track in found.tracks {
    text.add("track curvature {track.curvature} roughness {track.roughness} hits")
    for hit in track.hits { text.add(" {hit}") }

    text.push('\n')
  }

  for hit in found.unused { text.add("unused {hit}\n") }

  text
}

// Returns a line for each way in which the search was cut short.
pub fn warnings(crowding: Crowding) -> List<Text> {
  var lines = List<Text>()
  if crowding.hits > 0 {
    lines.push(
      "hits that weren't joined to a layer where they had over {segments.max_partners} partners: {crowding.hits}"
    )
  }

  if crowding.segments > 0 {
    lines.push("segments that kept only their best {links.max_links} links: {crowding.segments}")
  }

  if crowding.unsettled_candidates > 0 {
    lines.push(
      "candidates that were left after {round_count} rounds: {crowding.unsettled_candidates}"
    )
  }

  lines
}
