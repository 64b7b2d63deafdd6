import ./detector { Curvature }
import ./outcome { Crowding, Provenance }

fn plain_text(found: Reconstruction) -> Text {
  var text = ""
  for i, vertex in found.vertices {
    text.add("vertex {i + 1} z {vertex.z} tracks {vertex.track_count}\n")
  }

  for track in found.tracks.sorted_by(track => track.slots[0]) {
    text.add("track curvature {track.curvature} roughness {track.roughness}")
    if track.provenance is some(Provenance { origin, vertex }) {
      text.add(" direction {origin.direction} slope {origin.slope} start {origin.start}")
      text.add(if vertex is some(number) { " vertex {number}" } else { " vertex none" })
    }

    text.add(" hits")
    for hit in track.hits() { text.add(" {hit}") }

    text.push('\n')
  }

  for hit in found.unused.sorted() { text.add("unused {hit}\n") }

  text
}

fn expect_same_as_plain(tracks: [Track], unused: [Int], vertices: [Vertex] = []) {
  found = Reconstruction { tracks, unused, crowding: Crowding {}, vertices }
  expect text(found, part_size: 3).flatten() == plain_text(found).bytes
}

// Gives numbers of every length.
fn number_for(bits: u64, shift: u8) -> Int { Int((bits >> 1) >> (shift % 64)) }

test "the output is what plain formatting gives" (
  picks: List<([(u64, u8); 10], u8, u16, i32)>,
  unused: List<(u64, u8)>,
) {
  tracks = picks.map(((hits, length, roughness, units)) => {
    var track = Track {
      length: 5 + length % 6,
      roughness,
      curvature: Curvature.units(units % 40_000),
    }

    for i, (bits, shift) in hits { track.slots[i] = number_for(bits, shift) }

    track
  })

  expect_same_as_plain(tracks, unused.map(((bits, shift)) => number_for(bits, shift)))
}

test "vertices and origins are what plain formatting gives, even on the longest lines" (
  picks: List<(detector.Angle, i32, i32, u16?)>,
  vertices: List<Vertex>,
) {
  tracks = picks.map(((direction, slope, start, vertex)) => Track {
    slots: [Int.max_value(); 10],
    length: 10,
    roughness: 65_535,
    curvature: -2.15,
    provenance: Provenance {
      origin: Origin {
        direction,
        slope: helix.Slope.units(slope % max_short),
        start: start % max_short,
      },
      vertex: vertex.map(number => u32(number)),
    },
  })

  expect_same_as_plain(tracks, [7], vertices)
}

test "numbers next to each power of ten are printed in full" {
  power = 10.pow(each(0..=18))
  slots = [power - 1, power, power + 1, 0, Int.max_value(), power, power, power, power, power]
  curvature = Curvature.units(each(-10_000, -1, 0, 9999))
  expect_same_as_plain([Track { slots, length: 10, roughness: 65_535, curvature }], slots)
}

test "digits are right in both halves of a word" {
  for half in 0..10_000 {
    for number in [10_000 * half, 10_000 * half + 9999, 99_990_000 + half] {
      expect (digits_of(u64(number)) | zeros).le_bytes()[..] == number.zero_pad(8).bytes
    }
  }
}
