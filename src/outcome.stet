// What a reconstruction gives, and the rules that it has to keep.
import ./detector { Curvature, Layers, count_numbered, layer_count, points_on }
import ./helix { Origin }
import ./vertexing { Vertex, VertexNumber }

pub data Track {
  slots: [Int; layer_count] = [0; layer_count],
  length: u8 where it <= layer_count = 0,
  roughness: u16 = 0,
  curvature: Curvature = Curvature.units(0),
  provenance: Provenance? = none,  // This is none unless vertices were asked for.
}

// Where a track came from.
pub data Provenance {
  origin: Origin,
  vertex: VertexNumber?,  // This is none if no vertex is in reach of its start.
}

// Returns the numbers of its hits, from the innermost outward.
pub fn Track.hits(self) -> [Int] { @slots[..@length] }

// Counts of where the search was cut short, so that tracks may have been missed.
pub data Crowding {
  unjoined_hits: Size = 0,
  partly_linked_hits: Size = 0,
  unsettled_candidates: Size = 0,
}

pub fn Crowding.has_cut_search_short(self) -> Bool { self != Crowding {} }

// The tracks and the unused hits are in no particular order.
pub data Reconstruction {
  tracks: List<Track>,
  unused: List<Int>,
  crowding: Crowding,
  vertices: List<Vertex> = [],
}

// All the numbers that it lists.
pub spec fn Reconstruction.numbers(self) -> [Int] {
  @tracks.flat_map(track => track.hits()) + @unused
}

// The rules that a reconstruction of the hits in `parts` has to keep.
pub spec fn Reconstruction.is_sound(self, parts: [Layers]) -> Bool {
  // Each hit is listed once, in a track or as unused, and nothing else is.
  (every number: Int {
    @numbers().count_of(number) == Int(count_numbered(parts, number) > 0)
  }) and every track in @tracks { moves_outward(track.hits(), parts) }
}

// Each track says where it came from, and the vertices are those of the tracks' starts.
pub spec fn Reconstruction.has_vertices(self) -> Bool {
  (every track in @tracks { track.provenance is not none })
    and vertexing.is_grouping(
      @vertices,
      @tracks.map(track => track.provenance?.vertex),
      @tracks.map(track => Int(track.provenance?.origin.start else 0)),
    )
}

pub spec fn Reconstruction.without_vertices(self) -> Reconstruction {
  Reconstruction {
    ..self,
    tracks: @tracks.map(track => Track { ..track, provenance: none }),
    vertices: [],
  }
}

// There are five hits or more, and each is one or two layers beyond the last.
pub spec fn moves_outward(numbers: [Int], parts: [Layers]) -> Bool {
  numbers.size >= 5 and every i in 1..numbers.size {
    any outer in 0..layer_count {
      any inner in max(outer - 2, 0)..outer {
        is_on(inner, numbers[i - 1], parts) and is_on(outer, numbers[i], parts)
      }
    }
  }
}

pub spec fn is_on(layer: Int, number: Int, parts: [Layers]) -> Bool {
  0 <= layer < layer_count and any point in points_on(parts, layer) { point.number == number }
}
