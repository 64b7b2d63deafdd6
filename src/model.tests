// A slow and obvious reconstruction, from README.md's words. It has no sectors, tables, automaton
// or bids. It shares `helix` and the weights of roughness with the real one, and those have their
// own tests.
import ./detector { Hit }
import ./helix
import ./reconstruction { Crowding }
import ./roughness { weights }

pub data Chain { numbers: List<Int>, roughness: Int }

// The best chain has the least rank.
fn Chain.rank(self) -> (Int, Int, List<Int>) { (-@numbers.size, @roughness, @numbers) }

data Segment { inner: u32, outer: u32, slope: i32, curvature: i16, gap: u8 }

fn link_roughness(layer: Int, segment: Segment, next: Segment) -> Int {
  weight = weights[layer][2 * (segment.gap - 1) + next.gap - 1]
  (bend, kink) = (Int(next.curvature) - segment.curvature, Int(next.slope) - segment.slope)
  (bend * bend * weight.curvature + kink * kink * weight.slope) >> 24
}

fn segment_between(hits: [Hit], inner: Int, outer: Int) -> Segment? {
  (start, end) = (hits[inner], hits[outer])
  gap = Int(end.layer) - start.layer
  turn = (Int(end.angle) - start.angle + 180_000).floor_mod(360_000) - 180_000
  if not 1 <= gap <= 2 or turn.abs() > 20_000 { return none }

  arc = helix.arc(start.layer, end.layer, turn)
  rise = Int(end.z) - start.z
  reach = arc.length * 32_768 / arc.lead_in
  rise_from =
    [10_000, -10_000].map(vertex_z => ((Int(start.z) - vertex_z) * reach).floor_div(32_768))
  if arc.curvature.abs() > 21_500 or not rise_from[0] - 500 <= rise <= rise_from[1] + 500 {
    return none
  }

  Segment {
    inner: u32(inner),
    outer: u32(outer),
    slope: i32(rise * 100_000 / arc.length),
    curvature: i16(arc.curvature),
    gap: u8(gap),
  }
}

// A segment and the segments that continue it, each with its position and the link's roughness.
data Cell { segment: Segment, links: List<(Int, Int)> = [] }

// Returns the segments that start at a hit, and whether it gave up on a layer with over 64
// partners. It leaves out the limit on hits to look through, which a test of this size can't reach.
fn segments_from(hits: [Hit], inner: Int) -> (List<Segment>, Bool) {
  all = List.filled_by(hits.size, i => i).filter_map(outer => segment_between(hits, inner, outer))
  kept = all.filter(segment => all.count(other => other.gap == segment.gap) <= 64)
  (kept, kept.size < all.size)
}

data Graph { cells: List<Cell> = [], unjoined_hits: Int = 0, partly_linked_hits: Int = 0 }

// The cells of the outermost segments come first, so links only lead to earlier cells.
fn graph_for(hits: [Hit]) -> Graph {
  var graph = Graph {}, cells_at = List.filled(hits.size, List<Int>())
  for inner in List.filled_by(hits.size, i => i).sorted_by(i => -Int(hits[i].layer)) {
    var found = List<(u8, Int, Int, Int, Int, Int)>()
    (segments, gave_up) = segments_from(hits, inner)
    for segment in segments {
      (index, middle) = (graph.cells.size, hits[segment.outer])
      for next in cells_at[segment.outer] {
        roughness = link_roughness(hits[inner].layer, segment, graph.cells[next].segment)
        if roughness > 2500 { continue }
        last = hits[graph.cells[next].segment.outer]
        found.push((last.layer, roughness, middle.number, last.number, index, next))
      }

      cells_at[inner].push(index)
      graph.cells.push(Cell { segment })
    }

    for (_, roughness, _, _, index, next) in found.sorted().first_items(64) {
      graph.cells[index].links.push((next, roughness))
    }

    graph.unjoined_hits += Int(gave_up)
    graph.partly_linked_hits += Int(found.size > 64)
  }

  graph
}

fn candidates(hits: [Hit], cells: [Cell], used: Set<Int>) -> List<Chain> {
  var best_chains = List<Chain?>()
  for cell in cells {
    (first, second) = (hits[cell.segment.inner].number, hits[cell.segment.outer].number)
    var options: List<Chain> = [Chain { numbers: [first, second], roughness: 0 }]
    for (next, roughness) in cell.links {
      rest = best_chains[next] else continue
      options.push(Chain { numbers: [first] + rest.numbers, roughness: roughness + rest.roughness })
    }

    best_chains.push(
      if used.has(first) or used.has(second) { none } else { options.min_by(Chain.rank) }
    )
  }

  long_enough = best_chains.filter_map(chain => chain).filter(chain => chain.numbers.size >= 5)
  hits.filter_map(
    hit => long_enough.filter(chain => chain.numbers[0] == hit.number).min_by(Chain.rank)
  )
}

fn can_grow_inward(chain: Chain, hits: [Hit], cells: [Cell], used: Set<Int>) -> Bool {
  cells.any(cell => {
    not used.has(hits[cell.segment.inner].number)
      and hits[cell.segment.outer].number == chain.numbers[0]
      and cell.links.any(((next, _)) => hits[cells[next].segment.outer].number == chain.numbers[1])
  })
}

// Returns the tracks in order of their first hits, and where the search was cut short.
pub fn tracks_after(round_count: Int, hits: [Hit]) -> (List<Chain>, Crowding) {
  Graph { cells, unjoined_hits, partly_linked_hits } = graph_for(hits)
  var tracks = List<Chain>(), used = Set<Int>()
  for _ in 0..round_count {
    rivals = candidates(hits, cells, used)
    if rivals.is_empty() { break }
    for chain in rivals.filter(chain => not can_grow_inward(chain, hits, cells, used)) {
      if rivals.any(
        rival => rival.numbers.any(hit => chain.numbers.has(hit)) and rival.rank() < chain.rank()
      ) {
        continue
      }

      tracks.push(chain)
      used.extend(chain.numbers)
    }
  }

  unsettled_candidates = candidates(hits, cells, used).size
  crowding = Crowding { unjoined_hits, partly_linked_hits, unsettled_candidates }
  (tracks.sorted_by(track => track.numbers[0]), crowding)
}
