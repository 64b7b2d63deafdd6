// A slow and obvious reconstruction, from README.md's and NOTES.md's words. It has no sectors,
// tables, automaton or bids. It shares `helix.arc` with the real one, since it has to round in the
// same way. span.tests checks each arc that either can use.
import ./detector { Hit, Layer }
import ./helix
import ./outcome { Crowding }

pub data Chain { numbers: List<Int>, roughness: Int }

// The best chain has the least rank.
fn Chain.rank(self) -> (Int, Int, List<Int>) { (-@numbers.size, @roughness, @numbers) }

data Segment { inner: u32, outer: u32, slope: i32, curvature: i16, gap: u8 }

// The roughness of a change of one unit, in 24 bits of fraction, given what each hit's error adds.
fn weight(errors: [Int]) -> Int { (100 << 24) / errors.sum(error => error * error) }

fn link_roughness(layer: Int, segment: Segment, next: Segment) -> Int {
  // In millimeters. A hit's error is 1/20 of one.
  (depth, next_depth, r) = (50 * Int(segment.gap), 50 * Int(next.gap), 100 + 50 * layer)
  (k, next_k) = (1_000_000 / depth, 1_000_000 / next_depth)
  bend_errors = [k / r, (k + next_k) / (r + depth), next_k / (r + depth + next_depth)]
  kink_errors = [5000 / depth, 5000 / depth + 5000 / next_depth, 5000 / next_depth]
  (bend, kink) = (Int(next.curvature) - segment.curvature, Int(next.slope) - segment.slope)
  (bend * bend * weight(bend_errors) + kink * kink * weight(kink_errors)) >> 24
}

// The least and the most that z can rise along an arc, on a path from the collision.
fn rise_limits(z: Int, arc: helix.Arc) -> (Int, Int) {
  reach = arc.length * 32_768 / arc.lead_in
  (((z - 10_000) * reach).floor_div(32_768) - 500, ((z + 10_000) * reach).floor_div(32_768) + 500)
}

fn segment_between(hits: [Hit], inner: Int, outer: Int) -> Segment? {
  (start, end) = (hits[inner], hits[outer])
  gap = Int(end.layer) - start.layer
  turn = (Int(end.angle) - start.angle + 180_000).floor_mod(360_000) - 180_000
  if not 1 <= gap <= 2 or turn.abs() > 20_000 { return none }

  arc = helix.arc(start.layer, end.layer, turn)
  rise = Int(end.z) - start.z
  (least, most) = rise_limits(start.z, arc)
  if arc.curvature.abs() > 21_500 or not least <= rise <= most { return none }

  Segment {
    inner: u32(inner),
    outer: u32(outer),
    slope: i32(rise * 100_000 / arc.length),
    curvature: i16(arc.curvature),
    gap: u8(gap),
  }
}

// A segment and the segments that continue it, each with its position and the link's roughness.
data Cell { segment: Segment, links: List<(Int, Int)> = [] }

// Says whether a layer has over 2,048 hits at a likely z, in the wedges that `start` can reach.
fn has_too_many_to_examine(hits: [Hit], start: Hit, layer: Int) -> Bool {
  var wedges = Set<Int>(), least = Int.max_value(), most = Int.min_value()
  for turn in 0..20_000 {
    arc = helix.arc(start.layer, Layer(layer), turn)
    if arc.curvature > 21_500 { break }
    for angle in [Int(start.angle) - turn, Int(start.angle) + turn] { wedges.add(wedge_at(angle)) }

    (low, high) = rise_limits(start.z, arc)
    (least, most) = (min(least, low), max(most, high))
  }

  hits.count(
    hit => hit.layer == layer
      and wedges.has(wedge_at(hit.angle))
      and least <= Int(hit.z) - start.z <= most
  ) > 2048
}

fn wedge_at(angle: Int) -> Int { angle.floor_mod(360_000) * 64 / 360_000 }

// Returns the segments that start at a hit, and whether it gave up on a layer.
fn segments_from(hits: [Hit], inner: Int, on_layers: [List<Int>]) -> (List<Segment>, Bool) {
  var kept = List<Segment>(), gave_up = false
  start = hits[inner]
  for layer in start.layer + 1..=min(start.layer + 2, 9) {
    found = on_layers[layer].filter_map(outer => segment_between(hits, inner, outer))
    if found.size > 64
        or (on_layers[layer].size > 2048 and has_too_many_to_examine(hits, start, layer)) {
      gave_up = true
    } else {
      kept.extend(found)
    }
  }

  (kept, gave_up)
}

data Graph { cells: List<Cell> = [], unjoined_hits: Int = 0, partly_linked_hits: Int = 0 }

// The cells of the outermost segments come first, so links only lead to earlier cells.
fn graph_for(hits: [Hit]) -> Graph {
  var graph = Graph {}, cells_at = List.filled(hits.size, List<Int>())
  on_layers = List.filled_by(
    10,
    layer => List.filled_by(hits.size, i => i).filter(i => hits[i].layer == layer),
  )
  for inner in on_layers.reversed().flatten() {
    var found = List<(u8, Int, Int, Int, Int, Int)>()
    (segments, gave_up) = segments_from(hits, inner, on_layers)
    for segment in segments {
      (index, middle) = (graph.cells.size, hits[segment.outer])
      for next in cells_at[segment.outer] {
        roughness = link_roughness(hits[inner].layer, segment, graph.cells[next].segment)
        if roughness > 2500 { continue }
        last = hits[graph.cells[next].segment.outer]
        found.push((last.layer, roughness, middle.number, last.number, index, next))
      }

      cells_at[inner].push(index)
      graph.cells.push(Cell { segment })
    }

    for (_, roughness, _, _, index, next) in found.sorted().first_items(64) {
      graph.cells[index].links.push((next, roughness))
    }

    graph.unjoined_hits += Int(gave_up)
    graph.partly_linked_hits += Int(found.size > 64)
  }

  graph
}

// Returns the best chain of free hits that starts with each segment.
fn chains_from(hits: [Hit], cells: [Cell], used: Set<Int>) -> List<Chain?> {
  var best_chains = List<Chain?>()
  for cell in cells {
    (first, second) = (hits[cell.segment.inner].number, hits[cell.segment.outer].number)
    var options: List<Chain> = [Chain { numbers: [first, second], roughness: 0 }]
    for (next, roughness) in cell.links {
      rest = best_chains[next] else continue
      options.push(Chain { numbers: [first] + rest.numbers, roughness: roughness + rest.roughness })
    }

    best_chains.push(
      if used.has(first) or used.has(second) { none } else { options.min_by(Chain.rank) }
    )
  }

  best_chains
}

fn candidates(hits: [Hit], cells: [Cell], used: Set<Int>) -> List<Chain> {
  long_enough = chains_from(hits, cells, used)
    .filter_map(chain => chain)
    .filter(chain => chain.numbers.size >= 5)
  hits.filter_map(
    hit => long_enough.filter(chain => chain.numbers[0] == hit.number).min_by(Chain.rank)
  )
}

// Returns the best chain of free hits that has each segment anywhere in it.
fn chains_through(hits: [Hit], cells: [Cell], used: Set<Int>) -> List<Chain> {
  var heads = List.filled(cells.size, Chain { numbers: [], roughness: 0 }), all = List<Chain>()
  for index, found in reverse chains_from(hits, cells, used) {
    rest = found else continue
    head = heads[index]
    all.push(Chain {
      numbers: head.numbers + rest.numbers,
      roughness: head.roughness + rest.roughness,
    })

    for (next, roughness) in cells[index].links {
      longer = Chain {
        numbers: head.numbers + [rest.numbers[0]],
        roughness: head.roughness + roughness,
      }

      if longer.rank() < heads[next].rank() { heads[next] = longer }
    }
  }

  all
}

fn must_wait(chain: Chain, others: [Chain]) -> Bool {
  others.any(
    other => (-other.numbers.size, other.roughness) < (-chain.numbers.size, chain.roughness)
      and other.numbers.any(hit => chain.numbers.has(hit))
  )
}

// Returns the chain that each free hit offers, and whether it has to wait, after each loss of
// hits in turn.
pub fn offers_after(hits: [Hit], losses: [List<Int>]) -> List<List<(Chain, Bool)>> {
  cells = graph_for(hits).cells
  List.filled_by(losses.size + 1, count => {
    used = Set.of(losses[..count].flatten())
    others = chains_through(hits, cells, used)
    candidates(hits, cells, used).map(chain => (chain, must_wait(chain, others)))
  })
}

// Returns the tracks in order of their first hits, and where the search was cut short.
pub fn tracks_after(round_count: Int, hits: [Hit]) -> (List<Chain>, Crowding) {
  Graph { cells, unjoined_hits, partly_linked_hits } = graph_for(hits)
  var tracks = List<Chain>(), used = Set<Int>()
  for _ in 0..round_count {
    rivals = candidates(hits, cells, used)
    if rivals.is_empty() { break }
    others = chains_through(hits, cells, used)
    for chain in rivals.filter(chain => not must_wait(chain, others)) {
      if rivals.any(
        rival => rival.numbers.any(hit => chain.numbers.has(hit)) and rival.rank() < chain.rank()
      ) {
        continue
      }

      tracks.push(chain)
      used.extend(chain.numbers)
    }
  }

  unsettled_candidates = candidates(hits, cells, used).size
  crowding = Crowding { unjoined_hits, partly_linked_hits, unsettled_candidates }
  (tracks.sorted_by(track => track.numbers[0]), crowding)
}

// Returns the best chain of all, and then the best that's left after each track has taken its hits.
pub fn best_chains_left(hits: [Hit], tracks: [Chain]) -> List<Chain?> {
  cells = graph_for(hits).cells
  List.filled_by(tracks.size + 1, count => {
    used = Set.of(tracks[..count].flat_map(track => track.numbers))
    candidates(hits, cells, used).min_by(Chain.rank)
  })
}
