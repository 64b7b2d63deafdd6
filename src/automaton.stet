// The cellular automaton. Its cells are the segments, and a cell's state is the best chain that
// starts with it. In each step, all the cells at once try to lengthen their chains by one link,
// from the states that their neighbors had before the step. A thread only writes its own sector's
// cells, so chains cross sector boundaries without any pieces to merge.
import parallel
import ./competition { Candidate, Score }
import ./detector { layer_count }
import ./grid { Grid, HitIndex, sector_count }
import ./links { Link, SegmentIndex }
import ./segments { Segments }

// Shorter chains are too often made of unrelated hits.
pub const min_track_length = 5

// A chain with no links is just its segment, and its `next` means nothing.
data Chain { link_count: u8 = 0, roughness: u16 = 0, next: SegmentIndex = 0 }

type Sector {
  links: List<Link>,                        // Those whose three hits are all still free.
  growing: List<Link> = [],                 // Those that led to a longest chain in the last step.
  grown: List<(SegmentIndex, Chain)> = [],  // The new states that the last step found.
}

// What the automaton reads and never changes.
type Graph { grid: read Grid, segments: read Segments }

pub type Automaton {
  graph: Graph,
  chains: List<Chain>,
  sectors: List<Sector>,
  bounds: List<Int>,  // Sector `s` has the cells `bounds[s]..bounds[s + 1]`.
}

pub fn Automaton.new(
  grid: Grid,
  segments: Segments,
  take links_by_sector: List<List<Link>>,
) -> Automaton {
  var bounds = List.filled_by(sector_count, sector => Int(segments.starts[grid.sector(sector).0]))
  bounds.push(segments.all.size)

  var sectors = List<Sector>()
  for links in take links_by_sector { sectors.push(Sector { links }) }

  Automaton {
    graph: Graph { grid, segments },
    chains: List.filled(segments.all.size, Chain {}),
    sectors,
    bounds,
  }
}

// Grows chains from nothing, through the hits that are free. Returns the best one that starts at
// each hit, if it's long enough for a track. A hit that isn't free must never become free again.
pub fn Automaton.grow(edit self, is_free: pure fn(HitIndex) -> Bool) -> List<Candidate> {
  @sectors.parallel_each((_, edit sector) => sector.restart(@graph, is_free))
  @store_new_states()

  for link_count in 0..layer_count - 2 {
    @sectors.parallel_each((_, edit sector) => sector.step(@graph, @chains, link_count))
    @store_new_states()
  }

  is_continuation = @find_continuations()
  parallel.map(@sectors, sector => sector.candidates(@graph, @chains, is_continuation)).flatten()
}

// Marks the segments that a link leads to.
fn Automaton.find_continuations(self) -> List<Bool> {
  var is_continuation = List.filled(@chains.size, false)
  for sector in @sectors {
    for link in sector.links { is_continuation[link.next] = true }
  }

  is_continuation
}

fn Automaton.store_new_states(edit self) {
  parallel.parts(edit @chains, @bounds, (sector, edit cells) => {
    for (segment, chain) in @sectors[sector].grown { cells[segment - @bounds[sector]] = chain }
  })
}

// Drops the links that have lost a hit. Every cell that may have had a chain is to be emptied.
fn Sector.restart(edit self, graph: Graph, is_free: pure fn(HitIndex) -> Bool) {
  @grown.clear()
  for link in @links { @grown.push((link.segment, Chain {})) }

  @links.retain(link => {
    segment = graph.segments.all[link.segment]
    is_free(segment.inner)
      and is_free(segment.outer)
      and is_free(graph.segments.all[link.next].outer)
  })

  @growing = @links
}

// Finds the cells that can follow a chain of `link_count` links, which is the most that any has
// yet.
fn Sector.step(edit self, graph: Graph, chains: [Chain], link_count: Int) {
  @growing.retain(link => chains[link.next].link_count == link_count)
  @grown.clear()
  for link in @growing {
    chain = Chain {
      link_count: u8(link_count + 1),
      roughness: link.roughness + chains[link.next].roughness,
      next: link.next,
    }

    if edit @grown.last() is some((segment, best)) and segment == link.segment {
      if graph.score(chain, chain.next).beats(graph.score(best, best.next)) { best = chain }
    } else {
      @grown.push((link.segment, chain))
    }
  }
}

// Scores a chain against others that are the same until the hit at the end of `fork`.
fn Graph.score(self, chain: Chain, fork: SegmentIndex) -> Score {
  Score {
    length: chain.link_count + 2,
    roughness: chain.roughness,
    hit_number: @grid.hits[@segments.all[fork].outer].number,
  }
}

fn Sector.candidates(
  self,
  graph: Graph,
  chains: [Chain],
  is_continuation: [Bool],
) -> List<Candidate> {
  // The links are in order of their first hits, so the segments of one hit come together.
  var firsts = List<SegmentIndex>()
  for link in @links {
    segment = link.segment
    if chains[segment].link_count + 2 < min_track_length { continue }
    if edit firsts.last() is some(best)
        and graph.segments.all[best].inner == graph.segments.all[segment].inner {
      if graph.score(chains[segment], segment).beats(graph.score(chains[best], best)) {
        best = segment
      }
    } else {
      firsts.push(segment)
    }
  }

  firsts.map(first => graph.candidate(chains, first, is_continuation[first]))
}

fn Graph.candidate(self, chains: [Chain], first: SegmentIndex, is_tail: Bool) -> Candidate {
  first_hit = @segments.all[first].inner
  score = Score { ..@score(chains[first], first), hit_number: @grid.hits[first_hit].number }
  var slots = [first_hit; layer_count], segment = first
  for edit slot in slots[1..score.length] {
    slot = @segments.all[segment].outer
    segment = chains[segment].next
  }

  Candidate { score, slots, is_tail }
}
