// The cellular automaton. Its cells are the segments that a link starts with, and a cell's state is
// the best chain that starts with it. In each step, all the cells of one layer lengthen their
// neighbors' chains by a link. The steps move inward, so those neighbors have already settled. A
// thread only writes its own batch's cells, so chains cross sector boundaries without any pieces to
// merge.
part proofs/automaton

import parallel
import ./competition { Candidate, Score }
import ./detector { Layer, layer_count }
import ./grid { Grid, HitIndex }

// Shorter chains are too often made of unrelated hits.
pub const min_track_length = 5

// A batch has at most this many hits, so that 16 bits can number their cells.
pub const max_batch_size = 512

// Leads from one of a batch's cells to the segment that goes on from there to the hit `last`.
pub data Link { last: HitIndex, cell: u16, roughness: u16 }

// The cells and links that start at some consecutive hits of one layer, in order of those hits.
pub data Batch {
  layer: Layer,
  first_hit: HitIndex,
  end_hit: HitIndex,
  inners: List<u16> = [],       // Each cell's inner hit, counting from `first_hit`.
  outers: List<HitIndex> = [],  // Each cell's outer hit.
  links: List<Link> = [],
}

// A cell's position among all the cells. A segment that no link starts with can only end a chain,
// so it has no cell. Its id is the number of cells plus its outer hit.
type SegmentId = u32

// A chain is its merit, above the id of its second segment. Each link adds `link_merit` less its
// roughness, so the longer chain is the greater, and then the smoother. With no links, it's 0.
type Chain = u64

const link_merit = 1 << 16

inline fn merit_for(link: Link) -> u32 { link_merit - u32(link.roughness) }

inline fn merit_of(chain: Chain) -> u32 { u32(chain >> 32) }

inline fn next_of(chain: Chain) -> SegmentId { u32.wrap(chain) }

inline fn is_long_enough(chain: Chain) -> Bool {
  merit_of(chain) > (min_track_length - 3) * link_merit
}

inline fn score_for(merit: u32, hit_number: Int) -> Score {
  claim merit == (Int(result.length) - 2) * link_merit - result.roughness
    and result.hit_number == hit_number

  link_count = Int(merit).ceil_div(link_merit)
  Score { length: u8(link_count + 2), roughness: u16(link_count * link_merit - merit), hit_number }
}

// What the automaton reads and never changes.
type Graph {
  grid: read Grid,
  cell_count: u32,
  starts: List<SegmentId>,  // The cells of hit `h` are `starts[h]..starts[h + 1]`.
  outers: List<HitIndex>,   // Each cell's outer hit, and then `search_width` spare items.
}

const search_width = 8

inline fn Graph.outer(self, segment: SegmentId) -> HitIndex {
  from_cell = @outers[min(segment, @cell_count)]
  if segment < @cell_count { from_cell } else { segment - @cell_count }
}

// Returns the id of the segment between two hits.
fn Graph.segment(self, inner: HitIndex, outer: HitIndex) -> SegmentId {
  (start, end) = (@starts[inner], @starts[inner + 1])
  if @outers[start..end].find(outer) is some(offset) {
    start + u32(offset)
  } else {
    @cell_count + outer
  }
}

// Says which of two segments from one hit is preferred, if their chains have the same merit.
fn Graph.wins_tie(self, segment: SegmentId, rival: SegmentId) -> Bool {
  @grid.hits[@outer(segment)].number < @grid.hits[@outer(rival)].number
}

// A batch, as the automaton keeps it.
type Group {
  layer: Layer,
  first_hit: HitIndex,
  first_cell: SegmentId,
  inners: List<u16>,
  links: List<Link>,      // Those whose three hits are all still free.
  is_stale: Bool = true,  // Whether its cells have to be emptied before they grow.
  leaders: List<Leader> = [],
}

// The best cell of a hit, with a chain that's long enough for a track.
data Leader { next: SegmentId, cell: u16, inner: u16 }

pub type Automaton {
  graph: Graph,
  groups: List<Group>,
  chains: List<Chain>,  // The last one is always empty, and stands for the segments with no cell.
}

// The batches have to be in order of their hits.
pub fn Automaton.new(grid: Grid, take batches: List<Batch>) -> Automaton {
  cell_count = batches.sum(batch => batch.outers.size)
  if u32.of(cell_count + grid.hits.size) is none { panic("every segment has an id") }

  var cell_bounds: List<Int> = [0]
  for i, batch in batches { cell_bounds.push(cell_bounds[i] + batch.outers.size) }

  var outers = List.filled(cell_count + search_width, HitIndex(0))
  parallel.parts(edit outers, cell_bounds, (i, edit own) => own.copy_from(batches[i].outers))

  var starts = List.filled(grid.hits.size + 1, SegmentId(0))
  hit_bounds = batches.map(batch => Int(batch.first_hit)) + [starts.size]
  parallel.parts(edit starts, hit_bounds, (i, edit own) => {
    own.fill(0)  // A fresh page that's read before it's written costs two faults.
    for inner in batches[i].inners { own[inner] += 1 }

    var next = SegmentId(cell_bounds[i])
    for edit start in own { (start, next) = (next, next + start) }
  })

  var groups = List<Group>()
  for i, batch in take batches {
    Batch { layer, first_hit, inners, links, .. } = take batch
    groups.push(Group { layer, first_hit, first_cell: SegmentId(cell_bounds[i]), inners, links })
  }

  graph = Graph { grid, cell_count: u32(cell_count), starts, outers }
  Automaton { graph, groups, chains: List.filled(cell_count + 1, 0) }
}

// Each hit offers the best chain that starts there, if it's long enough for a track. `count` counts
// those. `candidates` leaves out the ones that are another's chain without its first hit, since
// they can't win, and are outbid for all of their hits.
pub data Offers { candidates: List<Candidate>, count: Int }

// Grows chains from nothing. This is for the first round, when every hit is free.
pub fn Automaton.grow(edit self) -> Offers {
  for layer in reverse 0..layer_count { @step(Layer(layer)) }

  @offers()
}

// Grows them again, through the hits that are free. A hit that isn't must never become free again.
pub fn Automaton.regrow(edit self, is_free: pure fn(HitIndex) -> Bool) -> Offers {
  @groups.parallel_each((_, edit group) => group.drop_links(@graph, is_free))
  @grow()
}

fn Group.drop_links(edit self, graph: Graph, is_free: pure fn(HitIndex) -> Bool) {
  @is_stale = not @links.is_empty()
  (inners, outers, first_hit) = (@inners[..], graph.outers[@first_cell..], @first_hit)
  @links = @links.filter(link => {
    is_free(first_hit + inners[link.cell]) and is_free(outers[link.cell]) and is_free(link.last)
  })
}

fn Automaton.step(edit self, layer: Layer) {
  start = @groups.partition_point(group => group.layer < layer)
  end = @groups.partition_point(group => group.layer <= layer)
  first_settled = @groups.get(end)?.first_cell else @graph.cell_count
  bounds = @groups[start..end].map(group => Int(group.first_cell)) + [Int(first_settled)]
  leaders = @chains.edit_split(first_settled, (edit unsettled, edit settled) => {
    parallel.map_parts(edit unsettled, bounds, (index, edit own) => {
      group = @groups[start + index]
      if group.is_stale { own.fill(0) }
      middles = @graph.outers[group.first_cell..][..own.size]
      if not lengthen_quickly(group.links, middles, @graph, edit own, settled) {
        own.fill(0)
        lengthen(group.links, middles, @graph, edit own, settled)
      }

      group.find_leaders(@graph, own)
    })
  })

  for index, found in take leaders { @groups[start + index].leaders = found }
}

inline fn linked(link: Link, next: SegmentId, rest: Chain) -> Chain {
  (u64(merit_of(rest) + merit_for(link)) << 32) | u64(next)
}

// Gives each cell its best chain. `middles` and `own` are the cells' outer hits and their chains,
// and `settled` is the end of the list of chains.
fn lengthen(links: [Link], middles: [HitIndex], graph: Graph, edit own: [Chain], settled: [Chain]) {
  claim if is_empty(old own) { are_best(own, links, middles, graph, settled) }

  first_settled = graph.cell_count + 1 - settled.size
  for link in links {
    next = graph.segment(middles[link.cell], link.last)
    chain = linked(link, next, settled[min(next, graph.cell_count) - first_settled])
    prove is_offer(chain, link, middles, graph, settled)
    edit best = own[link.cell]
    if merit_of(chain) != merit_of(best) {
      best = max(best, chain)
    } else if graph.wins_tie(next, next_of(best)) {
      best = chain
    }
  }
}

// The same, but it gives up and returns false at a tie, or at a hit with over `search_width` cells.
simd fn lengthen_quickly(
  links: [Link],
  middles: [HitIndex],
  graph: Graph,
  edit own: [Chain],
  settled: [Chain],
) -> Bool {
  require middles.size == own.size, graph.starts.size > 0
  claim if result and is_empty(old own) { are_best(own, links, middles, graph, settled) }

  (starts, ends, outers) =
    (graph.starts[..graph.starts.size - 1], graph.starts[1..], graph.outers[..])
  cell_count = graph.cell_count
  first_settled = u32(cell_count + 1 - settled.size)
  for at, link in links {
    invariant if is_empty(old own) { are_best(own, links[..at], middles, graph, settled) }

    middle = middles[link.cell]
    (start, end) = (Int(starts[middle]), Int(ends[middle]))
    if end > start + search_width { return false }

    cell = start + find_in_row(outers[start..start + search_width], link.last)
    no_cell = cell_count + link.last
    next = if cell < end { SegmentId(cell) } else { no_cell }
    chain = linked(link, next, settled[min(next, cell_count) - first_settled])
    if merit_of(chain) == merit_of(own[link.cell]) { return false }
    own[link.cell] = max(own[link.cell], chain)
  }

  true
}

// Returns where a hit first is, or a position that's past the end.
inline fn find_in_row(row: [HitIndex], hit: HitIndex) -> Int {
  require row.size == search_width
  claim 0 <= result <= 32 and (result >= search_width or row[result] == hit)
  claim every k in 0..search_width {
    if k < result { row[k] != hit }
  }

  var matches: u32 = 0
  for k in 0..search_width {
    matches |= if row[k] == hit { u32(1) << k } else { 0 }
  }

  matches.trailing_zeros()
}

fn Group.find_leaders(self, graph: Graph, own: [Chain]) -> List<Leader> {
  if @layer > layer_count - min_track_length or @links.is_empty() { return [] }

  // The cells of a hit come together, so each one either starts a new leader or challenges the
  // last.
  var leaders = [Leader { next: 0, cell: 0, inner: 0 }; max_batch_size + 1], count: Size = 0
  var best: Chain = 0, best_cell = 0, last_inner = -1
  inners = @inners[..own.size]
  for cell, chain in own {
    if not is_long_enough(chain) { continue }
    inner = inners[cell]
    is_new = inner != last_inner
    last_inner = inner
    count += Int(is_new)
    to_beat = if is_new { 0 } else { merit_of(best) }
    var wins = merit_of(chain) > to_beat
    if merit_of(chain) == to_beat {
      wins = graph.wins_tie(@first_cell + u32(cell), @first_cell + u32(best_cell))
    }

    best_cell = if wins { cell } else { best_cell }
    best = if wins { chain } else { best }
    leaders[count] = Leader { next: next_of(best), cell: u16(best_cell), inner }
  }

  leaders[1..count + 1]
}

// A leader that becomes a candidate.
data Bidder { hit: HitIndex, cell: SegmentId }

fn Automaton.offers(self) -> Offers {
  // A cell's leader comes after those of the inner layers, which may have outbid it.
  var is_outbid = List.filled(@chains.size, false), bidders = List<Bidder>(), count = 0
  for group in @groups {
    count += group.leaders.size
    for leader in group.leaders {
      is_outbid[leader.next] = true
      cell = group.first_cell + leader.cell
      if is_outbid[cell] { continue }
      bidders.push(Bidder { hit: group.first_hit + leader.inner, cell })
    }
  }

  var candidates = List.filled(bidders.size, Candidate {})
  candidates.parallel_chunks(walk_size, (first, edit own) => {
    @follow_chains(bidders[first..first + own.size], edit own)
  })

  best = @best_merits()
  for i, edit candidate in candidates {
    merit = merit_of(@chains[bidders[i].cell])
    candidate.must_wait = candidate.hits().any(hit => best[hit] > merit)
  }

  Offers { candidates, count }
}

// Returns the merit of the best chain through each hit, whether or not that's a candidate. The
// cells know the best that can follow them, and this works outward to find the best that can lead
// up to them.
fn Automaton.best_merits(self) -> List<u32> {
  var lead_ins = List.filled(@chains.size, u32(0))
  var best = List.filled(@graph.grid.hits.size, u32(0))
  for group in @groups {
    for link in group.links {
      cell = group.first_cell + link.cell
      (inner, middle) = (group.first_hit + group.inners[link.cell], @graph.outers[cell])
      next = min(@graph.segment(middle, link.last), @graph.cell_count)
      lead_in = lead_ins[cell] + merit_for(link)
      lead_ins[next] = max(lead_ins[next], lead_in)
      merit = lead_in + merit_of(@chains[next])
      for hit in [inner, middle, link.last] { best[hit] = max(best[hit], merit) }
    }
  }

  best
}

// This many chains are followed side by side, so that their waits for memory overlap.
const walk_size = 64

fn Automaton.follow_chains(self, bidders: [Bidder], edit candidates: [Candidate]) {
  require bidders.size == candidates.size, bidders.size <= walk_size

  var segments = [SegmentId(0); walk_size]
  for i, bidder in bidders {
    candidates[i].score =
      score_for(merit_of(@chains[bidder.cell]), @graph.grid.hits[bidder.hit].number)
    candidates[i].slots[0] = bidder.hit
    segments[i] = bidder.cell
  }

  // The slots past a chain's end are filled too, with hits that mean nothing.
  for slot in 1..layer_count {
    for i, edit candidate in candidates {
      candidate.slots[slot] = @graph.outer(segments[i])
      segments[i] = next_of(@chains[min(segments[i], @graph.cell_count)])
    }
  }
}
