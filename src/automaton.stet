// The cellular automaton. Its cells are the segments that a link starts with, and a cell's state is
// the best chain that starts with it. In each step, all the cells of one layer lengthen their
// neighbors' chains by a link. The steps move inward, so those neighbors have already settled. A
// thread only writes its own batch's cells, so chains cross sector boundaries without any pieces to
// merge.
import hint
import parallel
import ./competition { Candidate, Score }
import ./detector { Layer, layer_count }
import ./grid { Grid, HitIndex }

// Shorter chains are too often made of unrelated hits.
pub const min_track_length = 5

// A batch has at most this many hits, so that 16 bits can number their cells.
pub const max_batch_size = 512

// Leads from one of a batch's cells to a segment that continues it. At first, `next` is the hit
// where that segment ends. The automaton changes it to the segment's SegmentId.
pub data Link { next: u32, cell: u16, roughness: u16 }

// The cells and links that start at some consecutive hits of one layer, in order of those hits.
pub data Batch {
  layer: Layer,
  first_hit: HitIndex,
  inners: List<u16> = [],       // Each cell's inner hit, counting from `first_hit`.
  outers: List<HitIndex> = [],  // Each cell's outer hit.
  links: List<Link> = [],
}

// A cell's position among all the cells. A segment that no link starts with can only end a chain,
// so it has no cell. Its id is the number of cells plus its outer hit.
type SegmentId = u32

// Each link adds `link_merit` less its roughness, so the longer chain has the greater merit, and
// then the smoother. A chain with no links has none, and its `next` means nothing.
data Chain { merit: u32 = 0, next: SegmentId = 0 }

const link_merit = 1 << 16

fn Chain.length(self) -> Int { 2 + Int(@merit).ceil_div(link_merit) }

fn Chain.roughness(self) -> Int { (@length() - 2) * link_merit - @merit }

// What the automaton reads and never changes.
type Graph {
  grid: read Grid,
  cell_count: u32,
  outers: List<HitIndex>,  // Each cell's outer hit, and then `search_width` spare items.
}

const search_width = 8

inline fn Graph.outer(self, segment: SegmentId) -> HitIndex {
  if segment < @cell_count { @outers[segment] } else { segment - @cell_count }
}

// Says which of two segments from one hit is preferred, if their chains have the same merit.
fn Graph.wins_tie(self, segment: SegmentId, rival: SegmentId) -> Bool {
  hint.no_inline()
  @grid.hits[@outer(segment)].number < @grid.hits[@outer(rival)].number
}

// A batch, as the automaton keeps it. It only has the links whose three hits are all still free.
type Group {
  layer: Layer,
  first_hit: HitIndex,
  first_cell: SegmentId,
  inners: List<u16>,
  links: List<Link>,
  leaders: List<Leader> = [],
}

// The best cell of a hit, with a chain that's long enough for a track.
data Leader { hit: HitIndex, cell: SegmentId, next: SegmentId }

pub type Automaton {
  graph: Graph,
  groups: List<Group>,
  chains: List<Chain>,  // The last one is always empty, and stands for the segments with no cell.
}

// The batches have to be in order of their hits.
pub fn Automaton.new(grid: Grid, take batches: List<Batch>) -> Automaton {
  cell_count = batches.sum(batch => batch.outers.size)
  var outers = List<HitIndex>(), groups = List<Group>()
  outers.reserve_exact(cell_count + search_width)
  for batch in take batches {
    Batch { layer, first_hit, inners, links, .. } = batch
    groups.push(Group { layer, first_hit, first_cell: SegmentId(outers.size), inners, links })
    outers.extend(batch.outers)
  }

  outers.grow_by(search_width, 0)
  graph = Graph { grid, cell_count: u32(cell_count), outers }
  starts = cell_starts(groups, graph)
  groups.parallel_each((_, edit group) => group.find_neighbors(graph, starts))
  Automaton { graph, groups, chains: List.filled(cell_count + 1, Chain {}) }
}

// The cells of hit `h` are `result[h]..result[h + 1]`.
fn cell_starts(groups: [Group], graph: Graph) -> List<SegmentId> {
  var starts = List.filled(graph.grid.hits.size + 1, SegmentId(0))
  bounds = groups.map(group => Int(group.first_hit)) + [starts.size]
  parallel.parts(edit starts, bounds, (index, edit own) => {
    for inner in groups[index].inners { own[inner] += 1 }

    var next = groups[index].first_cell
    for edit start in own { (start, next) = (next, next + start) }
  })

  starts
}

// Changes each link's `next` from a hit to a segment.
simd fn Group.find_neighbors(edit self, graph: Graph, starts: [SegmentId]) {
  middles = graph.outers[@first_cell..]
  for edit link in @links {
    middle = Int(middles[link.cell])
    (start, end) = (Int(starts[middle]), Int(starts[middle + 1]))
    last = link.next
    row = graph.outers[start..start + search_width]
    var matches = u32(1) << search_width
    for k in 0..search_width {
      matches |= if row[k] == last { u32(1) << k } else { 0 }
    }

    var cell = start + matches.trailing_zeros()
    if end - start > search_width {
      cell = start + (graph.outers[start..end].find(last) else end)
    }

    link.next = if cell < end { SegmentId.wrap(cell) } else { graph.cell_count + last }
  }
}

// Each hit offers the best chain that starts there, if it's long enough for a track. `count` counts
// those. `candidates` leaves out the ones that are another's chain without its first hit, since
// they can't win, and are outbid for all of their hits.
pub data Offers { candidates: List<Candidate>, count: Int }

// Grows chains from nothing. This is for the first round, when every hit is free.
pub fn Automaton.grow(edit self) -> Offers {
  for layer in reverse 0..layer_count { @step(Layer(layer)) }

  @offers()
}

// Grows them again, through the hits that are free. A hit that isn't must never become free again.
pub fn Automaton.regrow(edit self, is_free: pure fn(HitIndex) -> Bool) -> Offers {
  @groups.parallel_each((_, edit group) => group.drop_links(@graph, is_free))
  @grow()
}

fn Group.drop_links(edit self, graph: Graph, is_free: pure fn(HitIndex) -> Bool) {
  @links.retain(link => {
    is_free(@first_hit + @inners[link.cell])
      and is_free(graph.outers[@first_cell + link.cell])
      and is_free(graph.outer(link.next))
  })
}

fn Automaton.step(edit self, layer: Layer) {
  start = @groups.partition_point(group => group.layer < layer)
  end = @groups.partition_point(group => group.layer <= layer)
  first_settled = Int(@groups.get(end)?.first_cell else @graph.cell_count)
  bounds = @groups[start..end].map(group => Int(group.first_cell)) + [first_settled]
  leaders = @chains.edit_split(first_settled, (edit unsettled, edit settled) => {
    parallel.map_parts(edit unsettled, bounds, (index, edit own) => {
      group = @groups[start + index]
      group.lengthen(@graph, edit own, settled, first_settled)
      group.find_leaders(@graph, own)
    })
  })

  for index, found in take leaders { @groups[start + index].leaders = found }
}

// `settled` has the chains of the cells from `first_settled` on.
fn Group.lengthen(self, graph: Graph, edit own: [Chain], settled: [Chain], first_settled: Int) {
  own.fill(Chain {})
  for link in @links {
    rest = settled[min(link.next - first_settled, settled.size - 1)]
    chain = Chain { merit: rest.merit + (link_merit - u32(link.roughness)), next: link.next }
    best = own[link.cell]
    own[link.cell] = if chain.merit > best.merit { chain } else { best }
    if chain.merit == best.merit and graph.wins_tie(chain.next, best.next) {
      own[link.cell] = chain
    }
  }
}

fn Group.find_leaders(self, graph: Graph, own: [Chain]) -> List<Leader> {
  var leaders = List<Leader>()
  if @layer > layer_count - min_track_length or @links.is_empty() { return leaders }
  var best_merit = u32(0)
  for offset, chain in own {
    if chain.merit <= (min_track_length - 3) * link_merit { continue }
    leader = Leader {
      hit: @first_hit + @inners[offset],
      cell: @first_cell + u32(offset),
      next: chain.next,
    }

    if edit leaders.last() is some(best) and best.hit == leader.hit {
      if chain.merit > best_merit
          or (chain.merit == best_merit and graph.wins_tie(leader.cell, best.cell)) {
        best = leader
        best_merit = chain.merit
      }
    } else {
      leaders.push(leader)
      best_merit = chain.merit
    }
  }

  leaders
}

// What's known of a cell, as the leaders become candidates.
type Mark = plain | outbid | bidding | tail

fn Automaton.offers(self) -> Offers {
  var marks = List.filled(@chains.size, Mark.plain), bidders = List<Leader>(), count = 0
  for group in @groups {
    count += group.leaders.size
    for leader in group.leaders {
      marks[leader.next] = :outbid
      if marks[leader.cell] is :outbid { continue }
      marks[leader.cell] = :bidding
      bidders.push(leader)
    }
  }

  for tails in parallel.map(@groups, group => group.continuations(marks)) {
    for cell in tails { marks[cell] = :tail }
  }

  candidates = parallel.map(bidders, leader => @candidate(leader, marks[leader.cell] is :tail))
  Offers { candidates, count }
}

// Returns the bidding cells that the group's links lead to.
fn Group.continuations(self, marks: [Mark]) -> List<SegmentId> {
  var found = List<SegmentId>()
  for link in @links {
    if marks[min(Int(link.next), marks.size - 1)] is :bidding { found.push(link.next) }
  }

  found
}

fn Automaton.candidate(self, leader: Leader, is_tail: Bool) -> Candidate {
  chain = @chains[leader.cell]
  score = Score {
    length: u8(chain.length()),
    roughness: u16(chain.roughness()),
    hit_number: @graph.grid.hits[leader.hit].number,
  }

  var slots = [leader.hit; layer_count], segment = leader.cell
  for edit slot in slots[1..score.length - 1] {
    slot = @graph.outers[segment]
    segment = @chains[segment].next
  }

  slots[score.length - 1] = @graph.outer(segment)
  Candidate { score, slots, is_tail }
}
