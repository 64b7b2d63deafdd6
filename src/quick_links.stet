// Links a batch with vector instructions. It finds the same links as `link_hit`, and gives up if
// any hit might have too many.
part of links

import masks
import ./roughness { Tolerance }
import ./segments { is_within, max_partners, row_size, set_bits }

// Segments are linked this many at a time.
const block_size = 256

// It's too crowded for the quick way if a block has nearly this many links.
const link_capacity = 2048

data Block {
  // For each segment. Bit `k` is set if its `k`th successor is worth a closer look. The last bit
  // stands for all the successors from there on.
  matches: [u32; block_size] = [0; block_size],
  first_nexts: [u32; block_size] = [0; block_size],

  // The positions of the segments that have any matches, and then of those that have any links.
  matched: [u16; block_size + 8] = [0; block_size + 8],
  cell_segments: [u8; block_size] = [0; block_size],

  // What the block adds to its batch.
  links: [Link; link_capacity] = [Link { last: 0, cell: 0, roughness: 0 }; link_capacity],
  link_count: Size = 0,
  inners: [u16; block_size] = [0; block_size],
  outers: [HitIndex; block_size] = [0; block_size],
  cell_count: Size = 0,
}

// Fills `batch`, or returns false if a hit might have too many links.
fn Linker.link_quickly(
  edit self,
  segments: Segments,
  rules: Rules,
  first_hit: Int,
  end_hit: Int,
) -> Bool {
  claim @batch.first_hit == old @batch.first_hit and @batch.end_hit == old @batch.end_hit

  (first, end) = (segments.range(first_hit).0, segments.range(end_hit - 1).1)
  @inners.grow_to(end - first + row_size, 0)
  list_inners(segments.counts[first_hit..end_hit], edit @inners)
  @batch.inners.clear()
  @batch.outers.clear()
  @batch.links.clear()
  tolerance = Tolerance(@batch.layer)
  for start in first..end by block_size {
    size = min(end - start, block_size)
    @block.find_matches(segments, start, size, tolerance)
    if not @block.judge(
      segments,
      rules,
      start,
      @inners[start - first..][..size],
      u16(@batch.inners.size),
    ) {
      return false
    }

    @batch.inners.extend(@block.inners[..@block.cell_count])
    @batch.outers.extend(@block.outers[..@block.cell_count])
    @batch.links.extend(@block.links[..@block.link_count])
    if @batch.links.size > max_links * (end_hit - first_hit) { return false }
  }

  not may_be_crowded(@batch)
}

// Lists each segment's inner hit, counting from the first, given how many segments each hit has.
simd fn list_inners(counts: [u8], edit inners: [u16]) {
  var at: Size = 0
  for hit, count in counts {
    (inner, end) = (u16(hit), at + count)
    loop {
      edit row = inners[at..at + row_size]
      for k in 0..row_size { row[k] = inner }

      at += row_size
      if at >= end { break }
    }

    at = end
  }
}

// `first_bits[n]` has a bit for each of a hit's `n` segments that fits in a row.
const first_bits: List<u32> = List.filled_by(256, n => u32((1 << min(n, row_size)) - 1))

// Compares each of a block's segments with a row of its successors at once.
simd fn Block.find_matches(
  edit self,
  segments: Segments,
  first: Size,
  size: Size,
  tolerance: Tolerance,
) {
  require size <= block_size
  require segments.slopes.size == segments.curvatures.size,
    segments.counts.size == segments.starts.size

  // Anything is within the last lane's widths, so its bit is set if there's a successor there.
  var bend_widths = [2 * u16(tolerance.bend); row_size]
  var kink_widths = [2 * u16(tolerance.kink); row_size]
  for k in 0..row_size {
    bend_widths[k] |= if k == row_size - 1 { 0xffff } else { 0 }
  }

  for k in 0..row_size {
    kink_widths[k] |= if k == row_size - 1 { 0xffff } else { 0 }
  }

  var most_curvatures = [i16(0); block_size], most_slopes = [i16(0); block_size]
  for i, curvature in segments.curvatures[first..first + size] {
    most_curvatures[i] = curvature +% tolerance.bend
  }

  for i, slope in segments.slopes[first..first + size] { most_slopes[i] = slope +% tolerance.kink }

  if size < block_size { @matches.fill(0) }
  (dropped, last_start) = (u32(segments.dropped), segments.curvatures.size - row_size)
  for i, outer in segments.outers[first..first + size] {
    at = Int(segments.starts[outer] - dropped)
    if at > last_start { panic("a row is spare") }
    (curvature, slope) = (most_curvatures[i], most_slopes[i])
    near = masks.bitmask_x32(
      k => is_within(curvature, segments.curvatures[at + k], bend_widths[k])
        & is_within(slope, segments.slopes[at + k], kink_widths[k])
    )
    @matches[i] = near & first_bits[segments.counts[outer]]
    @first_nexts[i] = u32(at)
  }

  for i, curvature in segments.curvatures[first..first + size] {
    @matches[i] = if curvature == void { 0 } else { @matches[i] }
  }
}

// Makes links of the matches that are smooth enough. Returns false if there isn't room for them.
simd fn Block.judge(
  edit self,
  segments: Segments,
  rules: Rules,
  first: Size,
  inners: [u16],
  first_cell: u16,
) -> Bool {
  require inners.size <= block_size
  require segments.slopes.size == segments.outers.size,
    segments.curvatures.size == segments.outers.size

  // The segments that matched are listed first, so that the loop below has less to remember.
  var match_count: Size = 0
  for part in 0..block_size by 8 {
    var matched: u32 = 0
    for k in 0..8 {
      matched |= if @matches[part + k] != 0 { u32(1) << k } else { 0 }
    }

    for k in 0..8 { @matched[match_count + k] = set_bits[matched][k] | u16(part) }

    match_count += matched.count_ones()
  }

  (curvatures, slopes, outers) = (segments.curvatures[..], segments.slopes[..], segments.outers[..])
  var link_count: Size = 0, cell_count: Size = 0
  for position in @matched[..match_count] {
    i = u8(position)
    (lead, outer) = (rules.lead(segments, first + i), outers[first + i])
    if link_count > link_capacity - 2 * max_partners { return false }

    first_next = Int(@first_nexts[i])
    (cell, count_before) = (u16(first_cell + cell_count), link_count)
    var nexts = @matches[i]
    loop {
      next = first_next + nexts.trailing_zeros()
      last = outers[next]
      roughness = lead.roughness(last, curvatures[next], slopes[next])

      // A link that's too rough, and may not fit in 16 bits, is overwritten by the next.
      @links[link_count] = Link { last, cell, roughness: u16.wrap(roughness) }
      link_count += Int(roughness <= max_roughness)
      nexts = u32(masks.clear_first_set_bit(nexts))
      if nexts == 0 { break }
    }

    if @matches[i] >> (row_size - 1) != 0 {
      for next in first_next + row_size..first_next + segments.counts[outer] {
        roughness = lead.roughness(outers[next], curvatures[next], slopes[next])
        if roughness > max_roughness { continue }
        @links[link_count] = Link { last: outers[next], cell, roughness: u16(roughness) }
        link_count += 1
      }
    }

    @cell_segments[cell_count] = i
    cell_count += Int(link_count > count_before)
  }

  (@link_count, @cell_count) = (link_count, cell_count)
  own_outers = outers[first..first + inners.size]
  for index, i in @cell_segments[..@cell_count] {
    (@inners[index], @outers[index]) = (inners[i], own_outers[i])
  }

  true
}

spec fn are_from_one_hit(batch: Batch, first: Int, end: Int) -> Bool {
  require 0 <= first < end <= batch.links.size

  every i in first..end {
    batch.inners.get(batch.links[i].cell) == batch.inners.get(batch.links[first].cell)
  }
}

// Looks at a sample of the links, which is dense enough to notice any hit with too many.
fn may_be_crowded(batch: Batch) -> Bool {
  claim every first in 0..batch.links.size - max_links {
    if are_from_one_hit(batch, first, first + max_links + 1) { result }
  }

  step = max_links / 4
  for i in 0..batch.links.size - 3 * step by step {
    if batch.inners[batch.links[i].cell] == batch.inners[batch.links[i + 3 * step].cell] {
      return true
    }
  }

  false
}
