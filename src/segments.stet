// The segments that a thread has found lately. A segment joins a hit to one that's one or two
// layers further out.
import ./grid { HitIndex }

// A hit with more partners than this on one layer is joined to none of them. Without a limit, hits
// that pile up in one spot would take cubic time.
pub const max_partners = 64

// Nor is it joined to a layer where it would have to look through more hits than this, which would
// take quadratic time. In an ordinary collision it looks through a few dozen.
pub const max_examined = 2048

// The lists have at least this many spare items, so vector code can read past the last segment.
pub const row_size = 32

// Stands in for the curvature of a pair of hits that turned out not to be a segment. It's far from
// any real curvature, and saves closing the gap.
pub const void: i16 = 32_767

// Says whether `value` is from `low` to `low + width`, in wrapping arithmetic.
pub inline fn is_within(value: i16, low: i16, width: u16) -> Bool {
  u16.wrap(value -% low) <= width
}

// The positions of each byte's set bits.
pub const set_bits: [[u16; 8]; 256] = set_bits_by_byte()

fn set_bits_by_byte() -> [[u16; 8]; 256] {
  var all = [[u16(0); 8]; 256]
  for byte, edit places in all {
    var count = 0
    for bit in 0..8 {
      if (byte >> bit) & 1 == 0 { continue }
      places[count] = u16(bit)
      count += 1
    }
  }

  all
}

// A segment is a position in the first three lists. Those of one hit come together.
//
// Only the low 16 bits of a slope are kept. Two segments that meet at a hit both point to the
// collision, so the difference between their slopes still fits.
pub data Segments {
  curvatures: List<i16> = [],
  slopes: List<i16> = [],
  outers: List<HitIndex> = [],
  size: Size = 0,
  dropped: Size = 0,  // How many segments have been dropped from the front of the lists.
  starts: List<u32>,  // For each hit, where its segments started before any were dropped.
  counts: List<u8>,
}

pub fn Segments.new(hit_count: Size) -> Segments {
  var segments = Segments { starts: List.filled(hit_count, 0), counts: List.filled(hit_count, 0) }

  // That's enough for an ordinary collision, which saves copying them as they grow.
  segments.curvatures.reserve_exact(hit_count)
  segments.slopes.reserve_exact(hit_count)
  segments.outers.reserve_exact(hit_count)
  segments
}

// Returns the position of a hit's first segment, and the position after its last.
pub inline fn Segments.range(self, hit: Int) -> (Int, Int) {
  start = Int(@starts[hit]) - @dropped
  (start, start + @counts[hit])
}

pub inline fn Segments.set_range(edit self, hit: Int, start: Int, end: Int) {
  @starts[hit] = u32(start + @dropped)
  @counts[hit] = u8(end - start)
}

pub fn Segments.make_room(edit self, count: Size) {
  needed = @size + count + row_size
  @curvatures.grow_to(needed, 0)
  @slopes.grow_to(needed, 0)
  @outers.grow_to(needed, 0)
}

pub fn Segments.drop_first(edit self, count: Size) {
  if count == 0 { return }
  @size -= count
  @dropped += count
  @curvatures.copy_items(count, 0, @size)
  @slopes.copy_items(count, 0, @size)
  @outers.copy_items(count, 0, @size)
}
