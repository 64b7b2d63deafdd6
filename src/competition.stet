// One round of the competition for hits. Every candidate bids for all of its hits, each hit goes to
// its best bidder, and a candidate wins if it gets them all.
import ./detector { layer_count }
import ./grid { HitIndex }

pub data Score {
  length: u8 where it <= layer_count,  // How many hits it has.
  roughness: u16,                      // The sum of its links' roughness.
  hit_number: Int,                     // The number of the first hit that tells it from its rivals.
}

pub fn Score.beats(self, other: Score) -> Bool {
  claim result
    == ((-Int(@length), @roughness, @hit_number)
      < (-Int(other.length), other.roughness, other.hit_number))

  if @length != other.length { return @length > other.length }
  if @roughness != other.roughness { return @roughness < other.roughness }
  @hit_number < other.hit_number
}

// A chain of hits that could become a track. Its hits fill the first `score.length` slots.
//
// A tail is a chain that could still be lengthened inward. It bids, so that nothing weaker takes
// its hits, but it can't win. If it could, a track whose inner hits lean toward a neighbor for one
// round would be cut in two.
pub data Candidate { score: Score, slots: [HitIndex; layer_count], is_tail: Bool = false }

pub fn Candidate.hits(self) -> [HitIndex] { @slots[..@score.length] }

// Returns the indexes of the candidates that win. No two candidates may have the same score.
pub fn winners(candidates: [Candidate], hit_count: Size) -> List<Int> {
  var best_bidders = List<u32?>.filled(hit_count, none)
  for index, candidate in candidates {
    for hit in candidate.hits() {
      if best_bidders[hit] is some(rival) and not candidate.score.beats(candidates[rival].score) {
        continue
      }

      best_bidders[hit] = u32(index)
    }
  }

  var won = List<Int>()
  for index, candidate in candidates {
    if candidate.is_tail { continue }
    if candidate.hits().all(hit => best_bidders[hit] == u32(index)) { won.push(index) }
  }

  won
}
