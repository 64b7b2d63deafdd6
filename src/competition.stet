// One round of the competition for hits. Every candidate bids for all of its hits, each hit goes to
// its best bidder, and a candidate wins if it gets them all.
import ./detector { layer_count }
import ./grid { HitIndex }

pub data Score {
  length: u8 where it <= layer_count,  // How many hits it has.
  roughness: u16,                      // The sum of its links' roughness.
  hit_number: Int,                     // The number of the first hit that tells it from its rivals.
}

pub fn Score.beats(self, other: Score) -> Bool {
  claim result
    == ((-Int(@length), @roughness, @hit_number)
      < (-Int(other.length), other.roughness, other.hit_number))

  if @length != other.length { return @length > other.length }
  if @roughness != other.roughness { return @roughness < other.roughness }
  @hit_number < other.hit_number
}

// A chain of hits that could become a track. Its hits fill the first `score.length` slots.
//
// Each hit only offers its best chain, so a better one may run through a candidate's hits without
// bidding for them. The candidate then has to wait: it bids, but it can't win. If it could, a track
// whose inner hits lean toward a neighbor for one round would be cut in two.
pub data Candidate {
  score: Score = Score { length: 0, roughness: 0, hit_number: 0 },
  slots: [HitIndex; layer_count] = [0; layer_count],
  must_wait: Bool = false,
}

pub fn Candidate.hits(self) -> [HitIndex] { @slots[..@score.length] }

spec fn share_a_hit(a: Candidate, b: Candidate) -> Bool {
  any hit in a.hits() { b.hits().has(hit) }
}

// Returns the indexes of the candidates that win.
pub fn winners(candidates: [Candidate], hit_count: Size) -> List<Int> {
  claim every winner in result {
    0 <= winner < candidates.size and not candidates[winner].must_wait
  }

  // Nobody wins a hit that a better candidate wants.
  claim every winner in result {
    every rival in candidates {
      if share_a_hit(candidates[winner], rival) { not rival.score.beats(candidates[winner].score) }
    }
  }

  // No hit goes to two winners.
  claim every a in result {
    every b in result {
      if a != b { not share_a_hit(candidates[a], candidates[b]) }
    }
  }

  // A candidate that beats all of its rivals wins, unless it has to wait.
  claim every index, own in candidates {
    if not own.must_wait and beats_all_rivals(candidates, index) { result.has(index) }
  }

  // Who wins doesn't depend on the order of the candidates, if each has a hit number of its own.
  claim if have_own_numbers(candidates) {
    every index, own in candidates { result.has(index) == deserves_to_win(own, candidates) }
  }

  bidders = best_bidders(candidates, hit_count)
  var won = List<Int>()
  for index, candidate in candidates {
    if candidate.must_wait { continue }
    if candidate.hits().all(hit => bidders[hit] == index + 1) { won.push(index) }
  }

  won
}

spec fn have_own_numbers(candidates: [Candidate]) -> Bool {
  every later, own in candidates {
    every earlier in 0..later { candidates[earlier].score.hit_number != own.score.hit_number }
  }
}

spec fn deserves_to_win(own: Candidate, all: [Candidate]) -> Bool {
  not own.must_wait and every rival in all {
    if share_a_hit(own, rival) { not rival.score.beats(own.score) }
  }
}

spec fn beats_all_rivals(candidates: [Candidate], own: Int) -> Bool {
  every index, rival in candidates {
    if index != own and share_a_hit(candidates[own], rival) {
      candidates[own].score.beats(rival.score)
    }
  }
}

// Returns the index of each hit's best bidder plus one, or 0 if it has none.
fn best_bidders(candidates: [Candidate], hit_count: Size) -> List<u32> {
  claim result.size == hit_count and are_bidders(result, candidates)
  claim every candidate in candidates {
    is_matched(result, candidates, candidate.hits(), candidate.score)
  }

  var bidders = List.filled(hit_count, u32(0))
  for index, candidate in candidates {
    for hit in candidate.hits() {
      rival = Int(bidders[hit]) - 1
      if rival < 0 or candidate.score.beats(candidates[rival].score) {
        bidders[hit] = u32(index + 1)
      }
    }
  }

  bidders
}

// Whoever holds a hit has bid for it.
spec fn are_bidders(bidders: [u32], candidates: [Candidate]) -> Bool {
  every hit, bidder in bidders {
    if bidder > 0 {
      bidder <= candidates.size and any own in candidates[bidder - 1].hits() { own == hit }
    }
  }
}

// Each of these hits is held by a candidate that's at least as good as `score`.
spec fn is_matched(
  bidders: [u32],
  candidates: [Candidate],
  hits: [HitIndex],
  score: Score,
) -> Bool {
  every hit in hits {
    hit < bidders.size
      and 0 < bidders[hit] <= candidates.size
      and not score.beats(candidates[bidders[hit] - 1].score)
  }
}

// A tail is another candidate without its first hit. It needn't bid, since that changes no one's
// fate.
pub proof fn outbid_tail_changes_nothing(
  own: Candidate,
  before: [Candidate],
  tail: Candidate,
  after: [Candidate],
  whole: Candidate,
) {
  require (before + after).has(whole), whole.score.length > 0, tail.hits() == whole.hits()[1..]
  claim deserves_to_win(own, before + [tail] + after) == deserves_to_win(own, before + after)

  // Whoever the tail would hold off, the whole chain holds off too.
  prove if share_a_hit(own, tail) { share_a_hit(own, whole) and whole.score.beats(tail.score) }
}
