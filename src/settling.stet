// The fixed rounds in which candidates compete for hits, and the winners become tracks.
import ./automaton { Automaton }
import ./competition { Candidate }
import ./ledger { Entry, Ledger }

pub const round_count = 16

// In each round the winners take their hits, and chains regrow through what's left. Returns how
// many candidates remain after the last round.
pub fn settle(take automaton: Automaton, edit ledger: Ledger, rounds: Size) -> Int {
  claim ledger.layers == old ledger.layers

  var offers = automaton.grow()
  for _ in 0..rounds {
    candidates = offers.candidates
    if candidates.is_empty() { break }
    for winner in competition.winners(candidates, ledger.layers.size) {
      Candidate { slots, score, .. } = candidates[winner]
      ledger.award(Entry { slots, length: score.length, roughness: score.roughness })
    }

    offers = automaton.regrow(hit => ledger.is_free(hit))
  }

  offers.count
}
