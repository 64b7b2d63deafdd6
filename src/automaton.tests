import random
import ./detector { Hit }
import ./model
import ./samples { grid_of, jet, patch, piled_jet, tangle, trail }
import ./sectors
import ./simulation { Particle }

const particle = Particle { direction: 0.97, curvature: 1.5, vertex_z: 3000.0, slope: -0.8 }

// Takes away each list of hits in turn, and returns the hit numbers of the last candidates, and
// how many chains were offered.
fn offers_after(hits: [Hit], losses: [List<Int>]) -> (List<List<Int>>, Int) {
  grid = grid_of(hits)
  var automaton = Automaton(grid, sectors.search(grid, 1).batches), lost = List<Int>()
  var found = automaton.grow()
  for loss in losses {
    lost.extend(loss)
    found = automaton.regrow(hit => not lost.has(grid.hits[hit].number))
  }

  (found.candidates.map(it => it.hits().map(hit => grid.hits[hit].number)).sorted(), found.count)
}

fn candidates_after(hits: [Hit], losses: [List<Int>]) -> List<List<Int>> {
  offers_after(hits, losses).0
}

test "each hit offers its longest chain, if that has five hits, but the end of another needn't bid" {
  expect offers_after(trail(particle)[3..], []) == ([[3, 4, 5, 6, 7, 8, 9]], 3)
  expect offers_after(trail(particle), []) == ([[0, 1, 2, 3, 4, 5, 6, 7, 8, 9]], 6)
}

test "chains regrow around a lost hit, but not around two in a row" {
  expect candidates_after(trail(particle), [[5]])[0] == [0, 1, 2, 3, 4, 6, 7, 8, 9]
  expect candidates_after(trail(particle), [[5], [6]]) == [[0, 1, 2, 3, 4]]
  expect candidates_after(trail(particle), [[5], [6], [0]]).is_empty()
}

test "at a fork, a chain takes the smoother way, and then the lower number" {
  layer = each(1..5)
  hits = trail(particle, 10)[..5]
  var forked: List<Int> = [10, 11, 12, 13, 14]
  rough = Hit { ..hits[layer], number: 0, z: hits[layer].z + 100 }
  expect candidates_after(hits + [rough], []) == [forked]
  expect candidates_after(hits + [Hit { ..hits[layer], number: 99 }], []) == [forked]

  forked[layer] = 0
  expect candidates_after(hits + [Hit { ..hits[layer], number: 0 }], []) == [forked]
}

// Loses a tenth of the hits three times over, and compares each round's offers with the model's.
fn expect_offers_of_model(hits: [Hit], seed: Int) {
  var rng = random.new(seed)
  losses = List.filled_by(3, _ => hits.filter(_ => rng.chance(0.1)).map(hit => hit.number))
  grid = grid_of(hits)
  var automaton = Automaton(grid, sectors.search(grid, 1).batches)
  for round, expected in model.offers_after(hits, losses) {
    lost = Set.of(losses[..round].flatten())
    offers = if round == 0 {
      automaton.grow()
    } else {
      automaton.regrow(hit => not lost.has(grid.hits[hit].number))
    }

    found = offers.candidates.map(candidate => {
      numbers = candidate.hits().map(hit => grid.hits[hit].number)
      expect candidate.score.hit_number == numbers[0]
      (model.Chain { numbers, roughness: candidate.score.roughness }, candidate.must_wait)
    })

    // `competition.outbid_tail_changes_nothing` says why these are the ones to leave out.
    bidding = expected.filter(
      ((chain, _)) => not expected.any(((whole, _)) => whole.numbers[1..] == chain.numbers)
    )
    expect found.sorted_by(it => it.0.numbers[0]) == bidding.sorted_by(it => it.0.numbers[0])
    expect expected.all(offer => offer.1 or bidding.has(offer))
    expect offers.count == expected.size
  }
}

test "a jet's candidates have the model's hits, scores and marks" (seed: Int) {
  expect_offers_of_model(jet(seed), seed)
  expect_offers_of_model(tangle(seed), seed)
}

test "crowded hits' candidates have the model's hits, scores and marks" {
  set_time_limit(120s)
  seed = each(0..4)
  expect_offers_of_model(patch(seed), seed)
  expect_offers_of_model(piled_jet(seed), seed)
}

test "an ordinary track is lengthened the quick way" {
  grid = grid_of(trail(particle))
  var automaton = Automaton(grid, sectors.search(grid, 1).batches)
  _ = automaton.grow()

  Automaton { graph, groups, chains } = automaton
  size = groups[0].inners.size
  var own = List.filled(size, Chain(0))
  expect lengthen_quickly(groups[0].links, graph.outers[..size], graph, edit own, chains[size..])
  expect size == 2 and own == chains[..size]
}
