// What a step of the automaton has to do, whether it goes the quick way or the plain one.
part of automaton

// Each cell's chain is empty or comes from one of its links, and none of them offers more merit.
spec fn are_best(
  own: [Chain],
  links: [Link],
  middles: [HitIndex],
  graph: Graph,
  settled: [Chain],
) -> Bool {
  (every link in links {
    link.cell < own.size and merit_by(link, middles, graph, settled) <= merit_of(own[link.cell])
  })
    and every cell, chain in own {
      chain == 0 or any link in links {
        link.cell == cell and is_offer(chain, link, middles, graph, settled)
      }
    }
}

spec fn is_empty(chains: [Chain]) -> Bool {
  every chain in chains { chain == 0 }
}

spec fn is_offer(
  chain: Chain,
  link: Link,
  middles: [HitIndex],
  graph: Graph,
  settled: [Chain],
) -> Bool {
  next_of(chain) == next_by(link, middles, graph)
    and merit_of(chain) == merit_by(link, middles, graph, settled)
}

// The segment that a link leads to.
spec fn next_by(link: Link, middles: [HitIndex], graph: Graph) -> Int {
  middle = Int(middles.get(link.cell) else 0)
  (start, end) = (Int(graph.starts.get(middle) else 0), Int(graph.starts.get(middle + 1) else 0))
  if start <= end <= graph.outers.size
      and graph.outers[start..end].find(link.last) is some(offset) {
    start + offset
  } else {
    graph.cell_count + Int(link.last)
  }
}

// The merit of that segment's chain, with the link in front of it.
spec fn merit_by(link: Link, middles: [HitIndex], graph: Graph, settled: [Chain]) -> Int {
  at = min(next_by(link, middles, graph), graph.cell_count) - (graph.cell_count + 1 - settled.size)
  merit_of(settled.get(at) else 0) + link_merit - Int(link.roughness)
}

// A link adds one hit and its own roughness to a score, and more merit is always a better score.
pub proof fn merit_is_score(merit: u32, rival: u32, roughness: u16) {
  require merit <= 7 * link_merit, rival <= 8 * link_merit

  spec score = score_for(merit, 0)
  claim (merit > rival) == score.beats(score_for(rival, 0))
  spec longer = score_for(merit + u32(link_merit - Int(roughness)), 0)
  claim if Int(score.roughness) + roughness < link_merit {
    longer.length == score.length + 1 and longer.roughness == Int(score.roughness) + roughness
  }
}
