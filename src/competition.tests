fn candidate(hits: [HitIndex], roughness: u16, hit_number: Int) -> Candidate {
  var slots = [HitIndex(0); layer_count]
  slots[..hits.size].copy_from(hits)
  Candidate { score: Score { length: u8(hits.size), roughness, hit_number }, slots }
}

test "the longer wins, then the smoother, then the lower hit number" {
  (better, worse) = each(
    (candidate([1, 2, 3], 900, 9), candidate([3, 4], 0, 1)),
    (candidate([1, 2], 5, 9), candidate([2, 3], 6, 1)),
    (candidate([1, 2], 5, 1), candidate([2, 3], 5, 2)),
  )
  expect winners([better, worse], 5) == [0]
  expect winners([worse, better], 5) == [1]
}

test "a candidate waits for a better rival, even one that loses this round" {
  in_a_row = [candidate([0, 1], 1, 0), candidate([1, 2], 2, 1), candidate([2, 3], 3, 2)]
  expect winners(in_a_row, 4) == [0]
}

test "a candidate that has to wait holds off a weaker rival, and doesn't win" {
  waiting = Candidate { ..candidate([0, 1], 1, 0), must_wait: true }
  expect winners([waiting, candidate([1, 2], 2, 1)], 3).is_empty()
}

type FewHits = u32 where it < 12

test "the winners are those that beat every candidate that they share a hit with" (
  bids: List<([FewHits; 3], Bool, Bool)>,
) {
  var all = List<Candidate>()
  for (hits, is_short, is_rough) in bids {
    all.push(candidate(hits[Int(is_short)..].map(hit => HitIndex(hit)), u16(is_rough), -all.size))
  }

  won = winners(all, 12)
  for index, own in all {
    is_beaten = all.any(
      rival => rival.score.beats(own.score) and rival.hits().any(hit => own.hits().has(hit))
    )
    expect won.count(winner => winner == index) == Int(not is_beaten)
  }
}
