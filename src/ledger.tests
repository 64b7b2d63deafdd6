import sim
import tasks

const layers: List<Layer> = [0, 0, 1, 1, 2, 2]

// Returns the unused hits after awarding each track.
fn unused_after(tracks: [List<HitIndex>]) -> List<Int> {
  var ledger = Ledger(layers)
  for track in tracks {
    var entry = Entry { slots: [0; layer_count], length: u8(track.size), roughness: 0 }
    entry.slots[..track.size].copy_from(track)
    ledger.award(entry)
  }

  ledger.unused()
}

test "the hits that no track has are unused" {
  expect unused_after([]) == [0, 1, 2, 3, 4, 5]
  expect unused_after([[0, 2, 5], [1, 4]]) == [3]
}

test "a track that reuses a hit, stays on a layer or moves inward is never recorded" {
  sim.allow_panics(1)
  bad: List<HitIndex> = each([1, 2], [4, 5], [4, 3], [3, 6])
  expect tasks.isolated(() => unused_after([[0, 2], bad])) fails tasks.StopReport { .. }
}
