import sim
import tasks

// Hit `n` is on layer `n / 2`.
const layers: List<Layer> = List.filled_by(16, n => Layer(n / 2))

// Returns the unused hits after awarding each track.
fn unused_after(tracks: [List<HitIndex>]) -> List<Int> {
  var ledger = Ledger(layers)
  for track in tracks {
    var entry = Entry { slots: [0; layer_count], length: u8(track.size), roughness: 0 }
    entry.slots[..track.size].copy_from(track)
    ledger.award(entry)
  }

  ledger.unused()
}

test "the hits that no track has are unused" {
  expect unused_after([]) == List.filled_by(16, n => n)
  expect unused_after([[0, 2, 4, 6, 8], [1, 5, 7, 11, 13, 14]]) == [3, 9, 10, 12, 15]
}

test "a track that breaks a rule is never recorded" {
  sim.allow_panics(1)
  bad: List<HitIndex> = each(
    [1, 2, 5, 7, 9],     // It reuses a hit.
    [1, 3, 7, 10, 11],   // It stays on a layer.
    [1, 3, 5, 9, 7],     // It moves inward.
    [7, 9, 11, 15, 16],  // It invents a hit.
    [1, 3, 9, 11, 13],   // It skips two layers in a row.
    [1, 3, 5, 7],        // It's too short.
  )
  expect tasks.isolated(() => unused_after([[0, 2, 4, 6, 8], bad])) fails tasks.StopReport { .. }
}
