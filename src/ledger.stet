// The record of which hits belong to which track. Every track gets into the result through
// `Ledger.award`, so the rules below hold whatever the search proposes.
import ./automaton { min_track_length }
import ./detector { Layer, layer_count }
import ./grid { HitIndex }
import ./span { max_gap }

// Its hits fill the first `length` slots.
pub data Entry {
  slots: [HitIndex; layer_count],
  length: u8 where it <= layer_count,
  roughness: u16,
}

pub fn Entry.hits(self) -> [HitIndex] { @slots[..@length] }

// `layers` has each hit's layer.
pub type Ledger {
  pub readonly layers: [Layer],
  pub readonly tracks: List<Entry>,
  is_used: List<Bool>,
}
  claim @is_used.size == @layers.size
  // Each track moves outward, with at most one hit on a layer, and never skips two in a row.
  claim every track in @tracks { is_outward(@layers, track.hits()) }
  claim every track in @tracks { track.length >= 5 }
  // No hit belongs to two tracks.
  claim every later, track in @tracks {
    every earlier in 0..later {
      every hit in track.hits() { not @tracks[earlier].hits().has(hit) }
    }
  }
  // The hits that are marked as used are exactly those in a track.
  claim every hit in 0..@is_used.size { @is_used[hit] == is_in_a_track(@tracks, hit) }
  claim every hit: Int {
    hits_of(@tracks).count_of(hit) == Int(@is_used.get(hit) == true)
  }

// The hits of all the tracks, one after another.
pub spec fn hits_of(tracks: [Entry]) -> [Int] {
  tracks.flat_map(track => track.hits().map(hit => Int(hit)))
}

pub spec fn is_outward(layers: [Layer], track: [HitIndex]) -> Bool {
  (every hit in track { hit < layers.size })
    and every i in 1..track.size { 1 <= Int(layers[track[i]]) - layers[track[i - 1]] <= 2 }
}

spec fn is_in_a_track(tracks: [Entry], hit: Int) -> Bool {
  any track in tracks {
    any member in track.hits() { member == hit }
  }
}

pub fn Ledger.new(layers: [Layer]) -> Ledger {
  claim result.layers == layers and result.tracks.is_empty()

  Ledger { layers, tracks: [], is_used: List.filled(layers.size, false) }
}

pub fn Ledger.is_free(self, hit: HitIndex) -> Bool { not @is_used[hit] }

// Adds a track. It's a bug in the search if the track would break a rule, so that panics.
pub fn Ledger.award(edit self, take track: Entry) {
  require every hit in track.hits() { hit < @is_used.size and not @is_used[hit] }
  require every i in 1..track.hits().size {
    1 <= Int(@layers[track.hits()[i]]) - @layers[track.hits()[i - 1]] <= max_gap
  }

  require track.length >= min_track_length

  claim @tracks == old @tracks + [old track] and @layers == old @layers

  proof outward_hits_differ(@layers, track.hits())
  for hit in track.hits() { @is_used[hit] = true }

  @tracks.push(track)
}

pub fn Ledger.unused(self) -> List<Int> {
  // It lists every hit that's in no track, once, and nothing else.
  claim every hit in 0..@layers.size { result.has(hit) == not is_in_a_track(@tracks, hit) }
  claim every hit in result { 0 <= hit < @layers.size }
  claim every i in 1..result.size { result[i - 1] < result[i] }
  claim is_permutation(hits_of(@tracks) + result, range_list(0, @layers.size))

  var unused = List<Int>()
  for hit, is_used in @is_used {
    invariant every other: Int {
      unused.count_of(other) == Int(0 <= other < hit and not @is_used[other])
    }

    if not is_used { unused.push(hit) }
  }

  prove every hit in hits_of(@tracks) + unused + range_list(0, @layers.size) {
    range_list(0, @layers.size).count_of(hit) == Int(0 <= hit < @layers.size)
  }

  unused
}

proof fn outward_hits_differ(layers: [Layer], track: [HitIndex]) {
  require is_outward(layers, track)
  claim every hit: Int {
    track.map(own => Int(own)).count_of(hit) == Int(any own in track { own == hit })
  }

  prove every j in 0..track.size {
    every i in 0..j { layers[track[i]] < layers[track[j]] }
  }
}
