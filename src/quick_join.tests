import ./detector { Angle, Hit, Layer, Z }
import ./plain_join
import ./samples { edges_of_reach, grid_of, patch, rotated }
import ./span { highest_z, lowest_z }

// Returns the segments of a strip's hits, as their hits, curvatures and slopes.
fn listed(grid: Grid, strip: Strip, found: Segments) -> List<(Int, HitIndex, i16, i16)> {
  var all = List<(Int, HitIndex, i16, i16)>()
  (first, end) = grid.range(strip)
  for hit in first..end {
    (start, stop) = found.range(hit)
    for at in start..stop {
      if found.curvatures[at] == void { continue }
      all.push((hit, found.outers[at], found.curvatures[at], found.slopes[at]))
    }
  }

  all.sorted()
}

// Also expects that the quick way doesn't give up. Returns how many segments there are.
fn expect_same_as_plain(grid: Grid, strip: Strip, edit joiner: Joiner) -> Int {
  var quick = Segments(grid.hits.size), plain = Segments(grid.hits.size)
  expect joiner.join(grid, strip, edit quick)
  expect plain_join.join(grid, strip, edit plain) == 0
  expect listed(grid, strip, quick) == listed(grid, strip, plain)
  listed(grid, strip, quick).size
}

test "a crowded patch has the plain segments" {
  grid = grid_of(patch(each(0..3)))
  var joiner = Joiner {}, count = 0
  for column in -3..3 {
    for layer in reverse 0..layer_count {
      count += expect_same_as_plain(grid, Strip(column, layer), edit joiner)
    }
  }

  expect count > 2000
}

test "the rough test passes the pairs at the edges of a hit's reach" (
  angle: Angle,
  z: Z,
  turn: u16,
) {
  for gap in 1..=max_gap {
    for layer in 0..layer_count - gap {
      inner = Hit { number: 0, layer: Layer(layer), angle, z }
      hits = edges_of_reach(inner, gap, [turn % Span(layer, gap).max_turn])
      strip = Strip(angle / (column_bins * bin_width), layer)
      var joiner = Joiner {}
      _ = expect_same_as_plain(grid_of(hits), strip, edit joiner)
    }
  }
}

test "the rough test has enough slack at every turn" {
  set_time_limit(120s)
  gap = each(1..=max_gap)
  for layer in 0..layer_count - gap {
    parabola = parabolas[layer][gap - 1]
    var zs = [Z(0); row_size]
    for k in 0..row_size { zs[k] = Z(48_387 * k - 750_000) }

    targets = Targets(zs, parabola)
    for turn, bend in Span(layer, gap).bends() {
      for k in turn % 4..row_size by 4 {
        for z in [lowest_z(zs[k], bend.reach), highest_z(zs[k], bend.reach)] {
          if z.abs() > half_length { continue }
          height = i16(z >> height_bits)
          bowed = height - high_product(square_of(doubled(turn)), targets.bows[k])
          expect is_within(bowed, targets.lows[k], targets.widths[k])
          expect targets.first_buckets[k] <= bucket_of(height) <= targets.last_buckets[k]
        }
      }
    }
  }
}

type Length = i32 where 50_000 <= it <= 130_000
type Rise = i32 where -400_000 <= it <= 400_000

test "a slope is the exact quotient" (rise: Rise, length: Length) {
  expect slope_of(rise, length) == Int(rise) * slope_scale / length
  expect slope_of(3 * length, length) == 3 * slope_scale
  expect slope_of(3 * length - 1, length) == (3 * Int(length) - 1) * slope_scale / length
}
