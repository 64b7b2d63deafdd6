// The curvature and the two lengths of the circle through the center and two hits.
fn circle(inner: Int, outer: Int, turn: Int) -> (F64, F64, F64) {
  (r1, r2) = (1e5 + 5e4 * F64(inner), 1e5 + 5e4 * F64(outer))
  if turn == 0 { return (0.0, r1, r2 - r1) }

  // Its center is at (r1 / 2, center_y).
  angle = (F64(turn) / 1000.0).to_radians()
  center_y = (r2 - r1 * angle.cos()) / (2.0 * angle.sin())
  size = (r1 * r1 / 4.0 + center_y * center_y).sqrt()
  lead_in = 2.0 * size * (r1 / (2.0 * size)).asin()
  (1e10 / size, lead_in, 2.0 * size * (r2 / (2.0 * size)).asin() - lead_in)
}

test "every bend agrees with a circle that's drawn in floating point, up to 2.15 / m" {
  for gap in 1..=2 {
    for layer in 0..10 - gap {
      span = Span(layer, gap)
      for turn, bend in span.bends() {
        (curvature, lead_in, length) = circle(layer, layer + gap, turn)
        expect (F64(bend.curvature) - curvature).abs() < 1.5
        expect (F64(bend.length) - length).abs() < 3.0
        expect (F64(bend.reach) - 32_768.0 * length / lead_in).abs() < 2.0
      }

      expect circle(layer, layer + gap, span.max_turn).0 < 21_501.5
      expect circle(layer, layer + gap, span.max_turn + 1).0 > 21_499.5
    }
  }
}
