// What's true of the tables. The build works it out, since they're too large for a proof to.
part of span

pub fn Span.is_sound(self) -> Bool {
  0 <= @max_turn < 8000
    and 0 <= @first_bend < tables.bends.size - @max_turn
    and @bends()[0].curvature == 0
}

const are_spans_sound: Bool = every gap in 1..=max_gap {
  every layer in 0..layer_count - gap { Span(layer, gap).is_sound() }
}

pub proof fn span_is_sound(layer: Layer, gap: Gap) {
  require layer + gap < layer_count
  claim Span(layer, gap).is_sound()

  prove are_spans_sound
}
