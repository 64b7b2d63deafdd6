// Why a sector only needs a margin of its neighbors' hits.
part of sectors

import ../detector { Point }
import ../grid { bin_count, bin_width }
import ../span { Gap, Span, max_gap }

// A segment that starts in a column ends there, or in the margin on either side. So a link only
// needs segments that its own sector finds.
pub proof fn segment_ends_within_margin(layer: Layer, gap: Gap, start: Point, end: Point) {
  require layer + gap < layer_count, Span(layer, gap).shape(start, end) is not none

  spec first_bin = bin_of(start) / column_bins * column_bins
  claim (bin_of(end) - (first_bin - margin)).floor_mod(bin_count) < column_bins + 2 * margin
  claim margin <= column_bins

  prove is_margin_wide_enough
  prove fits_in_margin(layer, gap)
}

fn fits_in_margin(layer: Int, gap: Gap) -> Bool { Span(layer, gap).max_turn <= margin * bin_width }

const is_margin_wide_enough: Bool = every gap in 1..=max_gap {
  every layer in 0..layer_count - gap { fits_in_margin(layer, gap) }
}
