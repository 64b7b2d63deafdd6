// Parses a piece of a file of hits, which is as many whole lines as one thread takes at once.
must not panic

import ./detector { Hit, Layer, Layers, layer_count }
import ./hit_line { Problem, parse_line }
import ./skipping { SkipCount }
import ./usual_lines { Block }

pub type Piece {
  pub readonly hits: Layers,

  // For each line, the layer of its hit, or none if it gave no hit. A layer's hits are kept in the
  // order of their lines, so this is enough to find a hit's line again.
  pub readonly line_layers: List<Layer?> = [],
}
  claim every layer in 0..layer_count { count_on(@line_layers, layer) == @hits.points[layer].size }

pub spec fn count_on(lines: [Layer?], layer: Int) -> Int {
  lines.count(line => line is some(own) and own == layer)
}

// A layer has a tenth of the lines, which take about 22 bytes. This leaves room for a few more.
const usual_bytes_per_point = 190

// Returns one that has no lines yet.
fn Piece.new(text_size: Size) -> Piece {
  var hits = Layers {}
  for edit points in hits.points { points.reserve_exact(text_size / usual_bytes_per_point) }

  Piece { hits }
}

pub fn Piece.line_count(self) -> Size { @line_layers.size }

pub fn Piece.into_hits(take self) -> Layers { take @hits }

fn Piece.add_line(edit self, hit: Hit?) {
  @line_layers.push(hit?.layer)
  if hit is some(found) { @hits.add(found) }
}

// Adds the lines that `block.split` took, or adds none and returns false if one of them is bad.
fn Piece.add_usual_lines(edit self, edit block: Block, count: usual_lines.Count) -> Bool {
  if not block.add_to(edit @hits, count) { return false }
  for layer in block.layers[..count] { @line_layers.push(layer) }

  true
}

pub data Parsed {
  piece: Piece,
  skipped_count: SkipCount,
  problem: Problem? = none,  // If a line is refused, `piece` ends just before it.
}

pub fn parse_piece(text: [u8], max_skipped: SkipCount) -> Parsed {
  claim result.skipped_count <= max_skipped
  claim result.problem is not none or are_bad_lines_skipped(result.skipped_count)

  var piece = Piece(text.size), skipped_count: SkipCount = 0, block = Block(), at: Size = 0
  while at < text.size {
    (count, end) = block.split(text, at)
    if count > 0 and piece.add_usual_lines(edit block, count) {
      at = end
      continue
    }

    // These lines are unusual, or one of them is wrong.
    loop {
      invariant are_bad_lines_skipped(skipped_count)

      (line, _) = text[at..].cut('\n')
      hit = parse_line(line) catch mistake {
        problem = skipping.refusal(mistake, line.size, max_skipped - skipped_count)
        if problem is not none { return Parsed { piece, skipped_count, problem } }
        skipped_count += 1
        none
      }

      piece.add_line(hit)
      at += line.size + 1
      if at >= end { break }
    }
  }

  Parsed { piece, skipped_count }
}

// Each line that was found to be bad is short, and there's a count of skipped lines to show for it.
spec fn are_bad_lines_skipped(skipped_count: Int) -> Bool {
  every parse_line(line) failed _ { line.size <= 256 and skipped_count > 0 }
}
