# Notes

## Rules that must always hold
1. Each hit is listed exactly once, in one track or as unused, and none is invented.
2. A track moves outward, with at most one hit on each layer.
3. A track that crosses a sector boundary appears once, and whole. The limits on the search may leave
   a track short or in two pieces, but `find` never exits with 0 after a search that they cut short.
4. When candidates want the same hit, the longer wins, then the smoother, then the one with the
   lower hit numbers. No track takes a hit from a longer or smoother chain that's still free, even
   one that isn't a candidate yet.
5. The same hits give the same output and exit code on every computer, at any thread count and in any
   line order. No message or warning depends on the thread count either.
6. A collision of a hundred thousand hits finishes quickly, unless they pile up. `--vertices` adds
   little, even if every track has the same start.
7. Input is never accepted, even with `--skip-bad`, if its last line has no LF, if it has a bad line of
   over 256 bytes, or if it has a damaged comment on a line that wasn't skipped.
8. `find --skip-bad N` skips at most N lines, counts each in its warning, and prints nothing unless
   that warning was written. It then gives exactly the output and exit code that it would give with
   those lines deleted.
9. With `find --vertices`, each track names the nearest listed vertex within 300 µm of its start, or
   none if there's none. Each vertex's count is exactly the number of tracks that name it.
10. `find --vertices` never changes which hits are in which track or unused, nor a curvature, a
    roughness, a warning or the exit code.

## Other rules
- Tracks are printed in order of their innermost hits' numbers, and then the unused hits in order.
- A track can skip any number of layers, but never two in a row.
- Segments may curve by up to 2.15 / m, and miss their expected z by 0.5 mm, for measurement error.
- A line ends at LF, and outside a comment CR counts as a space. So a file that only has CR endings is
  one unfinished line.
- A file with a bad line that isn't skipped gives no tracks. The message names the first such line,
  once the input has ended. A last line with no ending is bad for that reason, whatever it holds, and
  is never skipped.
- Three limits cut the search short. Each prints a warning with a count, and hits that they leave out
  of tracks are listed as unused. An ordinary simulated collision reaches none of them.
  - A hit isn't joined to a layer on which it has over 64 partners, or would have to look through
    over 2,048 hits at a likely z in the wedges that it can reach. A wedge is 1/64 of a turn.
  - At most 64 links start at one hit. Those that skip the fewest layers are kept, then the
    smoothest, then those with the lowest hit numbers.
  - Candidates that are left after the last round don't become tracks.
- The simulator's layers miss 2% of the particles, and 5% of its hits are noise. Particles don't
  scatter or lose energy, and the search makes no allowance for that.
- A direction, slope or start that's within a tenth of its last digit of halfway may be rounded either
  way, but the same hits always round the same way.
- With `simulate --vertices`, noise is drawn from paths that start at the same points, in turn. The
  points are drawn independently, so they can be too close together for `find` to tell apart.
