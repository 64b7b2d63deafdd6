# Notes

## Rules that must always hold
1. Each hit is listed exactly once, in one track or as unused, and none is invented.
2. A track moves outward, with at most one hit on each layer.
3. A track that crosses a sector boundary appears once, and whole. The limits on the search may leave
   a track short or in two pieces, but `find` never exits with 0 after a search that they cut short.
4. When candidates want the same hit, the longer wins, then the smoother, then the one with the
   lower hit numbers. No track takes a hit from a longer or smoother chain that's still free, even
   one that isn't a candidate yet.
5. The same hits give the same output and exit code on every computer, at any thread count and in any
   line order. No message or warning depends on the thread count either.
6. A collision of a hundred thousand hits finishes quickly, unless they pile up. `--vertices` adds
   little, even if every track has the same start.
7. Input is never accepted, even with `--skip-bad`, if its last line has no LF, if it has a bad line of
   over 256 bytes, or if it has a damaged comment on a line that wasn't skipped.
8. `find --skip-bad N` skips at most N lines, counts each in its warning, and prints nothing unless
   that warning was written. It then gives exactly the output and exit code that it would give with
   those lines deleted.
9. With `find --vertices`, each track names the nearest listed vertex within 300 µm of its start, or
   none if there's none. Each vertex's count is exactly the number of tracks that name it.
10. `find --vertices` never changes which hits are in which track or unused, nor a curvature, a
    roughness, a warning or the exit code.

## Other rules

### Reading
- A line ends at LF, and outside a comment CR counts as a space. So a file that only has CR endings is
  one unfinished line. Good lines may be any length, and a bad line's 256 bytes include any CR.
- A comment is damaged if it holds a zero byte, or a CR other than those in an unbroken run just before
  the LF. That makes its line bad, and is reported unless the line has another mistake. Other damage
  inside a comment goes unseen, even if it swallows hits.
- Refused input gets one message and no warning, once it has ended. The message names the first bad
  line that wasn't skipped, counting every line of the input.
- A last line with no ending is bad for that reason, whatever it holds. A long bad line is only said to
  be too long if a skip was left for it, and otherwise gets its usual message.
- Repeated numbers are only reported if no bad line is. The message gives the lowest, and the second
  good line that has it. A skipped line's number doesn't count.

### Searching
- Tracks are printed in order of their innermost hits' numbers, and then the unused hits in order.
- A track can skip any number of layers, so long as no two are in a row.
- Segments may curve by up to 2.15 / m, and miss their expected z by 0.5 mm, for measurement error.
- Three limits cut the search short. Each prints a warning with a count, and hits that they leave out
  of tracks are listed as unused. An ordinary simulated collision reaches none of them.
  - A hit isn't joined to a layer on which it has over 64 partners, or would have to look through
    over 2,048 hits at a likely z in the wedges that it can reach. A wedge is 1/64 of a turn.
  - At most 64 links start at one hit. Those that skip the fewest layers are kept, then the
    smoothest, then those with the lowest hit numbers.
  - Candidates that are left after the last round don't become tracks.
- Warnings go to standard error: first the one about skipped lines, then those about crowding, and
  last the one about unused hits, for which skipped lines don't count as hits.

### Vertices
- A track is fitted with its curvature as printed, k. A hit's radius is r, and its path is
  2 asin(kr/2) / k, or r if k is 0.
- `direction` is the mean of each hit's angle less asin(kr/2), weighted by r², from 0 to 359999
  thousandths of a degree. `slope` is that of the least-squares line of z against path, and `start` is
  that line's z at path 0, in µm.
- Each is rounded to the nearest. One that's within a tenth of its last digit of halfway may go either
  way, but the same hits always round the same way.
- A start's support is the number of tracks that start within 100 µm of it, its own included. Starts
  are taken as printed, and "within" includes the limit.
- A start is a peak if its support is at least 5, and no other start within 200 µm, peak or not, has
  more support, or has as much and is lower. Equal starts count as one peak.
- Each peak gives a vertex at the mean start of its supporting tracks, rounded to a whole µm with
  halves going up. Vertices are numbered from 1, by rising z, as in `vertex 1 z -3239 tracks 6`.
- A track that's equally near two vertices joins the lower. With none in reach, it says `vertex none`.

### Simulating
- The simulator's layers miss 2% of the particles, and 5% of its hits are noise. Particles don't
  scatter or lose energy, and the search makes no allowance for that.
- `simulate --vertices N`, for N from 1 to 100, starts its particles, and the paths that noise is drawn
  from, at N random points in turn. They can be too close together for `find` to tell apart.
- `simulate --truth` says in a comment which particle left each hit. With `--vertices`, a particle's
  comment ends with `start Z`, in µm.
