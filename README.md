# tracks

Reconstructs the paths of particles in one crowded collision, from the hits that they left in an
invented detector. It works only in integers, so the same hits give the same output on every
computer and at any thread count. A hundred thousand hits take about 70 ms on four cores, and 50 MB.

    stet build -o tmp/tracks
    tmp/tracks simulate --seed 7 > tmp/hits.txt    # 100,000 hits, or --hits N
    tmp/tracks find tmp/hits.txt > tmp/tracks.txt  # on every core, or --threads N

`find` reads standard input if there's no file. `simulate --truth` adds a comment to each hit that
says which particle left it.

## Input and output
The detector has ten cylindrical layers, with radii of 100, 150, … 550 mm, in a uniform magnetic
field. It measures to 50 µm. Particles start on the beam line within 10 mm of the center, and have
curvatures of up to 2 / m either way.

Each line of input is a hit, `NUMBER LAYER ANGLE Z`, and `#` starts a comment.

| Field | A whole number |
|-|-|
| NUMBER | from 0 to 2^63 - 1, which no other hit has |
| LAYER | from 0, the innermost, to 9 |
| ANGLE | from 0 to 359999, in thousandths of a degree around the beam |
| Z | from -750000 to 750000, in µm along the beam |

    $ printf '%s\n' '4 0 188158 -22056' '3 1 188584 -35061' '1 2 189007 -48085' \
        '5 2 10000 0' '2 3 189432 -61069' '0 4 189858 -74091' | tmp/tracks find
    track curvature 0.2965 roughness 22 hits 4 3 1 2 0
    unused 5

A track's hits are listed from the inside out. Its curvature is a least-squares fit in 1 / m, and is
positive if the angle rises on the way. Its roughness is 100 times the sum of the chi-squares of its
kinks, so lower is smoother.

The exit code is 1 for a mistake in the hits, 2 for a wrong option or an unreadable file, and 3 if
output was lost. If hits are too crowded to search in full, `find` still succeeds, and warns on
standard error (see NOTES.md).

## How it works
1. **Segments** (src/segments.stet). In each of 64 sectors, a thread joins each hit to those one or
   two layers further out that a particle from the collision could have reached. A segment belongs
   to its inner hit's sector, so none is found twice.
2. **Links** (src/links.stet). Two segments that meet at a hit are linked if their curvatures and
   slopes agree, to a chi-square of 25.
3. **Chains** (src/automaton.stet). A cellular automaton lengthens chains by one link in each step.
   Each free hit then offers the best chain that starts there, if it has at least five hits.
4. **Competition** (src/competition.stet). The longer chain is better, then the smoother, then the
   one with the lower hit numbers. A candidate becomes a track if it's the best bidder for all of its
   hits, and can't be lengthened inward.

Steps 3 and 4 are repeated on the hits that are left, for 16 rounds.

## What's proved and what's tested
**Proved**
- In a round, no two winners share a hit, and no candidate wins a hit that a longer or smoother one
  wants. One that beats all of its rivals does win, unless it's marked as able to grow inward.
- The reader doesn't panic on any bytes, and accepts no file in which two hits have the same number.

**Checked on every run.** Each track is checked as it enters a ledger (src/ledger.stet), and the
program stops rather than record a bad one. It's proved that, with those checks, the ledger never
has a hit in two tracks, its tracks move outward with at most one hit on a layer, and its unused
hits are exactly those in no track. Sorting the hits into sectors beforehand, and printing the
ledger afterward, are only tested.

**Only tested**
- Finding the segments, links and chains, and their scores. They're compared with a slow model that
  has no sectors, on bundles of particles that straddle a boundary.
- That a track which crosses a sector boundary appears once, and whole.
- That full collisions give the same bytes on each number of threads, with their lines in another
  order, and when they're rotated. This has only been run on one computer, with four cores.
- The curvatures, against floating-point geometry.
- How well it does, against the simulator's truth. It finds about 99.9% of the particles, under 0.1%
  of its tracks are fake, and curvatures are good to about 0.001 / m.
- That it finishes quickly, even if the hits pile up. The slowest hundred thousand that we could
  contrive take about 9 s, and the largest take about 500 MB.
