# tracks

Reconstructs the paths of particles in one crowded collision, from the hits that they left in an
invented detector. Its results are exact integers, so the same hits give the same output on every
computer and at any thread count. On a 1.9 GHz server, a hundred thousand hits take about 28 ms and
17 MB on four cores, or 53 ms and 13 MB on one thread.

    stet build -o tmp/tracks
    tmp/tracks simulate --seed 7 > tmp/hits.txt    # 100,000 hits, or --hits N
    tmp/tracks find tmp/hits.txt > tmp/tracks.txt  # on every core, or --threads N

`find` reads standard input if there's no file. `simulate --truth` adds a comment to each hit that
says which particle left it.

## Input and output
The detector has ten cylindrical layers, with radii of 100, 150, … 550 mm, in a uniform magnetic
field. It measures to 50 µm. Particles start on the beam line within 10 mm of the center, and have
curvatures of up to 2 / m either way.

Each line of input is a hit, `NUMBER LAYER ANGLE Z`, and `#` starts a comment.

| Field | A whole number |
|-|-|
| NUMBER | from 0 to 2^63 - 1, which no other hit has |
| LAYER | from 0, the innermost, to 9 |
| ANGLE | from 0 to 359999, in thousandths of a degree around the beam |
| Z | from -750000 to 750000, in µm along the beam |

    $ printf '%s\n' '4 0 188158 -22056' '3 1 188584 -35061' '1 2 189007 -48085' \
        '5 2 10000 0' '2 3 189432 -61069' '0 4 189858 -74091' | tmp/tracks find
    track curvature 0.2965 roughness 22 hits 4 3 1 2 0
    unused 5

A track's hits are listed from the inside out. Its curvature is a least-squares fit in 1 / m, and is
positive if the angle rises on the way. Its roughness is 100 times the sum of the chi-squares of its
kinks, so lower is smoother.

The exit code is 1 for a mistake in the hits, 2 for a wrong option or an unreadable file, and 3 if
output was lost. If hits are too crowded to search in full, `find` still succeeds, and warns on
standard error (see NOTES.md).

## How it works
1. **Segments** (src/sectors.stet). Each thread takes a sector, and joins each hit to those one or
   two layers further out that a particle from the collision could have reached.
2. **Links** (src/links.stet). Two segments that meet at a hit are linked if their curvatures and
   slopes agree, to a chi-square of 25. A link belongs to its innermost hit's sector, so none is
   found twice.
3. **Chains** (src/automaton.stet). A cellular automaton lengthens chains by one link in each step,
   from the outside in. Each free hit then offers the best chain that starts there, if it has at
   least five hits.
4. **Competition** (src/competition.stet). The longer chain is better, then the smoother, then the
   one with the lower hit numbers. A candidate becomes a track if it's the best bidder for all of its
   hits, and can't be lengthened inward.

Steps 3 and 4 are repeated on the hits that are left, for 16 rounds.

Reading, joining, linking and lengthening each have a quick way that uses vector instructions, and a
plain way with the same answers. The plain way takes over for lines with comments or long numbers,
for ties, and wherever hits are crowded enough to come near a limit.

## What's proved and what's tested
**Proved**
- In a round, no two winners share a hit, and no candidate wins a hit that a longer or smoother one
  wants. One that beats all of its rivals does win, unless it's marked as able to grow inward.
- Parsing doesn't panic on any bytes.

**Checked on every run.** Each track is checked as it enters a ledger (src/ledger.stet), and the
program stops rather than record a bad one. It's proved that, with those checks, the ledger never
has a hit in two tracks, its tracks move outward with at most one hit on a layer, and its unused
hits are exactly those in no track. Sorting the hits by layer beforehand, and printing the
ledger afterward, are only tested.

**Only tested**
- That a file is refused if two hits have the same number, and that each line is read rightly.
- Finding the segments, links and chains, and their scores, and which chains need to bid. They're
  compared with a slow model that has no sectors, on bundles of particles that straddle a boundary,
  on crowded patches and on piles.
- That the vector code for reading, joining, fitting and printing agrees with plain code, and that
  large and odd collisions give the same bytes as before the program was tuned.
- That a track which crosses a sector boundary appears once, and whole.
- That full collisions give the same bytes on each number of threads, with their lines in another
  order, and when they're rotated. This has only been run on one computer, with four cores.
- The curvatures, against floating-point geometry.
- How well it does, against the simulator's truth. It finds about 99.9% of the particles, under 0.1%
  of its tracks are fake, and curvatures are good to about 0.001 / m.
- That it finishes quickly, even if the hits pile up. A hundred thousand hits in piles that are just
  under the limits took about 6 s and 120 MB.
