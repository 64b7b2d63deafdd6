# tracks

When particles collide inside a detector, each one that flies out leaves a *hit* on the layers that it
passes through. This command takes the hits of one crowded collision, and works out which of them
belong to the same particle. It prints each particle's *track*, with its curvature, and then the hits
that are left unused. Its results are exact integers, so that every computer on a lab's grid gives the
same output, on any number of threads.

The detector is an invented one. It has ten cylindrical layers around a beam line, with radii of 100,
150, … 550 mm, and it measures to 50 µm. Particles start on the beam line within 10 mm of the center,
and a uniform magnetic field gives them curvatures of up to 2 / m either way.

## Finding tracks
Build the program, and give it six hits:

```sh
stet build -o tmp/tracks
tmp/tracks find <<END
4 0 188158 -22056
3 1 188584 -35061
1 2 189007 -48085
5 2 10000 0
2 3 189432 -61069
0 4 189858 -74091
END
```

It finds that five of them make a track:

```
track curvature 0.2965 roughness 22 hits 4 3 1 2 0
unused 5
```

A track's hits are listed by their numbers, from the inside out. Its curvature is a least-squares fit
in 1 / m, and is positive if the angle rises on the way. Its roughness is 100 times the sum of the
chi-squares of its kinks, so lower is smoother.

To try a full collision, have the program make one up. This one has 100,000 hits, and gives 9,684
tracks. Add `--help` to either command to see its options.

```sh
tmp/tracks simulate --seed 7 > tmp/hits.txt
tmp/tracks find tmp/hits.txt > tmp/tracks.txt
```

### Input
Each line is a hit, `NUMBER LAYER ANGLE Z`. Blank lines are ignored, and `#` starts a comment.

| Field | A whole number |
|-|-|
| NUMBER | from 0 to 2^63 - 1, which no other hit has |
| LAYER | from 0, the innermost, to 9 |
| ANGLE | from 0 to 359999, in thousandths of a degree around the beam |
| Z | from -750000 to 750000, in µm along the beam |

One bad line is enough to have the input refused. Every line has to end with LF or CR LF, even the
last, so that a file which was cut off is refused too. But one that's cut exactly after an LF can't be
told from a whole one, and is accepted, as is empty input.

### Options
- `--threads N` uses at most N threads, instead of one for each core.
- `--skip-bad N` passes over up to N bad lines, for N from 0 to 1000000, and warns how many it skipped.
  A skipped line may have held several hits. It never skips a repeated number, a bad line of over 256
  bytes, or a last line that has no ending.
- `--vertices` first lists the *vertices*, which are the points on the beam line where many tracks
  start. Each track then also gives the `direction` in which it set out, its `slope` along the beam,
  the z of its `start` and the `vertex` that it came from. A start is good to about 40 µm. Vertices are
  told apart from about 250 µm, or 450 µm if one has a hundredth of the other's tracks.

[NOTES.md](NOTES.md) has the exact rules for bad lines, warnings, crowding and vertices.

### Exit codes
| Code | Meaning |
|-|-|
| 0 | It succeeded. For `find`, the search was made in full. |
| 1 | The input was refused. A message names the line at fault, and there's no output. |
| 2 | An option is wrong, or the file can't be read. |
| 3 | The output or the warning about skipped lines couldn't be written. If it was the warning, nothing is printed. |
| 4 | The hits were too crowded to search in full. It warns, and prints what it found, but some tracks may be missing, short or in two pieces. |
| 102 | Memory ran out, as it does for a full collision under `ulimit -v 30000`. It says `stopped: Memory`, and there's no output. |
| 141 | This is the same as 3, when the cause is a closed pipe. |

Crowded hits also give 3 or 141 if their output or the warning about skipped lines is lost. Losing any
other warning changes nothing, so a run that only loses one about crowding still gives 4.

Even a run that exits with 0 can warn that most hits are unused. The reconstruction has then probably
failed, as it does when the collision is out of range or two neighboring layers are dead.

### Time and memory
On a 1.9 GHz server, a hundred thousand ordinary hits take about 34 ms and 18 MB on four cores, or
59 ms and 14 MB on one thread. `--vertices` adds 5 to 20% to the time.

Hits that pile up in the same places cost far more. A hundred thousand have taken up to 35 s on one
thread, and 13 s on four. The most memory that they're known to take is about 170 MB on four threads,
and 132 MB on one. These are measurements and not limits, and the scripts in slow/ make those inputs.

## How it works
1. Each thread takes a sector of the detector. It makes *segments*, by joining each hit to those that
   a particle could have reached one or two layers further out (src/sectors.stet).
2. Two segments that meet at a hit make a *link* if their curvatures and slopes agree, to a chi-square
   of 25. A link belongs to its innermost hit's sector, so none is found twice (src/links.stet).
3. A cellular automaton lengthens *chains* of links, from the outside in. Each free hit then offers the
   best chain that starts there as a *candidate*, if it has at least five hits (src/automaton.stet).
4. The candidates compete for hits. The longer is better, then the smoother, then the one with the
   lower hit numbers. One becomes a track if it's the best bidder for all of its hits, and no longer or
   smoother chain of free hits runs through any of them (src/competition.stet).

The last two steps are repeated on the hits that are left, for 16 rounds. Reading, joining, linking
and lengthening each have a *quick way* that uses vector instructions, and a *plain way* that takes
over for unusual lines, ties and crowded hits.

## What's proved and what's only tested
A proof covers every input, while a test covers only the inputs that it tries. To check both, run
`stet prove --thorough` and `stet test --thorough --scripts`. The proofs are about runs that finish,
and they only rule out a crash while the input is parsed.

**Checked on every run.** The program checks each track as it records it, and stops rather than keep a
bad one. Given those checks, it's proved that whenever `find` exits with 0 or 4:
- Each hit that was read is printed once, in a track or as unused, and no other hit is.
- Each track has five hits or more, and each of them is one or two layers beyond the last.
- The lines are in order, and have the form that's shown above.

That would also hold if no track were found, and it doesn't show that every good line became a hit.

**Proved of the whole command**
- Accepted input has no two hits with the same number, and a number is only refused as repeated if it
  really is.
- Input whose last line has no ending gives no output, and exits with 1 or 2, so long as the file
  doesn't change while it's read.
- Input is only accepted if its count of skipped lines is within `--skip-bad`. If there were any,
  nothing is printed unless a warning with that count was written. The counting is only tested.
- Unless output is lost, a search exits with 4 if it counted any place where it was cut short, and
  otherwise with 0. That it counts every such place is only tested.
- If over half of at least 100 hits are unused, the last warning that's made says so. Writing it out,
  and doing so in no other run, is only tested.
- The vertices, their counts and each track's choice of one follow the rules in NOTES.md, given the
  starts that are printed. Asking for them changes no track's hits, curvature or roughness.

**Proved of single steps.** That these are given the right data and put together rightly is only
tested.
- The plain way of reading never takes a line with a damaged comment as good, and never skips a bad
  line of over 256 bytes.
- However many sectors there are, each hit at which a link could start is handed over for linking once.
- For any one pair of hits or of segments, the quick ways' shortcuts lose no segment or link, and give
  a segment the plain way's curvature and slope. The vector loops that apply them are only tested.
- A step of the automaton that starts afresh gives each segment the longest, and then the smoothest,
  chain that its links offer.
- No two winners of a round share a hit. A candidate wins exactly if no rival for its hits has a better
  score, and it wasn't told to wait for a better chain. This assumes that the scores and the waiting
  are right, and that no two candidates start at the same hit.

**Only tested**
- Good input is accepted and read rightly, and a bad line gets the right message and line number. The
  parser is compared with a simple one on garbled and damaged files.
- The search finds the right tracks. One that crosses a sector boundary is found whole, and none takes
  a hit from a longer or smoother chain that's still free. It's compared with a slow model that has no
  sectors.
- The same hits give the same output and exit code at any thread count, in any line order, and with or
  without vector instructions. This has only been tried on x86-64, with four cores.
- Each curvature, roughness, direction, slope and start agrees with floating-point geometry.
- In simulated collisions, it finds about 99.9% of the particles, under 0.1% of its tracks are fake,
  and curvatures are good to about 0.001 / m.
- It finishes even if the hits pile up.
