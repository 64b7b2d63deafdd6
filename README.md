# tracks

Reconstructs the paths of particles in one crowded collision, from the hits that they left in an
invented detector. Its results are exact integers, so the same hits give the same output on every
computer and at any thread count. On a 1.9 GHz server, a hundred thousand hits take about 34 ms and
18 MB on four cores, or 59 ms and 14 MB on one thread.

    stet build -o tmp/tracks
    tmp/tracks simulate --seed 7 > tmp/hits.txt    # 100,000 hits, or --hits N
    tmp/tracks find tmp/hits.txt > tmp/tracks.txt  # on every core, or --threads N

`find` reads standard input if there's no file. `simulate --truth` adds a comment to each hit that
says which particle left it. `find --vertices` also says where each track came from (see Vertices),
and `find --skip-bad N` passes over a few garbled lines (see Bad lines).

## Input and output
The detector has ten cylindrical layers, with radii of 100, 150, … 550 mm, in a uniform magnetic
field. It measures to 50 µm. Particles start on the beam line within 10 mm of the center, and have
curvatures of up to 2 / m either way.

Each line of input is a hit, `NUMBER LAYER ANGLE Z`, and `#` starts a comment. Every line has to end
with LF or CR LF, even the last, so that a file which was cut off is refused. But one that's cut
exactly after an LF can't be told from a whole one, and is accepted. So is empty input.

| Field | A whole number |
|-|-|
| NUMBER | from 0 to 2^63 - 1, which no other hit has |
| LAYER | from 0, the innermost, to 9 |
| ANGLE | from 0 to 359999, in thousandths of a degree around the beam |
| Z | from -750000 to 750000, in µm along the beam |

    $ printf '%s\n' '4 0 188158 -22056' '3 1 188584 -35061' '1 2 189007 -48085' \
        '5 2 10000 0' '2 3 189432 -61069' '0 4 189858 -74091' | tmp/tracks find
    track curvature 0.2965 roughness 22 hits 4 3 1 2 0
    unused 5

A track's hits are listed from the inside out. Its curvature is a least-squares fit in 1 / m, and is
positive if the angle rises on the way. Its roughness is 100 times the sum of the chi-squares of its
kinks, so lower is smoother.

The exit code is 1 for a mistake in the hits, 2 for a wrong option or an unreadable file, and 3 if
output was lost, or 141 if that's because its pipe was closed. The warning about skipped lines counts
as output for this (see Bad lines). If hits are too crowded to search in full (see NOTES.md), `find`
still prints its tracks and unused hits, but some tracks may be missing, short or in two pieces. It
warns on standard error, and exits with 4 even if that can't be written. Lost output outranks that,
and keeps its 3 or 141.

If there are at least 100 hits and over half are unused, the reconstruction has probably failed, as it
does when the collision is out of range or two neighboring layers are dead. Skipped lines aren't hits.
This then comes after any other warning. It changes neither the output nor the exit code, even if it
can't be written:

    tracks: warning: most hits are unused: 99645 of 100000

## Bad lines
A line is bad if it isn't a hit as above, a blank line or a comment. It's also bad if its comment is
damaged, which means that it holds a zero byte, or a CR other than those in an unbroken run just before
the LF. Unless the line has another mistake, the message is then `line 1: the comment holds a CR or a
zero byte, so it may hide hits`. Other damage inside a comment goes unseen, even if it swallows hits.

One bad line is enough to have the input refused, unless `find --skip-bad N` lets it pass over up to N
of them, for N from 0 to 1000000. The output and the exit code are then those of the input with its bad
lines deleted. So a skipped line's number isn't listed as unused, and a good line may have it too. If
any were skipped, this comes before any other warning:

    tracks: warning: bad lines that were skipped: 2

If that can't be written, `find` prints nothing and exits with 3, or 141 if its pipe was closed. That
goes for crowded hits too.

The input is still refused, with exit code 1, no output and no warning, if:
- it has more than N bad lines. The message names the first one after those N, by its place in the
  whole input.
- a bad line has over 256 bytes before its LF, counting any CR. That's never skipped, since damage that
  wipes out line endings makes one line of many. If a skip was left for it, the message is `line 24556:
  this bad line is too long to skip, since it may hide many hits`, and otherwise it's the usual one.
  Good lines may be any length.
- its last line has no ending. That's never skipped, since the file may have lost many more.
- two good lines have the same hit number. The message gives the lowest number that's repeated, and the
  second good line that has it, counting every line of the input: `line 100002: more than one hit has
  the number 17`. Bad lines that weren't skipped are reported first.

The warning counts lines and not hits, and a skipped line may have held several.

Among a hundred thousand hits, five bad lines add about 1 ms or less, and a thousand add 2 to 6 ms.

## Vertices
A crowded collision is often several, a millimeter or so apart along the beam. `find --vertices` lists
those points first, and then says more of each track:

    vertex 1 z -3239 tracks 6
    track curvature 0.4046 roughness 300 direction 199973 slope 2.3998 start -3208 vertex 1 hits 40 41 42 43 44

The tracks, their order, the unused hits, the warnings and the exit code stay the same, so a search
that's cut short gives the vertices of the tracks that it found. A hundred thousand hits take 5 to 15%
longer, even if every track has the same start, and 20% if they make 20,000 different starts.

**The fit** uses the curvature as printed, k. A hit's radius is r, and its path is 2 asin(kr/2) / k,
or r if k is 0. Each value is rounded to the nearest.
- `direction` is the angle at which the particle left the beam line, from 0 to 359999 thousandths of
  a degree. It's the mean of each hit's angle less asin(kr/2), weighted by r².
- `slope` is that of the least-squares line of z against path, and `start` is that line's z at path 0,
  in µm.

**The vertices** come from the starts as printed. "Within" includes the limit.
- A start's support is the number of tracks that start within 100 µm of it, its own included.
- A start is a peak if its support is at least 5, and no other start within 200 µm, peak or not, has
  more support, or has as much and is lower. Equal starts count as one peak.
- Each peak gives a vertex at the mean start of its supporting tracks, rounded to a whole µm with
  halves going up. Vertices are numbered from 1, by rising z.
- Each track joins the nearest vertex within 300 µm of its start, or the lower of two that are equally
  near, or else says `vertex none`. A vertex's `tracks` counts all that joined it.

**How good they are.** `simulate --vertices N`, for N from 1 to 100, starts its particles from N random
points in turn. With `--truth`, a particle's comment then ends with `start Z`, in µm. Against that
truth, a start is good to 40 µm (root mean square) with no bias, and 98.7% are within 100 µm. These
figures are from 20 to 60 collisions of a hundred thousand hits for each N:

| N | Vertices found | Error of one with no other within 0.5 mm | Tracks whose vertex is within 100 µm of the truth |
|-|-|-|-|
| 1 | 1 | 0.7 µm | 99.99% |
| 10 | 9.1 | 1.5 µm | 97% |
| 30 | 22 | 2 µm | 92% |
| 100 | 35 | 4 µm | 74% |

The rest are lost by merging. Two vertices of the same size merge if they're up to 200 µm apart, and
are told apart from about 250 µm, or 280 µm if they have only a hundred tracks each. A small one hides
for longer beside a large one: it takes about 350 µm if it has a tenth of the tracks, and 450 µm if it
has a hundredth. A track that's then over 300 µm from any listed vertex says `vertex none`, as 4% do
when N is 100.

## How it works
1. **Segments** (src/sectors.stet). Each thread takes a sector, and joins each hit to those one or
   two layers further out that a particle from the collision could have reached.
2. **Links** (src/links.stet). Two segments that meet at a hit are linked if their curvatures and
   slopes agree, to a chi-square of 25. A link belongs to its innermost hit's sector, so none is
   found twice.
3. **Chains** (src/automaton.stet). A cellular automaton lengthens chains by one link in each step,
   from the outside in. Each free hit then offers the best chain that starts there, if it has at
   least five hits.
4. **Competition** (src/competition.stet). The longer chain is better, then the smoother, then the
   one with the lower hit numbers. A candidate becomes a track if it's the best bidder for all of its
   hits, and no longer or smoother chain of free hits runs through any of them.

Steps 3 and 4 are repeated on the hits that are left, for 16 rounds. With `--vertices`, each track is
then fitted back to the beam line (src/origin_fit.stet), and the starts are grouped
(src/vertexing.stet).

Reading, joining, linking and lengthening each have a quick way that uses vector instructions, and a
plain way with the same answers. The plain way takes over for lines with comments or long numbers,
around bad lines, for ties, and wherever hits are crowded enough to come near a limit.

## What's proved and what's tested
The proofs are about runs that finish, and don't rule out a panic outside the parser. It's only tested
that good input is accepted, that the right tracks are found, and that the same hits always give the
same output. Except for the warning about skipped lines, the proofs show what `find` tries to write to
standard error, and not that it's written.

**Checked on every run.** Each track is checked as it enters a ledger (src/ledger.stet), and the
program stops rather than record a bad one. With those checks, it's proved of the very bytes that
`find` prints, if it exits with 0 or 4, that:
- each hit that was read is listed once, in a track or as unused, and no other number is
- each track has five hits or more, and each of them is one or two layers beyond the last
- the tracks and the unused hits are in order, and each line has the form that's shown above

That starts from the hits that the parser returns, so it doesn't show that every good line became a
hit. It would also hold if no track were found.

**Proved of what `find` does**
- *Reading.* Parsing doesn't panic on any bytes. No two hits of an accepted file have the same
  number, and a number is only refused as repeated if it really is.
- *Input that was cut off.* If the input isn't empty and doesn't end with LF, `find` prints nothing on
  standard output, and exits with 1 or 2, even with `--skip-bad`. This assumes that the file doesn't
  change while it's read. That the code is 1 whenever it can be read is only tested.
- *Skipping.* If the input is accepted, the parser has counted at most N skipped lines. If it counted
  any, the first line on standard error is the warning with that count, and nothing is printed unless
  writing it succeeded. If that fails, the exit code is 141 for a closed pipe, and otherwise 3. Refused
  input gets only one line there. That the count is right is only tested.
- *Unused hits.* If the output has at least 100 hits and over half are unused, the last warning that
  `find` makes has both counts. Writing it out, once and in no other run, is only tested.
- *The exit code.* Once it has searched, `find` exits with 0 if the search counted no place where it
  was cut short, and with 4 if it counted any. If writing the output fails, it exits with neither.
- *Vertices.* If `find --vertices` exits with 0 or 4, its output keeps all four of the rules for
  vertices above, given the starts that it prints. So there's one vertex for each peak and no other,
  each track names the nearest within 300 µm, or none if there's none, and each count is the number
  of tracks that name it. Asking for vertices changes no track's hits, curvature or roughness, no
  unused hit, and none of the counts that the warnings and the exit code come from.

**Proved of the plain way of reading,** for one piece of a file. A line with a damaged comment is never
taken as good, and no other is called damaged. A line that's found to be bad is never passed over if it
has more than 256 bytes. That the quick way takes no such line, and that the pieces are cut and put
together rightly, are only tested.

**Proved of single steps of the search.** That these steps are put together rightly is only tested.
- *Sectors.* For any number of sectors, each hit at which a link could start is handed over for
  linking exactly once. No segment reaches over 7/320 of a turn beyond its sector, which is the margin
  that a sector is meant to add on each side.
- *The quick ways' formulas,* for any one pair of hits or of segments. The vector loops that apply
  them are only tested.
  - The first, rough test of two nearby hits passes every segment, and no pair that turns too far.
  - A pair that passes it gets the same curvature and slope as in the plain way, or is refused if the
    plain way would refuse it. That holds even though one division is estimated in floating point.
  - Keeping only 16 bits of each slope loses nothing of the difference between two segments that meet.
  - The quick test of links passes every one that's smooth enough.
- *Chains.* A step of the automaton that starts afresh gives each segment the longest, and then the
  smoothest, chain that its links offer. That holds for the plain way, and for the quick way unless it
  gives up.
- *Competition.* In a round, no two winners share a hit. A candidate wins exactly if it isn't marked
  as having to wait for a better chain, and no rival for any of its hits is longer, or as long and
  smoother, or equal in both with a lower first hit number. This assumes that the scores and marks are
  right, and that those numbers differ. A chain that's just another without its first hit can be left
  out, and that changes nothing for the rest.

**Only tested**
- That each line is read rightly, and that a bad one is refused, with the right number and message.
  That includes the line that's given for a repeated number.
- That a stretch of zeros, or of CRs in place of LFs, takes no hit from an accepted file unless lines
  were skipped, and then at most 32 for each. test/damage.sh tries full collisions on 1, 4 and 13
  threads, which have to give the same messages and warnings.
- That `--skip-bad` skips just the bad lines, counts each one, and gives what deleting them would.
  It's compared with a plain reader on garbled files, which are cut into pieces of many sizes.
  test/skipping.sh tries up to a million bad lines in a full collision, on 1, 4 and 13 threads.
- That the search finds all the segments, links and chains. That includes the vector code's putting
  the right hits in each lane, a sector's adding its margin and keeping the segments that it needs,
  and the linking of every hit that's handed over. It also includes starting each round afresh,
  each score's being that of its hits, which candidates wait, ties between chains from one hit, and
  that only chains which can't win are left out. They're compared with a slow model that has no
  sectors, on bundles that straddle a boundary, on crowded patches and on piles at the limits. The
  model shares only the arcs, each of which is compared with floating-point geometry, as the weights
  are.
- That the search counts each place where it's cut short, so that the exit code is the same at any
  thread count and in any line order. The counts are compared with the model's, and each limit is
  tried from both sides. test/streams.sh tries the exit code when output or warnings are lost.
- That no track takes a hit from a longer or smoother chain that's still free. It's tried on
  particles that graze each other among stray hits.
- That a track which crosses a sector boundary is found, and whole. Each of the 528 possible sectors
  is tried on the most tightly curved tracks.
- That full collisions give the same bytes in 1 to 32 sectors and as many threads, with their
  lines in another order, and when they're rotated. Builds for AVX-512, for AVX2 and with no vectors
  agree too. This has only been run on one x86-64 computer, with four cores.
- That large and odd collisions give the same bytes as an untuned version did. test/rules.py
  checks each of their tracks, and works out its roughness again in floating point.
- The curvatures, against a plain fit and against floating-point geometry.
- The directions, slopes and starts, against floating-point geometry, and that they're the same at
  any thread count, in any line order and in each of those builds. test/vertices.sh checks every one
  in full collisions, and compares the starts and vertices with the simulator's truth.
- How well it does, against the simulator's truth. It finds about 99.9% of the particles, under 0.1%
  of its tracks are fake, and curvatures are good to about 0.001 / m.
- That it finishes even if the hits pile up, though not quickly. A hundred thousand hits in piles at
  the limits have taken up to 35 s on one thread, 13 s on four cores, and 120 MB. That depends on
  the order of their lines. slow/full_piles.sh runs the slowest that are known.
