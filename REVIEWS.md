# Reviews

## 2027-01-08, at fb24610: no bug found

**What was tried**
- *Reading.* 7,000 garbled files with `--skip-bad`, against a separate reader, for the output, the
  count, the message and its line. Also each field's and option's limits, CR LF, tabs, a byte order
  mark, a 500 MB line, the same file twice, and `find` piped into itself.
- *Files.* Links, folders, closed, slow and nonblocking streams, and a limit on the output's size.
  A file that was replaced during 1,200 runs gave one whole collision's output, or was refused.
- *The search.* 6,400 odd collisions, with bundles on sector boundaries and angle 0, the tightest and
  steepest paths, ties, the largest hit numbers and piles at each limit. None panicked or broke
  test/rules.py or test/vertex_rules.py. Each gave the same bytes in another line order and thread
  count. The curvatures of 10,000 of their tracks matched a floating-point fit.
- *Full collisions.* 2,300 new seeds with 1 to 100 vertices gave no warning, no particle found twice,
  and never more vertices than there were. The slowest pile of 100,000 hits took 12 s on one thread.

**Gaps for the owner to decide.** Each follows the rules as they're written, but can hurt a user.
Here `hits` is from `simulate --seed 7`, which gives 9,684 tracks.
1. *One skipped line can hide half a collision.* Damage that wipes out line endings counts as one bad
   line, however long it is. With a megabyte of zeros in the middle, 48,104 hits are gone:

       { head -c 524288 hits; head -c 1048576 /dev/zero; tail -c +1572865 hits; } |
         tracks find --skip-bad 1

   It prints 3,575 tracks, warns of 1 skipped line, and exits with 0. NOTES.md refuses to skip an
   unfinished last line for just this reason. Should a very long bad line be refused too?
2. *A file that's cut just after an LF passes as whole.* `head -n 50001 hits | tracks find` prints
   3,205 tracks, gives no warning, and exits with 0. Empty input exits with 0 too, so a failed program
   earlier in a pipe looks like an empty collision. README.md gives both limits.
3. *A file with CR endings and one last LF is one comment,* if it starts with the usual heading.
   `{ tr '\n' '\r' < hits; echo; } | tracks find` prints nothing, gives no warning, and exits with 0.
4. *If standard error can't be written, nothing shows that lines were skipped.*
   `{ echo x; cat hits; } | tracks find --skip-bad 1 2> /dev/full` exits with 0. The ticket leaves the
   exit code alone, but also says that no line is skipped without being counted in the warning.

## 2027-01-08, at 0a94ee4: no bug found

This one looked where the review above didn't: at what the search might miss, and at how a grid runs it.

**What was tried**
- *A second reconstruction,* in C++, with no sectors or vectors and only the program's rounding copied.
  It gave the same tracks, roughness, unused hits, warning counts and exit code for 1,220 collisions of
  3,000 to 400,000 hits, 315 of them with the release build. They had jets, narrow wedges, twin hits,
  coarse grids full of ties, dead layers, and paths on both sides of each limit. 120 more gave the same
  bytes on 1, 7, 13, 31, 32, 64 and 200 threads.
- *Single particles.* 19,080 were each found whole, in all 265 allowed patterns of layers, with
  curvatures of 0 and ±2 / m, starts at ±10 mm, and paths to either end of the detector.
- *Interruptions.* Twelve signals while reading and while writing, stopping and continuing, a reset
  socket and a terminal that hung up. None gave a partial answer with exit code 0 or 4.
- *A job's limits* on memory, stack, open files and CPUs, and odd options and file names. Under each
  limit it gave the usual bytes, or failed with a message and no output.
- *Size.* A million hits took 2 s, and ten million took 28 s and 1.2 GB. Simulated collisions exit
  with 0 at 200,000 hits, and with 4 from about 250,000.
- *Not tried:* a processor without AVX2, or one that isn't x86-64.

**More gaps for the owner to decide.** The four above are still open, and `hits` is the same file.

5. *A collision that's a few millimeters out of range is lost with no warning.* This one is at z 4,011.
   Moved to 11,011, it still gives 9,676 tracks. Moved to 14,011, it gives 71, and a vertex at 13,821:

       awk '!/^#/ { $4 += 10000 } 1' hits | tracks find --vertices

   It exits with 0. README.md says that particles start within 10 mm, but not what happens otherwise.
6. *So is one with two neighboring layers switched off.* `awk '$2 != 4 && $2 != 5' hits | tracks find`
   lists all 80,006 hits as unused and exits with 0, since no track may skip two layers in a row.
   A warning when most hits are unused would show both this and 5.
7. *Running out of memory exits with 102,* which isn't among README.md's exit codes. It prints
   `stopped: Memory` and no tracks, as in `(ulimit -v 30000; tracks find hits)`.
8. *Piles can cost more than the worst that README.md knows of,* if they're close in angle. On four
   cores these took 11.6 s and 168 MB, where the slower order in slow/full_piles.sh took 6.7 s and
   92 MB. README.md gives 120 MB, so a job that's sized by it could run out.

       awk 'BEGIN { for (i = 0; i < 100000; i++) { b = int(i / 640); l = int(i / 64) % 10
         print i, l, int(b / 40) * 11250 - (b >= 40), (b % 40 - 19.5) * 3400 * (l + 2) } }' |
         tracks find
