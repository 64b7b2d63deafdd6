# Reviews

## 2027-01-08, at fb24610: no bug found

**What was tried**
- *Reading.* 7,000 garbled files with `--skip-bad`, against a separate reader, for the output, the
  count, the message and its line. Also each field's and option's limits, CR LF, tabs, a byte order
  mark, a 500 MB line, the same file twice, and `find` piped into itself.
- *Files.* Links, folders, closed, slow and nonblocking streams, and a limit on the output's size.
  A file that was replaced during 1,200 runs gave one whole collision's output, or was refused.
- *The search.* 6,400 odd collisions, with bundles on sector boundaries and angle 0, the tightest and
  steepest paths, ties, the largest hit numbers and piles at each limit. None panicked or broke
  test/rules.py or test/vertex_rules.py. Each gave the same bytes in another line order and thread
  count. The curvatures of 10,000 of their tracks matched a floating-point fit.
- *Full collisions.* 2,300 new seeds with 1 to 100 vertices gave no warning, no particle found twice,
  and never more vertices than there were. The slowest pile of 100,000 hits took 12 s on one thread.

**Gaps for the owner to decide.** Each follows the rules as they're written, but can hurt a user.
Here `hits` is from `simulate --seed 7`, which gives 9,684 tracks.
1. *One skipped line can hide half a collision.* Damage that wipes out line endings counts as one bad
   line, however long it is. With a megabyte of zeros in the middle, 48,104 hits are gone:

       { head -c 524288 hits; head -c 1048576 /dev/zero; tail -c +1572865 hits; } |
         tracks find --skip-bad 1

   It prints 3,575 tracks, warns of 1 skipped line, and exits with 0. NOTES.md refuses to skip an
   unfinished last line for just this reason. Should a very long bad line be refused too?
2. *A file that's cut just after an LF passes as whole.* `head -n 50001 hits | tracks find` prints
   3,205 tracks, gives no warning, and exits with 0. Empty input exits with 0 too, so a failed program
   earlier in a pipe looks like an empty collision. README.md gives both limits.
3. *A file with CR endings and one last LF is one comment,* if it starts with the usual heading.
   `{ tr '\n' '\r' < hits; echo; } | tracks find` prints nothing, gives no warning, and exits with 0.
4. *If standard error can't be written, nothing shows that lines were skipped.*
   `{ echo x; cat hits; } | tracks find --skip-bad 1 2> /dev/full` exits with 0. The ticket leaves the
   exit code alone, but also says that no line is skipped without being counted in the warning.
