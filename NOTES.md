# Notes

## Open questions
- SPEC.md gives no detector, units or file formats. The ones in README.md are invented here.
- SPEC.md wants every collision finished quickly, but hits that pile up in one spot can be joined
  in a number of ways that grows with the cube of the pile. Speed wins: the search is cut short
  there, and the command says so. Should such a collision be refused instead?

## Rules that must always hold
1. No hit belongs to two tracks.
2. No hit is lost or invented: each one is in a track or is listed as unused.
3. A track moves outward, with at most one hit on each layer.
4. A track that crosses a sector boundary appears once, and whole.
5. When candidates want the same hit, the longer wins, then the smoother, then the one with the
   lower hit numbers.
6. The same hits give the same output on every computer, at any thread count and in any line order.
7. A collision of a hundred thousand hits finishes quickly.
