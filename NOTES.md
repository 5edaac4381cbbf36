# Notes

## Open questions
SPEC.md is a brief, so these were decided without an engineer to ask.

- **When is a tube "surrounded by failures"?** Here, when more than half of its neighbors are
  plugged. A station may want a stricter or a looser rule.
- **What do the real drawings look like?** No sample was given. Here each end view is in a titled
  frame, tubes are two columns apart, and totals are in square brackets. A drawing with a wider
  spacing reads as tubes with gaps between them, which aren't neighbors.
- **Where is position 1?** Here, it's the leftmost tube of the row as seen from the inlet, and gaps
  and supports take no number. A station that numbers from the outlet, or numbers its empty holes,
  would get the wrong tube.
- **Does a support shield a tube?** Here it does: tubes with a support between them aren't neighbors.

## Rules that must always hold
1. Both end views agree about every tube.
2. Every printed total equals the marks drawn.
3. An address that doesn't identify exactly one tube is refused.
4. The tubes on my list are plugged or restored, and no others are.
5. A tube is marked for inspection just when it's sound and its physical neighbors surround it with
   plugs.
6. No character shifts out of its column, and my notes stay as I wrote them.
7. The map takes my whole list or none of it, even if the run is refused or cut short.
