# Notes

## Rules that must always hold
1. Both end views agree about every tube.
2. Every printed total equals the marks drawn, with all of its digits.
3. An address that doesn't identify exactly one tube is refused. Positions count a row's tubes and
   holes from the list's side, or else the bundle's, or else the condenser's, or else `inlet-left`.
4. The tubes on the list are plugged or restored, and no others are. So an empty field never gets
   another tube marked, and however its lines count, a list never both plugs and restores one tube.
5. A tube is marked for inspection just when it's sound and its physical neighbors surround it with
   plugs. Surrounded means more than half of them, and a support shields a tube.
6. No character shifts out of its column, except the `]` of a total that's widened. Notes, holes and
   numbering stay as they were written.
7. The map takes the whole list or none of it, even if the run is cut short. A run that's refused
   leaves the map byte for byte as it was.
8. Whatever `list` prints, from any side, plugs exactly the same tubes again when it's marked on that
   map with its plugs taken out.
9. Once a map has been saved, `check` finds it up to date.

## Other rules
The list:
- `plugged` and `restored` can stand for `plug` and `restore`.
- A line ends at LF, CR LF, a lone CR, a form feed, a vertical tab, U+0085, U+2028 or U+2029.
- Plugging a plugged tube or restoring a sound one is reported and isn't an error, so a list can be
  run twice.
- A wrong `from` line changes no side, so the lines after it are checked from the side before it.

The map:
- A bundle's name is made of ASCII letters, digits, `-`, `_` and `.`. Case doesn't matter in names,
  titles, labels, the list's words or the side after `--from`. It does in tube symbols.
- In the search for `numbering` after a `[`, words are parted by spaces, tabs and colons, and end at
  the next bracket. Punctuation that can't be in a name doesn't hide the word, so
  `[numbering=inlet-left]` and `[Note: numbering, 2019]` are refused. `[re-numbering]` is a note.
- A side is found in a note even as part of a longer word, such as `inlet-leftmost`. A bundle can be
  named after a side, since its titles, totals and setting aren't notes.
- A second setting is refused even if it gives the same side.
- Row numbers needn't be in order. If two rows of a bundle share one, addresses in them are refused,
  and the rest of the map can still be marked.
- A second number beside a row is a word of digits alone, which begins after a blank or a `|`. So `7.`
  and `2019-07` aren't numbers. `01` repeats row 1's own, and a baffle can have any numbers beside it.
- A character with an accent or a stroke on it is an unknown symbol, so a struck-out `X` is no plug.
  Invisible characters, such as a zero-width space, are ignored and kept.
- A divider across a frame is `|---|`, since `+---+` ends it.
- A `+---+` box whose title begins with `Bundle` is refused unless it's an end view.
- A tab counts as a space in or beside a title that's between box-drawing characters. Those are
  recognized by their UTF-8 bytes, even in a map that isn't UTF-8 throughout.
- A numbered row that has a hole, such as `1 | o . o |`, is only refused as a stray row if it's in a
  `+---+` box that has a title. Elsewhere outside the end views, it's a note.
- A line that has only holes needs no number. If the inlet view gives it one, it's a row: its
  addresses are refused as holes, and so are a second row's that has that number.
- Holes are gaps in a bundle's spacing, so one whose rows are all like `o . o . o` is refused.
- The views may differ in a `?`, and in which symbol draws a support.
- Every `?` is worked out afresh in each run, so one that was drawn by hand is cleared, and reported,
  unless its tube is surrounded.
- A line that has only supports is no row, so a bundle of three or more rows with a baffle between
  every two is refused for its spacing. Two tubes with a support between are still two columns apart.
- A support parts two tubes on a diagonal only if it's drawn on both sides of that diagonal.
- Tab stops are 8 columns apart, and a wide character takes two columns. A symbol that U+FE0F turns
  into an emoji takes one.
- In a map that isn't UTF-8 throughout, only a line's end takes no column. A form feed, a lone CR and
  each byte of a byte order mark take one, and nothing is an accent, a stroke or invisible.
- The map's lines end at LF or CR LF. The encoding and the line ends are kept.
- Saving puts a new file in the map's place, with the same permissions. A symbolic link is followed,
  but another hard link keeps the old map.

Totals:
- `sound` includes the tubes that are marked `?`. A tube counts once, though it's drawn twice.
- A total can be left blank. One that changes is aligned to the right of its brackets.
- A total that's widened gets just the columns that its digits need.
- A widened total can use up every blank before a note or another total, but has to leave one before
  a row's number. A tab that it covers is taken out, and one that it partly covers stays.
- `list` refuses a map whose total has no room to widen, since `mark` would refuse its list (rule 8).
- `[row …]` belongs to the nearest view to its left, even one that has only a baffle on that line,
  which counts as 0. If there's none, it belongs to the nearest to its right. It always means that
  row, even if a bundle is named ROW.
- A known label that has anything but digits and spaces after its colon is refused. `[plugged: 2019]`
  is typed over.
- A tab counts as a space in a total that has lost its colon or its `]`.
- A total that has lost its colon can have spaces anywhere among its digits, so `[plugged 1 200]` and
  `[tubes 3 5]` are refused.
- `[A plugged 9`, which has lost both its colon and its `]`, is a note. So is `A plugged: 9]`.

The report:
- It lists every tube that's to be inspected, whether or not this run flagged it.
- It lists each tube and total that changed, even if only the outlet view did.
- `(listed as 3)` goes by a tube's first mention alone.
- When `list` refuses a repeated row, it gives the line in the inlet view of the first tube that it
  couldn't print.
