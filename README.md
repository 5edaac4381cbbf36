# tubemap

Marks an outage's plugged and restored tubes on a hand-drawn text map of a condenser. It marks both
end views, flags the sound tubes that are surrounded by plugs, and refreshes the totals in the
margins. Everything else in the file stays as it was.

    stet build -o tmp/tubemap
    cp examples/unit2.txt tmp/map.txt
    tmp/tubemap mark tmp/map.txt examples/outage.txt --dry-run   # print the report, save nothing
    tmp/tubemap mark tmp/map.txt examples/outage.txt             # change the map in place
    tmp/tubemap check tmp/map.txt                                # is the map up to date?

That leaves this in tmp/map.txt:

```text
UNIT 2 MAIN CONDENSER        o sound   X plugged   ? inspect   # = | support

  +---- Bundle A inlet ---+     +--- Bundle A outlet ---+
1 |      o o o o o o      |   1 |      o o o o o o      |  [row plugged: 0]
2 |   o o X o o o o o o   |   2 |   o o o o o o X o o   |  [row plugged: 1]
3 |  o o X ? X # o o o o  |   3 |  o o o o # X ? X o o  |  [row plugged: 2]  steam erosion
4 | o o X ? X ? o o X o o |   4 | o o X o o ? X ? X o o |  [row plugged: 3]
  |=======================|     |=======================|  baffle
5 |  o o o o     o o o o  |   5 |  o o o o     o o o o  |  [row plugged: 0]
6 |   o o o o   o o o o   |   6 |   o o o o   o o o o   |  [row plugged: 0]  air take-off
7 |      o o o|o o o      |   7 |      o o o|o o o      |  [row plugged: 0]
  +-----------------------+     +-----------------------+

  [A tubes: 57]  [A plugged:  6]  [A inspect:  3]      (plugged in 2019: 2)
```

A list of `-` is read from standard input. With no list, `mark` only refreshes the inspection marks
and totals. The exit code is 0 for success, 1 if the map or the list is refused or `check` finds the
map out of date, 2 for a wrong command line or a file that can't be read or saved, and 3 if the work
was done but its report couldn't be printed.

## The list
```text
# Spring outage
plug A 2 3
plug A 3 5    # leak found by helium test
plug A 4 5
restore A 7 5
```
Each line has `plug` or `restore`, a bundle, a row and a position, with spaces or commas between
them. Positions count a row's tubes from 1, from the left of the **inlet** view. Gaps and supports
aren't counted. If any line is wrong, every wrong line is reported and the map isn't changed.

## The map
- **Views.** Each bundle has two frames, titled `Bundle NAME inlet` and `Bundle NAME outlet`. They
  can be anywhere on the page. The outlet is the inlet flipped left to right, column for column, and
  a map whose views disagree is refused.
- **Tubes** are `o` (sound), `X` (plugged) or `?` (sound, to inspect). They're two columns apart,
  and a staggered row is shifted by one. A wider space is a gap, and `# = | - + / \` draw supports.
- **Rows** have their number to the left of the frame, in both views.
- **Totals** are in square brackets, and count `tubes`, `plugged`, `sound` or `inspect`.
  `[plugged:   0]` is for the whole condenser, `[A plugged:  0]` for one bundle, and
  `[row plugged: 0]` for the row beside it. Leave room: a number that doesn't fit is refused.
- **Inspection.** A sound tube gets a `?` when more than half of its neighbors are plugged, and loses
  it when they no longer are. Its neighbors are the tubes next to it in its row, and those in the
  lines above and below that are at most one column away, unless a support is between them.

Anything else outside the frames is a note. NOTES.md has the finer rules and the open questions.

## How sure it is
**Proved**, for the map and the list as they were read:
- An address that's accepted is that of exactly one tube in its bundle. A row and a position are
  only refused if no tube has them, or if two rows have that number.
- Each listed tube ends up plugged or sound as the list says, and no other gains or loses a plug.
- The inspection step flags just the sound tubes that have more plugged neighbors than not. A tube's
  neighbors are those within one tube spacing, and it's their neighbor too. Whether a support is
  between two tubes is only tested.
- The new map has the old one's bytes in the same places, except where one printable ASCII character
  has replaced another, so nothing shifts out of its column.
- `check` only reads files, and a dry run never calls the code that saves the map.

**Checked on every run:** before it's saved, the new map is read again from scratch. Both views have
to show the intended mark for every tube, and every total has to equal the marks.

**Only tested:** reading frames, rows, totals and lists; mirroring and counting; that notes are left
alone; the report; and that a crash, a full disk or a second run never leaves a list half marked or
loses another's marks. Whole runs are compared with a separate model on generated maps, and on one
of 200,000 tubes.
