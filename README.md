# tubemap

Power station engineers draw a condenser's cooling tubes as characters in a text file. tubemap takes
an outage's list of plugged and restored tubes, and marks them on such a map. It marks both end views,
flags the sound tubes that are surrounded by plugs, and refreshes the totals in the margins.
Everything else in the file stays as it was.

## Marking a map
examples/unit2.txt is a small map, and examples/outage.txt is this list:
```text
# Spring outage
plug A 2 3
plug A 3 5    # leak found by helium test
plug A 4 5
restore A 7 5
```
Run these from the project's top folder. They build the program and mark a copy of the map.
```sh
stet build -o tmp/tubemap
cp examples/unit2.txt tmp/map.txt
tmp/tubemap mark tmp/map.txt examples/outage.txt
```
The last command prints this report. Each tube has its bundle, row and position, and then its place
in the inlet view.
```text
plugged   A 2 3   line 5, column 11
plugged   A 3 5   line 6, column 14
plugged   A 4 5   line 7, column 13
restored  A 7 5   line 11, column 18
inspect   A 3 4   line 6, column 12
inspect   A 4 4   line 7, column 11
inspect   A 4 6   line 7, column 15
total     0 -> 1  line 5, column 73
total     1 -> 2  line 6, column 73
total     2 -> 3  line 7, column 73
total     1 -> 0  line 11, column 73
total     4 -> 6  line 14, column 29
total     0 -> 3  line 14, column 46
Bundle A: 57 tubes, 6 plugged, 3 to inspect
The map is saved.
```
It leaves this in tmp/map.txt:
```text
UNIT 2 MAIN CONDENSER        o sound   X plugged   ? inspect   # = | support

  +---- Bundle A inlet ---+     +--- Bundle A outlet ---+
1 |      o o o o o o      |   1 |      o o o o o o      |  [row plugged: 0]
2 |   o o X o o o o o o   |   2 |   o o o o o o X o o   |  [row plugged: 1]
3 |  o o X ? X # o o o o  |   3 |  o o o o # X ? X o o  |  [row plugged: 2]  steam erosion
4 | o o X ? X ? o o X o o |   4 | o o X o o ? X ? X o o |  [row plugged: 3]
  |=======================|     |=======================|  baffle
5 |  o o o o     o o o o  |   5 |  o o o o     o o o o  |  [row plugged: 0]
6 |   o o o o   o o o o   |   6 |   o o o o   o o o o   |  [row plugged: 0]  air take-off
7 |      o o o|o o o      |   7 |      o o o|o o o      |  [row plugged: 0]
  +-----------------------+     +-----------------------+

  [A tubes: 57]  [A plugged:  6]  [A inspect:  3]      (plugged in 2019: 2)
```

## Drawing a map
Keep one condenser to a file, since `[numbering: SIDE]` and a total such as `[plugged: 0]` cover every
bundle in it. The map above is a good one to start from.

**Views.** Draw two frames for each bundle with `+`, `-` and `|`, anywhere on the page. Write
`Bundle NAME inlet` in the top edge of one, and `Bundle NAME outlet` in the other's. The outlet is the
inlet flipped left to right, column for column. Columns are counted as an editor shows them.

**Tubes.** Put a row's tubes two columns apart, and shift a staggered row by one. Put the rows on
adjoining lines. A wider space or a blank line is a gap.

| Symbol | Meaning |
|-|-|
| `o` | a sound tube |
| `X` | a plugged tube |
| `?` | a sound tube that's to be inspected |
| `.` | a hole with no tube |
| `# = \| - + / \` | a support |

A hole takes a position in its row, and is otherwise a gap: it's in no total, it's nobody's neighbor
and it shields nothing.

**Rows.** Write each row's number to the left of the frame in both views, as the last word before it.

**Totals.** Write a total in square brackets, outside the frames. It can count `tubes`, `plugged`,
`sound` or `inspect`. `[plugged:   0]` is for the whole condenser, `[A plugged:  0]` for one bundle,
and `[row plugged: 0]` for the row beside it. A total whose number doesn't fit is widened, so
`[plugged:9]` becomes `[plugged:10]`, and its line in the report ends with `(widened)`. It grows over
the spaces or tabs after it, so the rest of its line stays in its columns. It's never narrowed.

**Numbering.** Positions count a row's tubes and holes from 1, and skip gaps and supports. They start
at a *side*, which is `inlet-left`, `inlet-right`, `outlet-left` or `outlet-right`: where position 1 is
drawn in that view. So `outlet-left` counts as `inlet-right` does. A map counts from `inlet-left`
unless it has a setting, outside the frames and any ( ). `[numbering: SIDE]` sets the whole
condenser's side. `[B numbering: SIDE]` sets one bundle's, and wins. A bundle's summary in the report
ends with the side that the map sets, as in `, numbered from outlet-left`.

**Inspection.** You don't have to draw any `?`. A sound tube gets one when more than half of its
neighbors are plugged, and loses it when they no longer are. Its neighbors are the tubes next to it in
its row, and those in the lines above and below that are at most one column away, unless a support is
between them.

**Notes.** Anything else outside the frames is a note, and is left alone. If a note looks like a total
or names a side, write it in ( ) and without [ ], as in `(plugged in 2019: 2)`.

## Writing a list
Each line has `plug` or `restore`, a bundle, a row and a position, with spaces, a tab or a comma
between them. A `#` starts a comment. An address has to name exactly one tube, so one that names a
hole is refused. If any line is wrong, every wrong line is reported and the map isn't changed.

Two commas or two tabs with only spaces between them are an empty field, which is refused, so line a
list up with spaces. They're fine before a line's first word, after its last or in a comment, and so
is a tab beside a comma.

A line `from SIDE` makes the following lines count from that side, in every bundle. `from map` goes
back to the map's numbering, which is how a list starts. This is the same outage, taken at the outlet
(examples/outlet.txt):
```text
# Spring outage, as the crew at the outlet counted it
from outlet-left
plug A 2 7
plug A 3 5    # leak found by helium test
plug A 4 7
restore A 7 2
```
The report gives every address in the map's numbering:
```text
plugged   A 2 3   line 5, column 11 (listed as 7)
plugged   A 3 5   line 6, column 14
```
If lists will be joined, begin each with a `from` line, even if it's `from map`. Otherwise one list's
side carries over into the next.

Refusals quote positions as they were listed. Two addresses of one tube are that tube listed twice:
it's reported once, by its first mention, and can't be both plugged and restored.

## The commands
`tubemap mark MAP [LIST]` changes the map in place. With `--dry-run`, it prints the report and saves
nothing. A list of `-` is read from standard input.

With no list, `mark` only refreshes the inspection marks and totals. It doesn't read standard input
then, so a list that's piped in needs the `-`. Just before the report's last line, it says
`No list was given, so no tube was plugged or restored.`, in a dry run too. An empty list gets no such
line.

`tubemap check MAP` says whether the inspection marks and totals are up to date. It writes nothing.

`tubemap list MAP [--from SIDE]` prints the plugs as a crew will count them from that side, or else in
the map's numbering. It writes nothing. For the map above, from `outlet-left`, it prints:
```text
from outlet-left
plug A 2 7
plug A 3 5
plug A 3 7
plug A 4 3
plug A 4 7
plug A 4 9
# inspect A 3 6
# inspect A 4 6
# inspect A 4 8
```
The tubes to inspect are those that `mark` would flag, whatever `?` is drawn. Both groups go by
bundle, then by row from the top, then by rising position. It exits with 0 even if the map is out of
date. It refuses any map that `mark` does, and one that has a tube to print in a row whose number is
repeated.

The exit code is 0 for success, 1 if the map or the list is refused or `check` finds the map out of
date, 2 for a wrong command line or a file that can't be read or saved, and 3 if the work was done
but its report or list couldn't be printed.

## What can be misread with no warning
Read the report after each run, since none of these is refused.

- **A list that's cut short can plug another tube.** The last line needn't be ended, so `plug A 1 10`
  without its last digit plugs A 1 1.
- **A numbering that's taken for a note sets nothing,** so a list may plug tubes from the wrong end.
  Only the four exact spellings of a side are noticed, so `Numbered from the outlet's left` and
  `[numbring: outlet left]` are notes. See that the report says `numbered from`.
- **A bundle that's taken for a note drops out of the totals.** That happens to one that's framed in
  box-drawing characters and has a mistyped title, such as `┌─ Bundel B inlet ─┐`, or a name such as
  `Süd`, or whose box is in an old code page. See that the report has a summary for every bundle.
- **A count such as `[plugged=9]` or `[9 plugged]` is a note, and goes stale,** while `check` calls the
  map up to date. Write `[plugged: 9]`.
- **A row's total between two bundles is the left one's,** even if it's nearer the right one. This one
  counts the row on the left:
  ```text
  1 |o o X o o|      [row plugged: 1] 1 |o X X o o|
  ```
- **Wide spacing in part of a bundle hides a surrounded tube.** The middle `o` here gets no `?`, since
  the plugs are too far away to be its neighbors. The `o o` keeps the bundle from being refused.
  ```text
  1 |  X   X      o o|
  2 |X   o   X    o o|
  3 |  X   X         |
  ```

## When a map is refused
A map that's refused isn't changed, and the message tells of one flaw. A map is refused if a frame is
broken or holds an unknown symbol, two tubes or holes touch, a row has no number, or a bundle's views
disagree. The rest of these are rarer. Most of them stop a drawing that would otherwise be misread.

### Frames and rows
- **Boxed titles.** A title is refused if the nearest character on each side, apart from spaces, is a
  box-drawing one (U+2500 to U+257F). Other boxes, such as `│ Bundle A inlet valve │`, are notes.
- **Stray rows.** A numbered row of tubes that isn't in a titled frame is refused. A table's line such
  as `2019 | X | leak` is taken for a stray row, so write it without the bars.
- **Two numbers.** A row is refused if, in both views, its number has a different number just left of
  it, with only blanks between, as in `1   3 |`. `N2` and `(3)` aren't numbers, so `(3) 1 |` is row 1,
  and so is `3 tubes 1 |`. A second number beside one view alone, or the row's own repeated, is a note.
- **Wide spacing.** A bundle is refused if one of its rows has three or more tubes, yet no row has two
  that are two columns apart. So is one that has three or more rows of tubes, yet no two on adjoining
  lines. Each bundle is judged alone.
- **Old code pages.** In a map that isn't valid UTF-8 throughout, such as one in CP437, every byte but
  a tab takes one column. The code page isn't guessed, so one stray byte makes that so for a whole
  UTF-8 map, and an old map that happens to be valid UTF-8 is read as that. Either can make a straight
  frame seem broken.

### Totals
- **A note that looks like a total.** Any `[words: number]` is taken for a total, and needs a good
  label. That's `tubes`, `plugged`, `sound` or `inspect`, alone or after `row` or the name of a bundle
  on the map. So `[Rev: 3]` is refused. Write `(Rev: 3)`.
- **No room to widen.** If something is in a total's way, as in `[plugged:9](2019)`, or it would touch
  a row's number, the map is refused until you make room. `[A tubes:] [A plugged:]` has no room for 10
  tubes, so leave spaces inside the brackets.
- **Broken totals.** Brackets that hold just a good label and digits are refused, with or without
  spaces, even `[plugged 2019]`. So is a `[`, a good label and a colon, with no `]` before the next `[`
  or the end of the line. `[tubes 3-5 leak]`, `[plugged in 2019]` and `[Note: A plugged: 9]` are notes.

### Numbering and notes
- **Wrong settings.** An unknown side or bundle is refused. So is a second setting, or any other `[`
  whose first or second word is `numbering`.
- **Sides in notes.** A note that has one of the four sides in it, in any case, is refused unless the
  side is in ( ). So `[Bundle A numbering: outlet-left]` and `Numbered from outlet-left` are refused,
  and `(erosion at the inlet-left corner)` is a note.
- **Old records.** A total or a setting that's in ( ) is refused, since `(2019: [plugged: 3])` could be
  today's or an old one. Take out the ( ) to make it today's, or the [ ] to keep it as a note.
  `(2019) [plugged: 3] (spring)` is a total, and `(see [drawing 4])` is a note.

To be in ( ) is to be between a `(` and its matching `)` on one line. A `(` that has none counts for
nothing, so an old record has to be in ( ) on each of its lines.

NOTES.md has the rules that must always hold, and the finer ones.

## How sure it is
A run reads the map and the list, works out the new marks and totals, and draws them. The proofs are
mostly about the working out. The drawing is checked on every run, and much of the reading is only
tested. So **the proofs hold for the bundles, row numbers, numbering and totals that were
recognized.** One that's written another way may be taken for a note, with no warning, as in the
examples above. Nor do they say that a run never crashes. The main claims are in src/marking.stet.

**Proved:**
- *The map.* Every symbol in an end view is read as it's drawn, and every view belongs to a bundle. No
  two bundles have the same name. A map is only accepted if each outlet view is its inlet view flipped
  left to right, apart from a `?` or a support's symbol.
- *The list.* Each line is read as it's written, or refused. Only blank lines and comments are skipped.
  The list is blamed for a refusal only if a line is malformed or has an empty field, an address names
  no tube or is in a row whose number is repeated, or a tube is both plugged and restored, from
  whichever sides. Such a list is never accepted.
- *Addresses.* One that's accepted names exactly one tube on the whole map, and never a hole. Its
  position counts the row's tubes and holes from the side in the last `from` line above it. With no
  such line, or after `from map`, it counts in the bundle's numbering, or else from `inlet-left`.
- *Plugs.* Each listed tube ends up plugged or sound as the list says, and no other gains or loses a
  plug. No tube is added, lost or moved.
- *Inspection.* After the list, a sound tube is to be inspected if more than half of its neighbors are
  plugged, and not otherwise. Its neighbors are the tubes two columns away in its line, or at most one
  column away in the line above or below, unless a support parts them.
- *Totals.* Every `[words: number]` is taken for a total, unless the map is refused. A total's value is
  the number of tubes of its kind in the row, bundle or condenser that it's taken to cover.
- *Notes.* Only tubes' marks and totals' numbers are typed over. So notes, numbering, row numbers,
  holes and supports stay as written, and if every number fits, nothing shifts out of its column.
  Widening only adds digits just before a total's `]`, and takes out spaces or tabs just after one.
- *Saving.* A run updates one file at most once, with the result of the whole list. `check`, `list`
  and a dry run write nothing.
- *A list for the crew,* in part. The step that finds a bundle's addresses names all of its plugged
  tubes, or all of those to inspect, and no others, counting as `mark` does. It refuses only if one of
  them is in a row whose number is repeated. The rest of `list` is only tested.

**Checked on every run,** which stops without saving if a check fails:
- The new map is read again from scratch. Both views have to show each tube's intended mark, and each
  total has to equal the marks drawn. It's proved that no map passes otherwise.
- If a total was widened, the old and new maps are compared column by column. Nothing but tubes' marks
  and totals may differ.

**Only tested:**
- That a good map is accepted, and that what's drawn always passes those checks.
- That the files which are read and saved are the ones that you named.
- Dividing the map into lines and columns, and the list into lines.
- Noticing an empty field in the list, or a character on the map that's struck through.
- Finding the frames, reading their titles and row numbers, and refusing rows outside them, two
  numbers beside a row or a title between box-drawing characters.
- Refusing a bundle that's too widely spaced.
- Finding the map's numbering for each bundle, and refusing a wrong one or a side in a note.
- Telling which row or bundle a total covers, and noticing one that's blank or mistyped or has lost
  its colon or `]`.
- Telling what's in ( ), and refusing a total or a setting there.
- That only the totals that don't fit are widened, by no more than they need, and that one is only
  refused if something is in its way. That refusal holds up even a good list.
- That `check` finds a saved map up to date.
- What `list` prints: that it has every bundle, counts from the side that you asked for, works out the
  tubes to inspect afresh, is in order, and plugs the same tubes again when it's marked.
- The report, the messages and the exit codes.
- That a crash, a full disk or a second run never leaves a list half marked or loses another's
  marks.

Whole runs of `mark` and `list` are compared with a separate model on generated maps. Those have
their views beside, above or below each other, supports between tubes, holes, baffles, repeated row
numbers, totals that are too narrow and every side. Maps in an old code page are compared with their
twins in ASCII. A script marks, lists and widens a map of 200,000 tubes.
