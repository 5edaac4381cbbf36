# Reviews

## 2027-01-07, after widening (1af14dd)
**No bug found.**

### What I tried
- 6,000 generated maps and lists, against a model that I wrote from README.md. They had holes,
  supports, every side, totals before, between and after the views, tabs, wide and invisible
  characters, and CR LF. All agreed: 5,368 were widened, 392 fitted and 240 were refused untouched.
  Each saved map passed `check`, and its `list` plugged the same tubes again.
- 30,000 damaged or cut copies of the example. None panicked, each refused one was left as it was,
  and each saved one passed `check`.
- Notes that look like totals, settings, rows or titles; a map or a list twice over; UTF-16; huge
  numbers; the files in the wrong order; and `list` piped into `mark`.
- Links, closed or full output, a failed save, eight runs at once, a map replaced during a run, and
  40 runs killed around the time of saving. No map was left half marked, and no change was lost.
- 888,000 tubes and a list of 440,000 lines take 1.4 s. With a bundle's total repeated on each of the
  1,000 rows they take 16 s, but no real map is like that.
- Not tried: a user who isn't allowed to write the map, since I ran as root.

### For the owner to decide
Each of these follows README.md or NOTES.md, but could hurt. The worst come first. All but the last
two exit with 0 and give no warning.

1. **A numbering that isn't recognized is a note, so a list plugs tubes from the wrong end.** With
   `[Bundle A numbering: outlet-left]`, `plug A 2 5` plugs the fifth tube from the inlet's left, and
   not from its right. That wording is easy to write, since the frames are titled `Bundle A`, and
   `[Bundle A plugged: 9]` is refused. The same goes for `[Unit 2 numbering: outlet-left]`,
   `[numbring: outlet-left]` and `numbering: outlet-left]`. Should any bracket that has a side in it
   be refused, unless it's a setting?
2. **A `from` line carries over when lists are joined.** examples/outlet.txt and examples/outage.txt
   are the same outage, but `cat outlet.txt outage.txt | tubemap mark MAP -` also plugs two tubes
   that are on neither. The only sign is a remark such as `(listed as 3)`. Should README.md tell crews
   to begin every list with a `from` line?
3. **A list that's cut short can plug the wrong tube.** `plug A 1 10` without its last digit and line
   end plugs A 1 1. Should a last line that isn't ended be refused, or get a warning?
4. **A bundle that's taken for a note drops out of the totals.** A right `[plugged: 6]` was saved as
   `[plugged: 3]` when bundle B had holes in each row, and its name above its frames and not in their
   edges. A box-drawn `Bundle Süd` drops out too, as does a `Bundel B` that has an `x` in each row.
5. **A row's total can count another bundle's row.** With A and B side by side, a `[row plugged: 0]`
   that's one space before B's row number, and ten after A's frame, was saved with A's count of 3.
6. **Wide spacing in part of a bundle hides a tube that's ringed by plugs.** The middle `o` here gets
   no `?`, and the `o o` keeps the bundle from being refused:
   ```text
   1 |  X   X      o o|
   2 |X   o   X    o o|
   3 |  X   X         |
   ```
7. **Some counts go stale while `check` calls the map up to date:** `[plugged; 9]`, `[plugged=9]`,
   `A plugged: 9]`, `[A plugged 9`, `[pluged:  ]`, and an `[A plugged: 9]` whose spaces are both
   no-break ones, as a word processor may leave them.
8. **A note that quotes a total or a setting is taken for one,** even in `( )`, where the messages
   say to put notes. `(2019: [plugged: 3])` was saved as `(2019: [plugged:10])`, and
   `(before 2019: [numbering: outlet-left])` sets today's numbering.
9. **The ticket's complaint remains for totals that have something close behind them** (the open
   question in NOTES.md). It doesn't take a crowded line: `[A tubes:] [A plugged:]`,
   `[plugged:9], up from 2` and `| [plugged:9]|` each refuse the whole list, one total at a time.
   Widening also uses up the last blank, so `[plugged:9] [tubes:16]` becomes `[plugged:10][tubes:16]`,
   which has no room for 100.
10. **Some ordinary notes refuse the map:** a legend such as `1 | o | sound`, a table's line such as
    `| 2019 | X | leak |`, and `[Rev: 3]` or `[10:30]`. The message gives the place, and nothing is lost.

## 2027-01-07, a second look (07389a0)
**One bug, in maps that are saved in an old code page.** I found none in ASCII or UTF-8 maps.

### Bug: some notes in an old code page throw off the columns after them
NOTES.md allows such maps, and says that columns are counted as an editor shows them. An editor
shows each of these characters in one column. The bug shows in two ways.

**A good map is refused.** This is the likelier one. Save this as box.txt, in UTF-8:
```text
┌──┐   +- Bundle A inlet --+    +- Bundle A outlet -+
│N2│ 1 | o o o             |  1 |             o o o |
└──┘   +-------------------+    +-------------------+
```
```sh
iconv -f UTF-8 -t CP437 box.txt > map.txt
tmp/main check map.txt
```
- *Right:* `The map is up to date.`, as it says of box.txt. The frames are straight, and the small box
  is a note.
- *Got:* exit 1, and `line 2, column 7: expected the frame's left side, |, or its bottom edge, +---+`.
  That side is there, in column 8, right under its corner. `mark` and `list` refuse the map too.
- The same happens in CP850, with a `╔════╗` box in CP437, and with `труба` in CP866 or `»Fuß«` in
  Windows-1252 to the left of a row.

**Widening shifts a note, with no warning.**
```sh
{ cat examples/unit2.txt; printf '┌─┐ [A tubes:]\tchecked\n'; } | iconv -f UTF-8 -t CP437 > map.txt
tmp/main mark map.txt
```
- *Right:* `checked` stays in column 17 (rule 6 in NOTES.md), and the total is reported at column 14.
  That's what happens in UTF-8.
- *Got:* exit 0, with `checked` saved in column 25 and the total reported at column 13.

I saw no wrong tube or wrong count from either.

### What I tried
- 1,500 generated maps, each through five outages in a row, against my own model. I compared every
  line of the report, the dry run, the saved map, `list`, and `check` when the list was empty. They had
  a `?` in one view only, views and row numbers out of order, tubes listed twice from different sides,
  and bundles named `from`, `plug`, `-` or `2`. All agreed.
- A list that's typed at a terminal, comes through a non-blocking pipe or pauses for 75 s. Ctrl-C, a
  hangup or SIGTERM partway through a list left the map as it was.
- About 30 command lines, such as a misspelt `--dry-run`, two lists or an empty path, and 11 odd file
  names. Saving kept the map's owner, mode and extended attributes. A run that changed nothing kept
  its date.
- Maps in seven old encodings, and with a lone CR, CR CR LF, a form feed or Ctrl-Z. Lists with quotes,
  semicolons, ranges, signs or a byte order mark in the middle are refused.
- 1,000 bundles, 20,000 rows, rows of 20,000 tubes, 200,000 lines of notes and 200,000 wrong lines in
  a list each take under a second.
- Still not tried: a user who isn't allowed to write the map, since I ran as root too.

### For the owner to decide
These add to the ten above. Each exits with 0 and gives no warning.

11. **With two numbers left of a row, the one nearest the frame is taken for the row's.** Here the
    margin has a row's number and then its count of tubes. `plug A 3 1` plugs the first tube of row 1,
    and the report calls it `A 3 1`. README.md doesn't say which number counts. Should it, or should
    such a margin be refused? I'd rank this with the first three gaps above.
    ```text
    1   3 |   o o o   |
    2   4 |  o o o o  |
    3   5 | o o o o o |
    ```
12. **Two units in one file are one condenser.** With unit 2's bundle A above unit 3's bundle B, a
    `[numbering: outlet-left]` under unit 3 also turns unit 2's positions around. Plugging a tube in A
    then changed unit 3's `[plugged: 0]` to 1. Should README.md say to keep one condenser to a file?
13. **A list that's piped in without the `-` is ignored.** `cat outage.txt | tubemap mark MAP` plugs
    nothing, and ends with `The map is up to date.` Should a run with no list say that it had none?
14. **More counts that go stale, as in 7:** `[9 plugged]`, `[A: 9 plugged]`, `[A: plugged 9]` and
    `[total plugged 7]`.
