# Reviews

## 2027-01-07, after widening (1af14dd)
**No bug found.**

### What I tried
- 6,000 generated maps and lists, against a model that I wrote from README.md. They had holes,
  supports, every side, totals before, between and after the views, tabs, wide and invisible
  characters, and CR LF. All agreed: 5,368 were widened, 392 fitted and 240 were refused untouched.
  Each saved map passed `check`, and its `list` plugged the same tubes again.
- 30,000 damaged or cut copies of the example. None panicked, each refused one was left as it was,
  and each saved one passed `check`.
- Notes that look like totals, settings, rows or titles; a map or a list twice over; UTF-16; huge
  numbers; the files in the wrong order; and `list` piped into `mark`.
- Links, closed or full output, a failed save, eight runs at once, a map replaced during a run, and
  40 runs killed around the time of saving. No map was left half marked, and no change was lost.
- 888,000 tubes and a list of 440,000 lines take 1.4 s. With a bundle's total repeated on each of the
  1,000 rows they take 16 s, but no real map is like that.
- Not tried: a user who isn't allowed to write the map, since I ran as root.

### For the owner to decide
Each of these follows README.md or NOTES.md, but could hurt. The worst come first. All but the last
two exit with 0 and give no warning.

1. **A numbering that isn't recognized is a note, so a list plugs tubes from the wrong end.** With
   `[Bundle A numbering: outlet-left]`, `plug A 2 5` plugs the fifth tube from the inlet's left, and
   not from its right. That wording is easy to write, since the frames are titled `Bundle A`, and
   `[Bundle A plugged: 9]` is refused. The same goes for `[Unit 2 numbering: outlet-left]`,
   `[numbring: outlet-left]` and `numbering: outlet-left]`. Should any bracket that has a side in it
   be refused, unless it's a setting?
2. **A `from` line carries over when lists are joined.** examples/outlet.txt and examples/outage.txt
   are the same outage, but `cat outlet.txt outage.txt | tubemap mark MAP -` also plugs two tubes
   that are on neither. The only sign is a remark such as `(listed as 3)`. Should README.md tell crews
   to begin every list with a `from` line?
3. **A list that's cut short can plug the wrong tube.** `plug A 1 10` without its last digit and line
   end plugs A 1 1. Should a last line that isn't ended be refused, or get a warning?
4. **A bundle that's taken for a note drops out of the totals.** A right `[plugged: 6]` was saved as
   `[plugged: 3]` when bundle B had holes in each row, and its name above its frames and not in their
   edges. A box-drawn `Bundle Süd` drops out too, as does a `Bundel B` that has an `x` in each row.
5. **A row's total can count another bundle's row.** With A and B side by side, a `[row plugged: 0]`
   that's one space before B's row number, and ten after A's frame, was saved with A's count of 3.
6. **Wide spacing in part of a bundle hides a tube that's ringed by plugs.** The middle `o` here gets
   no `?`, and the `o o` keeps the bundle from being refused:
   ```text
   1 |  X   X      o o|
   2 |X   o   X    o o|
   3 |  X   X         |
   ```
7. **Some counts go stale while `check` calls the map up to date:** `[plugged; 9]`, `[plugged=9]`,
   `A plugged: 9]`, `[A plugged 9`, `[pluged:  ]`, and an `[A plugged: 9]` whose spaces are both
   no-break ones, as a word processor may leave them.
8. **A note that quotes a total or a setting is taken for one,** even in `( )`, where the messages
   say to put notes. `(2019: [plugged: 3])` was saved as `(2019: [plugged:10])`, and
   `(before 2019: [numbering: outlet-left])` sets today's numbering.
9. **The ticket's complaint remains for totals that have something close behind them** (the open
   question in NOTES.md). It doesn't take a crowded line: `[A tubes:] [A plugged:]`,
   `[plugged:9], up from 2` and `| [plugged:9]|` each refuse the whole list, one total at a time.
   Widening also uses up the last blank, so `[plugged:9] [tubes:16]` becomes `[plugged:10][tubes:16]`,
   which has no room for 100.
10. **Some ordinary notes refuse the map:** a legend such as `1 | o | sound`, a table's line such as
    `| 2019 | X | leak |`, and `[Rev: 3]` or `[10:30]`. The message gives the place, and nothing is lost.
