#!/bin/sh
# Runs the built program on the README's example, through a link, and on a list that it refuses.
set -eu

examples=$(dirname "$0")/../examples
cp "$examples/unit2.txt" map
ln -s map link

"$PROGRAM" check map
"$PROGRAM" mark link "$examples/outage.txt" > report
diff - report <<'END'
plugged   A 2 3   line 5, column 11
plugged   A 3 5   line 6, column 14
plugged   A 4 5   line 7, column 13
restored  A 7 5   line 11, column 18
inspect   A 3 4   line 6, column 12
inspect   A 4 4   line 7, column 11
inspect   A 4 6   line 7, column 15
total     0 -> 1  line 5, column 73
total     1 -> 2  line 6, column 73
total     2 -> 3  line 7, column 73
total     1 -> 0  line 11, column 73
total     4 -> 6  line 14, column 29
total     0 -> 3  line 14, column 46
Bundle A: 57 tubes, 6 plugged, 3 to inspect
The map is saved.
END
test -L link
grep -qF '3 |  o o X ? X # o o o o  |   3 |  o o o o # X ? X o o  |  [row plugged: 2]' map
grep -qF '[A tubes: 57]  [A plugged:  6]  [A inspect:  3]      (plugged in 2019: 2)' map
"$PROGRAM" check map

cp "$examples/unit2.txt" other
"$PROGRAM" mark other "$examples/outlet.txt" > report
grep -qxF 'plugged   A 2 3   line 5, column 11 (listed as 7)' report
grep -qxF 'plugged   A 3 5   line 6, column 14' report
cmp map other

cp map marked
code=0
printf 'plug A 1 1\nplug A 1 7\n' | "$PROGRAM" mark map - 2> errors || code=$?
test "$code" = 1
grep -qF "line 2: A 1 7: the row's positions are 1 to 6" errors
cmp map marked
