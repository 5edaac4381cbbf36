#!/bin/sh
# Runs the built program on the README's example, through a link, and on a list that it refuses.
set -eu

examples=$(dirname "$0")/../examples
cp "$examples/unit2.txt" map
ln -s map link

"$PROGRAM" check map
"$PROGRAM" mark link "$examples/outage.txt"
test -L link
grep -qF '3 |  o o X ? X # o o o o  |   3 |  o o o o # X ? X o o  |  [row plugged: 2]' map
grep -qF '[A tubes: 57]  [A plugged:  6]  [A inspect:  3]      (plugged in 2019: 2)' map
"$PROGRAM" check map

cp "$examples/unit2.txt" other
"$PROGRAM" mark other "$examples/outlet.txt" > report
grep -qxF 'plugged   A 2 3   line 5, column 11 (listed as 7)' report
grep -qxF 'plugged   A 3 5   line 6, column 14' report
cmp map other

cp map marked
code=0
printf 'plug A 1 1\nplug A 1 7\n' | "$PROGRAM" mark map - 2> errors || code=$?
test "$code" = 1
grep -qF "line 2: A 1 7: the row's positions are 1 to 6" errors
cmp map marked
