#!/usr/bin/env python3
"""Runs the built program on a map of 200,000 tubes, several times the size of a real condenser.

Eight runs mark the same file at once, each with a part of one list. The map has to end up as this
script draws it. Then its plugs are listed from the outlet, and put back on a map that has none.
Last, each of its 1,002 totals is cut down to no columns, and one run has to widen them all.
"""
import os
import random
import re
import subprocess

BUNDLES, ROWS, HOLES, RUNS = "ABCD", 250, 205, 8
WIDTH = 2 * HOLES
LANE = range(100, 105)
TUBE_HOLES = [hole for hole in range(HOLES) if hole not in LANE]
TUBES = {(bundle, row, hole) for bundle in BUNDLES for row in range(ROWS) for hole in TUBE_HOLES}


def symbol(tube, plugged):
    if tube not in TUBES:
        return " "
    if tube in plugged:
        return "X"
    bundle, row, hole = tube
    diagonal = hole + 1 if row % 2 else hole - 1
    around = [(row, hole - 1), (row, hole + 1)]
    around += [(r, h) for r in (row - 1, row + 1) for h in (hole, diagonal)]
    neighbors = TUBES & {(bundle, r, h) for r, h in around}
    return "?" if 2 * len(neighbors & plugged) > len(neighbors) else "o"


def draw(plugged):
    lines = [f"[tubes:{len(TUBES):7}] [plugged:{len(plugged):7}]"]
    for bundle in BUNDLES:
        titles = [f"- Bundle {bundle} {end} ".ljust(WIDTH, "-") for end in ("inlet", "outlet")]
        lines.append("".join(f"    +{title}+" for title in titles))
        for row in range(ROWS):
            holes = [symbol((bundle, row, hole), plugged) for hole in range(HOLES)]
            inlet = (" " * (row % 2) + " ".join(holes)).ljust(WIDTH)
            views = f"{row + 1:4}|{inlet}|{row + 1:4}|{inlet[::-1]}|"
            lines.append(f"{views} [row plugged:{holes.count('X'):4}]")
        lines.append(f"    +{'-' * WIDTH}+" * 2)
    return "\n".join(lines) + "\n"


def entry(verb, tube):
    bundle, row, hole = tube
    return f"{verb} {bundle} {row + 1} {TUBE_HOLES.index(hole) + 1}\n"


rng = random.Random(1)
before, after = (set(rng.sample(sorted(TUBES), count)) for count in (10_000, 60_000))
entries = [entry("plug", tube) for tube in sorted(after - before)]
entries += [entry("restore", tube) for tube in sorted(before - after)]

with open("map", "w") as file:
    file.write(draw(before))
for part in range(RUNS):
    with open(f"list{part}", "w") as file:
        file.writelines(entries[part::RUNS])

program = os.environ["PROGRAM"]
runs = [
    subprocess.Popen([program, "mark", "map", f"list{part}"], stdout=subprocess.DEVNULL)
    for part in range(RUNS)
]
assert [run.wait() for run in runs] == [0] * RUNS
with open("map") as file:
    assert file.read() == draw(after), "the marked map isn't the expected one"
subprocess.run([program, "check", "map"], stdout=subprocess.DEVNULL, check=True)

listing = subprocess.check_output([program, "list", "map", "--from", "outlet-left"])
with open("map", "w") as file:
    file.write(draw(set()))
subprocess.run([program, "mark", "map", "-"], input=listing, stdout=subprocess.DEVNULL, check=True)
with open("map") as file:
    assert file.read() == draw(after), "the listing didn't plug the same tubes again"


def with_numbers(text, number):
    """Closes each total's ] up to number(digits), and keeps what follows it in its columns."""
    return re.sub(r": *(\d+)\]", lambda field: f":{number(field[1])}]".ljust(len(field[0])), text)


with open("map", "w") as file:
    file.write(with_numbers(draw(after), lambda digits: ""))
report = subprocess.check_output([program, "mark", "map"], text=True)
assert report.count(" (widened)\n") == 2 + len(BUNDLES) * ROWS
with open("map") as file:
    assert file.read() == with_numbers(draw(after), str), "the totals weren't widened in place"
subprocess.run([program, "check", "map"], stdout=subprocess.DEVNULL, check=True)
