#!/usr/bin/env python3
# Has the built program, $PROGRAM, check renders that span several of its batches. The floor isn't
# square, and nearly every sample has its own fraction, so a pixel that's out of place would show.
import random
from fractions import Fraction

from helpers import run

COLUMNS, ROWS, WHITE = 131, 97, 65535
COUNT = COLUMNS * ROWS
SCENE = ["light 20 -8,-8 8,8", "blocker 10 0,0 40,40", f"floor {COLUMNS}x{ROWS} -7,-3 5,7"]

samples = []
for row in range(ROWS):
    for column in range(COLUMNS):
        x = Fraction(6 * (2 * column + 1), COLUMNS) - 7
        y = 7 - Fraction(5 * (2 * row + 1), ROWS)
        visible = 1 - (x + 8) * (y + 8) / 256
        samples.append((f"{column} {row} {x},{y} partial {visible}", round(visible * WHITE)))

rng = random.Random(1)
for wrong in [[], [0], [COUNT - 1], [4095, 4096], rng.sample(range(COUNT), 256), range(COUNT)]:
    levels = [level for _, level in samples]
    expected = []
    for index in sorted(wrong):
        error, fault = rng.choice([(2, "too-bright"), (-2, "too-dark")])
        levels[index] += error
        expected.append(f"{samples[index][0]} {fault} {levels[index]}/{WHITE}")

    with open("render", "w") as file:
        print("P2", COLUMNS, ROWS, WHITE, *levels, sep="\n", file=file)

    checked = run("check", SCENE, "render")
    summary = f"the render disagrees at {len(wrong)} of {COUNT} samples\n"
    assert checked.stderr == summary, checked.stderr
    assert checked.stdout.splitlines() == expected, checked.stdout[:1000]
    assert checked.returncode == (1 if wrong else 0), checked.returncode
