#!/usr/bin/env python3
# Runs the built program, $PROGRAM, on a 256x256 floor under 300 blockers, and compares its answers
# with a closed form.
from fractions import Fraction

from helpers import list_fractions, run, tiled_scene

SIZE = 256
SCENE = tiled_scene(SIZE)


def hidden_share(position):
    return min(max((position + 8) / 16, 0), 1)


centers = [Fraction(30 * (2 * cell + 1), SIZE) - 30 for cell in range(SIZE)]
expected, levels = [], []
for row, y in enumerate(reversed(centers)):
    for column, x in enumerate(centers):
        visible = 1 - hidden_share(x) * hidden_share(y)
        region = {0: "shadow", 1: "lit"}.get(visible, "partial")
        expected.append(f"{column} {row} {x},{y} {region} {visible}")
        levels.append(round(visible * 65535))

assert list_fractions(SCENE).splitlines() == expected

# The render is right, but for the faintest leak at the top right.
levels[SIZE - 1] = 1
with open("render", "wb") as file:
    file.write(f"P5 {SIZE} {SIZE} 65535\n".encode())
    file.write(b"".join(level.to_bytes(2, "big") for level in levels))

checked = run("check", SCENE, "render")
assert checked.returncode == 1, checked.stderr
assert checked.stdout == f"{expected[SIZE - 1]} leak 1/65535\n", checked.stdout[:1000]
