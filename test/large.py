#!/usr/bin/env python3
# Runs the built program, $PROGRAM, on a 256x256 floor under 300 blockers. They tile one square and
# overlap inside it, so the answer has a closed form, and any leak through a seam would show.
import os
import subprocess
from fractions import Fraction

SIZE = 256

lines = ["light 20 -8,-8 8,8", f"floor {SIZE}x{SIZE} -30,-30 30,30"]
for x in range(0, 40, 4):
    for y in range(0, 40, 4):
        lines.append(f"blocker 10 {x},{y} {x + 3},{y + 1} {x + 4},{y + 4} {x + 1},{y + 3}")
        lines.append(f"blocker 10 {x},{y} {x + 4},{y} {x},{y + 4}")
        lines.append(f"blocker 10 {x + 4},{y + 4} {x + 4},{y} {x},{y + 4}")
with open("scene", "w") as file:
    file.write("\n".join(lines))


def run(*arguments):
    return subprocess.run([os.environ["PROGRAM"], *arguments], capture_output=True, text=True)


def hidden_share(position):
    return min(max((position + 8) / 16, 0), 1)


centers = [Fraction(30 * (2 * cell + 1), SIZE) - 30 for cell in range(SIZE)]
expected, levels = [], []
for row, y in enumerate(reversed(centers)):
    for column, x in enumerate(centers):
        visible = 1 - hidden_share(x) * hidden_share(y)
        region = {0: "shadow", 1: "lit"}.get(visible, "partial")
        expected.append(f"{column} {row} {x},{y} {region} {visible}")
        levels.append(round(visible * 65535))

listed = run("fractions", "scene")
assert listed.returncode == 0 and listed.stdout.splitlines() == expected, listed.stderr

# The render is right, but for the faintest leak at the top right.
levels[SIZE - 1] = 1
with open("render", "wb") as file:
    file.write(f"P5 {SIZE} {SIZE} 65535\n".encode())
    file.write(b"".join(level.to_bytes(2, "big") for level in levels))

checked = run("check", "scene", "render")
assert checked.returncode == 1, checked.stderr
assert checked.stdout == f"{expected[SIZE - 1]} leak 1/65535\n", checked.stdout[:1000]
