#!/usr/bin/env python3
# Runs the built program, $PROGRAM, with --whole-cell on large floors.
import os
import random
import subprocess
import time
from fractions import Fraction


def means(lines, *options):
    with open("scene", "w") as file:
        file.write("\n".join(lines))
    command = [os.environ["PROGRAM"], "fractions", "scene", "--whole-cell", *options]
    listed = subprocess.run(command, capture_output=True, text=True)
    assert listed.returncode == 0, listed.stderr
    return [Fraction(line.split()[4]) for line in listed.stdout.splitlines()]


# A 128x128 floor under 20 scattered pentagons takes less than a minute, and each block of its cells
# averages to the cell of a coarser floor.
rng = random.Random(1)
scene = ["light 100 -20,-10 10,-20 20,10 -10,20"]
for _ in range(20):
    x, y = rng.randint(-60, 60), rng.randint(-60, 60)
    pentagon = [(0, 14), (-13, 4), (-8, -11), (8, -11), (13, 4)]
    corners = [f"{x + a + rng.randint(-2, 2)},{y + b + rng.randint(-2, 2)}" for a, b in pentagon]
    scene.append(f"blocker {rng.randint(10, 90)} {' '.join(corners)}")

start = time.monotonic()
fine = means(scene + ["floor 128x128 -100,-100 100,100"])
assert time.monotonic() - start < 60
assert len(fine) == 128 * 128 and sum(0 < mean < 1 for mean in fine) > len(fine) / 2

# However long its ratio, a decimal is less than a unit off, and is 0 or 1 only if the mean is.
assert max(len(str(mean)) for mean in fine) > 100
assert any(0 < mean < 0.0005 for mean in fine) and any(0.9995 < mean < 1 for mean in fine)
rounded = means(scene + ["floor 128x128 -100,-100 100,100"], "--decimals", "3")
assert len(rounded) == len(fine)
for mean, decimal in zip(fine, rounded):
    assert abs(decimal - mean) < Fraction(1, 1000) and (0 < decimal < 1) == (0 < mean < 1), mean

coarse = means(scene + ["floor 8x4 -100,-100 100,100"])
blocks = [0] * 32
for index, mean in enumerate(fine):
    blocks[index // 128 // 32 * 8 + index % 128 // 16] += mean / (16 * 32)
assert coarse == blocks

# These 300 blockers tile one square and overlap inside it, so the means have a closed form, and any
# leak through a seam would show.
scene = ["light 20 -8,-8 8,8", "floor 16x16 -30,-30 30,30"]
for x in range(0, 40, 4):
    for y in range(0, 40, 4):
        scene.append(f"blocker 10 {x},{y} {x + 3},{y + 1} {x + 4},{y + 4} {x + 1},{y + 3}")
        scene.append(f"blocker 10 {x},{y} {x + 4},{y} {x},{y + 4}")
        scene.append(f"blocker 10 {x + 4},{y + 4} {x + 4},{y} {x},{y + 4}")


# The integral, up to this position, of the share of the light's width that's hidden.
def hidden_up_to(position):
    return Fraction(max(position + 8, 0) ** 2 - max(position - 8, 0) ** 2, 32)


width = Fraction(60, 16)
starts = [cell * width - 30 for cell in range(16)]
hidden = [(hidden_up_to(start + width) - hidden_up_to(start)) / width for start in starts]
assert means(scene) == [1 - x * y for y in reversed(hidden) for x in hidden]
