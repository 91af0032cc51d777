#!/usr/bin/env python3
# Runs the built program, $PROGRAM, with --whole-cell on large floors.
import random
import time
from fractions import Fraction

from helpers import list_fractions, tiled_scene


def means(lines, *options):
    listed = list_fractions(lines, "--whole-cell", *options)
    return [Fraction(line.split()[4]) for line in listed.splitlines()]


# A 128x128 floor under 20 scattered pentagons takes less than a minute, and each block of its cells
# averages to the cell of a coarser floor.
rng = random.Random(1)
scene = ["light 100 -20,-10 10,-20 20,10 -10,20"]
for _ in range(20):
    x, y = rng.randint(-60, 60), rng.randint(-60, 60)
    pentagon = [(0, 14), (-13, 4), (-8, -11), (8, -11), (13, 4)]
    corners = [f"{x + a + rng.randint(-2, 2)},{y + b + rng.randint(-2, 2)}" for a, b in pentagon]
    scene.append(f"blocker {rng.randint(10, 90)} {' '.join(corners)}")

start = time.monotonic()
fine = means(scene + ["floor 128x128 -100,-100 100,100"])
assert time.monotonic() - start < 60
assert len(fine) == 128 * 128 and sum(0 < mean < 1 for mean in fine) > len(fine) / 2

# However long its ratio, a decimal is less than a unit off, and is 0 or 1 only if the mean is.
assert max(len(str(mean)) for mean in fine) > 100
assert any(0 < mean < 0.0005 for mean in fine) and any(0.9995 < mean < 1 for mean in fine)
rounded = means(scene + ["floor 128x128 -100,-100 100,100"], "--decimals", "3")
assert len(rounded) == len(fine)
for mean, decimal in zip(fine, rounded):
    assert abs(decimal - mean) < Fraction(1, 1000) and (0 < decimal < 1) == (0 < mean < 1), mean

coarse = means(scene + ["floor 8x4 -100,-100 100,100"])
blocks = [0] * 32
for index, mean in enumerate(fine):
    blocks[index // 128 // 32 * 8 + index % 128 // 16] += mean / (16 * 32)
assert coarse == blocks


# The tiled scene's means have a closed form. This is the integral, up to a position, of the share
# of the light's width that's hidden.
def hidden_up_to(position):
    return Fraction(max(position + 8, 0) ** 2 - max(position - 8, 0) ** 2, 32)


width = Fraction(60, 16)
starts = [cell * width - 30 for cell in range(16)]
hidden = [(hidden_up_to(start + width) - hidden_up_to(start)) / width for start in starts]
assert means(tiled_scene(16)) == [1 - x * y for y in reversed(hidden) for x in hidden]
