#!/usr/bin/env python3
# Runs the built program, $PROGRAM, on scenes that are written in two ways. Both have to give the
# same answers, in about the same time.
import random
import resource

from helpers import LIGHT, ROOF, SHORT_ROOF, list_fractions, scatter_leaves, scene_with
from helpers import at_height, rectangle, subdivided, triangles


# Returns the output and the processor time, which depends little on what else is running.
def timed(lines, options):
    start = resource.getrusage(resource.RUSAGE_CHILDREN).ru_utime
    listed = list_fractions(lines, *options)
    return listed, resource.getrusage(resource.RUSAGE_CHILDREN).ru_utime - start


too_slow = []


# Each form is a list of heights and corners. The other may take three times as long as the quick
# one, or 5 seconds of four cores for each 128x128 samples if that's more.
def compare(name, quick, other, *options, size=16, light=LIGHT):
    expected, quick_time = timed(scene_with(quick, size, light), options)
    found, time = timed(scene_with(other, size, light), options)
    assert found == expected, name
    if time > max(3 * quick_time, 5 * 4 * (size / 128) ** 2):
        too_slow.append(f"{name}: {time:.2f} s, against {quick_time:.2f} s")


def started_at(start, corners):
    return corners[start:] + corners[:start]


def shuffled(rng, shapes):
    return rng.sample(shapes, len(shapes))


def draw_light(rng):
    x, y = rng.randint(500, 1000), rng.randint(0, 1000)
    return rng.choice([LIGHT, [(x, y), (-y, x), (-x, -y), (y, -x)]])


# At any height, it hides all of any light that's drawn.
def draw_roof(rng):
    square = rectangle(-1500, -1500, 1500, 1500)
    return [(x + rng.randint(-400, 400), y + rng.randint(-400, 400)) for x, y in square]


def twice_area(one, two, three):
    return (two[0] - one[0]) * (three[1] - one[1]) - (two[1] - one[1]) * (three[0] - one[0])


# Cuts a shape into triangles of all sizes, down to slivers that are smaller than a leaf.
def draw_parts(rng, corners):
    parts = triangles(corners)
    for _ in range(rng.randint(0, 12)):
        part = rng.choice(parts)
        weights = [rng.choice([1, 50, 100]) for _ in part]
        point = [sum(w * c for w, c in zip(weights, axis)) // sum(weights) for axis in zip(*part)]
        thirds = [[part[at - 1], part[at], point] for at in range(3)]
        if all(twice_area(*third) > 0 for third in thirds):
            parts.remove(part)
            parts += thirds
    return parts


rng = random.Random(1)
leaves = scatter_leaves(rng, 1000)
whole, halves = [(800, ROOF)], at_height(800, triangles(ROOF))
steps = range(-2000, 2000, 1000)
squares = [rectangle(x, y, x + 1000, y + 1000) for x in steps for y in steps]
mesh = at_height(800, [part for square in squares for part in triangles(square)])

few = leaves[:300]
compare("two triangles last", few + whole, few + halves, "--whole-cell")
compare("two triangles first", few + whole, halves + few, "--whole-cell")
compare("32 triangles among leaves", mesh, shuffled(rng, few + mesh), "--whole-cell")

short = [(800, SHORT_ROOF)]
compare("a roof last", whole + leaves, leaves + whole)
compare("a roof's two triangles last", whole + leaves, leaves + halves)
compare("a low roof last", whole + leaves, leaves + [(300, ROOF)])
compare("a roof that leaves a strip open last", short + leaves, leaves + short)

# However a roof is cut up, and wherever its parts are listed, it's about as quick as a whole one
# that's listed first. It may be on the floor, under or over the leaves, among them or on the light.
for height in [0, 1, 250, leaves[0][0], leaves[1][0], 700, 999, 1000]:
    light, outline = draw_light(rng), draw_roof(rng)
    first, parts = [(height, outline)], at_height(height, draw_parts(rng, outline))
    name = f"{len(parts)} parts at height {height}"
    mixed = shuffled(rng, few + parts)
    compare(f"cells under {name}", first + few, mixed, "--whole-cell", light=light)
    compare(f"centers under {name}", first + leaves, shuffled(rng, leaves + parts), light=light)

# That holds too when the roof leaves some of the light open.
for height in [300, leaves[0][0], 900]:
    edge = height * 3 // 4
    outline = [(-2000, -2000), (edge, -2000), (edge + rng.randint(0, 200), 2000), (-2000, 2000)]
    parts = at_height(height, draw_parts(rng, outline))
    name = f"a strip beside {len(parts)} parts at height {height}"
    compare(name, [(height, outline)] + leaves, leaves + shuffled(rng, parts), size=8)

square, kite = rectangle(-640, -640, 640, 640), [(0, -640), (320, 0), (0, 384), (-320, 0)]
for name, plain, corners in [
    ("a square with 256 corners", square, subdivided(square, 64)),
    ("a kite with 256 corners", kite, started_at(20, subdivided(kite[::-1], 64))),
]:
    compare(name, [(500, plain)], [(500, corners)], "--whole-cell")

# Only a shape's real corners cost time, wherever its outline starts and whichever way it runs.
for _ in range(4):
    light, height = draw_light(rng), rng.randint(0, 1000)
    outline = rng.choice([draw_roof(rng), triangles(draw_roof(rng))[0]])
    plain = [(x // 500 * 120, y // 500 * 120) for x, y in outline]
    corners = []
    for corner in subdivided(plain[:: rng.choice([1, -1])], 120):
        corners += [corner] * rng.randint(1 if corner in plain else 0, 2)
    corners = started_at(rng.randrange(len(corners)), corners)
    name, forms = f"{len(corners)} corners", ([(height, plain)], [(height, corners)])
    compare(f"cells under {name}", *forms, "--whole-cell", size=8, light=light)
    compare(f"centers under {name}", *forms, size=64, light=light)

assert not too_slow, "\n".join(too_slow)
