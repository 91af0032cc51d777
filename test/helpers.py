# What the scripts here share: how they run the built program, $PROGRAM, and some large scenes.
import os
import subprocess


# Runs a command on the scene that has these lines.
def run(command, lines, *arguments):
    with open("scene", "w") as file:
        file.write("\n".join(lines))
    words = [os.environ["PROGRAM"], command, "scene", *arguments]
    return subprocess.run(words, capture_output=True, text=True)


# Returns what `fractions` prints, which has to succeed.
def list_fractions(lines, *options):
    listed = run("fractions", lines, *options)
    assert listed.returncode == 0, listed.stderr
    return listed.stdout


def line(keyword, height, corners):
    return f"{keyword} {height} " + " ".join(f"{x},{y}" for x, y in corners)


def rectangle(left, bottom, right, top):
    return [(left, bottom), (right, bottom), (right, top), (left, top)]


def triangles(corners):
    return [[corners[0], corners[at - 1], corners[at]] for at in range(2, len(corners))]


# Divides each edge into this many, which has to leave whole numbers.
def subdivided(corners, count):
    return [
        (x + (next_x - x) * step // count, y + (next_y - y) * step // count)
        for (x, y), (next_x, next_y) in zip(corners, corners[1:] + corners[:1])
        for step in range(count)
    ]


def at_height(height, outlines):
    return [(height, corners) for corners in outlines]


# These 300 blockers tile one square and overlap inside it, so the answers have a closed form, and
# any leak through a seam would show. On each axis, the share of the light's width that's hidden
# grows evenly from none at -8 to all at 8.
def tiled_scene(size):
    lines = ["light 20 -8,-8 8,8", f"floor {size}x{size} -30,-30 30,30"]
    for x in range(0, 40, 4):
        for y in range(0, 40, 4):
            lines.append(f"blocker 10 {x},{y} {x + 3},{y + 1} {x + 4},{y + 4} {x + 1},{y + 3}")
            lines.append(f"blocker 10 {x},{y} {x + 4},{y} {x},{y + 4}")
            lines.append(f"blocker 10 {x + 4},{y + 4} {x + 4},{y} {x},{y + 4}")
    return lines


LIGHT = rectangle(-1000, -1000, 1000, 1000)

# At height 800, the first hides all of that light, and the second leaves a strip of it open.
ROOF = rectangle(-2000, -2000, 2000, 2000)
SHORT_ROOF = rectangle(-2000, -2000, 700, 2000)


# Each shape is a blocker's height and corners.
def scene_with(shapes, size, light=LIGHT, light_height=1000):
    setting = [line("light", light_height, light), f"floor {size}x{size} -400,-400 400,400"]
    return setting + [line("blocker", *shape) for shape in shapes]


def scatter_leaves(rng, count):
    leaves = []
    for _ in range(count):
        x, y = rng.randint(-800, 800), rng.randint(-800, 800)
        leaves.append((rng.randint(400, 600), [(x, y), (x + 40, y + 10), (x + 15, y + 35)]))
    return leaves
