#!/usr/bin/env python3
# Runs the built program, $PROGRAM, on four large scenes whose answers the project's owner gave.
# They're the first four cases of the ticket "A scene takes minutes or seconds, depending on how
# it's written", which commit 7d5f14c added.
import hashlib
import random

from helpers import ROOF, SHORT_ROOF, list_fractions, scatter_leaves, scene_with
from helpers import at_height, rectangle, subdivided, triangles


# The third and fourth answers are too long to write out. Their digests below are those of the
# `output` in the owner's cases, so don't renew them from what the program prints.
def digest(text):
    return hashlib.sha256(text.encode()).hexdigest()[:32]


leaves = scatter_leaves(random.Random(1), 1000)

scene = scene_with(leaves[:300] + at_height(800, triangles(ROOF)), 32)
assert list_fractions(scene, "--whole-cell").count(" shadow 0\n") == 32 * 32

scene = scene_with(leaves + [(800, ROOF)], 48)
assert list_fractions(scene).count(" shadow 0\n") == 48 * 48

scene = scene_with(leaves + [(800, SHORT_ROOF)], 2)
assert digest(list_fractions(scene)) == "aeb6f9010a15f79c44fbeb450404d123"

square = subdivided(rectangle(-64, -64, 64, 64), 64)
scene = scene_with([(50, square)], 20, light=rectangle(-100, -100, 100, 100), light_height=100)
assert digest(list_fractions(scene, "--whole-cell")) == "880be90955cd00af82fc6c39ae4fb3aa"
