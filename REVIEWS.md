# Reviews

The three bugs of the reviews at 7f27147 and a5e396b are fixed, and the owner has settled their questions. NOTES.md has the rules.

## 2027-01-08, at 7f27147
One bug was found, in speed. No wrong answer or panic was found.

### Bug: with `--whole-cell`, corners along a straight edge turn a fifth of a second into minutes
The input is one square blocker, with a corner every 2 units along its sides, 256 in all. The outline of a subdivided plane looks like that, and NOTES.md allows corners along an edge.

    python3 - > tmp/square.scene <<'END'
    r = range(-64, 64, 2)
    print("light 100 -100,-100 100,100")
    print("blocker 50", *[f"{k},-64" for k in r], *[f"64,{k}" for k in r],
          *[f"{-k},64" for k in r], *[f"-64,{-k}" for k in r])
    print("floor 128x128 -400,-400 400,400")
    END
    tmp/main fractions tmp/square.scene --whole-cell

**The right result** takes seconds at most. The same square, given by its four corners, prints the same bytes in 0.2 seconds. NOTES.md only warns that thousands of corners are slow, and a disc with 256 real corners took 21 seconds on a floor of that size.

**The program** took 195 seconds on four cores (769 of processor time), though its answer was right. With 32 corners it took 1.4 seconds, and with 64 it took 6.6. Without `--whole-cell`, the 256 corners took 0.1 seconds.

### For the owner to decide
These are known gaps that could hurt a user. Each was tried, and does what README.md or NOTES.md says.
- **A sliver's decimal can be far too large.** 1/10000 prints as `partial 0.001` at three places, so a sum of many slivers is too high. This is the open question in NOTES.md.
- **The word and the number can part in another program.** At 20 places, awk takes `partial 0.99999999999999999900` to equal 1.
- **A bad option that's given again is ignored.** `--decimals abc --decimals 2` succeeds, though the ticket says that any other value is refused.
- **The rules of whole cells aren't proved.** The mean's formula is only tested, though it passed everything below.

You've settled these two already, so they're only a reminder.
- **A file that's cut off can pass for a whole one.** Without its last two bytes, examples/table.scene gives a different map, with exit code 0. A P2 render whose last pixel is cut from 128 to 12 is called `too-dark`.
- **A shadow that starts too early can pass.** With `--partial-tolerance 0.05`, a black pixel agrees with a sample that sees 1/25 of the light.

### What was tried
- **Exact answers:** about 1,650 random scenes against a separate model (inclusion and exclusion, with Lasserre's volumes), at centers and for whole cells, as ratios and as decimals. They had turned lights, shared, repeated and lined-up edges, blockers at the floor's and the light's heights, and coordinates up to 10^30. Each was also run through `check`, with a P2 or P5 render and both tolerances.
- **Rules of whole cells:** about 57,000 scenes full of ties, with up to 14 blockers. Cells were subdivided, and blockers shuffled, repeated and removed. In about half, the light and the cell were swapped.
- **Input:** malformed shapes, numbers, line breaks, pictures and option values; files that were doubled, cut short or reached through a link; `image` piped into `check`; and full or closed output.
- **Size:** a 4096x2048 floor, the start of the largest floor, 1,000-digit coordinates, meshes of 800 triangles, lattices, stacks, discs and 100 copies of one blocker.

## 2027-01-08, at a5e396b
A second review of the same code, of what the first didn't try. Two more bugs were found, both in speed. No wrong answer or panic was found. The bug and the decisions above are still open.

README.md does warn that time grows with the blockers and edges that a sample's rays can meet. These count as bugs all the same, since the program gives the same bytes in seconds when the same scene is written another way. Both use this scene, which has 1,000 small leaves under a roof that hides the whole light from the whole floor. So the right map is all `#`, and every run below printed that. The times are on four cores.

    python3 - > tmp/leaves.scene <<'END'
    import random
    r = random.Random(1)
    print("light 1000 -1000,-1000 1000,1000")
    print("floor 128x128 -400,-400 400,400")
    for _ in range(1000):
        x, y = r.randint(-800, 800), r.randint(-800, 800)
        print(f"blocker {r.randint(400, 600)} {x},{y} {x + 40},{y + 10} {x + 15},{y + 35}")
    print("blocker 800 -2000,-2000 2000,2000")
    END

### Bug: with `--whole-cell`, a roof that's given as two triangles turns seconds into minutes
The input keeps 300 of the leaves, and splits the roof along its diagonal, as a mesh exporter would.

    { head -n 302 tmp/leaves.scene
      echo "blocker 800 -2000,-2000 2000,-2000 2000,2000"
      echo "blocker 800 -2000,-2000 2000,2000 -2000,2000"; } > tmp/halves.scene
    tmp/main map tmp/halves.scene --whole-cell

**The right result** takes seconds. With the same leaves and the roof as one rectangle, it takes 1.5 seconds.

**The program** took 424 seconds. Listing the triangles first doesn't cure it: with 200 leaves and a 32x32 floor, that took 7.4 seconds, against 0.06 for the rectangle.

### Bug: without `--whole-cell`, a roof that's listed last turns a second into minutes

    tmp/main map tmp/leaves.scene

**The right result** takes seconds. NOTES.md says that a scene's lines may come in any order, and with these lines reversed (`tac`) it takes 1.1 seconds. Even `--whole-cell` takes only 4.6 on the file as it is.

**The program** took 211 seconds. Nothing tells a user that the order matters to the time.

### For the owner to decide
- **A render with very few gray levels passes almost anywhere in partial shadow.** A pixel may round either way, so with a white level of 1, both `P2 3 2 1 1 0 0 1 0 0` and `P2 3 2 1 1 1 0 1 1 1` pass against examples/corner.scene. That's NOTES.md's rule, but a hard shadow that's saved as such a mask passes for a soft one, with no warning.

### What was tried
- **The same scene, written another way:** about 6,900 random scenes, a quarter at centers and the rest for whole cells. Each was scaled, moved and sheared by amounts up to 2^128, many at the limits of 32, 64 and 128 bits. Each was also turned, mirrored, given corners along its edges, and cut into shuffled triangles. Every fraction stayed the same, and was in its lowest terms.
- **Files and pipes:** a render that came 40 seconds late, a reader that stalled as long, named pipes, both files emptied during a 3840x2160 `check`, a limit on the output's size, and closed or full standard error. Also odd file names, swapped files, Latin-1 and UTF-16 scenes (both refused), and 10,000 scenes and renders with a few bytes changed.
- **Speed:** 20 pentagons on a 128x128 floor take 17 seconds with `--whole-cell`, even with coordinates of 10^16. A shuffled mesh takes three times as long as an ordered one. Two scenes were slow with `--whole-cell`, as README.md warns: a disc as a fan of 64 triangles took 29 seconds (2.5 as one shape), and a ball as 16 slices of 32 corners was stopped after 45 seconds on a 64x64 floor.
