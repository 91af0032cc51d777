# Reviews

## 2027-01-08, at 7f27147
One bug was found, in speed. No wrong answer or panic was found.

### Bug: with `--whole-cell`, corners along a straight edge turn a fifth of a second into minutes
The input is one square blocker, with a corner every 2 units along its sides, 256 in all. The outline of a subdivided plane looks like that, and NOTES.md allows corners along an edge.

    python3 - > tmp/square.scene <<'END'
    r = range(-64, 64, 2)
    print("light 100 -100,-100 100,100")
    print("blocker 50", *[f"{k},-64" for k in r], *[f"64,{k}" for k in r],
          *[f"{-k},64" for k in r], *[f"-64,{-k}" for k in r])
    print("floor 128x128 -400,-400 400,400")
    END
    tmp/main fractions tmp/square.scene --whole-cell

**The right result** takes seconds at most. The same square, given by its four corners, prints the same bytes in 0.2 seconds. NOTES.md only warns that thousands of corners are slow, and a disc with 256 real corners took 21 seconds on a floor of that size.

**The program** took 195 seconds on four cores (769 of processor time), though its answer was right. With 32 corners it took 1.4 seconds, and with 64 it took 6.6. Without `--whole-cell`, the 256 corners took 0.1 seconds.

### For the owner to decide
These are known gaps that could hurt a user. Each was tried, and does what README.md or NOTES.md says.
- **A sliver's decimal can be far too large.** 1/10000 prints as `partial 0.001` at three places, so a sum of many slivers is too high. This is the open question in NOTES.md.
- **The word and the number can part in another program.** At 20 places, awk takes `partial 0.99999999999999999900` to equal 1.
- **A bad option that's given again is ignored.** `--decimals abc --decimals 2` succeeds, though the ticket says that any other value is refused.
- **The rules of whole cells aren't proved.** The mean's formula is only tested, though it passed everything below.

You've settled these two already, so they're only a reminder.
- **A file that's cut off can pass for a whole one.** Without its last two bytes, examples/table.scene gives a different map, with exit code 0. A P2 render whose last pixel is cut from 128 to 12 is called `too-dark`.
- **A shadow that starts too early can pass.** With `--partial-tolerance 0.05`, a black pixel agrees with a sample that sees 1/25 of the light.

### What was tried
- **Exact answers:** about 1,650 random scenes against a separate model (inclusion and exclusion, with Lasserre's volumes), at centers and for whole cells, as ratios and as decimals. They had turned lights, shared, repeated and lined-up edges, blockers at the floor's and the light's heights, and coordinates up to 10^30. Each was also run through `check`, with a P2 or P5 render and both tolerances.
- **Rules of whole cells:** about 57,000 scenes full of ties, with up to 14 blockers. Cells were subdivided, and blockers shuffled, repeated and removed. In about half, the light and the cell were swapped.
- **Input:** malformed shapes, numbers, line breaks, pictures and option values; files that were doubled, cut short or reached through a link; `image` piped into `check`; and full or closed output.
- **Size:** a 4096x2048 floor, the start of the largest floor, 1,000-digit coordinates, meshes of 800 triangles, lattices, stacks, discs and 100 copies of one blocker.
