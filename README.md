# softshadow

softshadow is a command that checks a renderer's soft shadows against an exact reference. You describe a rectangular light and some flat convex blockers above a floor. It works out, with no rounding, the fraction of the light that each sample of the floor sees, and lists the samples where your render disagrees. That shows you where light leaks, or where a shadow starts in the wrong place.

## Check a render
Build the tool from the project's top folder, with `stet build -o tmp/softshadow`.

The tool needs a scene and your render of it. The scene in examples/corner.scene has a square light at height 10, a large blocker halfway up with one corner under the light's center, and a floor of 3 by 2 samples.

    light 10 -4,-4 4,4
    blocker 5 0,0 50,50
    floor 3x2 -6,-2 6,6

A render is a gray PGM picture (P2 or P5) with one pixel for each sample. It has to show the visible fraction alone, with no gamma, cosine or falloff. This one is examples/corner.pgm, in which 255 is full light.

    P2
    3 2
    255
    255 128 3
    255 180 127

The `check` command finds that two of its pixels are wrong.

    $ tmp/softshadow check examples/corner.scene examples/corner.pgm
    2 0 4,4 shadow 0 leak 3/255
    1 1 0,0 partial 3/4 too-dark 180/255
    the render disagrees at 2 of 6 samples

The first line says that the sample in column 2 and row 0, which is at 4,4 on the floor, is in full shadow and sees 0 of the light, but its pixel leaks 3/255. A sample's region is `shadow`, `partial` or `lit`, and a fault is `leak`, `false-shadow`, `too-bright` or `too-dark`.

The exit code is 0 for success, 1 if the render disagrees, 2 for bad input and 3 if output was lost. If the reader of a pipe goes away, as `head` does, it's 141.

### When you need `--whole-cell`
Each sample is the center of one cell of the floor, which suits a renderer that starts all its rays at the pixel's center. **If your renderer averages evenly over each pixel, as a box filter one pixel wide does, add `--whole-cell`.** A sample's fraction is then the exact mean over its cell. The render in examples/averaged.pgm is of that kind, so it passes with the option, though five of its pixels are faulted without it.

    $ tmp/softshadow check examples/corner.scene examples/averaged.pgm --whole-cell
    the render disagrees at 0 of 6 samples

The position that's printed is the cell's center, but the mean decides the region, the tolerance and a fault's name. A cell is in full shadow only if its mean is exactly 0, and in full light only if it's exactly 1, so the thinnest crack makes it partial.

### Allow for noise
A pixel agrees if it's the exact fraction rounded up or down to a gray level, or if it's within `--tolerance` of it. `--partial-tolerance` replaces that tolerance in partial shadow alone, so it allows sampling noise and still finds the faintest leak.

    $ tmp/softshadow check examples/corner.scene examples/corner.pgm --partial-tolerance 0.05
    2 0 4,4 shadow 0 leak 3/255
    the render disagrees at 1 of 6 samples

## Write a scene
A scene has one `light`, one `floor` and any number of `blocker` lines. This one is examples/table.scene.

    # A table top and a kite, under a light 12 above the floor.
    light 12 -4,-3 4,3
    blocker 4 -9,-4 1,4
    blocker 6 0,0 5,-3 9,0 5,3
    floor 48x12 -24,-12 24,12

- `light` and `blocker` take a height and then corners, as X,Y, in order around the shape. Two corners stand for a rectangle that lines up with the axes. All of these are whole numbers of any size, and the floor is at height 0.
- `floor` divides a rectangle into COLUMNSxROWS cells. As in a picture taken from above, column 0 has the least x, and row 0 has the greatest y.

## See the exact answers
Three more commands print the reference itself, and each of them takes `--whole-cell` too.

`fractions` lists each sample's column, row, position, region and visible fraction.

    $ tmp/softshadow fractions examples/corner.scene
    0 0 -4,4 lit 1
    1 0 0,4 partial 1/2
    2 0 4,4 shadow 0
    0 1 -4,0 lit 1
    1 1 0,0 partial 3/4
    2 1 4,0 partial 1/2

`map` draws the regions, with `#` for full shadow, `+` for partial shadow and `.` for full light.

    $ tmp/softshadow map examples/table.scene
    ................................................
    ................................................
    .........++++++++++++++++++++++++++++++++.......
    .........++++++++++++++++++++++++++++++++++.....
    .........+++############++++++++++++++++++++++..
    .........+++############++++++++++++++++++++++..
    .........+++############++++++++++++++++++++++..
    .........+++############++++++++++++++++++++++..
    .........++++++++++++++++++++++++++++++++++.....
    .........++++++++++++++++++++++++++++++++.......
    ................................................
    ................................................

`image` prints the fractions as a 16-bit PGM picture. Only full shadow is black, and only full light is white.

    $ tmp/softshadow image examples/table.scene > tmp/table.pgm

### Print decimals
Where blockers overlap, a cell's mean can run to hundreds of digits. With `--decimals N`, `fractions` and `check` print each visible fraction as a decimal with exactly N places, where N is from 1 to 40. `map` and `image` refuse the option.

    $ tmp/softshadow fractions examples/corner.scene --whole-cell --decimals 4
    0 0 -4,4 partial 0.9414
    1 0 0,4 partial 0.5313
    2 0 4,4 partial 0.1211
    0 1 -4,0 partial 0.9688
    1 1 0,0 partial 0.7500
    2 1 4,0 partial 0.5313

A decimal is rounded to the nearest, and a half goes up, except that only `shadow` is printed as zero, and only `lit` as one. So at three places 1/10000 is `partial 0.001`, and 9999/10000 is `partial 0.999`. Positions and pixels' values are always ratios, and `check` always judges by the exact fraction.

## What's proved
The compiler proves these rules for every input on which the tool gives an answer. [src/proofs/README.md](src/proofs/README.md) explains how the proofs fit together.

- **Shapes and numbers.** A shape that's accepted is the smallest convex one that holds your corners, and has a positive area. Each cell is exactly its own rectangle of the floor, with its sample at its center. Adding, multiplying, dividing and comparing are exact at any size.
- **What a center sees.** The visible part of the light is found as convex pieces. Each point whose ray meets no blocker is in exactly one piece, and no hidden point is in any, so nothing is hidden twice and nothing leaks. One visible point keeps a sample out of full shadow, and one hidden point keeps it out of full light. This leaves out the points on the light's border, and those whose ray is exactly in line with a raised blocker's edge.
- **A center's fraction.** It's the area of those pieces divided by the light's, and is from 0 to 1. Adding blockers never raises it. Reordering or repeating them leaves it unchanged, and so do blockers above the light or below the floor. It's 0 if a blocker on the floor covers or touches the sample.
- **A whole cell's blockers.** Those above the light or below the floor leave its mean unchanged. The blockers and edges that are picked out for a cell stop just those of its rays that the whole scene stops. This leaves out the rays that end on the cell's or the light's border, or are exactly in line with a blocker's edge.
- **Checking.** Given the fraction that was worked out, a pixel agrees exactly when it's that fraction rounded up or down, or is within the tolerance for its region. Without `--tolerance`, any light in full shadow is judged a leak, and any darkening of full light a false shadow. `check` judges each sample against its own pixel, and lists and counts just those that disagree. Once it has printed them, it exits with 0 exactly when there are none.
- **Gray levels and decimals.** A fraction counts as full shadow, and rounds to black or zero, only if it's exactly 0. It counts as full light, and rounds to white or one, only if it's exactly 1. Any other takes the nearest gray level or decimal that's neither. A decimal has exactly N places, and is less than one unit of its last place from the fraction.

Three more rules are checked on every call: canceling a fraction leaves no remainder, the lines that make a new corner aren't parallel, and a cell's mean is from 0 to 1. The tool would stop with exit code 101 if one were false.

## What's only tested
**A cell's mean, which `--whole-cell` uses, is only tested.** Its formula, which src/mean.stet explains, isn't proved, and nor are the shortcuts that skip blockers or find a cell to be wholly under a roof. So for whole cells, it's only tested that the fraction and its region are right, that small cells average to a large one, that blockers never count twice or leak where they meet, and that adding a blocker never brightens a cell.

These jobs are only tested too:
- The tool reads scenes, renders and options correctly, accepts every valid shape, and refuses malformed input, such as a light that isn't a rectangle.
- Each command uses the right files and options, including `--whole-cell` and `--decimals`.
- Each line that's printed has its own sample's answer, in the right words and in lowest terms.
- Cutting a roof into parts, or adding corners along an edge, changes no answer, and the forms in test/forms.py are about as quick as the plain ones.
- The tool finishes, and doesn't panic.

The tests compare generated scenes with slow models of centers and of whole cells, which share no code with the tool. Some are run as files through all four commands, with numbers of up to about 200 bits. Large scenes are compared with closed forms.

## Limits and timings
These are the limits of what the tool can tell you.
- Neither a center nor a whole cell fits a filter that's weighted or wider than a pixel, such as a tent or a Gaussian.
- The regions of full light and shadow are sets of samples, and not outlines.
- A pixel may round either way, however few gray levels the render has. With a white level of 1, any pixel agrees in partial shadow, so a hard shadow can pass for a soft one.
- A render may be black or white in partial shadow, if that's within the rounding or the tolerance: 0/255 agrees with 1/1000. So a shadow that starts that little too early isn't listed, and nor is full light that does.
- A scene that's cut off can pass for a whole one. So can a plain (P2) render that's cut off inside its last number, and that pixel is then judged by the digits that are left.
- You can filter decimals on either the word or the number, but beyond 15 places a program that reads floating-point numbers may itself round a run of nines up to one.
- A floor has at most 2,000,000,000 columns and as many rows.

No scene is refused for how many blockers or corners it has, though thousands are slow.
- A center's time grows faster than the number of blockers that hide a part of its light, and with the square of a blocker's corners. A whole cell's time grows faster than the number of edges that its rays can meet, and with the length of the numbers.
- Corners along a straight edge cost little, and it matters little where a roof is listed. A roof that's cut into a few parts is about as quick as a whole one, but finer meshes take longer.
- With `--whole-cell`, a roof only saves time if the blockers at one height stop all of a cell's rays. If it has a crack, leaves a strip open, or only hides the light by parts at different heights, then all the blockers under it still cost time.

These times were measured on four cores.

| Samples | Blockers | Seconds |
|-|-|-:|
| 512x512 centers | 20 scattered blockers | under 1 |
| 512x512 centers | 1,000 scattered blockers | 26 |
| 128x128 centers | 1,000 leaves, under a roof of 32 triangles | 0.1 |
| 128x128 centers | 1,000 leaves, under a roof that leaves a strip of the light open | 16 |
| 128x128 centers | A roof of 3,200 triangles | 10 |
| 32x32 centers | A disc with 256 corners | 0.5 |
| 32x32 centers | A disc with 1,024 corners | 6 |
| One center | 4,000 small triangles | 5 |
| One center | A lattice of 800 slats | 19 |
| 128x128 whole cells | 20 scattered pentagons, under a light a fifth to a third as wide as the floor | 4 to 5 |
| 128x128 whole cells | The same, with coordinates of up to 100,000 | 10 |
| 128x128 whole cells | 20 crowded pentagons, under a light two thirds as wide as the floor | 26 |
| 128x128 whole cells | 20 crowded pentagons, under a turned light twice as wide as the floor | 58 |
| 128x128 whole cells | 300 leaves, under a roof of 32 triangles that hides the whole light | 0.3 |
| 128x128 whole cells | A roof of 800 shuffled triangles | 10 |
| 32x32 whole cells | 1,000 small scattered pentagons | 3 |
| 32x32 whole cells | A disc with 256 corners | 4 |
