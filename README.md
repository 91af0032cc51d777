# softshadow

An exact reference for soft shadows. Given a rectangular light and flat convex blockers above a floor, it works out the fraction of the light's area that each floor sample sees, with no rounding, and lists the samples where your render disagrees.

Build it with `stet build -o tmp/softshadow`.

## A scene
This is examples/table.scene:

    # A table top and a kite, under a light 12 above the floor.
    light 12 -4,-3 4,3
    blocker 4 -9,-4 1,4
    blocker 6 0,0 5,-3 9,0 5,3
    floor 48x12 -24,-12 24,12

- `light` (one) and `blocker` (any number) take a height and then corners, as X,Y, in order around the shape. Two corners stand for a rectangle that lines up with the axes. All are whole numbers of any size, and the floor is at height 0.
- `floor` divides a rectangle into COLUMNSxROWS cells, with a sample at the center of each. As in a picture taken from above, column 0 has the least x, and row 0 the greatest y.

## Commands
`map` draws the regions: `#` is full shadow, `+` partial shadow and `.` full light.

    $ tmp/softshadow map examples/table.scene
    ................................................
    ................................................
    .........++++++++++++++++++++++++++++++++.......
    .........++++++++++++++++++++++++++++++++++.....
    .........+++############++++++++++++++++++++++..
    .........+++############++++++++++++++++++++++..
    .........+++############++++++++++++++++++++++..
    .........+++############++++++++++++++++++++++..
    .........++++++++++++++++++++++++++++++++++.....
    .........++++++++++++++++++++++++++++++++.......
    ................................................
    ................................................

`fractions` lists each sample's column, row, position, region and visible fraction.

    $ tmp/softshadow fractions examples/corner.scene
    0 0 -4,4 lit 1
    1 0 0,4 partial 1/2
    2 0 4,4 shadow 0
    0 1 -4,0 lit 1
    1 1 0,0 partial 3/4
    2 1 4,0 partial 1/2

`image` prints the fractions as a 16-bit PGM picture. Only full shadow is black, and only full light is white.

    $ tmp/softshadow image examples/table.scene > tmp/table.pgm

`check` takes your render as a PGM picture (P2 or P5) with a pixel for each sample. Render the visible fraction alone, with no gamma, cosine or falloff. Each sample that disagrees is listed with its fault (`leak`, `false-shadow`, `too-bright` or `too-dark`) and the pixel's value.

    $ tmp/softshadow check examples/corner.scene examples/corner.pgm
    2 0 4,4 shadow 0 leak 3/255
    1 1 0,0 partial 3/4 too-dark 180/255
    the render disagrees at 2 of 6 samples

A pixel agrees if it's the exact fraction rounded up or down to a gray level, or if it's within `--tolerance` of it. `--partial-tolerance` replaces that tolerance in partial shadow alone, so it allows sampling noise and still finds the faintest leak.

    $ tmp/softshadow check examples/corner.scene examples/corner.pgm --partial-tolerance 0.05
    2 0 4,4 shadow 0 leak 3/255
    the render disagrees at 1 of 6 samples

A pixel may round either way, however few gray levels the render has. With a white level of 1, any pixel agrees in partial shadow, so a hard shadow can pass for a soft one.

A plain (P2) render that's cut off inside its last number can't be told from a whole one, so that pixel is judged by the digits that are left.

The exit code is 0 for success, 1 if the render disagrees, 2 for bad input and 3 if output was lost. If the reader of a pipe goes away, as `head` does, it's 141.

On four cores, 512x512 samples took under a second with 20 scattered blockers, and 26 seconds with 1,000. A sample's time grows faster than the number of blockers that hide a part of its light: one sample took 5 seconds under 4,000 small triangles, and 19 under a lattice of 800 slats. It also grows with the square of a blocker's corners: 32x32 samples took half a second under a disc with 256, and 6 seconds with 1,024.

Corners along a straight edge are dropped as the scene is read. The shapes that look largest from the floor are taken first, wherever they're listed, and blockers that share corners count as one shape. So 128x128 samples take a tenth of a second under 1,000 leaves and a roof of 32 triangles, and 16 seconds if the roof leaves a strip of the light open.

## Whole cells
All four commands take `--whole-cell`. A sample then stands for its whole cell, and its fraction is the exact mean over the cell's area. That's the share of all rays, from any point of the cell to any point of the light, that no blocker stops.

Use it for a render that averages evenly over each pixel, and not beyond it, as a box filter one pixel wide does. Leave it out for one that starts all its rays at the pixel's center. Neither answer fits a wider or a weighted filter, such as a tent or a Gaussian.

    $ tmp/softshadow fractions examples/corner.scene --whole-cell
    0 0 -4,4 partial 241/256
    1 0 0,4 partial 17/32
    2 0 4,4 partial 31/256
    0 1 -4,0 partial 31/32
    1 1 0,0 partial 3/4
    2 1 4,0 partial 17/32

    $ tmp/softshadow check examples/corner.scene examples/averaged.pgm --whole-cell
    the render disagrees at 0 of 6 samples

Without the option, five of that render's pixels are faulted. With it, the position that's printed is still the cell's center, but the mean decides the region, the tolerance and a fault's name. A cell is in full shadow only if its mean is exactly 0, and in full light only if it's exactly 1, so the thinnest crack makes it partial. Where blockers overlap, a mean can run to hundreds of digits.

A cell's time grows faster than the number of edges that its rays can meet, and with the length of the numbers. These were measured on four cores.

| Floor | Blockers | Seconds |
|-|-|-:|
| 128x128 | 20 scattered pentagons, under a light a fifth to a third as wide as the floor | 4 to 5 |
| 128x128 | The same, with coordinates of up to 100,000 | 10 |
| 128x128 | 20 crowded pentagons, under a light two thirds as wide as the floor | 26 |
| 128x128 | 20 crowded pentagons, under a turned light twice as wide as the floor | 58 |
| 128x128 | 300 leaves, under a roof of 32 triangles that hides the whole light | 0.3 |
| 32x32 | 1,000 small scattered pentagons | 3 |
| 32x32 | A disc with 256 corners | 4 |

A cell is quick if the blockers at one height stop all of its rays, however they're divided or listed. If a roof has a crack, leaves a strip open, or only hides the light by parts at different heights, then all the blockers under it still cost time.

## Decimals
`fractions` and `check` take `--decimals N`, with or without `--whole-cell`. Each visible fraction is then printed as a decimal with exactly N places, in place of its ratio. N is a whole number from 1 to 40.

    $ tmp/softshadow fractions examples/corner.scene --whole-cell --decimals 4
    0 0 -4,4 partial 0.9414
    1 0 0,4 partial 0.5313
    2 0 4,4 partial 0.1211
    0 1 -4,0 partial 0.9688
    1 1 0,0 partial 0.7500
    2 1 4,0 partial 0.5313

It's rounded to the nearest, and a half goes up, except that only `shadow` is printed as zero, and only `lit` as one. So at three places 1/10000 is `partial 0.001`, and 9999/10000 is `partial 0.999`. You can filter on either the word or the number, though beyond 15 places a program that reads floating-point numbers may itself round a run of nines up to one.

Positions and pixels' values are still ratios. `check` still judges by the exact fraction, so it lists the same samples and faults. `map` and `image` refuse the option.

## What's proved
These hold whenever the tool gives an answer. Reading your files and options is only tested, and so is writing each line, apart from a decimal's digits.

Most of the geometry is proved only for a cell's center. With `--whole-cell`, the rules for pictures and decimals are proved of whatever mean was worked out, but that the mean is right is only tested.

**Shapes and samples**
- A shape that's accepted is convex, and has a positive area. It's the smallest convex shape that holds all the corners you gave, and it goes around them once.
- A blocker from the floor to the light's height hides a point exactly when the ray to that point meets it, edges included.
- Each sample is at the center of its cell.
- Adding, multiplying, dividing and comparing numbers is exact at any size.

**What a sample sees, without `--whole-cell`.** These leave out the points on the light's border, and those whose ray is exactly in line with a raised blocker's edge.
- The visible part of the light is found as convex pieces. Each point that the sample sees is in exactly one piece, and no hidden point is in any. So overlapping blockers never hide a point twice, and none leaks.
- Adding a blocker anywhere in the list never reveals a point.
- A sample that sees even one point isn't in full shadow, and one that misses even one isn't in full light.

**The fraction, without `--whole-cell`**
- It's the total area of those pieces, divided by the light's area. Cutting a piece in two neither loses area nor adds any.
- It's from 0 to 1. It's 0 exactly when no piece is left, and 1 exactly when the whole light is left as one piece.
- Blockers above the light or below the floor leave it unchanged, wherever they're listed.
- Adding blockers never raises it, wherever they're listed.
- Reordering or repeating blockers leaves it unchanged. So although the tool sorts them, it's the fraction of the scene as you wrote it.
- It's 0 if a blocker on the floor covers or touches the sample.

**Whole cells**
- A cell is exactly its own rectangle of the floor.
- Blockers above the light or below the floor leave the mean unchanged, wherever they're listed.
- The blockers and edges that are picked out for a cell stop just those of its rays that the whole scene stops. This leaves out the rays that end on the cell's or the light's border, or are exactly in line with a blocker's edge.

**Pictures,** with or without `--whole-cell`
- A fraction counts as full shadow, and is drawn black, only if it's exactly 0. It counts as full light, and is drawn white, only if it's exactly 1. Any other takes the nearest gray level that's neither.
- A pixel agrees exactly when it's the fraction rounded up or down, or is within the tolerance for its region. Without `--tolerance`, any light in full shadow is judged a leak, and any darkening of full light a false shadow. Nothing else is ever given those names.
- `check` only takes a render of the floor's size, and judges each sample against the pixel in its own column and row. It prints something for each sample that disagrees, in order, and nothing for any other. It counts just those, and once it has printed them, its exit code is 0 exactly when there are none. Once its options have been read, a command that fails never exits with 0.

**Decimals,** at any number of places from 1 to 40, and however long the ratio is
- A decimal's text is one digit, a point and exactly that many more digits.
- It differs from the fraction by less than one unit of its last place.
- It's zero exactly when the fraction is 0, and one exactly when the fraction is 1. Any other fraction takes the nearest decimal that's neither, and a half goes up.
- Which samples `check` lists, its count and its exit code don't depend on the option.

## What's checked at run time
That canceling a fraction leaves no remainder, and that the two lines that make a new corner aren't parallel, are checked on every call. So is that a cell's mean is from 0 to 1. The tool would stop with exit code 101 if any of those were false.

## What's only tested
Generated scenes are compared with an independent model, which measures strips of the light and not pieces. Some are run as files through all four commands, with numbers of up to about 200 bits, and with generated renders. Large scenes are compared with a closed form.
- That a scene gives the same answers, and is about as quick, when its roof is cut up or listed elsewhere, or a shape has corners along its edges.
- That every valid shape is accepted, and that the light has to be a rectangle.
- Reading scenes, options and pictures, and refusing malformed ones. That includes making a rectangle from two corners, and which way up the floor is.
- That each command is given the right files, and that `fractions`, `map` and `image` print each sample's own answer.
- The wording of all that's printed, including the column, row and fault in each of `check`'s entries, and that fractions are in their lowest terms.
- That with `--decimals`, each line has its own fraction's decimal, at the places that were asked for, and is otherwise the same. The model finds its decimals by long division.
- That the tool finishes, and doesn't panic.

A cell's mean is worked out as a volume, from the rays that graze two edges (src/mean.stet explains how). That formula isn't proved, and nor are the shortcuts that skip blockers while it's worked out, or that find a cell to be wholly under a roof. Generated cells are compared with a second model, which averages the first over the cell exactly, and some are run as files through all four commands. Many have edges that coincide or line up. A floor under 300 blockers is compared with a closed form. So these are only tested:
- That a cell's fraction is exactly its mean, and that the small cells within a large one average to its fraction.
- That a cell is in full shadow only when no share of its rays gets through, and in full light only when no share is stopped.
- That overlapping blockers never count twice in a cell, that blockers that meet leave no leak, and that adding a blocker never brightens a cell.
- That `--whole-cell` is what chooses between the center and the mean.
