# Notes

## Open questions about the spec
None.

## Rules that must always hold
Each holds both for a cell's center and, with `--whole-cell`, for the whole cell.
1. The fraction that I'm given is exactly the share of the light that the sample sees, however large the coordinates are. A whole cell's is exactly the mean over the cell, so the small cells within a large one average to its fraction.
2. Overlapping blockers never hide the same part of the light twice, adding a blocker never brightens a sample, and blockers above the light have no effect.
3. A sample is in full shadow only when no share of its rays gets through, and in full light only when no share is stopped. The word and the number go together, even with `--decimals`: `shadow` beside a zero, `lit` beside a one, and `partial` beside anything else.
4. Every sample that my render gets wrong is listed, and no other is. That's judged by the exact fraction, so the faults, the count and the exit code don't depend on `--decimals`.
5. A scene or a render that's malformed is refused, and never guessed at.
6. A printed decimal is less than one unit of its last place from the true fraction, however long the ratio is.

## Other rules
- The light is parallel to the floor, and above it. It may be turned about the vertical, but not tilted. It has exactly four corners, so none may lie along an edge.
- A ray includes both its ends, and a blocker includes its edges. So one at the light's height masks the part that it covers, and one on the floor puts the centers that it covers or touches in full shadow. One below the floor does nothing.
- With `--whole-cell`, a blocker on the floor hides all the light from the part of the cell that it covers. One that only touches the cell's edge or corner hides nothing.
- A shape's corners may run either way around, lie along an edge, or repeat the one before, and the last may repeat the first. A shape with no area, or one that isn't convex, is refused wherever it is, even above the light.
- A scene's lines may come in any order, and `#` starts a comment. They end with LF or CR LF. Any other line break (CR, vertical tab, form feed, U+0085, U+2028 or U+2029) is refused, even in a comment, except that a CR or a form feed counts as a space at either end of a line.
- Each of these forms takes at most three times the processor time of its plain form, or 5 seconds of four cores for every 128x128 samples if that's more. That's what test/forms.py checks, with 300 or 1,000 leaves beside each roof. No time is promised for a finer mesh.
  - A roof that's listed anywhere, whole or in up to 18 triangles, against a whole one that's listed first. With `--whole-cell`, it has to hide the whole light.
  - With `--whole-cell`, such a roof in 32 triangles that are shuffled among the leaves, against those triangles alone.
  - A shape with a few hundred corners along its edges, against its real corners alone.
- A render is refused if its size isn't the floor's, or if it has data before its P2 or P5, or after its last pixel. A plain (P2) one needn't end with a space or a line break.
- A raw (P5) render's pixels follow its white level after exactly one space or line break. A comment there is refused, since readers differ on where the pixels would start. A vertical tab doesn't count as a space in any render.
- A tolerance is a decimal or a ratio from 0 to 1, and is 0 unless it's given. It doesn't add to the allowance for rounding.
- `--decimals` comes after the command's name. Its N may have a plus sign or leading zeros.
- When `--decimals` or a tolerance is given twice, only its last value is read, so a bad one before it isn't refused.
- `check` prints its count on standard error, even when nothing disagrees.
- `image` rounds to the nearest level, and a half goes up.
