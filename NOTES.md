# Notes

## Open questions about the spec
None.

## Rules that must always hold
1. The fraction that I'm given is exactly the share of the light that the sample sees, however large the coordinates are.
2. Overlapping blockers never hide the same part of the light twice.
3. A sample is in full shadow only when it sees no area of the light at all, and in full light only when it sees it all.
4. Adding a blocker never brightens a sample.
5. Blockers above the light have no effect.
6. Every sample that my render gets wrong is listed, and no other is.
7. A scene or a render that's malformed is refused, and never guessed at.
8. With `--whole-cell`, a cell's fraction is exactly the mean over the whole cell. So if I divide the same floor more finely, the small cells within a large one average to exactly its fraction.
9. A cell is in full shadow only when no share of its rays gets through, and in full light only when no share is stopped.
10. Overlapping blockers never count twice in a cell, adding a blocker never brightens a cell, and blockers above the light have no effect on one.
11. With `--decimals`, a printed decimal is less than one unit of its last place from the true fraction, however long the ratio is.
12. The word and the number go together: `shadow` beside a zero, `lit` beside a one, and `partial` beside anything else.
13. `--decimals` changes only how the visible fraction is written. `check` lists the same samples, with the same faults, count and exit code.

## Other rules
- The light is parallel to the floor. It may be turned about the vertical, but not tilted.
- A ray includes both its ends, and a blocker includes its edges. So one at the light's height masks the part that it covers, and one on the floor puts the centers that it covers or touches in full shadow. One below the floor does nothing.
- With `--whole-cell`, a blocker on the floor hides all the light from the part of the cell that it covers. One that only touches the cell's edge or corner hides nothing.
- With `--whole-cell`, the position that's printed is still the cell's center. The cell's mean decides its region, and so which tolerance applies and what a fault is called.
- The regions of full light and shadow are sets of samples, and not outlines.
- A render is a PGM picture of the visible fraction alone, with no gamma, cosine or falloff. A pixel may round the fraction up or down, however few gray levels the render has, and any more error has to be allowed by an option.
- A render may be black or white in partial shadow, if that's within the rounding or the tolerance: 0/255 agrees with 1/1000. So a shadow that starts that little too early isn't listed, and nor is full light that does.
- A plain (P2) render needn't end with a space or a line break. So one that's cut off inside its last number is judged by the digits that are left. A scene that's cut off can pass for a whole one too.
- No scene is refused for how many blockers or corners it has, though thousands are slow.
- How a scene is written matters little to its time. A roof that's listed anywhere, one that hides the whole light and is cut into parts, and a shape with corners along its edges each take at most three times as long as the plain form, or 5 seconds on four cores for a 128x128 floor if that's more.
- A shape's corners may run either way around, lie along an edge, or repeat the one before, and the last may repeat the first. A shape with no area, or one that isn't convex, is refused wherever it is, even above the light.
- The light has to be above the floor, and has exactly four corners, so none may lie along an edge.
- A scene's lines may come in any order, and `#` starts a comment. They end with LF or CR LF. Any other line break (CR, vertical tab, form feed, U+0085, U+2028 or U+2029) is refused, even in a comment, except that a CR or a form feed counts as a space at either end of a line.
- A floor has at most 2,000,000,000 columns and as many rows, so that its samples can be numbered in 64 bits.
- A render is refused if its size isn't the floor's, or if it has data before its P2 or P5, or after its last pixel.
- A raw (P5) render's pixels follow its white level after exactly one space or line break. A comment there is refused, since readers differ on where the pixels would start. A vertical tab doesn't count as a space in any render.
- A tolerance is a decimal or a ratio from 0 to 1, and is 0 unless it's given. It doesn't add to the allowance for rounding.
- `--decimals` comes after the command's name. Its N may have a plus sign or leading zeros.
- When `--decimals` or a tolerance is given twice, only its last value is read, so a bad one before it isn't refused.
- A partial fraction whose nearest decimal is zero or one takes the next decimal in. So at three places 1/10000 is `partial 0.001`, and 9999/10000 is `partial 0.999`.
- `check` prints its count on standard error, even when nothing disagrees.
- `image` rounds to the nearest level, and a half goes up.
