# Notes

## Open questions about the spec
- **Is the light parallel to the floor?** The spec speaks of blockers "above the light", so it's taken to be. It may be turned about the vertical, but not tilted.
- **What does a blocker do at exactly the light's height, or the floor's?** A ray includes both its ends, and a blocker includes its edges. So one at the light's height masks the part that it covers, and one on the floor puts the samples that it covers or touches in full shadow. One below the floor does nothing.
- **Are the "exact regions" sets of samples, or outlines?** They're taken to be sets of samples. The outline of the full shadow of several blockers can be curved, so no list of corners would be exact.
- **What's a render, and when does it disagree?** The spec gives no format. It's taken to be a PGM picture of the visible fraction alone, with no gamma, cosine or falloff. A pixel may round the fraction up or down, and any more error has to be allowed by an option.
- **May a render be black where the sample sees a sliver of the light?** It may, if that's within the rounding or the tolerance: 0/255 agrees with 1/1000. So a shadow that starts that little too early isn't listed, and nor is full light that does. The alternative is to list every black or white pixel in partial shadow, which would fault renders that round correctly.
- **Must a plain (P2) render end with a space or a line break?** It needn't, since many scripts write none. So a file that's cut off inside its very last number can't be told from a whole one, and that pixel is judged by the digits that are left. A scene that's cut off can pass for a whole one too. The alternative is to refuse a file with no line break at its end.
- **How large may a scene be?** The spec gives no size, so none is refused. Thousands of blockers in front of one sample, or of corners on one blocker, are slow (README.md has times). Making them fast would take another way to cut the light, and new proofs.

## Rules that must always hold
1. The fraction that I'm given is exactly the share of the light that the sample sees, however large the coordinates are.
2. Overlapping blockers never hide the same part of the light twice.
3. A sample is in full shadow only when it sees no area of the light at all, and in full light only when it sees it all.
4. Adding a blocker never brightens a sample.
5. Blockers above the light have no effect.
6. Every sample that my render gets wrong is listed, and no other is.
7. A scene or a render that's malformed is refused, and never guessed at.

## Other rules
- A shape's corners may run either way around, lie along an edge, or repeat the one before, and the last may repeat the first. A shape with no area, or one that isn't convex, is refused wherever it is, even above the light.
- The light has to be above the floor, and has exactly four corners, so none may lie along an edge.
- A scene's lines may come in any order, and `#` starts a comment. They end with LF or CR LF. Any other line break (CR, vertical tab, form feed, U+0085, U+2028 or U+2029) is refused, even in a comment, except that a CR or a form feed counts as a space at either end of a line.
- A floor has at most 2,000,000,000 columns and as many rows, so that its samples can be numbered in 64 bits.
- A render is refused if its size isn't the floor's, or if it has data before its P2 or P5, or after its last pixel.
- A raw (P5) render's pixels follow its white level after exactly one space or line break. A comment there is refused, since readers differ on where the pixels would start. A vertical tab doesn't count as a space in any render.
- A tolerance is a decimal or a ratio from 0 to 1, and is 0 unless it's given. It doesn't add to the allowance for rounding.
- `check` prints its count on standard error, even when nothing disagrees.
- `image` rounds to the nearest level, and a half goes up.
