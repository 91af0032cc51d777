# Notes

## Open questions about the spec
- **Is the light parallel to the floor?** The spec speaks of blockers "above the light", so it's taken to be. It may be turned about the vertical, but not tilted.
- **What does a blocker do at exactly the light's height, or the floor's?** A ray includes both its ends, and a blocker includes its edges. So one at the light's height masks the part that it covers, and one on the floor puts the samples that it covers or touches in full shadow. One below the floor does nothing.
- **Are the "exact regions" sets of samples, or outlines?** They're taken to be sets of samples. The outline of the full shadow of several blockers can be curved, so no list of corners would be exact.
- **What's a render, and when does it disagree?** The spec gives no format. It's taken to be a PGM picture of the visible fraction alone, with no gamma, cosine or falloff. A pixel may round the fraction up or down, and any more error has to be allowed by an option.

## Rules that must always hold
1. The fraction that I'm given is exactly the share of the light that the sample sees, however large the coordinates are.
2. Overlapping blockers never hide the same part of the light twice.
3. A sample is in full shadow only when it sees no area of the light at all, and in full light only when it sees it all.
4. Adding a blocker never brightens a sample.
5. Blockers above the light have no effect.
6. Every sample that my render gets wrong is listed, and no other is.
7. A scene or a render that's malformed is refused, and never guessed at.
