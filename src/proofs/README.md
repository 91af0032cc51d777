# How the proofs fit together
The rules that a user relies on are claims beside the code, and the top README.md says what they are. This folder has only the lemmas behind them. Each file is a part of the module that it's named for, and those in polygon/ are parts of polygon.stet. Below, a path that starts with ../ is a module, and any other is in this folder.

## The terms
| Claims speak of | In the terms of | Which are in |
|-|-|-|
| A `Whole` or a `Fraction` | Its `value()`, an `Int` or a `Rational` | ../rational.stet |
| A `Point` or a `Line` | Its `value()`, a `SpecPoint` or a `SpecLine` | ../spec_plane.stet |
| A `Polygon` | The points that it contains, and its `measure()`, by the shoelace formula | ../polygon/terms.stet |
| What's left of the light | A `Zone`, which names a part of the plane without cutting it into pieces | ../zone.stet |
| What a blocker does | Which rays it `hides` | ../ray.stet |

`measure()` is the plain definition of area. Lemmas about cuts are proved once, for the area within any zone, and plain area is the case where that's `:everything`.

## A cell's center
../shadow.stet starts with the light as one piece, and cuts each blocker away. Each step here rests on earlier ones.
1. **Lines and rays.** plane.stet says how lines cross and which way they run. ray.stet ties the side on which a ray passes an edge to the point where it gets to that height.
2. **One cut.** polygon/points.stet shows that `clip` keeps just the points inside the line, and polygon/convex.stet that the part is still convex.
3. **A zone's area.** zone.stet shows, for one triangle, that this doesn't depend on where it's cut. So a part of a zone has no more area than the whole.
4. **A cut's area.** polygon/area.stet measures a polygon as a fan of triangles, and polygon/triangles.stet shares each of those between a line's two sides. So a cut neither loses area nor adds any.
5. **One blocker.** polygon/remainder.stet shows that `subtract` leaves just the area outside the shape. polygon/pieces.stet shows that each point that's left is in just one piece, and that the pieces are unchanged or else smaller.
6. **All the blockers.** shadow.stet shows that the pieces have the area of the zone that the blockers leave open. That zone has the same points in any order, and no more with more blockers, which gives the rules in ../shadow.stet that compare two lists.

## A whole cell
The mean's formula is only tested, so these cover just what it's given.
- beam.stet shows that the rays between corners bound a cell's beam, so the blockers and edges that are left out make no difference. It rests on polygon/points.stet.
- roof.stet shows that blockers out of reach don't change the search for a roof.

## Numbers
These don't depend on the geometry.
- fraction.stet ties a fraction's sum and quotient to their values.
- grid.stet shows that canceling common factors doesn't move a point of the floor.
- judge.stet shows that a pixel's verdict depends only on the fraction's value, so sorting the blockers can't change it.
- decimals.stet shows that a decimal's digits read back as its number.
