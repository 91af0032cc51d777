// How much of the light a point on the floor sees. The floor is at height 0.
import ./fraction { Fraction }
import ./plane { Line, Point }
import ./polygon { Polygon, holders, tiles, total_measure }
import ./rational
import ./ray { grazes_raised, hides, seen_by }
import ./scene { Blocker, Light, in_reach, is_in_reach }
import ./spec_plane { SpecLine, SpecPoint }
import ./zone as zones { Zone }

part proofs/shadow

// The share of the light's area that no blocker hides from the sample.
pub fn visible_fraction(light: Light, blockers: [Blocker], sample: Point) -> Fraction {
  claim 0 <= result.top() <= result.bottom()

  // It's measured from the pieces, so it only returns if they were found.
  claim visible_pieces(light, blockers, sample) returns _
  claim if visible_pieces(light, blockers, sample) returns pieces {
    is_share(result, pieces, light.outline)
  }

  // One point that the sample sees keeps it out of full shadow, and one that's hidden keeps it out
  // of full light.
  claim every target: Point {
    if light.outline.strictly_contains(target) and is_off_borders(light, blockers, sample, target) {
      if sees(light, blockers, sample, target) {
        result.top() > 0
      } else {
        result.top() < result.bottom()
      }
    }
  }

  claim if is_covered_on_floor(blockers, sample) { result.top() == 0 }

  share_of(visible_pieces(light, blockers, sample), light.outline)
}

fn share_of(pieces: [Polygon], outline: Polygon) -> Fraction {
  proved require polygon.is_same_or_smaller(pieces, [outline])
  claim is_share(result, pieces, outline) and 0 <= result.top() <= result.bottom()

  var area = fraction.of_int(0)
  for done, piece in pieces {
    invariant area.value() == total_measure(pieces[..done])

    area = area.add(piece.area())
  }

  share = area.div(outline.area())
  proof {
    polygon.any_piece_has_area(pieces)
    polygon.one_piece_has_its_area(outline)
    fraction.share_follows_part(share, total_measure(pieces), outline.measure())
  }

  share
}

// Returns the parts of the light that the sample sees. Each blocker is taken away from what the
// earlier ones left, so none can hide what's already hidden.
fn visible_pieces(light: Light, blockers: [Blocker], sample: Point) -> List<Polygon> {
  // Each point that the sample sees is in exactly one piece, and no other point is in any. Points
  // on the borders, which have no area, are left out.
  claim every target: Point {
    if is_off_borders(light, blockers, sample, target) {
      tiles(result, target, sees(light, blockers, sample, target))
    }
  }

  // Their area is that of the light's open part, which has nothing to do with how they're cut.
  claim total_measure(result)
    == light.outline.measure_in(left_open(:everything, light, blockers, sample))

  claim polygon.is_same_or_smaller(result, [light.outline])
  claim if is_covered_on_floor(blockers, sample) { result.is_empty() }

  var pieces: List<Polygon> = [light.outline]
  spec uncut = total_measure([light.outline])
  for done, blocker in blockers {
    // The pieces are what the sample would see if there were no more blockers.
    invariant every target: Point {
      if is_off_borders(light, blockers, sample, target) {
        tiles(pieces, target, sees(light, blockers[..done], sample, target))
      }
    }

    // A blocker on the floor that covers the sample has left nothing.
    invariant if is_covered_on_floor(blockers[..done], sample) { pieces.is_empty() }
    invariant has_open_area(pieces, light, blockers[..done], sample)

    if pieces.is_empty() {
      proof nothing_reopens(light, blockers, done, sample)
      break
    }

    if not light.reaches(blocker) { continue }
    edges = project_outline(blocker, light, sample)
    spec before = pieces
    if not light.outline.is_clear_of(edges) { pieces = polygon.subtract_from_each(pieces, edges) }
    proof rational.order_is_transitive(total_measure(pieces), total_measure(before), uncut)
    proof next_blocker_takes_its_area(light, blockers, done, sample, edges, before, pieces)
  }

  pieces
}

fn project_outline(blocker: Blocker, light: Light, sample: Point) -> List<Line> {
  proved require is_in_reach(blocker, light)
  claim every target: Point {
    polygon.edges_contain_or_touch(result, target) == hides(blocker, light, sample, target)
  }

  claim every target: Point {
    polygon.is_off(result, target) or grazes_raised(blocker, light, sample, target)
  }

  claim if blocker.height.value() == 0 and blocker.outline.contains_or_touches(sample) {
    polygon.is_boundless(result)
  }

  claim polygon.values_of(result) == silhouette(blocker, light, sample)

  proof polygon.edges_face_inward(blocker.outline, sample)
  blocker.outline.corners.map(
    corner => ray.project(corner.onward, blocker.height, light.height, sample)
  )
}

// ---- Rules that compare two lists of blockers ----

// More blockers, in any order, never reveal a point of the light. If the new ones are all above the
// light, they hide none either.
pub proof fn more_blockers_never_brighten(
  light: Light,
  fewer: [Blocker],
  more: [Blocker],
  sample: Point,
  target: Point,
) {
  require every blocker in fewer { more.has(blocker) }
  require is_off_borders(light, more, sample, target)
  claim if visible_pieces(light, fewer, sample) returns before
      and visible_pieces(light, more, sample) returns after {
    are_above = every blocker in more {
      fewer.has(blocker) or blocker.height.value() > light.height.value()
    }

    holders(after, target) <= holders(before, target)
      and if are_above { holders(after, target) == holders(before, target) }
  }
}

// Blockers above the light or below the floor leave the fraction as it is, wherever they're listed.
pub proof fn blockers_out_of_reach_do_nothing(
  light: Light,
  one: [Blocker],
  other: [Blocker],
  sample: Point,
) {
  require in_reach(one, light) == in_reach(other, light)
  claim if visible_fraction(light, one, sample) returns first
      and visible_fraction(light, other, sample) returns second {
    first.value() == second.value()
  } by {
    order_does_nothing(light, one, other, sample)
  }
}

// More blockers, in any order, never raise the fraction.
pub proof fn more_blockers_never_raise_the_fraction(
  light: Light,
  fewer: [Blocker],
  more: [Blocker],
  sample: Point,
) {
  require every blocker in fewer { more.has(blocker) or not is_in_reach(blocker, light) }
  claim if visible_fraction(light, fewer, sample) returns before
      and visible_fraction(light, more, sample) returns after {
    after.value() == before.value() or after.value().is_below(before.value())
  } by {
    (less, all) =
      (left_open(:everything, light, more, sample), left_open(:everything, light, fewer, sample))
    polygon.part_has_no_more(light.outline, less, all)
    rational.order_is_total(light.outline.measure_in(less), light.outline.measure_in(all))
    rational.over_keeps_order(
      light.outline.measure_in(less),
      light.outline.measure_in(all),
      light.outline.measure(),
    )
  }
}

// Reordering or repeating blockers leaves the fraction as it is.
pub proof fn order_does_nothing(light: Light, one: [Blocker], other: [Blocker], sample: Point) {
  require every blocker in one { other.has(blocker) or not is_in_reach(blocker, light) }
  require every blocker in other { one.has(blocker) or not is_in_reach(blocker, light) }
  claim if visible_fraction(light, one, sample) returns first
      and visible_fraction(light, other, sample) returns second {
    first.value() == second.value()
  } by {
    polygon.same_points_have_same_area(
      light.outline,
      left_open(:everything, light, one, sample),
      left_open(:everything, light, other, sample),
    )
  }
}

// ---- The terms that those claims are written in ----

// Whether the target is on the light, and the ray from the sample to it passes through no blocker.
spec fn sees(light: Light, blockers: [Blocker], sample: Point, target: Point) -> Bool {
  light.outline.strictly_contains(target)
    and every blocker in blockers { not hides(blocker, light, sample, target) }
}

// Whether the target is off the light's border, and its ray grazes no raised blocker.
spec fn is_off_borders(light: Light, blockers: [Blocker], sample: Point, target: Point) -> Bool {
  light.outline.is_off_border(target)
    and every blocker in blockers { not grazes_raised(blocker, light, sample, target) }
}

spec fn is_covered_on_floor(blockers: [Blocker], sample: Point) -> Bool {
  any blocker in blockers {
    blocker.height.value() == 0 and blocker.outline.contains_or_touches(sample)
  }
}

// Whether the share is the pieces' area over the outline's. It's 0 just if there are no pieces, and
// 1 just if the outline is the only one.
spec fn is_share(share: Fraction, pieces: [Polygon], outline: Polygon) -> Bool {
  outline.measure().top > 0
    and share.value() == total_measure(pieces).over(outline.measure())
    and (share.top() == 0) == pieces.is_empty()
    and (share.top() == share.bottom()) == (pieces == [outline])
}

// The part of a zone of the light's plane that no blocker hides from the sample.
spec fn left_open(zone: Zone, light: Light, blockers: [Blocker], sample: Point) -> Zone {
  opaque

  claim every point: SpecPoint {
    result.has(point)
      == (zone.has(point) and every blocker in blockers { spares(blocker, light, sample, point) })
  }

  last = blockers.last() else return zone
  left = if is_in_reach(last, light) { zone.without(silhouette(last, light, sample)) } else { zone }
  left_open(left, light, blockers[..blockers.size - 1], sample)
}

spec fn spares(blocker: Blocker, light: Light, sample: Point, point: SpecPoint) -> Bool {
  opaque
  not is_in_reach(blocker, light)
    or any edge in silhouette(blocker, light, sample) { edge.at(point) < 0 }
}

spec fn silhouette(blocker: Blocker, light: Light, sample: Point) -> [SpecLine] {
  opaque
  blocker.outline.corners.map(
    corner => seen_by(sample, corner.onward, blocker.height.value(), light.height.value(), 1)
  )
}
