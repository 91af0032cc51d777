// A roof is the blockers at one height, when between them they stop all of a cell's beam. Finding
// one saves measuring the beam past all the others.
import ./plane { Point }
import ./polygon { Polygon }
import ./scene { Blocker, Light }
import ./whole { Whole }

part proofs/roof

pub fn is_over(light: Light, blockers: [Blocker], cell: Polygon) -> Bool {
  heights_to_try(light, blockers, cell)
    .any(height => cover(at_height(blockers, height), cross_section(light, cell, height)))
}

pub proof fn only_reach_matters(light: Light, one: [Blocker], other: [Blocker], cell: Polygon) {
  require scene.in_reach(one, light) == scene.in_reach(other, light)
  claim if is_over(light, one, cell) returns first and is_over(light, other, cell) returns second {
    first == second
  } by {
    prove every height in heights_to_try(light, one, cell) {
      at_height(one, height) == at_height(other, height)
    } by {
      level_is_in_reach(light, one, height)
      level_is_in_reach(light, other, height)
    }
  }
}

// A roof stops every ray, so it's at one of the heights where any one ray is stopped.
fn heights_to_try(light: Light, blockers: [Blocker], cell: Polygon) -> List<Whole> {
  claim every height in result { 0 <= height.value() <= light.height.value() }

  // It depends only on the blockers that are in reach.
  claim every height: Whole {
    result.has(height) == any blocker in scene.in_reach(blockers, light) {
      blocker.height == height
        and stops(blocker, light, cell.corners[0].point, light.outline.corners[0].point)
    }
  }

  (sample, target) = (cell.corners[0].point, light.outline.corners[0].point)
  var heights = List<Whole>()
  for blocker in blockers {
    if light.reaches(blocker) and stops(blocker, light, sample, target) {
      heights.push_unique(blocker.height)
    }
  }

  heights
}

fn stops(blocker: Blocker, light: Light, sample: Point, target: Point) -> Bool {
  hit = plane.part_way(sample, target, blocker.height, light.height)
  blocker.outline.edges_contain_or_touch(hit)
}

fn at_height(blockers: [Blocker], height: Whole) -> List<Blocker> {
  blockers.filter(blocker => blocker.height == height)
}

// Whether the parts leave none of the region's area open. Each step takes away a part that's over
// the middle of a gap, which is seldom a small one, wherever those are listed.
fn cover(parts: [Blocker], take region: Polygon) -> Bool {
  var gaps: List<Polygon> = [region]
  while gaps.pop() is some(gap) {
    middle = gap.inner_point()
    part =
      parts.first_where(blocker => blocker.outline.edges_contain_or_touch(middle)) else return false
    gaps.append(gap.subtract(part.outline.edges()))
  }

  true
}

// Where the beam passes a height. Each of its sides is parallel to one of the cell's or the
// light's, so this walks around both at once, and always takes the edge that has turned less.
fn cross_section(light: Light, cell: Polygon, height: Whole) -> Polygon {
  (starts, ends) = (cell.corners, light.outline.corners)
  var start = 0, end = light.outline.outermost(starts[0].onward), points = List<Point>()
  for _ in 0..starts.size + ends.size {
    (low, high) = (starts[start % starts.size], ends[end % ends.size])
    points.push(plane.part_way(low.point, high.point, height, light.height))
    if low.onward.turn_to(high.onward) >= 0 { start += 1 } else { end += 1 }
  }

  Polygon(points) catch _ { panic("a beam is convex") }
}
