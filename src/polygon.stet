// Convex polygons, and the area that they enclose.
import ./fraction { Fraction }
import ./plane { Line, Point }
import ./whole { Whole }

// Each corner keeps the line of the edge that leaves it. A cut then makes its new corners from two
// of the scene's own lines, so the numbers don't grow however often a polygon is cut.
pub data Corner { point: Point, onward: Line }

// The corners run counterclockwise.
pub type Polygon { pub readonly corners: List<Corner> }

pub table Flaw | message: Str {
  no_area      | "the corners enclose no area"
  not_convex   | "the corners don't go around a convex shape"
}

// The points may run either way around. A point that's repeated at once counts as one.
pub fn Polygon.new(points: [Point]) -> Polygon {
  forward = outline(points)
  turns_left = forward.any(corner => points.any(point => corner.onward.side(point) > 0))
  turns_right = forward.any(corner => points.any(point => corner.onward.side(point) < 0))
  if turns_left and turns_right { fail Flaw.not_convex }
  if not turns_left and not turns_right { fail Flaw.no_area }

  corners = if turns_left { forward } else { outline(points.reversed()) }

  // An outline that goes around twice would have twice the area.
  if corners.any(one => corners.count(other => other.point == one.point) > 1) {
    fail Flaw.not_convex
  }

  Polygon { corners }
}

fn outline(points: [Point]) -> List<Corner> {
  var corners = List<Corner>()
  for index, point in points {
    next = points[after(index, points.size)]
    if point != next {
      corners.push(Corner { point, onward: plane.line_through(point, next) })
    }
  }

  corners
}

// Returns the next position around a ring of this size.
fn after(index: Int, size: Int) -> Int {
  if index == size - 1 { 0 } else { index + 1 }
}

pub fn Polygon.area(self) -> Fraction {
  var total = fraction.of_int(0)
  for index, corner in @corners {
    total = total.add(plane.swept_area(corner.point, @corners[after(index, @corners.size)].point))
  }

  total
}
