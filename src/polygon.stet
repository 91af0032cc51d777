// Convex polygons, and the area that they enclose.
import ./fraction { Fraction }
import ./plane { Line, Point }
import ./whole { Whole }

// Each corner keeps the line of the edge that leaves it. A cut then makes its new corners from two
// of the scene's own lines, so the numbers don't grow however often a polygon is cut.
pub data Corner { point: Point, onward: Line }

// The corners run counterclockwise.
pub type Polygon { pub readonly corners: List<Corner> }

pub table Flaw | message: Str {
  no_area      | "the corners enclose no area"
  not_convex   | "the corners don't go around a convex shape"
}

// The points may run either way around. A point that's repeated at once counts as one.
pub fn Polygon.new(points: [Point]) -> Polygon {
  forward = outline(points)
  turns_left = forward.any(corner => points.any(point => corner.onward.side(point) > 0))
  turns_right = forward.any(corner => points.any(point => corner.onward.side(point) < 0))
  if turns_left and turns_right { fail Flaw.not_convex }
  if not turns_left and not turns_right { fail Flaw.no_area }

  corners = if turns_left { forward } else { outline(points.reversed()) }

  // An outline that goes around twice would have twice the area.
  if corners.any(one => corners.count(other => other.point == one.point) > 1) {
    fail Flaw.not_convex
  }

  Polygon { corners }
}

fn outline(points: [Point]) -> List<Corner> {
  var corners = List<Corner>()
  for index, point in points {
    next = points[after(index, points.size)]
    if point != next {
      corners.push(Corner { point, onward: plane.line_through(point, next) })
    }
  }

  corners
}

// Returns the next position around a ring of this size.
fn after(index: Int, size: Int) -> Int {
  if index == size - 1 { 0 } else { index + 1 }
}

pub fn Polygon.is_rectangle(self) -> Bool {
  @corners.size == 4
    and [1, 2, 3].all(at => @corners[at - 1].onward.is_perpendicular_to(@corners[at].onward))
}

pub fn Polygon.area(self) -> Fraction {
  var total = fraction.of_int(0)
  for index, corner in @corners {
    total = total.add(plane.swept_area(corner.point, @corners[after(index, @corners.size)].point))
  }

  total
}

// Whether some of the polygon is on the line's inner side.
fn Polygon.enters(self, line: Line) -> Bool { @corners.any(corner => line.side(corner.point) > 0) }

// Whether some of the polygon is on the line's outer side.
fn Polygon.leaves(self, line: Line) -> Bool { @corners.any(corner => line.side(corner.point) < 0) }

// Returns the part that's on the line's inner side, or none if that has no area.
fn Polygon.clip(self, line: Line) -> Polygon? {
  var at = try @corners.find_where(corner => line.side(corner.point) > 0)
  var side = 1, kept = List<Corner>()
  for _ in 0..@corners.size {
    corner = @corners[at]
    at = after(at, @corners.size)
    next_side = line.side(@corners[at].point)
    if side == 0 and next_side < 0 {
      kept.push(Corner { point: corner.point, onward: line })
    } else if side >= 0 {
      kept.push(corner)
    }

    if side * next_side < 0 {
      point = corner.onward.crossing(line)
      kept.push(Corner { point, onward: if side > 0 { line } else { corner.onward } })
    }

    side = next_side
  }

  Polygon { corners: kept }
}

// Whether one of a shape's edges has the whole polygon outside it. This is a quick test, and a
// polygon that passes one of the shape's corners closely can miss the shape without meeting it.
pub fn Polygon.is_clear_of(self, edges: [Line]) -> Bool {
  edges.any(edge => not @enters(edge) and @leaves(edge))
}

// Returns convex pieces that make up what's left once the shape inside all the edges is taken away.
pub fn Polygon.subtract(self, edges: [Line]) -> List<Polygon> {
  var pieces = List<Polygon>(), rest = self
  for edge in edges {
    outside = rest.clip(edge.flipped()) else continue
    pieces.push(outside)

    // If nothing is left then the shape missed the polygon, which is best kept in one piece.
    rest = rest.clip(edge) else return [self]
  }

  pieces
}
