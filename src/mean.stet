// The share of a cell's beam that no blocker stops.
//
// A ray is a point in four dimensions: two for where it starts, and two for its slope. The rays
// that meet the line of a level edge are a hyperplane there, so the rays that get through are a
// solid with flat sides. As the shoelace formula adds up signed triangles over a polygon's edges,
// this adds up signed cones over the solid's sides, and measures each side by cones over the faces
// where it meets another. A cone in n dimensions is its base times its height over n, so:
//
//     volume = the sum over all faces of (area * the two heights) / (4 * 3)
//
// A face has two dimensions, so it's cut and measured just as the light is for a single point.
import ./beam { Sheet }
import ./face { Face, Side, cell_sheet, light_sheet }
import ./fan { Fan, Patch }
import ./fraction { Fraction }
import ./plane { Point }
import ./polygon { Polygon }
import ./roof
import ./scene { Blocker, Light }
import ./whole { Whole }

// The mean of the visible fraction over a cell, which is a rectangle of the floor.
pub fn mean_fraction(light: Light, blockers: [Blocker], cell: Polygon) -> Fraction {
  claim 0 <= result.top() <= result.bottom()

  if roof.is_over(light, blockers, cell) { return fraction.of_int(0) }
  share_past(beam.obstacles(light, blockers, cell), light, cell)
}

// Blockers above the light or below the floor leave the mean as it is, wherever they're listed.
pub proof fn blockers_out_of_reach_do_nothing(
  light: Light,
  one: [Blocker],
  other: [Blocker],
  cell: Polygon,
) {
  require scene.in_reach(one, light) == scene.in_reach(other, light)
  claim if mean_fraction(light, one, cell) returns first
      and mean_fraction(light, other, cell) returns second {
    first == second
  } by {
    roof.only_reach_matters(light, one, other, cell)
    beam.only_reach_matters(light, one, other, cell)
  }
}

fn share_past(take obstacles: List<Sheet>, light: Light, cell: Polygon) -> Fraction {
  if obstacles.is_empty() { return fraction.of_int(1) }

  var sheets: List<Sheet> = [
    beam.whole_sheet(Whole(0), cell),
    beam.whole_sheet(light.height, light.outline),
  ]
  sheets.append(obstacles)
  slopes = light.outline.area().div(squared(light.height))
  share = open_volume(sheets).div(cell.area().mul(slopes))
  if share.numerator.sign() < 0 or share.compare(fraction.of_int(1)) > 0 {
    panic("a share is from 0 to 1")
  }

  share
}

fn squared(height: Whole) -> Fraction { Fraction(height.mul(height), Whole(1)) }

// The volume of the rays that get through.
fn open_volume(sheets: [Sheet]) -> Fraction {
  square = unit_square()
  var sides = face.sides_of(sheets), total = fraction.of_int(0)
  sides.sort_with((one, other) => one.height.compare(other.height) < 0)
  for index, high in sides {
    // The total's denominator gets long, so it's quicker to add to it seldom.
    var subtotal = fraction.of_int(0)
    for low in sides[..index] {
      if low.misses[high.rank.sheet] or high.misses[low.rank.sheet] { continue }
      area = if low.height == high.height {
        area_through_crossing(low, high, sheets, square)
      } else {
        area_between(low, high, sheets, square)
      }

      if area is some(base) { subtotal = subtotal.add(base.mul(cone_heights(low, high))) }
    }

    total = total.add(subtotal)
  }

  total.div(fraction.of_int(4 * 3))
}

fn unit_square() -> Polygon {
  corners = [(0, 0), (1, 0), (1, 1), (0, 1)].map(((s, t)) => Point(Whole(s), Whole(t)))
  Polygon(corners) catch _ { panic("a square is convex") }
}

// The area of the face of two sides at different heights, whose fan joins each point of one edge to
// each point of the other. Moving either end of such a ray changes its slope by that over the rise.
fn area_between(low: Side, high: Side, sheets: [Sheet], square: Polygon) -> Fraction? {
  face = Face { fan: Fan { low: low.along_s, high: high.along_t }, one: low, other: high }
  (try face.area(sheets, square)).div(squared(face.fan.rise()))
}

// The area of the face of two sides at one height, in the same units. Its fan joins the point where
// they cross to each point of the light, or of the cell if they're at the light's height.
fn area_through_crossing(one: Side, other: Side, sheets: [Sheet], square: Polygon) -> Fraction? {
  if not (one.edge.meets_line_of(other.edge) and other.edge.meets_line_of(one.edge)) { return none }
  crossing = one.edge.line.crossing(other.edge.line)
  tip = Patch(one.height, crossing, crossing, crossing)
  is_on_light = one.height == sheets[light_sheet].height
  end = sheets[if is_on_light { cell_sheet } else { light_sheet }]
  [first, second, _, last] = end.edges else panic("the cell and the light are rectangles")
  base = Patch(end.height, first.from, first.to, last.from)
  fan = if is_on_light { Fan { low: base, high: tip } } else { Fan { low: tip, high: base } }
  face = Face { fan, one, other }
  area = try face.area(sheets, square)
  area.mul(first.span_with(second))
    .div(one.edge.span_with(other.edge).mul(squared(face.fan.rise())))
}

// What a face's area is multiplied by, since it's a base in each of its two sides. The cone over a
// side has its tip at the vertical ray through the origin, and the cones within that side have
// theirs at the vertical ray through the start of its edge.
fn cone_heights(one: Side, other: Side) -> Fraction {
  origin = Point(Whole(0), Whole(0))
  in_one = one.edge.depth_of(origin).mul(other.edge.depth_of(one.edge.from))
  in_other = other.edge.depth_of(origin).mul(one.edge.depth_of(other.edge.from))
  heights = in_one.add(in_other)

  // The solid is outside the blockers, so each one that the face is on turns the sign.
  blockers = Set.of([one.rank.sheet, other.rank.sheet]).count(sheet => face.is_blocker(sheet))
  if blockers == 1 { heights.neg() } else { heights }
}
