// A slow model of a cell's mean, which shares no code with the program. As a sample moves, its
// fraction follows one quadratic until three of the edges that it sees pass through one point,
// which happens along a straight crease in the floor. So this cuts the cell along the creases, and
// averages the model's fraction over each triangle by a rule that's exact for quadratics.
import ./model { Ratio, Sheet, ratio }

pub type Spot = (Ratio, Ratio)

// The function ax + by + c.
type Linear { a: Ratio, b: Ratio, c: Ratio }

fn Linear.at(self, spot: Spot) -> Ratio { @a.mul(spot.0).add(@b.mul(spot.1)).add(@c) }

fn Linear.plus(self, other: Linear, times: Ratio) -> Linear {
  Linear {
    a: @a.add(other.a.mul(times)).reduced(),
    b: @b.add(other.b.mul(times)).reduced(),
    c: @c.add(other.c.mul(times)).reduced(),
  }
}

// The ray from a spot to (x, y) on the light passes inside the edge if ax + by + offset > 0.
type Edge { sheet: Int, a: Ratio, b: Ratio, offset: Linear }

fn edges_of(sheet: Sheet, number: Int, light_height: Int) -> List<Edge> {
  corners = sheet.corners.map(((x, y)) => (ratio(x), ratio(y)))
  way = ratio(area(corners).sign())
  (below, above) = (ratio(sheet.height), ratio(light_height - sheet.height))
  List.filled_by(corners.size, index => {
    (from, to) = (corners[index], corners[(index + 1) % corners.size])
    (a, b) = (from.1.sub(to.1).mul(way), to.0.sub(from.0).mul(way))
    c = cross(from, to).mul(way).mul(ratio(light_height))
    offset = Linear { a: a.mul(above), b: b.mul(above), c }
    Edge { sheet: number, a: a.mul(below), b: b.mul(below), offset }
  })
}

fn cross(one: Spot, other: Spot) -> Ratio { one.0.mul(other.1).sub(one.1.mul(other.0)) }

fn slant(one: Edge, other: Edge) -> Ratio { cross((one.a, one.b), (other.a, other.b)) }

// Whether the ray from the spot that meets the lines of two edges passes outside a third edge.
fn passes_outside(spot: Spot, one: Edge, other: Edge, third: Edge) -> Bool {
  crease_of(one, other, third).at(spot).sign() * slant(one, other).sign() < 0
}

// This determinant is 0 at the spots from which the three edges' lines pass through one point.
fn crease_of(one: Edge, two: Edge, three: Edge) -> Linear {
  Linear { a: ratio(0), b: ratio(0), c: ratio(0) }
    .plus(one.offset, slant(two, three))
    .plus(two.offset, slant(three, one))
    .plus(three.offset, slant(one, two))
}

// The creases that cross the cell, less some where the lines meet beyond the edges or the light.
fn creases_in(cell: [Spot], edges: [Edge]) -> List<Linear> {
  var creases = List<Linear>()
  for first, one in edges {
    for second, two in edges[..first] {
      for three in edges[..second] {
        trios = [(one, two, three), (two, three, one), (three, one, two)]
        (edge, other, _) =
          trios.first_where(trio => slant(trio.0, trio.1).sign() != 0) else continue
        crease = crease_of(one, two, three)
        [part, _] = split(cell, crease) else continue
        ends = part.filter(spot => crease.at(spot).sign() == 0)
        is_beyond = edges.any(
          limit => [0, one.sheet, two.sheet, three.sheet].has(limit.sheet)
            and ends.all(spot => passes_outside(spot, edge, other, limit))
        )
        if not is_beyond { creases.push_unique(crease) }
      }
    }
  }

  creases
}

// Returns the shape's parts on each side of a crease, or just the shape if it isn't crossed.
fn split(shape: [Spot], crease: Linear) -> List<List<Spot>> {
  values = shape.map(spot => crease.at(spot))
  signs = values.map(value => value.sign())
  if not (signs.has(1) and signs.has(-1)) { return [copy shape] }
  var upper = List<Spot>(), lower = List<Spot>()
  for index, spot in shape {
    if signs[index] >= 0 { upper.push(spot) }
    if signs[index] <= 0 { lower.push(spot) }
    next = (index + 1) % shape.size
    if signs[index] * signs[next] < 0 {
      crossing = part_way(spot, shape[next], values[index].div(values[index].sub(values[next])))
      upper.push(crossing)
      lower.push(crossing)
    }
  }

  [upper, lower]
}

fn part_way(from: Spot, to: Spot, share: Ratio) -> Spot {
  (
    from.0.add(to.0.sub(from.0).mul(share)).reduced(),
    from.1.add(to.1.sub(from.1).mul(share)).reduced(),
  )
}

// It's negative if the corners run clockwise.
fn area(shape: [Spot]) -> Ratio {
  var doubled = ratio(0)
  for index, spot in shape {
    doubled = doubled.add(cross(spot, shape[(index + 1) % shape.size]))
  }

  doubled.div(ratio(2)).reduced()
}

// The mean over the cell that has these two opposite corners.
pub fn mean_fraction(light: Sheet, blockers: [Sheet], near: Spot, far: Spot) -> Ratio {
  cell: List<Spot> = [near, (far.0, near.1), far, (near.0, far.1)]
  var edges = edges_of(light, 0, light.height)
  for index, blocker in blockers {
    if 0 <= blocker.height <= light.height {
      edges.append(edges_of(blocker, index + 1, light.height))
    }
  }

  var shapes: List<List<Spot>> = [cell]
  for crease in creases_in(cell, edges) { shapes = shapes.flat_map(shape => split(shape, crease)) }

  // A quadratic's mean over a triangle is its mean at the three spots that are a third of the way
  // from a corner to the middle of the opposite side.
  var total = ratio(0)
  for shape in shapes {
    for last in 2..shape.size {
      (a, b, c) = (shape[0], shape[last - 1], shape[last])
      weight = area([a, b, c]).div(ratio(3))
      for (corner, one, other) in [(a, b, c), (b, c, a), (c, a, b)] {
        (x, y) = part_way(corner, part_way(one, other, ratio(1, 2)), ratio(1, 3))
        total = total.add(model.visible_fraction(light, blockers, x, y).mul(weight)).reduced()
      }
    }
  }

  total.div(area(cell))
}

fn box(height: Int, left: Int, bottom: Int, right: Int, top: Int) -> Sheet {
  Sheet { height, corners: [(left, bottom), (right, bottom), (right, top), (left, top)] }
}

// The mean over the 4 by 4 cell that has this corner at its bottom left.
fn mean_from(light: Sheet, blockers: [Sheet], x: Int, y: Int) -> Text {
  "{mean_fraction(light, blockers, (ratio(x), ratio(y)), (ratio(x + 4), ratio(y + 4)))}"
}

test "the model gives the owner's means under a corner, and with blockers on the floor" {
  light = box(10, -4, -4, 4, 4)
  expect [-6, -2, 2].map(x => mean_from(light, [box(5, 0, 0, 50, 50)], x, 2)).join(" ")
    == "241/256 17/32 31/256"

  wedge = Sheet { height: 0, corners: [(5, 0), (8, 0), (8, 3)] }
  blockers = [box(0, 0, 0, 6, 4), wedge, box(10, 2, -9, 9, 9), box(11, -99, -99, 99, 99)]
  expect [0, 4, 8].map(x => mean_from(light, blockers, x, 0)).join(" ") == "0 3/16 3/4"
}

test "the model gives the owner's mean under a turned light and slanted edges" {
  light = Sheet { height: 6, corners: [(0, -2), (2, 0), (0, 2), (-2, 0)] }
  blockers = [Sheet { height: 3, corners: [(0, 2), (3, -1), (-2, -2)] }, box(2, 0, -1, 3, 3)]
  expect mean_from(light, blockers, 0, -4) == "2213/7168"
}
