// A slow model of the spec, which shares no code with the program and works another way. It
// projects corners and not edges, and adds up vertical strips of the light and not convex pieces.
import big { Integer }

// The bottom is positive. Nothing is reduced but the running totals.
pub type Ratio { top: Integer, bottom: Integer }

pub Ratio is Shown {
  fn text(self) -> Text {
    Ratio { top, bottom } = @reduced()
    if bottom == Integer.from_int(1) { "{top}" } else { "{top}/{bottom}" }
  }
}

pub fn ratio(top: Int, bottom: Int = 1) -> Ratio {
  Ratio { top: Integer.from_int(top), bottom: Integer.from_int(bottom) }
}

pub fn Ratio.add(self, other: Ratio) -> Ratio {
  Ratio {
    top: @top.mul(other.bottom).add(other.top.mul(@bottom)),
    bottom: @bottom.mul(other.bottom),
  }
}

pub fn Ratio.sub(self, other: Ratio) -> Ratio { @add(Ratio { ..other, top: other.top.neg() }) }

pub fn Ratio.mul(self, other: Ratio) -> Ratio {
  Ratio { top: @top.mul(other.top), bottom: @bottom.mul(other.bottom) }
}

pub fn Ratio.times(self, factor: Integer) -> Ratio { Ratio { ..self, top: @top.mul(factor) } }

pub fn Ratio.div(self, other: Ratio) -> Ratio {
  @mul(Ratio { top: other.bottom.mul_int(other.top.sign()), bottom: other.top.abs() })
}

pub fn Ratio.sign(self) -> Int { @top.sign() }

fn Ratio.is_below(self, other: Ratio) -> Bool { @sub(other).top.negative }

pub fn Ratio.reduced(self) -> Ratio {
  common = @top.magnitude.gcd(@bottom.magnitude).to_integer()
  top = @top.div_rem_floor(common) else panic("the bottom is positive")
  bottom = @bottom.div_rem_floor(common) else panic("the bottom is positive")
  Ratio { top: top.quotient, bottom: bottom.quotient }
}

pub data Sheet { height: Int, corners: List<(Int, Int)> }

// The part of y = slope * x + offset that's between two values of x.
type Edge { left: Ratio, right: Ratio, slope: Ratio, offset: Ratio }

// The sheet's edges as the sample sees them at the light's height, without the vertical ones.
fn edges_seen(sheet: Sheet, light_height: Int, x: Ratio, y: Ratio) -> List<Edge> {
  stretch = ratio(light_height, sheet.height)
  corners = sheet.corners.map(
    corner => (
      x.add(ratio(corner.0).sub(x).mul(stretch)),
      y.add(ratio(corner.1).sub(y).mul(stretch)),
    )
  )
  var edges = List<Edge>()
  for index, one in corners {
    other = corners[(index + 1) % corners.size]
    if one.0.sub(other.0).top.is_zero() { continue }
    slope = other.1.sub(one.1).div(other.0.sub(one.0)).reduced()
    (left, right) = if one.0.is_below(other.0) { (one.0, other.0) } else { (other.0, one.0) }
    edges.push(Edge { left, right, slope, offset: one.1.sub(slope.mul(one.0)).reduced() })
  }

  edges
}

fn Edge.spans(self, x: Ratio) -> Bool { @left.is_below(x) and x.is_below(@right) }

// Every x at which an edge ends or two edges cross, in order.
fn strip_borders(edges: [Edge]) -> List<Ratio> {
  var borders = List<Ratio>()
  for edge in edges {
    borders.push_unique(edge.left.reduced())
    borders.push_unique(edge.right.reduced())
    for other in edges {
      if not other.slope.is_below(edge.slope) { continue }
      x = other.offset.sub(edge.offset).div(edge.slope.sub(other.slope))
      if edge.spans(x) and other.spans(x) { borders.push_unique(x.reduced()) }
    }
  }

  borders.sort_with((a, b) => a.is_below(b))
  borders
}

// The area that's inside the first shape and none of the others.
fn uncovered_area(shapes: [List<Edge>]) -> Ratio {
  borders = strip_borders(shapes.flat_map(edges => edges))
  var area = ratio(0)
  for strip in 1..borders.size {
    width = borders[strip].sub(borders[strip - 1])
    middle = borders[strip].sub(width.mul(ratio(1, 2)))
    var crossings = List<(Ratio, Int)>()
    for shape, edges in shapes {
      for edge in edges {
        if edge.spans(middle) {
          crossings.push((edge.slope.mul(middle).add(edge.offset), shape))
        }
      }
    }

    crossings.sort_with((a, b) => a.0.is_below(b.0))
    var is_inside = List.filled(shapes.size, false)
    for index, crossing in crossings {
      if is_inside[0] and not is_inside[1..].has(true) {
        area = area.add(crossing.0.sub(crossings[index - 1].0).mul(width)).reduced()
      }

      is_inside[crossing.1] = not is_inside[crossing.1]
    }
  }

  area
}

// Whether the point is in the sheet or on its border. If it's outside, then the triangles that it
// makes with the edges turn both ways.
fn Sheet.covers(self, x: Ratio, y: Ratio) -> Bool {
  offsets = @corners.map(corner => (ratio(corner.0).sub(x), ratio(corner.1).sub(y)))
  turns = List.filled_by(offsets.size, index => {
    (one, other) = (offsets[index], offsets[(index + 1) % offsets.size])
    one.0.mul(other.1).sub(one.1.mul(other.0)).top.sign()
  })

  not (turns.has(1) and turns.has(-1))
}

pub fn visible_fraction(light: Sheet, blockers: [Sheet], x: Ratio, y: Ratio) -> Ratio {
  if blockers.any(blocker => blocker.height == 0 and blocker.covers(x, y)) { return ratio(0) }
  between = blockers.filter(blocker => 0 < blocker.height <= light.height)
  shapes = ([light] + between).map(sheet => edges_seen(sheet, light.height, x, y))
  uncovered_area(shapes).div(uncovered_area(shapes[..1]))
}

pub fn Ratio.region(self) -> Str {
  if @top.is_zero() { "shadow" } else if @top == @bottom { "lit" } else { "partial" }
}

// The nearest of the levels from 0 to `white`, where a half goes up.
pub fn Ratio.nearest_level(self, white: Int) -> Int {
  @top.mul_int(white).div_rounded(@bottom, :half_up)?.to_int() else panic("it's from 0 to 1")
}

// Writes a fraction from 0 to 1 as a decimal, by long division.
pub fn Ratio.decimal(self, places: Int) -> Text {
  var digits = List<Int>(), rest = copy self
  for _ in 0..places + 2 {
    var digit = 0
    while not rest.is_below(ratio(digit + 1)) { digit += 1 }
    digits.push(digit)
    rest = rest.sub(ratio(digit)).mul(ratio(10))
  }

  // The extra digit decides the rounding, unless that would put partial beside a zero or a one.
  extra = digits.remove(places + 1)
  if @region() == "partial"
      and (extra >= 5 or digits.sum() == 0)
      and digits.find_last_where(digit => digit < 9) is some(raised)
      and raised > 0 {
    digits[raised] += 1
    for edit digit in digits[raised + 1..] { digit = 0 }
  }

  "{digits[0]}.{digits[1..].map(digit => "{digit}").join("")}"
}

// What's wrong with a pixel, unless it's less than a level from the fraction, or within the
// tolerance.
pub fn fault(visible: Ratio, level: Int, white: Int, tolerance: Ratio) -> Text? {
  shown = ratio(level, white)
  is_bright = visible.is_below(shown)
  error = if is_bright { shown.sub(visible) } else { visible.sub(shown) }
  if error.is_below(ratio(1, white)) or not tolerance.is_below(error) { return none }
  match visible.region() {
    "shadow" => "leak"
    "lit" => "false-shadow"
    else => if is_bright { "too-bright" } else { "too-dark" }
  }
}

// Whether a walk through the corners goes once around a convex shape. It only ever turns one way,
// never doubles back, and changes between heading right and heading left just twice.
pub fn is_convex(corners: [(Int, Int)]) -> Bool {
  steps = List
    .filled_by(corners.size, index => {
      (from, to) = (corners[index], corners[(index + 1) % corners.size])
      (i128(to.0) - from.0, i128(to.1) - from.1)
    })
    .filter(step => step != (0, 0))

  var turns = Set<Bool>(), reversals = 0
  for index, step in steps {
    next = steps[(index + 1) % steps.size]
    turn = step.0 * next.1 - step.1 * next.0
    if turn != 0 { turns.add(turn > 0) }
    if (step > (0, 0)) != (next > (0, 0)) {
      if turn == 0 { return false }
      reversals += 1
    }
  }

  turns.size == 1 and reversals == 2
}

// Whether four corners go around a rectangle, whose diagonals halve each other and are as long.
pub fn is_rectangle(corners: [(Int, Int)]) -> Bool {
  [a, b, c, d] = corners else return false
  is_convex(corners)
    and (a.0 + c.0, a.1 + c.1) == (b.0 + d.0, b.1 + d.1)
    and (a.0 - c.0).pow(2) + (a.1 - c.1).pow(2) == (b.0 - d.0).pow(2) + (b.1 - d.1).pow(2)
}
