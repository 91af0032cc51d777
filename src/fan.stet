// A fan is a family of rays with one ray for each point (s, t) of the unit square. The rays that
// pass inside a level edge are those on one side of a line in that square, so the rays that a
// blocker stops are a convex polygon there.
import ./plane { Line, Point }
import ./whole { Whole }

// The function `by_s * s + by_t * t + start`.
data Linear { by_s: Whole, by_t: Whole, start: Whole }

fn blend(one: Linear, weight: Whole, other: Linear, other_weight: Whole) -> Linear {
  Linear {
    by_s: one.by_s.mul(weight).add(other.by_s.mul(other_weight)),
    by_t: one.by_t.mul(weight).add(other.by_t.mul(other_weight)),
    start: one.start.mul(weight).add(other.start.mul(other_weight)),
  }
}

// Where a fan's rays pass one height, which is at (x / w, y / w). It's a parallelogram, a segment
// or a point.
pub type Patch { pub readonly height: Whole, x: Linear, y: Linear, w: Whole }
  claim @w.value() > 0

// The rays for (0, 0), (1, 0) and (0, 1) pass through the three points.
pub fn Patch.new(height: Whole, start: Point, s_end: Point, t_end: Point) -> Patch {
  w = common_multiple(common_multiple(start.w, s_end.w), t_end.w)
  (scale, s_scale, t_scale) = (w.exact_div(start.w), w.exact_div(s_end.w), w.exact_div(t_end.w))
  x = linear_through(start.x.mul(scale), s_end.x.mul(s_scale), t_end.x.mul(t_scale))
  y = linear_through(start.y.mul(scale), s_end.y.mul(s_scale), t_end.y.mul(t_scale))
  Patch { height, x, y, w }
}

fn common_multiple(one: Whole, other: Whole) -> Whole { one.exact_div(one.gcd(other)).mul(other) }

fn linear_through(start: Whole, s_end: Whole, t_end: Whole) -> Linear {
  Linear { by_s: s_end.sub(start), by_t: t_end.sub(start), start }
}

// Returns the line in the unit square that has on its inner side the rays that pass inside an edge
// at this height. If all the rays meet the edge's line, then its a, b and c are all 0.
pub fn Patch.project(self, edge: Line) -> Line {
  side = blend(@x, edge.a, @y, edge.b)
  Line { a: side.by_s, b: side.by_t, c: side.start.add(edge.c.mul(@w)) }
}

// Each ray goes through its own point of both patches.
pub data Fan { low: Patch, high: Patch } where low.height.compare(high.height) < 0

pub fn Fan.rise(self) -> Whole { @high.height.sub(@low.height) }

// Returns where the rays pass any height.
pub fn Fan.at(self, height: Whole) -> Patch {
  low_weight = @high.height.sub(height).mul(@high.w)
  high_weight = height.sub(@low.height).mul(@low.w)
  Patch {
    height,
    x: blend(@low.x, low_weight, @high.x, high_weight),
    y: blend(@low.y, low_weight, @high.y, high_weight),
    w: @rise().mul(@low.w).mul(@high.w),
  }
}
