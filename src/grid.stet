// The samples on the floor, which are laid out like the pixels of a picture taken from above.
import ./plane { Point }
import ./polygon { Polygon }
import ./whole { Whole }

part proofs/grid

// The top of this range lets an Int number every sample.
pub type Count = Int where 1 <= it <= 2_000_000_000

pub data Grid { columns: Count, rows: Count, left: Whole, right: Whole, top: Whole, bottom: Whole }

// Samples are numbered row by row, from the top left.
pub fn Grid.size(self) -> Int { @columns * @rows }
pub fn Grid.column(self, index: Int) -> Int { index % @columns }
pub fn Grid.row(self, index: Int) -> Int { index / @columns }

// Whether `top / bottom` is `part / all` of the way from one number to another.
spec fn is_part_way(
  top: Whole,
  bottom: Whole,
  from: Whole,
  to: Whole,
  part: Int,
  all: Int,
) -> Bool {
  opaque
  all * (top.value() - from.value() * bottom.value())
    == part * (to.value() - from.value()) * bottom.value()
}

// Whether the point is this many steps across and down from the floor's top left corner.
spec fn Grid.is_at(self, point: Point, across: Int, down: Int, steps_per_cell: Int) -> Bool {
  is_part_way(point.x, point.w, @left, @right, across, steps_per_cell * @columns)
    and is_part_way(point.y, point.w, @top, @bottom, down, steps_per_cell * @rows)
}

fn Grid.point_at(self, across: Int, down: Int, steps_per_cell: Int) -> Point {
  claim @is_at(result, across, down, steps_per_cell)

  w = Whole(steps_per_cell * @size())
  x = @left.mul(w).add(@right.sub(@left).mul(Whole(across * @rows)))
  y = @top.mul(w).sub(@top.sub(@bottom).mul(Whole(down * @columns)))

  // Every later product has these as factors, so it pays to make them small.
  common = w.gcd(x).gcd(y)
  point = Point(x.exact_div(common), y.exact_div(common), w.exact_div(common))
  proof {
    (width, depth) = (steps_per_cell * @columns, steps_per_cell * @rows)
    canceling_keeps_place(point.x, point.w, common, @left, @right, across, width, @rows)
    canceling_keeps_place(point.y, point.w, common, @top, @bottom, down, depth, @columns)
  }

  point
}

// Returns the center of a sample's cell.
pub fn Grid.sample(self, index: Int) -> Point {
  require 0 <= index < @size()
  claim @is_at(result, 2 * (index % @columns) + 1, 2 * (index / @columns) + 1, steps_per_cell: 2)

  @point_at(2 * @column(index) + 1, 2 * @row(index) + 1, steps_per_cell: 2)
}

spec fn Grid.is_corner(self, point: Point, column: Int, row: Int) -> Bool {
  @is_at(point, column, row, steps_per_cell: 1)
}

// Returns the top left corner of the cell in this column and row, which may be one past the last.
fn Grid.corner(self, column: Int, row: Int) -> Point {
  claim @is_corner(result, column, row)

  @point_at(column, row, steps_per_cell: 1)
}

spec fn Grid.reaches(self, shape: Polygon, column: Int, row: Int) -> Bool {
  any point: Point {
    @is_corner(point, column, row)
      and every corner in shape.corners { corner.onward.at(point) >= 0 }
  }
}

// Returns a sample's whole cell.
pub fn Grid.cell(self, index: Int) -> Polygon {
  spec across = index % @columns
  spec down = index / @columns

  require 0 <= index < @size()

  // It has no corners but the cell's four, and none of those is outside it.
  claim every corner in result.corners {
    (@is_corner(corner.point, across, down)
      or @is_corner(corner.point, across + 1, down)
      or @is_corner(corner.point, across, down + 1)
      or @is_corner(corner.point, across + 1, down + 1))
  }

  claim @reaches(result, across, down)
    and @reaches(result, across + 1, down)
    and @reaches(result, across, down + 1)
    and @reaches(result, across + 1, down + 1)

  (column, row) = (@column(index), @row(index))
  corners = [
    @corner(column, row + 1),
    @corner(column + 1, row + 1),
    @corner(column + 1, row),
    @corner(column, row),
  ]
  Polygon(corners) catch _ { panic("a floor has an area") }
}

test "cells run from the top left, with their samples at their centers" {
  grid = Grid {
    columns: 3,
    rows: 2,
    left: Whole(-1),
    right: Whole(1),
    top: Whole(5),
    bottom: Whole(0),
  }

  expect List.filled_by(grid.size(), index => "{grid.sample(index)}").join(" ")
    == "-2/3,15/4 0,15/4 2/3,15/4 -2/3,5/4 0,5/4 2/3,5/4"
  expect grid.cell(2).corners.map(corner => "{corner.point}").join(" ") == "1/3,5/2 1,5/2 1,5 1/3,5"
  expect grid.cell(3).corners.map(corner => "{corner.point}").join(" ")
    == "-1,0 -1/3,0 -1/3,5/2 -1,5/2"
}

test "the last sample of the largest grid is exact" {
  most = 2_000_000_000
  grid = Grid {
    columns: most,
    rows: most,
    left: Whole(0),
    right: Whole(1),
    top: Whole(1),
    bottom: Whole(0),
  }

  expect "{grid.sample(grid.size() - 1)}" == "3999999999/4000000000,1/4000000000"
  expect "{grid.cell(grid.size() - 1).corners[3].point}" == "1999999999/2000000000,1/2000000000"
}
