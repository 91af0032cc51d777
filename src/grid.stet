// The samples on the floor, which are laid out like the pixels of a picture taken from above.
import ./plane { Point }
import ./polygon { Polygon }
import ./whole { Whole }

part proofs/grid

// The top of this range lets an Int number every sample.
pub type Count = Int where 1 <= it <= 2_000_000_000

pub data Grid { columns: Count, rows: Count, left: Whole, right: Whole, top: Whole, bottom: Whole }

// Samples are numbered row by row, from the top left.
pub fn Grid.size(self) -> Int { @columns * @rows }
pub fn Grid.column(self, index: Int) -> Int { index % @columns }
pub fn Grid.row(self, index: Int) -> Int { index / @columns }

// Whether `top / bottom` is midway across a cell, when a span is divided into this many.
spec fn is_midway(
  top: Whole,
  bottom: Whole,
  from: Whole,
  to: Whole,
  cell: Int,
  cells: Int,
) -> Bool {
  opaque
  2 * cells * (top.value() - from.value() * bottom.value())
    == (2 * cell + 1) * (to.value() - from.value()) * bottom.value()
}

// Returns the center of a sample's cell.
pub fn Grid.sample(self, index: Int) -> Point {
  require 0 <= index < @size()
  claim is_midway(result.x, result.w, @left, @right, index % @columns, @columns)
  claim is_midway(result.y, result.w, @top, @bottom, index / @columns, @rows)

  across = Whole((2 * @column(index) + 1) * @rows)
  down = Whole((2 * @row(index) + 1) * @columns)
  w = Whole(2 * @size())
  x = @left.mul(w).add(@right.sub(@left).mul(across))
  y = @top.mul(w).sub(@top.sub(@bottom).mul(down))

  // Every later product has these as factors, so it pays to make them small.
  common = w.gcd(x).gcd(y)
  center = Point(x.exact_div(common), y.exact_div(common), w.exact_div(common))
  proof center_is_midway(
    center.x,
    center.w,
    common,
    @left,
    @right,
    index % @columns,
    @columns,
    @rows,
  )
  proof center_is_midway(
    center.y,
    center.w,
    common,
    @top,
    @bottom,
    index / @columns,
    @rows,
    @columns,
  )
  center
}

// Returns the top left corner of the cell in this column and row, which may be one past the last.
fn Grid.corner(self, column: Int, row: Int) -> Point {
  w = Whole(@size())
  x = @left.mul(w).add(@right.sub(@left).mul(Whole(column * @rows)))
  y = @top.mul(w).sub(@top.sub(@bottom).mul(Whole(row * @columns)))
  common = w.gcd(x).gcd(y)
  Point(x.exact_div(common), y.exact_div(common), w.exact_div(common))
}

// Returns a sample's whole cell.
pub fn Grid.cell(self, index: Int) -> Polygon {
  require 0 <= index < @size()

  (column, row) = (@column(index), @row(index))
  corners = [
    @corner(column, row + 1),
    @corner(column + 1, row + 1),
    @corner(column + 1, row),
    @corner(column, row),
  ]
  Polygon(corners) catch _ { panic("a floor has an area") }
}

test "cells run from the top left, with their samples at their centers" {
  grid = Grid {
    columns: 3,
    rows: 2,
    left: Whole(-1),
    right: Whole(1),
    top: Whole(5),
    bottom: Whole(0),
  }

  expect List.filled_by(grid.size(), index => "{grid.sample(index)}").join(" ")
    == "-2/3,15/4 0,15/4 2/3,15/4 -2/3,5/4 0,5/4 2/3,5/4"
  expect grid.cell(2).corners.map(corner => "{corner.point}").join(" ") == "1/3,5/2 1,5/2 1,5 1/3,5"
  expect grid.cell(3).corners.map(corner => "{corner.point}").join(" ")
    == "-1,0 -1/3,0 -1/3,5/2 -1,5/2"
}

test "the last sample of the largest grid is exact" {
  most = 2_000_000_000
  grid = Grid {
    columns: most,
    rows: most,
    left: Whole(0),
    right: Whole(1),
    top: Whole(1),
    bottom: Whole(0),
  }

  expect "{grid.sample(grid.size() - 1)}" == "3999999999/4000000000,1/4000000000"
  expect "{grid.cell(grid.size() - 1).corners[3].point}" == "1999999999/2000000000,1/2000000000"
}
