// What each command prints for one sample.
import ./decimals { Places }
import ./fraction { Fraction }
import ./grid { Grid }
import ./judge { Pixel, Tolerances }
import ./levels
import ./pgm { Picture }
import ./region { Region, region_of }
import ./sampler { Sampler }

pub fn fraction_line(sampler: Sampler, places: Places?, index: Int) -> Text {
  "{describe(sampler.scene.grid, index, sampler.visible_fraction(index), places)}\n"
}

// A character of the map, followed by a line break if it ends its row.
pub fn map_cell(sampler: Sampler, index: Int) -> Text {
  symbol = symbol_for(region_of(sampler.visible_fraction(index)))
  grid = sampler.scene.grid
  if grid.column(index) == grid.columns - 1 { "{symbol}\n" } else { symbol }
}

table symbol_for(region: Region) -> Str {
  :shadow  => "#"
  :partial => "+"
  :lit     => "."
}

// Each pixel has its own line, since PGM's lines can't be longer than 70 characters.
pub fn pixel_line(sampler: Sampler, index: Int) -> Text {
  "{levels.level_for(sampler.visible_fraction(index))}\n"
}

// Whether the render has a pixel for each sample, in the same columns and rows.
pub spec fn fits(render: Picture, grid: Grid) -> Bool {
  render.columns == grid.columns and render.rows == grid.rows
}

spec fn pixel_at(render: Picture, column: Int, row: Int) -> Pixel {
  require 0 <= column < render.columns, 0 <= row < render.rows

  Pixel { level: render.levels[row * render.columns + column], white: render.white }
}

// Empty if the render agrees at this sample.
pub fn disagreement_line(
  sampler: Sampler,
  render: Picture,
  tolerances: Tolerances,
  places: Places?,
  index: Int,
) -> Text {
  spec grid = sampler.scene.grid
  spec own_pixel = pixel_at(render, index % grid.columns, index / grid.columns)

  require 0 <= index < sampler.scene.grid.size()
  claim if fits(render, grid) and sampler.plain_fraction(index) returns exact {
    result.is_empty() == judge.agrees(own_pixel, exact, tolerances)
  }

  visible = sampler.visible_fraction(index)
  pixel = Pixel { level: render.levels[index], white: render.white }
  proof judge.only_the_value_matters(pixel, visible, tolerances)
  fault = judge.fault_in(pixel, visible, tolerances) else return ""
  sample = describe(sampler.scene.grid, index, visible, places)
  "{sample} {fault.label} {pixel.level}/{pixel.white}\n"
}

// Without `places`, the fraction is written as a ratio.
fn describe(grid: Grid, index: Int, visible: Fraction, places: Places?) -> Text {
  region = region_of(visible)
  number = if places is some(count) { decimals.text_for(visible, count) } else { visible.text() }
  "{grid.column(index)} {grid.row(index)} {grid.sample(index)} {region.name} {number}"
}
