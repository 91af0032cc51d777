// What each command prints for one sample.
import ./decimals { Places }
import ./fraction { Fraction }
import ./judge { Pixel, Tolerances }
import ./levels
import ./mean
import ./pgm { Picture }
import ./scene { Scene }
import ./shadow

pub fn fraction_line(scene: Scene, places: Places?, index: Int) -> Text {
  "{describe(scene, index, scene.visible_fraction(index), places)}\n"
}

// A character of the map, followed by a line break if it ends its row.
pub fn map_cell(scene: Scene, index: Int) -> Text {
  symbol = symbol_for(shadow.region_of(scene.visible_fraction(index)))
  if scene.grid.column(index) == scene.grid.columns - 1 { "{symbol}\n" } else { symbol }
}

table symbol_for(region: shadow.Region) -> Str {
  :shadow  => "#"
  :partial => "+"
  :lit     => "."
}

// Each pixel has its own line, since PGM's lines can't be longer than 70 characters.
pub fn pixel_line(scene: Scene, index: Int) -> Text {
  "{levels.level_for(scene.visible_fraction(index))}\n"
}

// Whether the render has a pixel for each sample, in the same columns and rows.
pub spec fn fits(render: Picture, scene: Scene) -> Bool {
  render.columns == scene.grid.columns and render.rows == scene.grid.rows
}

spec fn pixel_at(render: Picture, column: Int, row: Int) -> Pixel {
  require 0 <= column < render.columns, 0 <= row < render.rows

  Pixel { level: render.levels[row * render.columns + column], white: render.white }
}

// Empty if the render agrees at this sample.
pub fn disagreement_line(
  scene: Scene,
  render: Picture,
  tolerances: Tolerances,
  places: Places?,
  index: Int,
) -> Text {
  spec own_pixel = pixel_at(render, index % scene.grid.columns, index / scene.grid.columns)

  require 0 <= index < scene.grid.size()
  claim if fits(render, scene)
      and scene.extent == :center
      and shadow.visible_fraction(
        scene.light,
        scene.blockers,
        scene.grid.sample(index),
      ) returns exact {
    result.is_empty() == judge.agrees(own_pixel, exact, tolerances)
  }

  claim if fits(render, scene) and scene.extent == :whole_cell {
    exact = mean.mean_fraction(scene.light, scene.blockers, scene.grid.cell(index))
    result.is_empty() == judge.agrees(own_pixel, exact, tolerances)
  }

  visible = scene.visible_fraction(index)
  pixel = Pixel { level: render.levels[index], white: render.white }
  proof judge.only_the_value_matters(pixel, visible, tolerances)
  fault = judge.fault_in(pixel, visible, tolerances) else return ""
  "{describe(scene, index, visible, places)} {fault.label} {pixel.level}/{pixel.white}\n"
}

// Without `places`, the fraction is written as a ratio.
fn describe(scene: Scene, index: Int, visible: Fraction, places: Places?) -> Text {
  grid = scene.grid
  region = shadow.region_of(visible)
  number = if places is some(count) { decimals.text_for(visible, count) } else { visible.text() }
  "{grid.column(index)} {grid.row(index)} {grid.sample(index)} {region.name} {number}"
}
