// What each command prints for one sample.
import ./fraction { Fraction }
import ./judge { Pixel, Tolerances }
import ./levels
import ./pgm { Picture }
import ./scene { Scene }
import ./shadow

pub fn fraction_line(scene: Scene, index: Int) -> Text {
  "{describe(scene, index, scene.visible_fraction(index))}\n"
}

// A character of the map, followed by a line break if it ends its row.
pub fn map_cell(scene: Scene, index: Int) -> Text {
  symbol = symbol_for(shadow.region_of(scene.visible_fraction(index)))
  if scene.grid.column(index) == scene.grid.columns - 1 { "{symbol}\n" } else { symbol }
}

table symbol_for(region: shadow.Region) -> Str {
  :shadow  => "#"
  :partial => "+"
  :lit     => "."
}

// Each pixel has its own line, since PGM's lines can't be longer than 70 characters.
pub fn pixel_line(scene: Scene, index: Int) -> Text {
  "{levels.level_for(scene.visible_fraction(index))}\n"
}

// Empty if the render agrees at this sample.
pub fn disagreement_line(
  scene: Scene,
  render: Picture,
  tolerances: Tolerances,
  index: Int,
) -> Text {
  visible = scene.visible_fraction(index)
  pixel = Pixel { level: render.levels[index], white: render.white }
  fault = judge.fault_in(pixel, visible, tolerances) else return ""
  "{describe(scene, index, visible)} {fault.label} {pixel.level}/{pixel.white}\n"
}

fn describe(scene: Scene, index: Int, visible: Fraction) -> Text {
  grid = scene.grid
  region = shadow.region_of(visible)
  "{grid.column(index)} {grid.row(index)} {grid.sample(index)} {region.name} {visible}"
}
