// What each command prints for one sample.
import ./fraction { Fraction }
import ./scene { Scene }
import ./shadow

pub fn fraction_line(scene: Scene, index: Int) -> Text {
  "{describe(scene, index, scene.visible_fraction(index))}\n"
}

fn describe(scene: Scene, index: Int, visible: Fraction) -> Text {
  grid = scene.grid
  region = shadow.region_of(visible)
  "{grid.column(index)} {grid.row(index)} {grid.sample(index)} {region.name} {visible}"
}
