// Helpers that make the program's values from plain numbers and text.
import ../fraction { Fraction }
import ../plane { Point }
import ../polygon { Polygon }
import ../scene { Scene }
import ../scene_file
import ../whole { Whole }

pub fn ratio(top: Int, bottom: Int) -> Fraction { Fraction(Whole(top), Whole(bottom)) }

pub fn point(x: Int, y: Int, divisor: Int = 1) -> Point {
  Point(Whole(x), Whole(y), Whole(divisor))
}

pub fn shape(corners: [(Int, Int)], divisor: Int = 1) -> Polygon {
  Polygon(corners.map(((x, y)) => point(x, y, divisor)))
}

// Reads a scene. Each of its lines is given without the keyword.
pub fn scene_of(light: Str, floor: Str, blockers: [Str]) -> Scene {
  lines = blockers.map(blocker => "blocker {blocker}\n").join("")
  scene_file.parse("light {light}\nfloor {floor}\n{lines}")
}
