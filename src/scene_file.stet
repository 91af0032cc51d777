// Reads a scene file, whose format is in README.md.
import ./grid { Count, Grid }
import ./plane { Point }
import ./polygon { Polygon }
import ./scene { Blocker, Light, Scene }
import ./whole { Whole }

pub data Error { message: Text }

fn error(message: Str) -> Error { Error { message } }

type Draft { light: Light? = none, blockers: List<Blocker> = [], grid: Grid? = none }

pub fn parse(text: Str) -> Scene {
  var draft = Draft {}
  for index, line in text.trim_prefix("\u{feff}").lines() {
    draft.add(words_of(line)) catch e { fail error("line {index + 1}: {e.message}") }
  }

  light = draft.light else fail error("there's no light line")
  grid = draft.grid else fail error("there's no floor line")
  Scene { light, blockers: draft.blockers, grid }
}

// Unicode's other line breaks. An editor may show a line that has one as two lines, and a comment
// in the first would hide the second.
table stray_break(char: Char) -> Str? {
  '\r'       => "CR alone"
  '\u{b}'    => "a vertical tab"
  '\u{c}'    => "a form feed"
  '\u{85}'   => "U+0085"
  '\u{2028}' => "U+2028"
  '\u{2029}' => "U+2029"
  else       => none
}

fn words_of(line: Str) -> List<Str> {
  for char in line.trim().chars {
    if stray_break(char) is some(name) {
      fail error("a line must end with LF or CR LF, and not {name}")
    }
  }

  (content, _) = line.cut('#')
  content.words().list()
}

fn Draft.add(edit self, words: [Str]) {
  match words {
    [] => {}
    ["light", height, ..] => {
      if @light is not none { fail error("there's already a light") }
      @light = parse_light(height, words[2..])
    }
    ["blocker", height, ..] => {
      @blockers.push(Blocker {
        height: parse_whole(height),
        outline: outline_of(parse_corners(words[2..])),
      })
    }
    ["floor", size, one, other] => {
      if @grid is not none { fail error("there's already a floor") }
      @grid = parse_grid(size, parse_point(one), parse_point(other))
    }
    ["floor", ..] => fail error("expected floor COLUMNSxROWS X,Y X,Y")
    else => fail error("expected light or blocker with a height and corners, or floor")
  }
}

fn parse_light(height_word: Str, corner_words: [Str]) -> Light {
  height = parse_whole(height_word)
  if height.sign() <= 0 {
    fail error("the light must be above the floor, which is at height 0")
  }

  points = parse_corners(corner_words)
  outline = outline_of(points)

  // A polygon drops the points that lie along its edges, so its outline alone would let a light
  // have a fifth corner there.
  are_corners = points.all(point => outline.corners.any(corner => corner.point.is_at(point)))
  if not (outline.is_rectangle() and are_corners) {
    fail error("the light must have four corners, at right angles")
  }

  Light { height, outline }
}

fn parse_corners(words: [Str]) -> List<Point> {
  points = words.map(parse_point)

  // Two corners are the opposite ones of a rectangle that lines up with the axes.
  if points is [one, other] { rectangle(one, other) } else { points }
}

fn outline_of(corners: [Point]) -> Polygon {
  Polygon(corners) catch flaw { fail error(flaw.message) }
}

fn rectangle(one: Point, other: Point) -> List<Point> {
  [one, Point(other.x, one.y), other, Point(one.x, other.y)]
}

fn parse_grid(size: Str, one: Point, other: Point) -> Grid {
  (columns, some(rows)) =
    size.cut('x') else fail error("expected a size such as 64x48, not \"{size}\"")
  (left, right) = span(one.x, other.x)
  (bottom, top) = span(one.y, other.y)
  Grid { columns: parse_count(columns), rows: parse_count(rows), left, right, top, bottom }
}

// Returns the lower and then the higher.
fn span(one: Whole, other: Whole) -> (Whole, Whole) {
  order = one.compare(other)
  if order == 0 { fail error(polygon.Flaw.no_area.message) }
  if order < 0 { (one, other) } else { (other, one) }
}

fn parse_count(word: Str) -> Count {
  if word.to_int() is some(number) and Count.of(number) is some(count) { return count }
  fail error("expected a count of samples from 1 to 2,000,000,000, not \"{word}\"")
}

fn parse_point(word: Str) -> Point {
  (x, some(y)) = word.cut(',') else fail error("expected a corner such as 3,-4, not \"{word}\"")
  Point(parse_whole(x), parse_whole(y))
}

fn parse_whole(word: Str) -> Whole {
  whole.parse(word) else fail error("expected a whole number, not \"{word}\"")
}
