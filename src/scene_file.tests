import random
import ./fraction { Fraction }
import ./model
import ./sampler { Sampler }
import ./test_helpers/drawn

const example = "light 10 -4,-4 4,4\nblocker 5 0,0 1,0 0,1\nfloor 1x1 -1,-1 1,1\n"

fn refusal(text: Str) -> Text {
  _ = parse(text) catch e { return e.message }
  "accepted"
}

fn first_fraction(take scene: Scene) -> Fraction { Sampler(scene, :center).visible_fraction(0) }

expect "{first_fraction(parse(example))}" == "31/32"

test "comments, spacing, the order of lines and a byte-order mark don't matter" {
  text = "\u{feff}floor 1x1 1,1 -1,-1\r\n\r\n# A note\n\tblocker  5 0,0 1,0 0,1 # Another\nlight 10 -4,-4 4,4"
  expect parse(text) == parse(example)
}

test "a light may be turned" {
  scene = parse("light 2 0,0 2,1 0,5 -2,4\nblocker 2 0,0 9,9\nfloor 1x1 0,0 1,1")
  expect "{first_fraction(scene)}" == "1/2"
}

fn is_accepted_as_light(corners: [(Int, Int)]) -> Bool {
  outline = corners.map(((x, y)) => "{x},{y}").join(" ")
  refusal("light 1 {outline}\nfloor 1x1 0,0 1,1") == "accepted"
}

test "four corners on a 4 by 3 grid make a light just if the model calls them a rectangle" {
  for code in 0..Int(12).pow(4) {
    corners = [1, 12, 144, 1728].map(place => (code / place % 4, code / place / 4 % 3))
    expect is_accepted_as_light(corners) == model.is_rectangle(corners)
  }
}

test "a light can't have a fifth corner, whether that cuts off another or lies along an edge" {
  corners: List<(Int, Int)> = [(each(1, 0), 0), (2, 0), (2, 2), (0, 2), (0, 1)]
  start = each(0..5)
  expect not is_accepted_as_light(corners[start..] + corners[..start])
}

table Mistake | line: Str                   | message: Str {
  keyword     | "lamp 10 0,0 1,1"           | "expected light or blocker with a height and corners, or floor"
  no_height   | "blocker"                   | "expected light or blocker with a height and corners, or floor"
  decimal     | "blocker 1.5 0,0 1,1"       | "expected a whole number, not \"1.5\""
  three_axes  | "blocker 1 0,0,0 1,1"       | "expected a whole number, not \"0,0\""
  no_comma    | "blocker 1 0 0 1 1"         | "expected a corner such as 3,-4, not \"0\""
  flat        | "blocker 1 0,0 0,5"         | "the corners enclose no area"
  dented      | "blocker 1 0,0 4,0 1,1 0,4" | "the corners don't go around a convex shape"
  low_light   | "light 0 0,0 1,1"           | "the light must be above the floor, which is at height 0"
  triangle    | "light 1 0,0 1,0 0,1"       | "the light must have four corners, at right angles"
  slanted     | "light 1 0,0 2,0 3,1 1,1"   | "the light must have four corners, at right angles"
  trapezoid   | "light 1 0,0 2,0 2,1 0,2"   | "the light must have four corners, at right angles"
  short_floor | "floor 4x4 0,0"             | "expected floor COLUMNSxROWS X,Y X,Y"
  one_count   | "floor 4 0,0 1,1"           | "expected a size such as 64x48, not \"4\""
  no_rows     | "floor 4x0 0,0 1,1"         | "expected a count of samples from 1 to 2,000,000,000, not \"0\""
  lone_return | "# Hid\rblocker 1 0,0 1,1"  | "a line must end with LF or CR LF, and not CR alone"
  flat_floor  | "floor 4x4 0,0 0,1"         | "the corners enclose no area"
}

test "a mistake is reported with its line" {
  mistake = each(Mistake.all)
  expect refusal("# A note\n{mistake.line}\n{example}") == "line 2: {mistake.message}"
}

test "a comment that ends with Unicode's line separator doesn't swallow the next blocker" {
  expect refusal("{example}# A roof\u{2028}blocker 5 -9,-9 9,9")
    == "line 4: a line must end with LF or CR LF, and not U+2028"
}

// Besides LF and CR LF, Unicode's Annex 14 says that a line must break after each of these.
const other_breaks: List<Text> = ["\u{b}", "\u{c}", "\r", "\u{85}", "\u{2028}", "\u{2029}"]

test "whatever its comments say and however its lines end, a scene loses no line" (
  seed: u64,
  remark: List<Char>,
) {
  var rng = random.new(seed)
  plain = drawn.draw_scene_file(edit rng).text
  lines = plain.lines()
  comment = remark.map(char => "{char}").filter(c => c != "\n" and not other_breaks.has(c)).join("")
  ended = lines.map(line => "{line} # {comment}" + ["\n", "\r\n"][rng.below(2)])
  expect parse(ended.join("")) == parse(plain)

  at = rng.below(lines.size - 1)
  for ending in other_breaks {
    for tail in ["", " # {comment}"] {
      text = ended[..at].join("") + lines[at] + tail + ending + ended[at + 1..].join("")
      expect refusal(text).starts_with("line {at + 1}: a line must end with LF or CR LF")
    }
  }
}

test "a scene has one light and one floor" {
  expect refusal("floor 1x1 0,0 1,1") == "there's no light line"
  expect refusal("light 1 0,0 1,1") == "there's no floor line"
  expect refusal("{example}light 1 0,0 1,1") == "line 4: there's already a light"
  expect refusal("{example}floor 1x1 0,0 1,1") == "line 4: there's already a floor"
}

test "a damaged scene is refused, or gives a fraction from 0 to 1" {
  var damaged = copy example.bytes
  damaged[each(0..example.size)] = each('0', '9', '-', ',', ' ', '\n', '#', 'x')
  scene = parse(damaged.utf8_lossy()) catch _ { return }
  visible = first_fraction(scene)
  expect visible.compare(fraction.of_int(0)) >= 0 and visible.compare(fraction.of_int(1)) <= 0
}
