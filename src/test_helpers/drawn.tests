// Helpers that draw random shapes, and whole scene files, for tests to compare with the models.
import big { Integer }
import random
import ../mean_model
import ../model { Ratio, Sheet, ratio }

pub const light_height = 6

pub fn between(edit rng: random.Rng, low: Int, high: Int) -> Int { low + rng.below(high - low + 1) }

// A rectangle, which is turned half of the time.
pub fn draw_light(edit rng: random.Rng, size: Int) -> Sheet {
  (x, y) = (between(edit rng, -2 * size, 0), between(edit rng, -2 * size, 0))
  (run, rise) = (between(edit rng, 1, 2 * size), rng.below(2) * between(edit rng, -size, size))
  length = between(edit rng, 1, 3)
  (across, up) = (-rise * length, run * length)
  corners: List<(Int, Int)> = [
    (x, y),
    (x + run, y + rise),
    (x + run + across, y + rise + up),
    (x + across, y + up),
  ]
  Sheet { height: light_height, corners }
}

// A convex shape with three to five corners, from below the floor to above the light.
pub fn draw_blocker(edit rng: random.Rng, size: Int) -> Sheet {
  height = between(edit rng, -1, light_height + 1)
  count = between(edit rng, 3, 5)
  loop {
    var corners = List<(Int, Int)>()
    for _ in 0..count {
      corners.push((between(edit rng, -size, size), between(edit rng, -size, size)))
    }

    if model.is_convex(corners) { return Sheet { height, corners } }
  }
}

// `location` is the sample's column, row and position.
pub data Sample { location: Text, visible: Ratio }

// What `fractions` should print for the sample.
pub fn Sample.line(self, places: Int? = none) -> Text {
  number = places.map(count => @visible.decimal(count)) else "{@visible}"
  "{@location} {@visible.region()} {number}"
}

pub data SceneFile { text: Text, columns: Int, rows: Int, samples: List<Sample> }

// The text's coordinates are stretched by a factor of any size, and its heights by another. That
// changes no fraction, so the model works on the numbers as they were drawn.
pub fn draw_scene_file(edit rng: random.Rng, is_whole_cell: Bool = false) -> SceneFile {
  size = if rng.below(2) == 0 { between(edit rng, 2, 9) } else { 1 << between(edit rng, 3, 50) }
  (stretch, rise) = (draw_factor(edit rng), draw_factor(edit rng))
  light = Sheet { ..draw_light(edit rng, size), height: between(edit rng, 4, 8) }
  var lines: List<Text> = [sheet_line("light", light, stretch, rise)]
  var blockers = List<Sheet>()
  for _ in 0..rng.below(3) {
    blocker = draw_blocker(edit rng, size)
    lines.push(sheet_line("blocker", blocker, stretch, rise))
    blockers.push(blocker)
  }

  // One blocker is a rectangle that's written as two corners.
  (near, far) = draw_diagonal(edit rng, size)
  height = between(edit rng, 0, light_height)
  lines.push(sheet_line("blocker", Sheet { height, corners: [near, far] }, stretch, rise))
  blockers.push(Sheet { height, corners: [near, (near.0, far.1), far, (far.0, near.1)] })

  (one, other) = draw_diagonal(edit rng, size)
  (columns, rows) = (between(edit rng, 1, 3), between(edit rng, 1, 3))
  lines.push("floor {columns}x{rows} {corners_text([one, other], stretch)}")
  rng.shuffle(edit lines)

  var samples = List<Sample>()
  for row in 0..rows {
    for column in 0..columns {
      (x, y) = floor_spot(one, other, (2 * column + 1, 2 * row + 1), columns, rows)
      visible = if is_whole_cell {
        start = floor_spot(one, other, (2 * column, 2 * row), columns, rows)
        end = floor_spot(one, other, (2 * column + 2, 2 * row + 2), columns, rows)
        mean_model.mean_fraction(light, blockers, start, end)
      } else {
        model.visible_fraction(light, blockers, x, y)
      }

      location = "{column} {row} {x.times(stretch)},{y.times(stretch)}"
      samples.push(Sample { location, visible })
    }
  }

  SceneFile { text: lines.join("\n"), columns, rows, samples }
}

fn draw_factor(edit rng: random.Rng) -> Integer {
  Integer.from_int(3).pow(rng.below(2) * rng.below(100))
}

// Any two opposite corners of a rectangle that lines up with the axes.
fn draw_diagonal(edit rng: random.Rng, size: Int) -> ((Int, Int), (Int, Int)) {
  loop {
    one = (between(edit rng, -size, size), between(edit rng, -size, size))
    other = (between(edit rng, -size, size), between(edit rng, -size, size))
    if one.0 != other.0 and one.1 != other.1 { return (one, other) }
  }
}

// The spot that's this many half cells across and down from the top left of a floor.
fn floor_spot(
  one: (Int, Int),
  other: (Int, Int),
  halves: (Int, Int),
  columns: Int,
  rows: Int,
) -> mean_model.Spot {
  (
    part_way(min(one.0, other.0), max(one.0, other.0), halves.0, 2 * columns),
    part_way(max(one.1, other.1), min(one.1, other.1), halves.1, 2 * rows),
  )
}

fn part_way(from: Int, to: Int, part: Int, all: Int) -> Ratio {
  ratio(all * from + part * (to - from), all)
}

fn sheet_line(keyword: Str, sheet: Sheet, stretch: Integer, rise: Integer) -> Text {
  "{keyword} {rise.mul_int(sheet.height)} {corners_text(sheet.corners, stretch)}"
}

fn corners_text(corners: [(Int, Int)], stretch: Integer) -> Text {
  corners.map(((x, y)) => "{stretch.mul_int(x)},{stretch.mul_int(y)}").join(" ")
}
