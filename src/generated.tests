// Tries the rules on generated scenes. Their numbers are small, so that edges often coincide.
import random
import ./drawn { between, draw_blocker, draw_light, light_height }
import ./fraction { Fraction }
import ./model { Sheet }
import ./plane { Point }
import ./polygon { Polygon }
import ./shadow { Blocker, Light }
import ./whole { Whole }

type Trial { light: Sheet, blockers: List<Sheet>, x: Int, y: Int, divisor: Int }

fn polygon_of(sheet: Sheet) -> Polygon {
  Polygon(sheet.corners.map(((x, y)) => Point(Whole(x), Whole(y))))
}

fn draw_trial(edit rng: random.Rng, size: Int) -> Trial {
  var blockers = List<Sheet>()
  for _ in 0..between(edit rng, 1, 6) { blockers.push(draw_blocker(edit rng, size)) }
  light = draw_light(edit rng, size)
  (x, y) = (between(edit rng, -size, size), between(edit rng, -size, size))
  Trial { light, blockers, x, y, divisor: between(edit rng, 1, 3) }
}

fn Trial.seen(self) -> Fraction {
  shadow.visible_fraction(
    Light { height: Whole(@light.height), outline: polygon_of(@light) },
    @blockers.map(sheet => Blocker { height: Whole(sheet.height), outline: polygon_of(sheet) }),
    Point(Whole(@x), Whole(@y), Whole(@divisor)),
  )
}

fn Trial.modeled(self) -> Text {
  (x, y) = (model.ratio(@x, @divisor), model.ratio(@y, @divisor))
  "{model.visible_fraction(@light, @blockers, x, y)}"
}

test "the fraction matches the model's, in crowded scenes" (seed: u64, is_tiny: Bool) {
  var rng = random.new(seed)
  trial = draw_trial(edit rng, if is_tiny { 2 } else { 6 })
  expect "{trial.seen()}" == trial.modeled()
}

test "the fraction matches the model's, when products outgrow an i128" {
  var rng = random.new(each(1..=20))
  trial = draw_trial(edit rng, 1_000_000_000_000_000)
  expect "{trial.seen()}" == trial.modeled()
}

test "the fraction matches the model's, at each size on the way there and beyond" {
  bits = each(3..=58)
  var rng = random.new(u64(bits))
  trial = draw_trial(edit rng, 1 << bits)
  expect "{trial.seen()}" == trial.modeled()
}

test "a blocker on the floor matches the model at its corners, on its edges and in line with them" (
  seed: u64,
) {
  var rng = random.new(seed)
  var trial = draw_trial(edit rng, 6)
  mat = Sheet { ..draw_blocker(edit rng, 3), height: 0 }
  trial.blockers.truncate(2)
  trial.blockers.insert(rng.below(trial.blockers.size + 1), mat)
  edge = rng.below(mat.corners.size)
  (from, to) = (mat.corners[edge], mat.corners[(edge + 1) % mat.corners.size])
  for halves in -1..=3 {
    (x, y) = (2 * from.0 + halves * (to.0 - from.0), 2 * from.1 + halves * (to.1 - from.1))
    in_line = Trial { ..trial, x, y, divisor: 2 }
    expect "{in_line.seen()}" == in_line.modeled()
    if 0 <= halves <= 2 { expect "{in_line.seen()}" == "0" }
  }
}

test "repeating and reordering blockers changes nothing" (seed: u64) {
  var rng = random.new(seed)
  trial = draw_trial(edit rng, 4)
  var blockers = trial.blockers + trial.blockers
  rng.shuffle(edit blockers)
  expect Trial { ..trial, blockers }.seen() == trial.seen()
}

test "adding a blocker never brightens a sample, and one above the light does nothing" (seed: u64) {
  var rng = random.new(seed)
  trial = draw_trial(edit rng, 4)
  added = Sheet { ..draw_blocker(edit rng, 4), height: between(edit rng, -1, light_height + 2) }
  var blockers = trial.blockers
  blockers.insert(rng.below(blockers.size + 1), added)
  change = Trial { ..trial, blockers }.seen().compare(trial.seen())
  expect change <= 0
  if added.height > light_height { expect change == 0 }
}

test "the generated scenes reach full shadow, full light and the partial shadow between" {
  var rng = random.new(1), regions = List<shadow.Region>()
  for _ in 0..300 {
    regions.push(shadow.region_of(draw_trial(edit rng, 2).seen()))
  }

  for region in shadow.Region.all { expect regions.count(found => found == region) >= 5 }
}
