import random
import ./model { Sheet }
import ./region { Region, region_of }
import ./test_helpers/drawn { between, draw_blocker, light_height }
import ./test_helpers/trials { Trial, draw_trial }
import ./test_helpers/values { point, shape }
import ./whole { Whole }

// ---- Scenes whose answers are known ----

fn box(height: Int, left: Int, bottom: Int, right: Int, top: Int) -> Blocker {
  outline = shape([(left, bottom), (right, bottom), (right, top), (left, top)])
  Blocker { height: Whole(height), outline }
}

// What (x, 0) sees of an 8 by 8 light that's centered 10 above the origin.
fn seen(blockers: [Blocker], x: Int = 0) -> Text {
  light = Light { height: Whole(10), outline: box(10, -4, -4, 4, 4).outline }
  "{visible_fraction(light, blockers, point(x, 0))}"
}

test "a blocker halfway up hides four times its area" {
  expect seen([]) == "1"
  expect seen([box(5, 0, 0, 1, 1)]) == "15/16"
}

test "the shadow of an edge starts and ends where the light's edges put it" {
  wall = box(5, 0, -50, 50, 50)
  expect [-5, -4, -3, 0, 3, 4, 5].map(x => seen([wall], x)).join(" ") == "1 1 7/8 1/2 1/8 0 0"
}

test "blockers that line up hide their part once" {
  expect seen([box(5, 0, 0, 1, 1), box(5, 0, 0, 1, 1), box(10, 0, 0, 2, 2)]) == "15/16"
  expect seen([box(5, 0, -9, 9, 9), box(3, -9, 0, 9, 9)]) == "1/4"
}

test "no light leaks through the seam between blockers at different heights" {
  expect seen([box(3, -9, -9, 0, 9), box(7, 0, -9, 9, 9)]) == "0"
}

test "the thinnest sliver of light keeps a sample out of full shadow" {
  far = 1_000_000_000_000_000_000
  lower = Blocker { height: Whole(10), outline: shape([(-4, 0), (-4, -9), (far, 0)]) }
  upper = Blocker { height: Whole(10), outline: shape([(-4, 0), (far - 4, 1), (-4, 9)]) }
  expect seen([lower, upper]) == "1/2000000000000000000"
}

test "a blocker above the light or below the floor hides nothing" {
  expect seen([box(each(11, 1000, -1), -99, -99, 99, 99)]) == "1"
}

test "a blocker at the light's height masks what it covers" {
  expect seen([box(10, 0, 0, 9, 9)], each(0, 100)) == "3/4"
}

test "a blocker on the floor darkens just the samples that it covers or touches" {
  mat = box(0, 1, 0, 3, 2)
  expect [0, 1, 2, 3, 4].map(x => seen([mat], x)).join(" ") == "1 0 0 0 1"
}

// ---- Generated scenes, most with numbers so small that edges often coincide ----

test "the fraction matches the model's, in crowded scenes" (seed: u64, is_tiny: Bool) {
  var rng = random.new(seed)
  trial = draw_trial(edit rng, if is_tiny { 2 } else { 6 }, most_blockers: 6)
  expect "{trial.seen()}" == trial.modeled_seen()
}

test "the fraction matches the model's, when products outgrow an i128" {
  var rng = random.new(each(1..=20))
  trial = draw_trial(edit rng, 1_000_000_000_000_000, most_blockers: 6)
  expect "{trial.seen()}" == trial.modeled_seen()
}

test "the fraction matches the model's, at each size on the way there and beyond" {
  bits = each(3..=58)
  var rng = random.new(u64(bits))
  trial = draw_trial(edit rng, 1 << bits, most_blockers: 6)
  expect "{trial.seen()}" == trial.modeled_seen()
}

test "a blocker on the floor matches the model at its corners, on its edges and in line with them" (
  seed: u64,
) {
  var rng = random.new(seed)
  var trial = draw_trial(edit rng, 6, most_blockers: 6)
  mat = Sheet { ..draw_blocker(edit rng, 3), height: 0 }
  trial.blockers.truncate(2)
  trial.blockers.insert(rng.below(trial.blockers.size + 1), mat)
  edge = rng.below(mat.corners.size)
  (from, to) = (mat.corners[edge], mat.corners[(edge + 1) % mat.corners.size])
  for halves in -1..=3 {
    (x, y) = (2 * from.0 + halves * (to.0 - from.0), 2 * from.1 + halves * (to.1 - from.1))
    in_line = Trial { ..trial, near: (x, y), divisor: 2 }
    expect "{in_line.seen()}" == in_line.modeled_seen()
    if 0 <= halves <= 2 { expect "{in_line.seen()}" == "0" }
  }
}

test "repeating and reordering blockers changes nothing" (seed: u64) {
  var rng = random.new(seed)
  trial = draw_trial(edit rng, 4, most_blockers: 6)
  var blockers = trial.blockers + trial.blockers
  rng.shuffle(edit blockers)
  expect Trial { ..trial, blockers }.seen() == trial.seen()
}

test "adding a blocker never brightens a sample, and one above the light does nothing" (seed: u64) {
  var rng = random.new(seed)
  trial = draw_trial(edit rng, 4, most_blockers: 6)
  added = Sheet { ..draw_blocker(edit rng, 4), height: between(edit rng, -1, light_height + 2) }
  var blockers = trial.blockers
  blockers.insert(rng.below(blockers.size + 1), added)
  change = Trial { ..trial, blockers }.seen().compare(trial.seen())
  expect change <= 0
  if added.height > light_height { expect change == 0 }
}

test "the generated scenes reach full shadow, full light and the partial shadow between" {
  var rng = random.new(1), regions = List<Region>()
  for _ in 0..300 {
    regions.push(region_of(draw_trial(edit rng, 2, most_blockers: 6).seen()))
  }

  for region in Region.all { expect regions.count(found => found == region) >= 5 }
}
