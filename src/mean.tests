import random
import ./model
import ./region { Region, region_of }
import ./test_helpers/drawn { between, draw_blocker, draw_light, light_height }
import ./test_helpers/trials { Trial, draw_trial }
import ./test_helpers/values { scene_of }

// In the smallest scenes, edges keep coinciding, lining up and sharing corners.
fn draw_size(edit rng: random.Rng) -> Int { [1, 2, 6][rng.below(3)] }

test "the mean matches the model's" (seed: u64) {
  var rng = random.new(seed)
  size = draw_size(edit rng)
  trial = draw_trial(edit rng, size, most_blockers: 3)
  expect "{trial.mean()}" == trial.modeled_mean()
}

test "the mean matches the model's, when products outgrow an i128" {
  bits = each(10, 20, 30, 40, 58)
  var rng = random.new(u64(bits))
  trial = draw_trial(edit rng, 1 << bits, most_blockers: 2)
  expect "{trial.mean()}" == trial.modeled_mean()
}

fn draw_crowd(edit rng: random.Rng) -> Trial {
  size = draw_size(edit rng)
  draw_trial(edit rng, size, most_blockers: 8)
}

test "the small cells within a large one average to exactly its fraction" (seed: u64) {
  var rng = random.new(seed)
  trial = draw_crowd(edit rng)
  (columns, rows) = (between(edit rng, 1, 3), between(edit rng, 2, 3))
  count = columns * rows
  (width, depth) = ((trial.far.0 - trial.near.0) * rows, (trial.far.1 - trial.near.1) * columns)
  var total = fraction.of_int(0)
  for index in 0..count {
    x = trial.near.0 * count + index % columns * width
    y = trial.near.1 * count + index / columns * depth
    divisor = trial.divisor * count
    total = total.add(Trial { ..trial, near: (x, y), far: (x + width, y + depth), divisor }.mean())
  }

  expect total.div(fraction.of_int(count)) == trial.mean()
}

test "repeating and reordering blockers changes no mean" (seed: u64) {
  var rng = random.new(seed)
  trial = draw_crowd(edit rng)
  var blockers = trial.blockers + trial.blockers
  rng.shuffle(edit blockers)
  expect Trial { ..trial, blockers }.mean() == trial.mean()
}

test "cutting each blocker into triangles that meet along their edges leaks nothing" (seed: u64) {
  var rng = random.new(seed)
  trial = draw_crowd(edit rng)
  var blockers = List<model.Sheet>()
  for blocker in trial.blockers {
    for last in 2..blocker.corners.size {
      corners = [0, last - 1, last].map(index => blocker.corners[index])
      if model.is_convex(corners) { blockers.push(model.Sheet { ..blocker, corners }) }
    }
  }

  rng.shuffle(edit blockers)
  expect Trial { ..trial, blockers }.mean() == trial.mean()
}

test "a roof's tiles match the model, though one may be missing, raised or moved" (seed: u64) {
  var rng = random.new(seed)
  var trial = draw_trial(edit rng, 2, most_blockers: 1)
  (height, reach) = (between(edit rng, 0, light_height), between(edit rng, 3, 20))
  hub = (between(edit rng, -1, 1), between(edit rng, -1, 1))
  rim = [(2 * reach, -reach), (0, 2 * reach), (-2 * reach, -reach)]
  trial.blockers =
    List.filled_by(3, at => model.Sheet { height, corners: [hub, rim[at], rim[(at + 1) % 3]] })
  match rng.below(5) {
    0 => trial.blockers.truncate(2)
    1 => trial.blockers[0].height += 1
    2 => trial.blockers[0].corners[0].0 += 1
    else => {}
  }

  expect "{trial.mean()}" == trial.modeled_mean()
}

test "adding a blocker never brightens a cell, and one above the light does nothing" (seed: u64) {
  var rng = random.new(seed)
  trial = draw_crowd(edit rng)
  height = between(edit rng, -1, light_height + 2)
  var blockers = trial.blockers
  blockers.insert(rng.below(blockers.size + 1), model.Sheet { ..draw_blocker(edit rng, 2), height })
  change = Trial { ..trial, blockers }.mean().compare(trial.mean())
  expect change <= 0
  if height > light_height { expect change == 0 }
}

test "the generated cells reach full shadow, full light and the partial shadow between" {
  var rng = random.new(1), regions = List<Region>()
  for _ in 0..300 { regions.push(region_of(draw_crowd(edit rng).mean())) }
  for region in Region.all { expect regions.count(found => found == region) >= 5 }
}

// The mean over the cell from -1 to 1 on both axes, under a light of that size at height 12.
fn mean_under(blockers: [Str]) -> Text {
  given = scene_of(light: "12 -1,-1 1,1", floor: "1x1 -1,-1 1,1", blockers)
  "{mean_fraction(given.light, given.blockers, given.grid.cell(0))}"
}

test "a blocker on the floor hides the part of the cell that it covers, and none that it touches" {
  expect mean_under(["0 0,0 9,9"]) == "3/4"
  expect mean_under(["0 {each("1,-9 9,9", "1,1 9,9", "1,0 9,-9 9,9", "0,2 2,0 9,9")}"]) == "1"
}

// A ray that's left of x = 0 at heights 3 and 9 is left of it at 6 too.
test "blockers at different heights that only hide the light together leave no leak" {
  (low, middle, high) = ("3 0,-9 9,9", "6 -9,-9 0,9", "9 0,-9 9,9")
  expect mean_under([low, middle, high]) == "0"
  for pair in [[low, middle], [middle, high], [low, high]] {
    expect not ["0", "1"].has(mean_under(pair))
  }
}

test "the smallest gap keeps a cell out of full shadow, and the smallest tip out of full light" {
  far = "1" + "0".repeat(30)
  expect mean_under(["0 -1,0 -1,-9 {far},0", "0 -1,0 {"9".repeat(30)},1 -1,9"]) == "1/2{far[1..]}"
  expect mean_under(["12 -1,1 {"9".repeat(30)},0 -1,9"]) == "1{"9".repeat(30)}/2{far[1..]}"
}

test "forty blockers that all overlap count once" {
  blockers = List.filled_by(40, index => "6 0,{-2 - index} {2 + index},0 0,{2 + index}")
  expect mean_under(blockers.map(blocker => blocker[..])) == "1/2"
}
