import random
import ./drawn { between, draw_blocker, draw_light, light_height }
import ./mean_model
import ./model { ratio }

// The cell's corners are these over the divisor.
type Trial {
  light: model.Sheet,
  blockers: List<model.Sheet>,
  near: (Int, Int),
  far: (Int, Int),
  divisor: Int,
}

fn draw_trial(edit rng: random.Rng, size: Int, most_blockers: Int) -> Trial {
  var blockers = List<model.Sheet>()
  for _ in 0..between(edit rng, 1, most_blockers) { blockers.push(draw_blocker(edit rng, size)) }
  light = draw_light(edit rng, size)
  near = (between(edit rng, -size, size), between(edit rng, -size, size))
  far = (near.0 + between(edit rng, 1, size), near.1 + between(edit rng, 1, size))
  Trial { light, blockers, near, far, divisor: between(edit rng, 1, 3) }
}

fn shape(corners: [(Int, Int)], divisor: Int = 1) -> Polygon {
  Polygon(corners.map(((x, y)) => Point(Whole(x), Whole(y), Whole(divisor))))
}

fn Trial.mean(self) -> Fraction {
  mean_fraction(
    Light { height: Whole(@light.height), outline: shape(@light.corners) },
    @blockers.map(sheet => Blocker { height: Whole(sheet.height), outline: shape(sheet.corners) }),
    shape([@near, (@far.0, @near.1), @far, (@near.0, @far.1)], @divisor),
  )
}

fn Trial.modeled(self) -> Text {
  near = (ratio(@near.0, @divisor), ratio(@near.1, @divisor))
  far = (ratio(@far.0, @divisor), ratio(@far.1, @divisor))
  "{mean_model.mean_fraction(@light, @blockers, near, far)}"
}

// In the smallest scenes, edges keep coinciding, lining up and sharing corners.
test "the mean matches the model's" (seed: u64) {
  var rng = random.new(seed)
  trial = draw_trial(edit rng, [1, 2, 6][rng.below(3)], most_blockers: 3)
  expect "{trial.mean()}" == trial.modeled()
}

test "the mean matches the model's, when products outgrow an i128" {
  bits = each(10, 20, 30, 40, 58)
  var rng = random.new(u64(bits))
  trial = draw_trial(edit rng, 1 << bits, most_blockers: 2)
  expect "{trial.mean()}" == trial.modeled()
}
