// Helpers that give one random scene to both the program and the slow models.
import random
import ../fraction { Fraction }
import ../mean
import ../mean_model
import ../model { Sheet }
import ../scene { Blocker, Light }
import ../shadow
import ../whole { Whole }
import ./drawn { between, draw_blocker, draw_light }
import ./values { point, shape }

// A cell's opposite corners are `near` and `far`, over the divisor. A single sample is at `near`.
pub data Trial {
  light: Sheet,
  blockers: List<Sheet>,
  near: (Int, Int),
  far: (Int, Int),
  divisor: Int,
}

pub fn draw_trial(edit rng: random.Rng, size: Int, most_blockers: Int) -> Trial {
  var blockers = List<Sheet>()
  for _ in 0..between(edit rng, 1, most_blockers) { blockers.push(draw_blocker(edit rng, size)) }
  light = draw_light(edit rng, size)
  near = (between(edit rng, -size, size), between(edit rng, -size, size))
  far = (near.0 + between(edit rng, 1, size), near.1 + between(edit rng, 1, size))
  Trial { light, blockers, near, far, divisor: between(edit rng, 1, 3) }
}

// The single sample's fraction, from the program and from the model.
pub fn Trial.seen(self) -> Fraction {
  shadow.visible_fraction(@real_light(), @real_blockers(), point(@near.0, @near.1, @divisor))
}

pub fn Trial.modeled_seen(self) -> Text {
  (x, y) = @spot_at(@near)
  "{model.visible_fraction(@light, @blockers, x, y)}"
}

// The cell's mean, from the program and from the model.
pub fn Trial.mean(self) -> Fraction {
  cell = shape([@near, (@far.0, @near.1), @far, (@near.0, @far.1)], @divisor)
  mean.mean_fraction(@real_light(), @real_blockers(), cell)
}

pub fn Trial.modeled_mean(self) -> Text {
  "{mean_model.mean_fraction(@light, @blockers, @spot_at(@near), @spot_at(@far))}"
}

fn Trial.real_light(self) -> Light {
  Light { height: Whole(@light.height), outline: shape(@light.corners) }
}

fn Trial.real_blockers(self) -> List<Blocker> {
  @blockers.map(sheet => Blocker { height: Whole(sheet.height), outline: shape(sheet.corners) })
}

fn Trial.spot_at(self, corner: (Int, Int)) -> mean_model.Spot {
  (model.ratio(corner.0, @divisor), model.ratio(corner.1, @divisor))
}
