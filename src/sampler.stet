// Chooses how each of a scene's samples is worked out.
import ./fraction { Fraction }
import ./mean
import ./order
import ./scene { Blocker, Scene }
import ./shadow

// How much of its cell a sample stands for.
pub type Extent = center | whole_cell

pub type Sampler {
  pub readonly scene: Scene,
  pub readonly extent: Extent,
  largest_first: List<Blocker>,
}
  claim every blocker in @scene.blockers { @largest_first.has(blocker) }
  claim every blocker in @largest_first { @scene.blockers.has(blocker) }

pub fn Sampler.new(take scene: Scene, extent: Extent) -> Sampler {
  claim result.scene == old scene and result.extent == extent

  largest_first = order.largest_first(scene.blockers)
  Sampler { scene, extent, largest_first }
}

// The sample's fraction in the scene just as it was written. Only claims use this, to check
// `visible_fraction`, so keep the two separate. It's ordinary code so that they can ask if it
// returns.
pub fn Sampler.plain_fraction(self, index: Int) -> Fraction {
  Scene { light, blockers, grid } = @scene
  match @extent {
    :center => shadow.visible_fraction(light, blockers, grid.sample(index))
    :whole_cell => mean.mean_fraction(light, blockers, grid.cell(index))
  }
}

pub fn Sampler.visible_fraction(self, index: Int) -> Fraction {
  // Sorting the blockers changes no fraction.
  claim if @plain_fraction(index) returns exact { result.value() == exact.value() }
  claim if @extent == :whole_cell { result == @plain_fraction(index) }

  Scene { light, blockers, grid } = @scene
  match @extent {
    // A center takes the blockers away in turn, which is far quicker if the largest come first.
    :center => {
      sample = grid.sample(index)
      proof shadow.order_does_nothing(light, blockers, @largest_first, sample)
      shadow.visible_fraction(light, @largest_first, sample)
    }

    // A cell finds its roof wherever that's listed, and otherwise tries every pair of edges, so it
    // needs no sorting. And it's only tested, not proved, that sorting would leave its mean alone.
    :whole_cell => mean.mean_fraction(light, blockers, grid.cell(index))
  }
}
