// What a scene is made of. Each shape is level, and the floor is at height 0.
import ./grid { Grid }
import ./polygon { Polygon }
import ./whole { Whole }

pub data Light { height: Whole, outline: Polygon } where height.sign() > 0
pub data Blocker { height: Whole, outline: Polygon }

// The blockers are in the order that they were listed.
pub data Scene { light: Light, blockers: List<Blocker>, grid: Grid }

pub fn Light.reaches(self, blocker: Blocker) -> Bool {
  claim result == is_in_reach(blocker, self)

  blocker.height.sign() >= 0 and blocker.height.compare(@height) <= 0
}

// Only a blocker from the floor to the light's height can stop a ray.
pub spec fn is_in_reach(blocker: Blocker, light: Light) -> Bool {
  0 <= blocker.height.value() <= light.height.value()
}

pub spec fn in_reach(blockers: [Blocker], light: Light) -> [Blocker] {
  blockers.filter(blocker => is_in_reach(blocker, light))
}
