// What a scene is made of. Each shape is level, and the floor is at height 0.
import ./grid { Grid }
import ./polygon { Polygon }
import ./whole { Whole }

pub data Light { height: Whole, outline: Polygon } where height.sign() > 0
pub data Blocker { height: Whole, outline: Polygon }

// The blockers are in the order that they were listed.
pub data Scene { light: Light, blockers: List<Blocker>, grid: Grid }
