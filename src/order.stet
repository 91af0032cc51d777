// The order in which blockers are taken away from the light. Each one cuts up what the earlier ones
// left, so it's quickest to begin with those that hide the most.
import graph
import ./fraction { Fraction }
import ./scene { Blocker }
import ./whole { Whole }

// Sorts by how large each blocker's whole mesh looks from the floor. So a roof comes early however
// finely it's divided, and its parts stay in their order, which tends to keep neighbors together.
pub fn largest_first(blockers: [Blocker]) -> List<Blocker> {
  claim every blocker in blockers { result.has(blocker) }
  claim every blocker in result { blockers.has(blocker) }

  meshes = mesh_numbers(blockers)
  var areas = List.filled(blockers.size, fraction.of_int(0))
  for index, mesh in meshes {
    areas[mesh] = areas[mesh].add(blockers[index].outline.area())
  }

  keys = meshes.map(mesh => smallness(areas[mesh], blockers[mesh].height))
  var indexes = List.filled_by(blockers.size, index => index)
  indexes.sort_with((one, other) => keys[one].compare(keys[other]) < 0)
  indexes.map(index => blockers[index])
}

// A shape hides an area of the light's plane that's in inverse proportion to this.
fn smallness(area: Fraction, height: Whole) -> Fraction {
  Fraction(height.mul(height), Whole(1)).div(area)
}

// Blockers that share a corner are parts of one mesh, which is numbered by one of their positions.
fn mesh_numbers(blockers: [Blocker]) -> List<Size> {
  var meshes = graph.UnionFind(), first_at = Map<Text, Size>()
  for index, blocker in blockers {
    for corner in blocker.outline.corners {
      _ = meshes.union(index, first_at.get_or_insert("{blocker.height} {corner.point}", index))
    }
  }

  meshes.labels(blockers.size)
}
