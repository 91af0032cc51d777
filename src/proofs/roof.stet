// Why blockers that are out of reach make no difference to the search for a roof.
part of roof

proof fn level_is_in_reach(light: Light, blockers: [Blocker], height: Whole) {
  require 0 <= height.value() <= light.height.value()
  claim blockers.filter(blocker => blocker.height == height)
    == scene.in_reach(blockers, light).filter(blocker => blocker.height == height)
}
