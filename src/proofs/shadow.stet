// Why the pieces that a sample sees have just the light's area that the blockers leave open.
part of shadow

// Whether, in any zone, the pieces have just the light's area that the blockers leave open.
spec fn has_open_area(pieces: [Polygon], light: Light, blockers: [Blocker], sample: Point) -> Bool {
  opaque

  claim if result {
    polygon.total_in(:everything, pieces)
      == light.outline.measure_in(left_open(:everything, light, blockers, sample))
  }

  every zone: Zone {
    polygon.total_in(zone, pieces)
      == light.outline.measure_in(left_open(zone, light, blockers, sample))
  }
}

proof fn next_blocker_takes_its_area(
  light: Light,
  blockers: [Blocker],
  done: Int,
  sample: Point,
  edges: [Line],
  before: [Polygon],
  pieces: [Polygon],
) {
  require 0 <= done < blockers.size, is_in_reach(blockers[done], light)
  require polygon.values_of(edges) == silhouette(blockers[done], light, sample)
  require has_open_area(before, light, blockers[..done], sample)
  require polygon.has_area_outside(pieces, before, edges)
    or (pieces == before and any edge in edges { light.outline.is_beyond(edge) })
  claim has_open_area(pieces, light, blockers[..done + 1], sample)

  prove every zone: Zone {
    polygon.total_in(zone, pieces)
      == light.outline.measure_in(left_open(zone, light, blockers[..done + 1], sample))
  } by {
    open = left_open(zone.without(polygon.values_of(edges)), light, blockers[..done], sample)
    if edges.find_where(edge => light.outline.is_beyond(edge)) is some(index) {
      polygon.points_are_beyond(light.outline, edges[index])
      polygon.same_points_have_same_area(
        light.outline,
        open,
        left_open(zone, light, blockers[..done], sample),
      )
    }
  }
}

proof fn nothing_reopens(light: Light, blockers: [Blocker], done: Int, sample: Point) {
  spec open = left_open(:everything, light, blockers, sample)

  require 0 <= done <= blockers.size, has_open_area([], light, blockers[..done], sample)

  claim light.outline.measure_in(open) == rational.zero()

  again = left_open(open, light, blockers[..done], sample)
  polygon.same_points_have_same_area(light.outline, open, again)
}
