// Why the rays between corners stand for a whole beam.
part of beam

// Whether each ray from a corner of the cell to one of the light touches the edge's line, or passes
// on the side of it that has this sign.
spec fn corners_pass(sign: Int, edge: Line, height: Int, light: Light, cell: Polygon) -> Bool {
  every start in cell.corners {
    every end in light.outline.corners {
      sign * ray_side(edge, height, light.height.value(), start.point, end.point) >= 0
    }
  }
}

proof fn corners_bound_the_beam(sign: Int, edge: Line, height: Int, light: Light, cell: Polygon) {
  claim every sample: Point {
    every target: Point {
      if corners_pass(sign, edge, height, light, cell) and is_in_beam(light, cell, sample, target) {
        sign * ray_side(edge, height, light.height.value(), sample, target) >= 0
      }
    }
  } by {
    if corners_pass(sign, edge, height, light, cell) and is_in_beam(light, cell, sample, target) {
      corners_bound_a_ray(sign, edge, height, light, cell, sample, target)
    }
  }
}

// Move the ray's end from the light's corners to the target, and then its start to the sample.
proof fn corners_bound_a_ray(
  sign: Int,
  edge: Line,
  height: Int,
  light: Light,
  cell: Polygon,
  sample: Point,
  target: Point,
) {
  spec top = light.height.value()

  require corners_pass(sign, edge, height, light, cell), is_in_beam(light, cell, sample, target)

  claim sign * ray_side(edge, height, top, sample, target) >= 0

  prove every start in cell.corners {
    sign * ray_side(edge, height, top, start.point, target) >= 0
  } by {
    polygon.inside_follows_corners(
      light.outline,
      ray.seen_by(start.point, edge, height, top, sign),
      target,
    )
  }

  polygon.inside_follows_corners(cell, ray.seen_from(target, edge, height, top, sign), sample)
}
