// Why `ray_side` has the sign of the point where the ray gets to an edge's height.
part of ray

proof fn ray_passes_on_same_side(
  edge: Line,
  height: Int,
  light_height: Int,
  sample: Point,
  target: Point,
  hit: Point,
) {
  require light_height > 0, plane.is_part_way(sample, hit, target, height, light_height)
  claim ray_side(edge, height, light_height, sample, target).sign() == edge.at(hit).sign()

  prove ray_side(edge, height, light_height, sample, target) * hit.w.value()
    == edge.at(hit) * (light_height * sample.w.value() * target.w.value())
}

proof fn rays_start_at_the_sample(edge: Line, light_height: Int, sample: Point) {
  claim every target: Point {
    if light_height > 0 {
      ray_side(edge, 0, light_height, sample, target).sign() == edge.at(sample).sign()
    }
  }
}
