// Why a pad's heading is toward the thumb.
part of pad

proof fn dividing_keeps_the_direction(offset: Vec2<F64>) {
  require offset.x.abs() <= 2e10, offset.y.abs() <= 2e10, offset.length() >= least_distance

  spec toward = offset / offset.length()

  claim is_unit(toward)
  claim scales(offset.x, offset.y, toward.x) and scales(-offset.x, offset.y, -toward.x)
  claim scales(offset.y, offset.x, toward.y) and scales(-offset.y, offset.x, -toward.y)

  dividing_gives_a_unit(offset)
  dividing_keeps_an_axis(offset.x, offset.y, offset.length())
  dividing_keeps_an_axis(offset.y, offset.x, offset.length())
}

proof fn dividing_gives_a_unit(offset: Vec2<F64>) {
  require offset.x.abs() <= 2e10, offset.y.abs() <= 2e10, offset.length() >= least_distance

  claim is_unit(offset / offset.length())
}

proof fn dividing_keeps_an_axis(along: F64, across: F64, length: F64) {
  require along.abs() <= 2e10, across.abs() <= 2e10
  require least_distance <= length <= 3e10
  require (along / length).abs() >= 0.85 or (across / length).abs() >= 0.5

  claim scales(along, across, along / length) and scales(-along, across, -(along / length))
}

proof fn nearest_is_fair(nearest: Heading, toward: Vec2<F64>) {
  require is_unit(toward)
  require nearest.cosine_to(toward) >= Heading.left.cosine_to(toward)
  require nearest.cosine_to(toward) >= Heading.right.cosine_to(toward)
  require nearest.cosine_to(toward) >= Heading.up.cosine_to(toward)
  require nearest.cosine_to(toward) >= Heading.down.cosine_to(toward)

  claim nearest.is_fair(toward) by {
    unit_bounds(toward)
    cases nearest
  }
}

proof fn unit_bounds(toward: Vec2<F64>) {
  require is_unit(toward)

  claim toward.x.abs() <= 1.001 and toward.y.abs() <= 1.001
  claim toward.x.abs() >= 0.7 or toward.y.abs() >= 0.7
  claim toward.x.abs() >= 0.85 or toward.y.abs() >= 0.5
  claim toward.y.abs() >= 0.85 or toward.x.abs() >= 0.5
  claim toward.x.abs() < 0.85 or toward.y.abs() <= 0.55
  claim toward.y.abs() < 0.85 or toward.x.abs() <= 0.55
}

spec fn is_unit(vector: Vec2<F64>) -> Bool { (vector.length_squared() - 1.0).abs() <= 1e-9 }

// Whether one axis of a unit vector goes the way that the offset does.
spec fn scales(along: F64, across: F64, unit_along: F64) -> Bool {
  (if unit_along >= 0.1 { along > 0.0 })
    and (if along >= 1e-4 and along >= 2.0 * across.abs() { unit_along >= 0.85 })
}

// This is Rocker.points_toward, for a unit vector.
spec fn Heading.is_fair(self, toward: Vec2<F64>) -> Bool {
  is_fair(@horizontal == :left, -toward.x)
    and is_fair(@horizontal == :right, toward.x)
    and is_fair(@vertical == :up, -toward.y)
    and is_fair(@vertical == :down, toward.y)
}

spec fn is_fair(is_pressed: Bool, along: F64) -> Bool {
  if is_pressed { along >= 0.1 } else { along < 0.85 }
}
