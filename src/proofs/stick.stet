// Why rounding never takes a stick past full tilt, turns it the wrong way or loses a push.
part of stick

// ## Bounds
// A product of small floats can round to zero. So to prove that a stick reads toward the thumb, the
// proofs follow how small each factor can get, once the thumb is 0.001 pixels past the dead zone.
// The bounds are powers of ten with room to spare, and no answer depends on them.

// One axis of the direction is at least 0.001 pixels over a distance of at most 3e10.
const least_direction = 1e-15

// The share is at least 0.0001 pixels, allowing for rounding, over a travel of at most 2e9.
const least_share = 1e-14

// One axis of the push is the product of those two, less rounding.
const least_push = 1e-30

// That's then divided by the length of a sum that's past full tilt, which is at most 2.
const least_divided_push = 1e-31

// How far the square of a direction's length can be past 1. Each rounding adds about 2e-16.
const direction_excess = 2e-15

// ## Terms

// These follow, with room to spare, from `Lever.is_in_range` and the range of a dead zone.
spec fn are_in_range(offset: Vec2<F64>, dead: F64, radius: F64) -> Bool {
  offset.x.abs() <= 2e10
    and offset.y.abs() <= 2e10
    and 0.0 <= dead <= 1e9
    and 1e-10 <= radius - dead <= 2e9
}

// This is `points_toward` for a push, which has no trim and is too large to be lost later.
spec fn Lever.pushes_toward(self, thumb: Point, push: Vec2<F64>) -> Bool {
  dead = @base.radius * @stick.dead_zone
  clearly_agrees(push.x, thumb.x - @base.center.x, dead)
    and clearly_agrees(push.y, @base.center.y - thumb.y, dead)
}

spec fn clearly_agrees(push: F64, offset: F64, dead: F64) -> Bool {
  is_on_same_side(push, offset, 0.0) and if is_clear(offset, dead) { push.abs() >= least_push }
}

spec fn is_clear(offset: F64, dead: F64) -> Bool { offset < -dead - 1e-3 or offset > dead + 1e-3 }

spec fn is_scalable(direction: Vec2<F64>, share: F64) -> Bool {
  direction.length_squared() <= 1.0 + direction_excess and 0.0 <= share <= 1.0
}

// Whether a number has kept its sign and hasn't grown, and is zero only if it was under `least`.
spec fn shrinks(now: F64, was: F64, least: F64) -> Bool {
  (if was <= 0.0 { was <= now <= 0.0 })
    and (if was >= 0.0 { 0.0 <= now <= was })
    and (if was.abs() >= least { now != 0.0 })
}

// What `scaled` does to one axis of a direction.
spec fn is_scaled(now: F64, was: F64, share: F64) -> Bool {
  is_on_same_side(now, was, 0.0)
    and (if was.abs() >= least_direction and share >= least_share { now.abs() >= least_push })
    and (if share == 1.0 {
      shrinks(now, was, least_divided_push) and (now - was).abs() <= 1e-12
    })
}

// ## Lemmas
// Those that the code cites have conditions in place of requirements, for the reason that `push_at`
// gives.

proof fn an_offset_gives_a_direction_and_a_share(offset: Vec2<F64>, dead: F64, radius: F64) {
  spec distance = offset.length()
  spec direction = offset / distance
  spec share = min((distance - dead) / (radius - dead), 1.0)
  spec is_in_range = are_in_range(offset, dead, radius)
  spec is_pushed = distance > dead and distance >= least_distance

  claim if is_in_range and is_pushed { is_scalable(direction, share) }
  claim if is_in_range and is_pushed {
    is_on_same_side(direction.x, offset.x, 0.0) and is_on_same_side(direction.y, offset.y, 0.0)
  }

  claim if is_in_range and is_clear(offset.x, dead) {
    is_pushed and share >= least_share and direction.x.abs() >= least_direction
  }

  claim if is_in_range and is_clear(offset.y, dead) {
    is_pushed and share >= least_share and direction.y.abs() >= least_direction
  }

  if is_in_range { no_axis_is_longer(offset) }
  prove if is_in_range and (is_clear(offset.x, dead) or is_clear(offset.y, dead)) {
    distance - dead >= 1e-4 and distance >= 1e-4
  }
}

proof fn adding_keeps_the_order(push: Vec2<F64>, added: Trim) {
  spec is_in_range = is_within_full_tilt(push)
  spec sum = push.x + added

  claim if is_in_range and push.x <= 0.0 { sum <= added }
  claim if is_in_range and push.x >= 0.0 { sum >= added }
  claim if is_in_range and added <= 0.0 { sum <= push.x }
  claim if is_in_range and added >= 0.0 { sum >= push.x }
}

proof fn a_long_sum_gives_a_direction(sum: Vec2<F64>) {
  spec is_long = sum.x.abs() <= 1.25 and sum.y.abs() <= 1.0 and sum.length_squared() > 1.0
  spec direction = sum / sum.length()

  claim if is_long { is_scalable(direction, 1.0) }
  claim if is_long {
    shrinks(direction.x, sum.x, least_push) and shrinks(direction.y, sum.y, least_push)
  }

  claim if is_long and sum.x.abs() >= least_push { direction.x.abs() >= least_divided_push }
  claim if is_long and sum.y.abs() >= least_push { direction.y.abs() >= least_divided_push }
}

proof fn scaling_only_shrinks(direction: Vec2<F64>, share: F64) {
  spec product = direction * share

  claim if is_scalable(direction, share) {
    product.length_squared() <= 1.0 + 2.0 * direction_excess
  }

  claim if is_scalable(direction, share) {
    is_scaled(product.x, direction.x, share)
      and is_scaled(product.y, direction.y, share)
      and is_scaled(product.x * just_under_one, direction.x, share)
      and is_scaled(product.y * just_under_one, direction.y, share)
  }

  if is_scalable(direction, share) {
    prove direction.x.abs() <= 2.0 and direction.y.abs() <= 2.0
    one_axis_is_scaled(direction.x, share)
    one_axis_is_scaled(direction.y, share)
  }
}

proof fn one_axis_is_scaled(axis: F64, share: F64) {
  require axis.abs() <= 2.0, 0.0 <= share <= 1.0

  claim is_scaled(axis * share, axis, share)
  claim is_scaled(axis * share * just_under_one, axis, share)

  prove if share == 1.0 { axis * share == axis }
}

// A trim of at most 0.25 adds at most half of a gentle push. The numbers in the steps are the exact
// bounds with room for rounding, such as 0.6 for a half.
pub proof fn a_trim_is_weaker_than_its_push(tilt: Vec2<F64>, push: Vec2<F64>, trim: Trim) {
  require is_within_full_tilt(push), is_trimmed(tilt, push, trim)

  claim if push.y == 0.0 and push.x <= -least_push { tilt.x < 0.0 }
  claim if push.y == 0.0 and push.x >= least_push { tilt.x > 0.0 }
  claim if push.length() <= 0.5 { (tilt.x - push.x).abs() <= push.length() / 2.0 + 1e-12 }

  spec length = push.length()
  spec added = if length >= 0.5 { trim } else { trim * (length / 0.5) }
  spec sum = vec2(push.x + added, push.y)
  prove added.abs() <= 0.25
  prove added.abs() <= length * 0.5000000000001 + 1e-32
  prove if push.y == 0.0 and push.x.abs() >= least_push { length <= push.x.abs() * 1.1 }
  prove if push.y == 0.0 and push.x.abs() >= least_push { added.abs() <= push.x.abs() * 0.6 }
  prove if push.y == 0.0 and push.x <= -least_push { sum.x < 0.0 }
  prove if push.y == 0.0 and push.x >= least_push { sum.x > 0.0 }
  prove if length <= 0.5 { push.x.abs() <= 0.51 and push.y.abs() <= 0.51 }
  prove if length <= 0.5 { sum.length_squared() <= 1.0 }
  prove if length <= 0.5 { (sum.x - push.x).abs() <= length / 2.0 + 1e-12 }
  prove if push.y == 0.0 and not (sum.length_squared() <= 1.0) {
    sum.x.abs() >= 0.9 and 0.9 <= sum.length() <= 2.0
  }

  prove if push.y == 0.0 and not (sum.length_squared() <= 1.0) and sum.x < 0.0 {
    sum.x / sum.length() <= -0.4
  }

  prove if push.y == 0.0 and not (sum.length_squared() <= 1.0) and sum.x > 0.0 {
    sum.x / sum.length() >= 0.4
  }
}
