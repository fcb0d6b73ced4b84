// Why a trim that grows with the push never outweighs it.
part of stick

pub proof fn a_trim_is_weaker_than_its_push(tilt: Vec2<F64>, push: Vec2<F64>, trim: Trim) {
  require is_within_full_tilt(push), is_trimmed(tilt, push, trim)

  claim if push.y == 0.0 and push.x <= -1e-30 { tilt.x < 0.0 }
  claim if push.y == 0.0 and push.x >= 1e-30 { tilt.x > 0.0 }
  claim if push.length() <= 0.5 { (tilt.x - push.x).abs() <= push.length() / 2.0 + 1e-12 }

  spec length = push.length()
  spec added = if length >= 0.5 { trim } else { trim * (length / 0.5) }
  spec sum = vec2(push.x + added, push.y)
  prove added.abs() <= 0.25
  prove added.abs() <= length * 0.5000000000001 + 1e-32
  prove if push.y == 0.0 and push.x.abs() >= 1e-30 { length <= push.x.abs() * 1.1 }
  prove if push.y == 0.0 and push.x.abs() >= 1e-30 { added.abs() <= push.x.abs() * 0.6 }
  prove if push.y == 0.0 and push.x <= -1e-30 { sum.x < 0.0 }
  prove if push.y == 0.0 and push.x >= 1e-30 { sum.x > 0.0 }
  prove if length <= 0.5 { push.x.abs() <= 0.51 and push.y.abs() <= 0.51 }
  prove if length <= 0.5 { sum.length_squared() <= 1.0 }
  prove if length <= 0.5 { (sum.x - push.x).abs() <= length / 2.0 + 1e-12 }
  prove if push.y == 0.0 and not (sum.length_squared() <= 1.0) {
    sum.x.abs() >= 0.9 and 0.9 <= sum.length() <= 2.0
  }

  prove if push.y == 0.0 and not (sum.length_squared() <= 1.0) and sum.x < 0.0 {
    sum.x / sum.length() <= -0.4
  }

  prove if push.y == 0.0 and not (sum.length_squared() <= 1.0) and sum.x > 0.0 {
    sum.x / sum.length() >= 0.4
  }
}
