import thumbs { BadTrim, Centering, Controls, DeadZone, Hand, Place, Screen, Trim }
import vectors { vec2 }
import ./helpers {
  center, circle_of, horn, is_near, lamp, lower_left, real_phone, rover, zero, zoned_rover,
}

fn trimmed_rover(trim: F64) -> Controls {
  var controls = zoned_rover()
  controls.set_trim("drive", trim)
  controls
}

// With no trim, this reads (0, 0.5).
fn drive_ahead(edit controls: Controls) {
  controls.touch(1, 210.0, 250.0)
  controls.move(1, 210.0, 210.4)
}

test "a trim is 0 until it's set, and a new one replaces it for that name alone" {
  var controls = zoned_rover()
  expect controls.trim("drive") == 0.0
  controls.set_trim("horn", 0.2)
  for trim in [0.1, 0.25, -0.25, 0.0] {
    controls.set_trim("drive", trim)
    expect controls.trim("drive") == trim
    expect controls.trim("horn") == 0.2 and controls.trim("look") == 0.0
  }
}

test "a trim lasts through any layout, screen or hand" {
  var controls = trimmed_rover(0.1)
  controls.set_layout(rover[1..])
  controls.set_screen(Screen { ..real_phone, width: 390.0, height: 840.0 })
  controls.set_hand(:left)
  controls.set_zones(Map())
  controls.set_rests([])
  controls.cancel_all()
  expect controls.trim("drive") == 0.1
  controls.set_layout(rover)
  controls.set_screen(real_phone)
  controls.set_hand(:right)
  drive_ahead(edit controls)
  expect is_near(controls.tilt("drive"), 0.1, 0.5)
}

test "a bad trim is refused, and the old one stays" {
  bad = each(0.26, -0.3, 0.25000000000000006, F64.infinity(), -F64.infinity(), F64.nan())
  var controls = trimmed_rover(0.1)
  drive_ahead(edit controls)
  expect controls.set_trim("drive", bad) fails BadTrim { name: "drive", .. }
  expect controls.trim("drive") == 0.1 and is_near(controls.tilt("drive"), 0.1, 0.5)
}

test "a refusal says which trim is wrong" {
  expect BadTrim { name: "drive", trim: 0.26 }.text()
    == "the trim of drive has to be from -0.25 to 0.25, not 0.26"
}

test "a trim steers the same way forward and backward, and doesn't move the knob" {
  var controls = trimmed_rover(0.1), plain = zoned_rover()
  drive_ahead(edit controls)
  drive_ahead(edit plain)
  expect is_near(controls.tilt("drive"), 0.1, 0.5) and controls.shapes() == plain.shapes()
  expect is_near(circle_of(controls.shapes()[1]).center, 210.0, 210.4)
  controls.move(1, 210.0, 289.6)
  expect is_near(controls.tilt("drive"), 0.1, -0.5)
  controls.move(1, 249.6, 250.0)
  expect is_near(controls.tilt("drive"), 0.6, 0.0)
  controls.move(1, 170.4, 250.0)
  expect is_near(controls.tilt("drive"), -0.4, 0.0)
}

test "at half tilt the largest trims are added in full, and can reverse a mostly forward push's x" {
  var controls = trimmed_rover(-0.25)
  controls.touch(1, 210.0, 250.0)
  controls.move(1, 233.76, 218.32)
  expect is_near(controls.tilt("drive"), 0.05, 0.4)
  controls.set_trim("drive", 0.25)
  expect is_near(controls.tilt("drive"), 0.55, 0.4)
  controls.move(1, 198.912, 211.984)
  expect is_near(controls.tilt("drive"), 0.11, 0.48)
}

test "a trim grows with the push, and is all there at half tilt" {
  var controls = trimmed_rover(0.25)
  controls.touch(1, 210.0, 250.0)
  for (x, turn) in [
    (203.0, 0.0),
    (196.32, -0.05),
    (186.6, -0.125),
    (170.4, -0.25),
    (138.0, -0.75),
  ] {
    controls.move(1, x, 250.0)
    expect is_near(controls.tilt("drive"), turn, 0.0)
  }

  controls.move(1, 210.0, 236.32)
  expect is_near(controls.tilt("drive"), 0.05, 0.1) and controls.trim("drive") == 0.25
  controls.move(1, 210.0, 210.4)
  expect is_near(controls.tilt("drive"), 0.25, 0.5)
  controls.set_trim("drive", -0.25)
  controls.move(1, 222.096, 233.872)
  expect is_near(controls.tilt("drive"), 0.02, 0.16)
}

test "with no dead zone, a tremor takes only a tremor's share of the trim" {
  var controls = Controls([thumbs.stick("drive", lower_left, dead_zone: 0.0)], real_phone)
  controls.set_trim("drive", 0.25)
  controls.touch(1, 210.0, 250.0)
  expect controls.tilt("drive") == zero
  controls.move(1, 209.28, 250.0)
  expect is_near(controls.tilt("drive"), -0.005, 0.0)
  controls.move(1, 210.72, 250.0)
  expect is_near(controls.tilt("drive"), 0.015, 0.0)
}

test "a new trim shows at once, and the other thumb keeps its button and its rolls" {
  var controls = zoned_rover()
  drive_ahead(edit controls)
  controls.touch(2, 666.0, 324.0)
  expect controls.take_changes() == [:pressed(horn)]
  for trim in [0.05, 0.1, 0.0] {
    controls.set_trim("drive", trim)
    expect is_near(controls.tilt("drive"), trim, 0.5)
    expect controls.is_down(horn) and controls.take_changes().is_empty()
  }

  controls.move(2, 756.0, 288.0)
  expect controls.take_changes() == [:released(horn, :moved), :pressed(lamp)]
}

test "a trim isn't mirrored for the left hand" {
  var controls = trimmed_rover(0.1)
  controls.set_hand(:left)
  controls.touch(1, 630.0, 250.0)
  controls.move(1, 630.0, 210.4)
  expect is_near(controls.tilt("drive"), 0.1, 0.5)
}

test "a trim does nothing while the layout lacks its stick, and applies when that comes back" {
  var controls = trimmed_rover(0.1)
  controls.set_layout(rover[1..])
  expect controls.trim("drive") == 0.1 and controls.tilt("drive") == zero
  controls.set_layout(rover)
  drive_ahead(edit controls)
  expect is_near(controls.tilt("drive"), 0.1, 0.5)
}

test "a trim that's set for a button's name applies once a stick has that name" {
  var controls = Controls(rover, real_phone)
  controls.set_trim("horn", 0.2)
  controls.set_layout([thumbs.stick("horn", lower_left)])
  controls.touch(1, 144.0, 270.0)
  controls.move(1, 144.0, 230.4)
  expect is_near(controls.tilt("horn"), 0.2, 0.5)
}

test "a trim does nothing to another stick, or to a button" {
  var controls = trimmed_rover(0.1)
  controls.set_layout(
    rover + [thumbs.stick("look", Place { anchor: :top_right, x: 20.0, y: 17.0 })]
  )
  controls.set_trim("horn", 0.2)
  drive_ahead(edit controls)
  controls.touch(2, 720.0, 102.0)
  controls.move(2, 720.0, 62.4)
  expect is_near(controls.tilt("drive"), 0.1, 0.5) and is_near(controls.tilt("look"), 0.0, 0.5)
  controls.touch(3, 666.0, 324.0)
  expect controls.take_changes() == [:pressed(horn)] and controls.tilt("horn") == zero
}

test "a trim doesn't move a rover that nobody is pushing" (trim: Trim, centering: Centering) {
  var controls = Controls([thumbs.stick("drive", lower_left, centering: centering)], real_phone)
  controls.set_trim("drive", trim)
  expect controls.tilt("drive") == zero
  controls.touch(1, 144.0, 270.0)
  expect controls.tilt("drive") == zero

  // The dead zone's radius is 7.2 pixels.
  controls.move(1, 144.0, 263.0)
  controls.set_trim("drive", -trim)
  expect controls.tilt("drive") == zero
  controls.move(1, 144.0, 230.4)
  expect is_near(controls.tilt("drive"), -trim, 0.5)
  controls.lift(1)
  expect controls.tilt("drive") == zero
}

test "a trim doesn't start a stick that a layout change has stopped" {
  var controls = trimmed_rover(0.1)
  drive_ahead(edit controls)
  controls.set_hand(:left)
  expect controls.tilt("drive") == zero
  controls.set_trim("drive", 0.25)
  controls.move(1, 210.0, 200.0)
  expect controls.owned_by(1) == "drive" and controls.tilt("drive") == zero
}

test "a trim still steers at full speed" {
  var controls = trimmed_rover(0.25)
  controls.touch(1, 210.0, 250.0)
  controls.move(1, 210.0, 150.0)
  expect is_near(controls.tilt("drive"), 0.242535625036, 0.970142500145)
}

test "no trim takes a stick past full tilt, or steers it the wrong way" (trim: Trim) {
  var plain = Controls([thumbs.stick("drive", lower_left, centering: :floating)], real_phone)
  plain.touch(1, 144.0, 270.0)
  var controls = copy plain
  controls.set_trim("drive", trim)
  for degrees in 0..360 {
    for pixels in [8.0, 60.0, 71.0, 100.0] {
      angle = F64(degrees).to_radians()
      thumb = vec2(144.0, 270.0) + vec2(angle.cos(), angle.sin()) * pixels
      plain.move(1, thumb.x, thumb.y)
      controls.move(1, thumb.x, thumb.y)
      tilt = controls.tilt("drive")
      expect tilt.length() <= 1.0 and tilt.length_squared() <= 1.0
      steered = (tilt.x - plain.tilt("drive").x) * trim.sign()
      expect -1e-12 <= steered <= trim.abs() + 1e-12
    }
  }
}

test "a push straight left or right keeps at least half its strength, whatever the trim" (
  trim: Trim,
  dead_zone: DeadZone,
  centering: Centering,
  hand: Hand,
) {
  stick = thumbs.stick("drive", center, centering: centering, dead_zone: dead_zone)
  var plain = Controls([stick], real_phone, hand)
  plain.touch(1, 420.0, 195.0)
  for way in [-1.0, 1.0] {
    for pixels in [1e-9, 0.01, 1.0, 5.0, 15.0, 30.0, 100.0] {
      var controls = copy plain
      controls.move(1, 420.0 + way * (72.0 * dead_zone + pixels), 195.0)
      push = controls.tilt("drive").x * way
      controls.set_trim("drive", trim)
      expect push > 0.0 and controls.tilt("drive").x * way >= push / 2.0
    }
  }
}
