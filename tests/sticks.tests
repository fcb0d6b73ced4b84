import thumbs { BadPosition, Centering, Control, Controls, DeadZone, Diameter, Screen, Stick }
import vectors { vec2 }
import ./helpers { at, circle_of, is_near, lower_left, phone, real_phone, zero }

// The stick has a radius of 100 pixels, and reaches 250 more, or 60 if it's fixed.
fn stick_beside_horn(centering: Centering = :dragged, dead_zone: DeadZone = 0.0) -> Controls {
  Controls(
    [
      thumbs.stick(
        "drive",
        at(300.0, 400.0),
        diameter: 20.0,
        centering: centering,
        dead_zone: dead_zone,
      ),
      thumbs.button("horn", at(600.0, 400.0), diameter: 10.0),
    ],
    phone,
  )
}

test "a floating stick reads zero where it's touched, and is measured from there" {
  var controls = stick_beside_horn(each(Centering.floating, Centering.dragged))
  controls.touch(1, 100.0, 600.0)
  expect controls.owned_by(1) == "drive" and controls.tilt("drive") == zero
  controls.move(1, 130.0, 560.0)
  expect is_near(controls.tilt("drive"), 0.3, 0.4)
  controls.lift(1)
  expect controls.tilt("drive") == zero and controls.take_changes().is_empty()
}

test "it reads zero in the very corner of the glass too" {
  var controls = Controls([thumbs.stick("drive", at(0.0, 0.0))], phone)
  controls.touch(1, 0.0, 0.0)
  expect controls.owned_by(1) == "drive" and controls.tilt("drive") == zero
}

test "a fixed stick is measured from where it was laid out" {
  var controls = stick_beside_horn(:fixed)
  controls.touch(1, 250.0, 400.0)
  expect is_near(controls.tilt("drive"), -0.5, 0.0)
  controls.move(1, 300.0, 900.0)
  controls.move(1, 300.0, 425.0)
  expect is_near(controls.tilt("drive"), 0.0, -0.25)
}

fn landed_on(stick: Control, x: F64) -> Controls {
  var controls = Controls([stick], real_phone)
  controls.touch(1, x, 270.0)
  controls
}

test "a stray touch doesn't drive a fixed stick, though a near miss does" {
  fixed = thumbs.stick("drive", lower_left, centering: :fixed)
  expect is_near(landed_on(fixed, 251.0).tilt("drive"), 1.0, 0.0)
  stray = landed_on(fixed, each(253.0, 360.0))
  expect stray.owned_by(1) is none and stray.tilt("drive") == zero
}

test "a stick that floats, or is given a wide reach, is found from far away" {
  stick = each(
    thumbs.stick("drive", lower_left, reach: 25.0, centering: :fixed),
    thumbs.stick("drive", lower_left, centering: :floating),
    thumbs.stick("drive", lower_left),
  )

  expect landed_on(stick, 360.0).owned_by(1) == "drive"
}

test "a dragged center follows an overshoot, so turning back is short" {
  var controls = stick_beside_horn(:dragged)
  controls.touch(1, 300.0, 400.0)
  controls.move(1, 800.0, 400.0)
  expect is_near(controls.tilt("drive"), 1.0, 0.0)
  controls.move(1, 700.0, 400.0)
  expect is_near(controls.tilt("drive"), 0.0, 0.0)
  controls.move(1, 650.0, 400.0)
  expect is_near(controls.tilt("drive"), -0.5, 0.0)
}

test "a center that only floats stays where the thumb landed" {
  var controls = stick_beside_horn(:floating)
  controls.touch(1, 300.0, 400.0)
  controls.move(1, 800.0, 400.0)
  controls.move(1, 650.0, 400.0)
  expect is_near(controls.tilt("drive"), 1.0, 0.0)
}

test "a diagonal is no faster than straight on" {
  var controls = stick_beside_horn(each(Centering.all))
  controls.touch(1, 300.0, 400.0)
  controls.move(1, 600.0, 0.0)
  expect is_near(controls.tilt("drive"), 0.6, 0.8)
}

test "the tilt grows smoothly from the edge of the dead zone" {
  var controls = stick_beside_horn(dead_zone: 0.2)
  controls.touch(1, 300.0, 400.0)
  for (pixels, tilt) in [(19.0, 0.0), (20.0, 0.0), (24.0, 0.05), (60.0, 0.5), (100.0, 1.0)] {
    controls.move(1, 300.0 + pixels, 400.0)
    expect is_near(controls.tilt("drive"), tilt, 0.0)
  }
}

test "a thumb keeps its stick over a button and off the glass" {
  var controls = stick_beside_horn(each(Centering.all))
  controls.touch(1, 300.0, 400.0)
  for x in [600.0, 1e9, -1e9] {
    controls.move(1, x, 400.0)
    expect controls.owned_by(1) == "drive" and is_near(controls.tilt("drive"), x.sign(), 0.0)
  }

  expect controls.take_changes().is_empty()
}

test "a second finger can't steer a stick, or inherit it" {
  var controls = stick_beside_horn()
  controls.touch(1, 300.0, 400.0)
  controls.move(1, 350.0, 400.0)
  controls.touch(2, 300.0, 400.0)
  controls.move(2, 200.0, 400.0)
  expect controls.owned_by(2) is none and is_near(controls.tilt("drive"), 0.5, 0.0)
  controls.lift(1)
  controls.move(2, 100.0, 400.0)
  expect controls.owned_by(2) is none and controls.tilt("drive") == zero
}

test "a stray finger beside a held stick doesn't get the other stick" {
  var controls = Controls(
    [
      thumbs.stick("move", at(300.0, 400.0), reach: 200.0),
      thumbs.stick("aim", at(1100.0, 400.0), reach: 200.0),
    ],
    phone,
  )

  controls.touch(1, 690.0, 100.0)
  controls.touch(2, 200.0, 400.0)
  controls.touch(3, 710.0, 100.0)
  expect controls.owned_by(1) == "move" and controls.owned_by(2) is none
  expect controls.owned_by(3) == "aim"
}

test "a near miss of a button isn't taken by a stick's wide reach" {
  var controls = stick_beside_horn()
  controls.touch(1, 520.0, 400.0)
  expect controls.owned_by(1) == "horn"
}

test "a move to an impossible position changes nothing" {
  var controls = stick_beside_horn()
  controls.touch(1, 300.0, 400.0)
  controls.move(1, 350.0, 400.0)
  expect controls.move(1, each(F64.nan(), F64.infinity(), 2e9), 400.0) fails BadPosition { .. }
  expect is_near(controls.tilt("drive"), 0.5, 0.0)
}

type Coordinate = F64 where -1e9 <= it <= 1e9

test "no size, screen or path tilts a stick past full" (
  diameter: Diameter,
  settings: Stick,
  screen: Screen,
  path: List<(Coordinate, Coordinate)>,
) {
  control = Control {
    name: "drive",
    kind: :stick(settings),
    place: at(0.0, 0.0),
    diameter,
    reach: 1.0,
  }

  var controls = Controls([control], screen)
  home = circle_of(controls.shapes()[0]).center
  controls.touch(1, home.x, home.y)
  expect controls.owned_by(1) == "drive"
  for (x, y) in path {
    controls.move(1, x, y)
    expect controls.tilt("drive").length() <= 1.0
    expect circle_of(controls.shapes()[0]).center.is_finite()
  }
}

// The squares of these distances underflow.
test "the smallest of moves gives a tilt that's a number" {
  var controls = Controls([thumbs.stick("drive", at(0.0, 0.0), dead_zone: 0.0)], phone)
  controls.touch(1, 0.0, 0.0)
  tiny = each(5e-324, 1e-200, 2e-162, 1e-155)
  controls.move(1, tiny, tiny)
  expect is_near(controls.tilt("drive"), 0.0, 0.0)
}

// Rounding once took some of these a hair past 1, such as 76 right and 116 up.
test "no direction reads past full tilt, even by rounding" {
  var controls = stick_beside_horn(:floating)
  controls.touch(1, 300.0, 400.0)
  for right in 0..=150 {
    for up in 0..=150 {
      controls.move(1, 300.0 + F64(right), 400.0 - F64(up))
      tilt = controls.tilt("drive")
      expect tilt.length() <= 1.0 and tilt.length_squared() <= 1.0
      expect tilt.x <= 1.0 and tilt.y <= 1.0
    }
  }
}
