// The package can't see every turn of the device, so README.md has the app cancel every touch.
import thumbs { Controls, Hand, Insets, Screen }
import vectors { vec2 }
import ./helpers { circle_of, real_phone, rover, zero }

const square = Screen { ..real_phone, width: 600.0, height: 600.0 }

fn turn(edit controls: Controls, screen: Screen) {
  controls.cancel_all()
  controls.set_screen(screen)
}

test "a quarter turn of a square screen leaves a still thumb with nothing" {
  var controls = Controls(rover, square)
  controls.touch(1, 144.0, 480.0)
  expect controls.owned_by(1) == "drive"
  turn(edit controls, square)
  controls.move(1, 120.0, 144.0)
  expect controls.owned_by(1) is none and controls.tilt("drive") == zero
}

test "a turn that the app doesn't cancel looks like a thumb that has jumped, as README.md warns" {
  var controls = Controls(rover, square)
  controls.touch(1, 144.0, 480.0)
  controls.set_screen(square)
  controls.move(1, 120.0, 144.0)
  expect controls.tilt("drive").y > 0.99
}

type Side = Int where 300 <= it <= 1000
type Inset = Int where 0 <= it <= 60

test "no turn of any screen drives the rover or presses a button" (
  width: Side,
  height: Side,
  inset: Inset,
  hand: Hand,
) {
  before = Screen { ..real_phone, width: F64(width), height: F64(each(width, height)) }
  var controls = Controls(rover, before, hand), screen = before
  var fingers = controls.shapes().map(shape => circle_of(shape).center)
  for finger, at in fingers { controls.touch(finger, at.x, at.y) }
  expect controls.take_changes().size == 2
  for _ in 0..each(1..=3) {
    fingers = fingers.map(at => vec2(screen.height - at.y, at.x))
    screen = Screen { ..screen, width: screen.height, height: screen.width }
  }

  turn(edit controls, Screen { ..screen, insets: Insets { top: F64(inset) } })
  for finger, at in fingers { controls.move(finger, at.x, at.y) }
  expect controls.tilt("drive") == zero
  expect controls.take_changes().map(change => change is :released(_, :canceled)) == [true, true]
}
