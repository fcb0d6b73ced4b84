// Insets and changes of hands, on screens whose numbers aren't round.
import thumbs { Button, Controls, Insets, Place, Screen }
import ./helpers { is_near, real_phone, rover }

const horn = Button.button("horn")
const lamp = Button.button("lamp")
const dense_phone = Screen { ..real_phone, pixels_per_mm: 6.3 }
const small_phone = Screen { ..dense_phone, width: 640.0, height: 360.0 }

test "a far inset doesn't stop a left-handed stick, but a near one of 0.01 pixels does" {
  var controls = Controls(rover, dense_phone, :left)
  controls.touch(1, 689.0, 264.0)
  controls.move(1, 689.0, 164.0)
  expect is_near(controls.tilt("drive"), 0.0, 1.0)
  controls.set_screen(Screen { ..dense_phone, insets: Insets { left: 47.6 } })
  expect is_near(controls.tilt("drive"), 0.0, 1.0)
  controls.move(1, 689.0, 160.0)
  expect is_near(controls.tilt("drive"), 0.0, 1.0)
  controls.set_screen(Screen { ..dense_phone, insets: Insets { left: 47.6, right: 0.01 } })
  expect is_near(controls.tilt("drive"), 0.0, 0.0)
}

test "a far inset doesn't release a left-handed button" {
  var controls = Controls(rover, small_phone, :left)
  controls.touch(1, 88.0, 253.0)
  expect controls.take_changes() == [:pressed(lamp)]
  controls.set_screen(Screen { ..small_phone, insets: Insets { right: 48.0 } })
  expect controls.is_down(lamp) and controls.owned_by(1) == "lamp"
  expect controls.take_changes().is_empty()
}

test "a far inset doesn't end a left thumb's rolls" {
  var controls = Controls(rover, small_phone, :left)
  controls.touch(1, 183.0, 291.0)
  expect controls.take_changes() == [:pressed(horn)]
  controls.set_screen(Screen { ..small_phone, insets: Insets { right: 48.0 } })
  controls.move(1, 88.0, 253.0)
  expect controls.take_changes() == [:released(horn, :moved), :pressed(lamp)]
}

test "neither equal insets nor a change of hands stops a centered stick" {
  screen = Screen { ..real_phone, width: 2400.0 / 2.625 }
  var controls = Controls([thumbs.stick("drive", Place { anchor: :bottom, y: 20.0 })], screen)
  controls.touch(1, 457.0, 270.0)
  controls.move(1, 457.0, 170.0)
  expect is_near(controls.tilt("drive"), 0.0, 1.0)
  bar = 128.0 / 2.625
  controls.set_screen(Screen { ..screen, insets: Insets { left: bar, right: bar } })
  expect is_near(controls.tilt("drive"), 0.0, 1.0)
  controls.set_hand(:left)
  expect is_near(controls.tilt("drive"), 0.0, 1.0)
}
