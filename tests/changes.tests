import thumbs { Button, Centering, Control, Controls, DuplicateName, Insets, Place, Screen, Stick }
import vectors { vec2 }
import ./helpers {
  at, circle_of, dense_phone, is_near, lamp, lower_left, phone, real_phone, rover, small_phone,
  zero,
}

const boost = Button.button("boost")
const pan_left = Button.pad("pan", :left)

fn three_controls(centering: Centering = :dragged) -> List<Control> {
  [
    thumbs.stick("drive", at(300.0, 500.0), diameter: 20.0, centering: centering, dead_zone: 0.0),
    thumbs.button("boost", at(1200.0, 500.0)),
    thumbs.pad("pan", at(1000.0, 200.0)),
  ]
}

// Finger 1 has the stick half forward, 2 holds the button, and 3 presses the pad left.
fn driving(centering: Centering = :dragged) -> Controls {
  var controls = Controls(three_controls(centering), phone)
  controls.touch(1, 300.0, 500.0)
  controls.move(1, 300.0, 450.0)
  controls.touch(2, 1200.0, 500.0)
  controls.touch(3, 900.0, 200.0)
  expect controls.take_changes() == [:pressed(boost), :pressed(pan_left)]
  controls
}

test "what stays as it was isn't disturbed" {
  var controls = driving()
  controls.set_layout([thumbs.button("grab", at(700.0, 600.0))] + three_controls().reversed())
  controls.set_screen(phone)
  controls.set_hand(:right)
  expect controls.take_changes().is_empty() and is_near(controls.tilt("drive"), 0.0, 0.5)
  controls.lift(2)
  expect controls.take_changes() == [:released(boost, :lifted)]
}

test "a bar that appears along an edge doesn't disturb the controls that stay put" {
  var controls = driving(each(Centering.all))
  shapes = controls.shapes()
  controls.set_screen(Screen { ..phone, insets: Insets { bottom: 40.0 } })
  expect controls.take_changes().is_empty() and is_near(controls.tilt("drive"), 0.0, 0.5)
  expect controls.shapes() == shapes

  // Easing off stops the rover, and doesn't reverse it.
  controls.move(1, 300.0, 451.0)
  controls.move(1, 300.0, 500.0)
  expect controls.tilt("drive") == zero
}

test "what's removed is released once, and doesn't come back with its control" {
  var controls = driving()
  controls.set_layout([])
  expect controls.take_changes()
    == [:released(boost, :layout_changed), :released(pan_left, :layout_changed)]

  controls.set_layout(three_controls())
  for finger in 1..=3 {
    controls.move(finger, 300.0, 400.0)
    expect controls.owned_by(finger) is none and controls.tilt("drive") == zero
    controls.lift(finger)
  }

  expect controls.take_changes().is_empty()
}

test "a thumb keeps its stick when the hands change, but has to land again to steer" {
  var controls = driving(each(Centering.all))
  controls.set_hand(:left)
  expect controls.owned_by(1) == "drive" and controls.tilt("drive") == zero
  expect controls.take_changes()
    == [:released(boost, :layout_changed), :released(pan_left, :layout_changed)]

  for x in [310.0, 340.0] {
    controls.move(1, x, 450.0)
    expect controls.owned_by(1) == "drive" and controls.tilt("drive") == zero
  }

  controls.touch(1, 1100.0, 500.0)
  controls.move(1, 1130.0, 500.0)
  expect is_near(controls.tilt("drive"), 0.3, 0.0)
}

test "a rotation doesn't jerk a stick, even one that's at the same pixel afterward" {
  var controls = driving()
  controls.set_screen(Screen { ..phone, width: 700.0, height: 1400.0 })
  controls.move(1, 450.0, 1100.0)
  expect controls.owned_by(1) == "drive" and controls.tilt("drive") == zero
  expect not controls.is_down(boost) and not controls.is_down(pan_left)
}

test "a half turn that takes the notch across doesn't jerk a stick" {
  var controls = Controls(three_controls(), Screen { ..phone, insets: Insets { left: 80.0 } })
  controls.touch(1, 380.0, 500.0)
  controls.set_screen(Screen { ..phone, insets: Insets { right: 80.0 } })
  controls.move(1, 1020.0, 200.0)
  expect controls.owned_by(1) == "drive" and controls.tilt("drive") == zero
}

test "a name that becomes another kind of control lets its finger go" {
  var controls = driving()
  controls.set_layout([
    thumbs.button("drive", at(300.0, 500.0)),
    thumbs.stick("boost", at(1200.0, 500.0)),
  ])
  expect controls.owned_by(1) is none and controls.owned_by(2) is none
  expect not controls.is_down(:button("drive")) and not controls.is_down(boost)
}

test "for the left hand, the controls change sides but left is still left" {
  var controls = Controls(three_controls(:fixed), phone, :left)
  controls.touch(1, 1050.0, 500.0)
  controls.touch(2, 200.0, 500.0)
  controls.touch(3, 300.0, 200.0)
  expect is_near(controls.tilt("drive"), -0.5, 0.0)
  expect controls.take_changes() == [:pressed(boost), :pressed(pan_left)]
}

test "a layout that's refused changes nothing" {
  var controls = driving()
  expect controls.set_layout(three_controls() + three_controls()) fails DuplicateName {
    name: "drive",
  }

  controls.set_screen(phone)
  expect controls.take_changes().is_empty() and is_near(controls.tilt("drive"), 0.0, 0.5)
}

test "a new layout, screen and hand all last, in whatever order they're set" {
  upright = Screen { ..phone, width: 700.0, height: 1400.0 }
  layout = [thumbs.button("boost", Place { anchor: :bottom_right, x: 10.0, y: 20.0 })]
  var controls = Controls(three_controls(), phone)
  for call in each("lsh", "lhs", "slh", "shl", "hls", "hsl").chars {
    match call {
      'l' => controls.set_layout(layout)
      's' => controls.set_screen(upright)
      else => controls.set_hand(:left)
    }
  }

  expect controls.screen == upright and controls.hand == :left
  expect controls.shapes().map(shape => shape.outline) == [:circle(vec2(100.0, 1200.0), 65.0)]
  controls.touch(1, 100.0, 1200.0)
  expect controls.owned_by(1) == "boost"
}

test "a new screen disturbs a control once, and not on every frame" {
  wider = Screen { ..phone, width: 1500.0 }
  var controls = Controls(three_controls(), phone)
  controls.set_screen(wider)
  controls.touch(1, 1200.0, 500.0)
  controls.set_screen(wider)
  expect controls.take_changes() == [:pressed(boost)]
}

// The three controls, with this one in place of the one that has its name.
fn layout_with(changed: Control) -> List<Control> {
  three_controls().map(control => if control.name == changed.name { changed } else { control })
}

test "a held button or pad is released by a new setting, even where its circle is the same" {
  (changed, released) = each(
    (thumbs.button("boost", at(1200.0, 500.0), group: "face"), boost),
    (thumbs.button("boost", at(1200.0, 500.0), reach: 5.0), boost),
    (thumbs.pad("pan", at(1000.0, 200.0), ways: :four), pan_left),
    (thumbs.pad("pan", at(1000.0, 200.0), dead_zone: 0.3), pan_left),
    (thumbs.pad("pan", at(1000.0, 200.0), reach: 5.0), pan_left),
  )

  var controls = driving()
  controls.set_layout(layout_with(changed))
  expect controls.take_changes() == [:released(released, :layout_changed)]
  expect [1, 2, 3].all(finger => controls.owned_by(finger) != changed.name)
  expect is_near(controls.tilt("drive"), 0.0, 0.5)
}

test "a held stick is stopped by a new size or setting, which the next touch gets" {
  drive = three_controls()[0]

  // Each has what it reads after a push of 150 pixels, and back to 75. The old stick reads 0.25.
  (changed, tilt) = each(
    (Control { ..drive, diameter: 30.0 }, 0.5),
    (Control { ..drive, kind: :stick(Stick { centering: :floating, dead_zone: 0.0 }) }, 0.75),
    (Control { ..drive, kind: :stick(Stick { centering: :dragged, dead_zone: 0.2 }) }, 0.0625),
    (Control { ..drive, reach: 5.0 }, 0.25),
  )

  var controls = driving()
  controls.set_layout(layout_with(changed))
  expect controls.owned_by(1) == "drive" and controls.tilt("drive") == zero
  for x in [300.0, 450.0, 375.0] { controls.move(1, x, 450.0) }
  expect controls.tilt("drive") == zero
  controls.touch(1, 300.0, 450.0)
  for x in [450.0, 375.0] { controls.move(1, x, 450.0) }
  expect is_near(controls.tilt("drive"), tilt, 0.0) and controls.take_changes().is_empty()
}

// Finger 1 had the stick at full forward when the screen lost 10 pixels, and has eased back to
// where rest was.
fn eased_off_after_a_resize(centering: Centering) -> Controls {
  var controls = Controls([thumbs.stick("drive", lower_left, centering: centering)], real_phone)
  controls.touch(1, 144.0, 270.0)
  controls.move(1, 144.0, 198.0)
  expect is_near(controls.tilt("drive"), 0.0, 1.0)
  controls.set_screen(Screen { ..real_phone, height: 380.0 })
  for y in [199.0, 270.0] {
    controls.move(1, 144.0, y)
    expect controls.owned_by(1) == "drive" and controls.tilt("drive") == zero
  }

  controls
}

test "a stick that a resize has stopped reads zero until its thumb lands again" {
  var controls = eased_off_after_a_resize(each(Centering.all))
  controls.touch(2, 144.0, 260.0)
  expect controls.owned_by(2) is none
  controls.lift(1)
  controls.touch(1, 144.0, 260.0)
  controls.move(1, 144.0, 188.0)
  expect is_near(controls.tilt("drive"), 0.0, 1.0)
}

fn is_drawn_active_at(controls: Controls, x: F64, y: F64) -> Bool {
  shapes = controls.shapes()
  shapes.map(shape => shape.part) == [:stick_base, :knob]
    and shapes.all(shape => shape.is_active and is_near(circle_of(shape).center, x, y))
}

test "a stopped stick is drawn where it's laid out, and stays stopped when the screen goes back" {
  var controls = eased_off_after_a_resize(each(Centering.all))
  expect is_drawn_active_at(controls, 144.0, 260.0)
  controls.set_screen(real_phone)
  for y in [260.0, 198.0] {
    controls.move(1, 144.0, y)
    expect controls.tilt("drive") == zero and is_drawn_active_at(controls, 144.0, 270.0)
  }
}

// ## Screens whose numbers aren't round
// rounding.tests tries these rules on random screens.

test "a far inset doesn't stop a left-handed stick, but a near one of 0.01 pixels does" {
  var controls = Controls(rover, dense_phone, :left)
  controls.touch(1, 689.0, 264.0)
  controls.move(1, 689.0, 164.0)
  expect is_near(controls.tilt("drive"), 0.0, 1.0)
  controls.set_screen(Screen { ..dense_phone, insets: Insets { left: 47.6 } })
  expect is_near(controls.tilt("drive"), 0.0, 1.0)
  controls.move(1, 689.0, 160.0)
  expect is_near(controls.tilt("drive"), 0.0, 1.0)
  controls.set_screen(Screen { ..dense_phone, insets: Insets { left: 47.6, right: 0.01 } })
  expect is_near(controls.tilt("drive"), 0.0, 0.0)
}

test "a far inset doesn't release a left-handed button" {
  var controls = Controls(rover, small_phone, :left)
  controls.touch(1, 88.0, 253.0)
  expect controls.take_changes() == [:pressed(lamp)]
  controls.set_screen(Screen { ..small_phone, insets: Insets { right: 48.0 } })
  expect controls.is_down(lamp) and controls.owned_by(1) == "lamp"
  expect controls.take_changes().is_empty()
}

test "neither equal insets nor a change of hands stops a centered stick" {
  screen = Screen { ..real_phone, width: 2400.0 / 2.625 }
  var controls = Controls([thumbs.stick("drive", Place { anchor: :bottom, y: 20.0 })], screen)
  controls.touch(1, 457.0, 270.0)
  controls.move(1, 457.0, 170.0)
  expect is_near(controls.tilt("drive"), 0.0, 1.0)
  bar = 128.0 / 2.625
  controls.set_screen(Screen { ..screen, insets: Insets { left: bar, right: bar } })
  expect is_near(controls.tilt("drive"), 0.0, 1.0)
  controls.set_hand(:left)
  expect is_near(controls.tilt("drive"), 0.0, 1.0)
}

test "a control that an inset has spared isn't disturbed by a new order" {
  var controls = Controls(rover, small_phone, :left)
  controls.touch(1, 88.0, 253.0)
  controls.set_screen(Screen { ..small_phone, insets: Insets { right: 48.0 } })
  controls.set_layout(rover.reversed())
  expect controls.take_changes() == [:pressed(lamp)]
}

test "a move of 0.001 pixels disturbs a control, even in steps that are too small to notice" {
  steps = each(1, 10, 1000)
  is_across = each(true, false)
  var controls = Controls(rover, dense_phone)
  controls.touch(1, 752.0, 283.0)
  for step in 1..=steps {
    inset = 0.001 * F64(step) / F64(steps)
    insets = if is_across { Insets { right: inset } } else { Insets { bottom: inset } }
    controls.set_screen(Screen { ..dense_phone, insets })
  }

  expect controls.take_changes() == [:pressed(lamp), :released(lamp, :layout_changed)]
}
