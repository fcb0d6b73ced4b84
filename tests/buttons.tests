import thumbs { BadPosition, Button, Control, Controls, DuplicateName }
import ./helpers { at, horn, phone, real_phone, rover }

const jump = Button.button("jump")
const fire = Button.button("fire")

// Each has a radius of 50 pixels, and reaches 40 more.
fn two_buttons() -> Controls {
  Controls(
    [
      thumbs.button("jump", at(1000.0, 500.0), diameter: 10.0),
      thumbs.button("fire", at(1120.0, 500.0), diameter: 10.0),
    ],
    phone,
  )
}

test "a button is down from its touch until its lift" {
  var controls = two_buttons()
  controls.touch(7, 1000.0, 500.0)
  expect controls.owned_by(7) == "jump" and controls.is_down(jump) and not controls.is_down(fire)
  expect controls.take_changes() == [:pressed(jump)]
  controls.lift(7)
  expect controls.owned_by(7) is none and not controls.is_down(jump)
  expect controls.take_changes() == [:released(jump, :lifted)]
}

test "a tap between two frames isn't lost" {
  var controls = two_buttons()
  controls.touch(1, 1000.0, 500.0)
  controls.lift(1)
  expect controls.take_changes() == [:pressed(jump), :released(jump, :lifted)]
}

test "a near miss goes to the nearer button, and a far one to neither" {
  var controls = two_buttons()
  controls.touch(1, 1059.0, 500.0)
  controls.touch(2, 1061.0, 500.0)
  controls.touch(3, 910.0, 500.0)
  controls.touch(4, 909.0, 500.0)
  expect controls.owned_by(1) == "jump" and controls.owned_by(2) == "fire"
  expect controls.owned_by(3) == "jump" and controls.owned_by(4) is none
}

test "a small button can lie on a large one" {
  large = thumbs.button("large", at(500.0, 350.0), diameter: 60.0)
  var controls = Controls([large, thumbs.button("small", at(700.0, 350.0), diameter: 10.0)], phone)
  controls.touch(1, 710.0, 350.0)
  controls.touch(2, 640.0, 350.0)
  expect controls.owned_by(1) == "small" and controls.owned_by(2) == "large"
}

test "two fingers on one button make one press, which the last of them releases" {
  var controls = two_buttons()
  controls.touch(1, 1000.0, 500.0)
  controls.touch(2, 990.0, 500.0)
  controls.lift(1)
  expect controls.take_changes() == [:pressed(jump)]
  controls.lift(2)
  expect controls.take_changes() == [:released(jump, :lifted)]
}

fn two_fingers_on_horn() -> Controls {
  var controls = Controls(rover, real_phone)
  controls.touch(1, 666.0, 324.0)
  controls.touch(2, 670.0, 324.0)
  expect controls.take_changes() == [:pressed(horn)]
  controls
}

test "a shared button is released as lifted if its last finger is, though the first was canceled" {
  var controls = two_fingers_on_horn()
  controls.cancel(1)
  expect controls.take_changes().is_empty()
  controls.lift(2)
  expect controls.take_changes() == [:released(horn, :lifted)]
}

test "a shared button is released as canceled if its last finger is, though the first lifted" {
  var controls = two_fingers_on_horn()
  controls.lift(1)
  controls.cancel(2)
  expect controls.take_changes() == [:released(horn, :canceled)]
}

test "a finger that never landed is ignored, though its position is still checked" {
  var controls = Controls(rover, real_phone)
  controls.touch(1, 666.0, 324.0)
  expect controls.take_changes() == [:pressed(horn)]
  shapes = controls.shapes()
  controls.move(7, 756.0, 288.0)
  controls.lift(7)
  controls.cancel(7)
  expect controls.take_changes().is_empty() and controls.owned_by(1) == "horn"
  expect controls.move(7, F64.nan(), 288.0) fails BadPosition { .. }
  expect controls.take_changes().is_empty() and controls.shapes() == shapes
  expect controls.owned_by(1) == "horn" and controls.owned_by(7) is none
}

test "a canceled touch releases once, even if a lift follows" {
  var controls = two_buttons()
  controls.touch(1, 1000.0, 500.0)
  controls.cancel(1)
  controls.lift(1)
  expect controls.take_changes() == [:pressed(jump), :released(jump, :canceled)]
}

test "losing the focus releases everything" {
  var controls = two_buttons()
  controls.touch(1, 1000.0, 500.0)
  controls.touch(2, 1120.0, 500.0)
  _ = controls.take_changes()
  controls.cancel_all()
  expect controls.take_changes() == [:released(jump, :canceled), :released(fire, :canceled)]
  expect controls.owned_by(1) is none and controls.owned_by(2) is none
}

test "a finger that lands twice ends its first touch" {
  var controls = two_buttons()
  controls.touch(1, 1000.0, 500.0)
  controls.touch(1, 1120.0, 500.0)
  controls.touch(1, 0.0, 0.0)
  expect controls.take_changes()
    == [:pressed(jump), :released(jump, :canceled), :pressed(fire), :released(fire, :canceled)]
}

test "a touch at an impossible position changes nothing" {
  var controls = two_buttons()
  controls.touch(1, 1000.0, 500.0)
  bad = each(F64.nan(), F64.infinity(), -2e9)
  expect controls.touch(1, bad, 500.0) fails BadPosition { .. }
  expect controls.touch(1, 1000.0, bad) fails BadPosition { .. }
  expect controls.owned_by(1) == "jump" and controls.take_changes() == [:pressed(jump)]
}

test "two controls can't share a name" {
  twins = [thumbs.button("a", at(100.0, 100.0)), thumbs.button("a", at(900.0, 100.0))]
  expect Controls(twins, phone) fails DuplicateName { name: "a" }
}

test "a tie goes to the later in the layout" {
  // The finger is 1.2 radii from each.
  layout: List<Control> = [
    thumbs.button("jump", at(1000.0, 500.0), diameter: 10.0),
    each(
      thumbs.button("fire", at(1120.0, 500.0), diameter: 10.0),
      thumbs.pad("pan", at(1180.0, 500.0), diameter: 20.0),
      thumbs.stick("drive", at(1000.0, 500.0), diameter: 10.0),
    ),
  ]

  ordered = each(layout, layout.reversed())
  var controls = Controls(ordered, phone)
  controls.touch(1, 1060.0, 500.0)
  expect controls.owned_by(1) == ordered[1].name
}
