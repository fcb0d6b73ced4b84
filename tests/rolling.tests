import thumbs { Button, Controls }
import ./helpers { at, phone }

const a = Button.button("a")
const b = Button.button("b")

// Each has a radius of 50 pixels, and reaches 40 more.
fn row() -> Controls {
  Controls(
    [
      thumbs.button("a", at(100.0, 400.0), diameter: 10.0, group: "face"),
      thumbs.button("b", at(220.0, 400.0), diameter: 10.0, group: "face"),
      thumbs.button("pause", at(340.0, 400.0), diameter: 10.0),
      thumbs.button("quit", at(460.0, 400.0), diameter: 10.0),
      thumbs.button("zoom", at(580.0, 400.0), diameter: 10.0, group: "camera"),
      thumbs.stick("aim", at(1100.0, 400.0)),
    ],
    phone,
  )
}

test "a thumb rolls to another button in the group, and back" {
  var controls = row()
  controls.touch(1, 100.0, 400.0)
  controls.move(1, 220.0, 400.0)
  expect controls.owned_by(1) == "b"
  expect controls.take_changes() == [:pressed(a), :released(a, :moved), :pressed(b)]
  controls.move(1, 100.0, 400.0)
  controls.lift(1)
  expect controls.take_changes() == [:released(b, :moved), :pressed(a), :released(a, :lifted)]
}

test "a thumb that trembles between two buttons doesn't chatter" {
  var controls = row()
  controls.touch(1, 159.0, 400.0)
  for (x, name) in [(164.0, "a"), (156.0, "a"), (166.0, "b"), (156.0, "b"), (154.0, "a")] {
    controls.move(1, x, 400.0)
    expect controls.owned_by(1) == name
  }
}

test "a thumb keeps its button on bare glass, and over anything outside the group" {
  var controls = row()
  controls.touch(1, 100.0, 400.0)
  controls.move(1, each(340.0, 580.0, 800.0, 1100.0), 400.0)
  expect controls.owned_by(1) == "a" and controls.take_changes() == [:pressed(a)]
}

test "a thumb never rolls off a button that has no group" {
  var controls = row()
  controls.touch(1, 340.0, 400.0)
  controls.move(1, each(220.0, 460.0), 400.0)
  expect controls.owned_by(1) == "pause" and controls.take_changes() == [:pressed(:button("pause"))]
}

test "a finger that landed on bare glass presses nothing that it passes over" {
  var controls = row()
  controls.touch(1, 100.0, 100.0)
  controls.move(1, 100.0, 400.0)
  expect controls.owned_by(1) is none and controls.take_changes().is_empty()
}

test "rolling over a button that another finger holds leaves it down" {
  var controls = row()
  controls.touch(1, 100.0, 400.0)
  controls.touch(2, 220.0, 400.0)
  _ = controls.take_changes()
  controls.move(1, 220.0, 400.0)
  controls.move(1, 100.0, 400.0)
  expect controls.take_changes() == [:released(a, :moved), :pressed(a)] and controls.is_down(b)
}

// Measured in pixels, it would roll on at 382 and back at 368.
test "a roll is measured in each button's own radii" {
  var controls = Controls(
    [
      thumbs.button("large", at(300.0, 400.0), diameter: 20.0, reach: 10.0, group: "face"),
      thumbs.button("small", at(450.0, 400.0), diameter: 10.0, reach: 10.0, group: "face"),
    ],
    phone,
  )

  controls.touch(1, 300.0, 400.0)
  for (x, name) in [(405.0, "large"), (406.0, "small"), (395.0, "small"), (394.0, "large")] {
    controls.move(1, x, 400.0)
    expect controls.owned_by(1) == name
  }
}

test "a thumb doesn't roll until the next button is in reach" {
  var controls = row()
  controls.touch(1, 100.0, 400.0)
  for (y, name) in [(491.0, "a"), (490.0, "b")] {
    controls.move(1, 220.0, y)
    expect controls.owned_by(1) == name
  }
}

test "a roll that's tied between two buttons goes to the later in the layout" {
  (upper, lower) = each(("a", "b"), ("b", "a"))
  layout = [
    thumbs.button(upper, at(400.0, 350.0), group: "face"),
    thumbs.button(lower, at(400.0, 450.0), group: "face"),
    thumbs.button("c", at(200.0, 400.0), group: "face"),
  ].sorted_by(control => control.name)

  var controls = Controls(layout, phone)
  controls.touch(1, 200.0, 400.0)

  // The first spot is on both, and the second is outside both.
  controls.move(1, each(400.0, 450.0), 400.0)
  expect controls.owned_by(1) == "b"
}
