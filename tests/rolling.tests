import thumbs { Button, Control, Controls, Insets, Place, Screen, Zone }
import ./helpers {
  at, center, horn, lamp, left_half, phone, real_phone, right_half, rover, small_phone,
}

const a = Button.button("a")
const b = Button.button("b")

// Each has a radius of 50 pixels, and reaches 40 more.
fn row() -> Controls {
  Controls(
    [
      thumbs.button("a", at(100.0, 400.0), diameter: 10.0, group: "face"),
      thumbs.button("b", at(220.0, 400.0), diameter: 10.0, group: "face"),
      thumbs.button("pause", at(340.0, 400.0), diameter: 10.0),
      thumbs.button("quit", at(460.0, 400.0), diameter: 10.0),
      thumbs.button("zoom", at(580.0, 400.0), diameter: 10.0, group: "camera"),
      thumbs.stick("aim", at(1100.0, 400.0)),
    ],
    phone,
  )
}

test "a thumb rolls to another button in the group, and back" {
  var controls = row()
  controls.touch(1, 100.0, 400.0)
  controls.move(1, 220.0, 400.0)
  expect controls.owned_by(1) == "b"
  expect controls.take_changes() == [:pressed(a), :released(a, :moved), :pressed(b)]
  controls.move(1, 100.0, 400.0)
  controls.lift(1)
  expect controls.take_changes() == [:released(b, :moved), :pressed(a), :released(a, :lifted)]
}

test "a thumb that trembles between two buttons doesn't chatter" {
  var controls = row()
  controls.touch(1, 159.0, 400.0)
  for (x, name) in [(164.0, "a"), (156.0, "a"), (166.0, "b"), (156.0, "b"), (154.0, "a")] {
    controls.move(1, x, 400.0)
    expect controls.owned_by(1) == name
  }
}

test "a thumb keeps its button on bare glass, and over anything outside the group" {
  var controls = row()
  controls.touch(1, 100.0, 400.0)
  controls.move(1, each(340.0, 580.0, 800.0, 1100.0), 400.0)
  expect controls.owned_by(1) == "a" and controls.take_changes() == [:pressed(a)]
}

test "a thumb never rolls off a button that has no group" {
  var controls = row()
  controls.touch(1, 340.0, 400.0)
  controls.move(1, each(220.0, 460.0), 400.0)
  expect controls.owned_by(1) == "pause" and controls.take_changes() == [:pressed(:button("pause"))]
}

test "a finger that landed on bare glass presses nothing that it passes over" {
  var controls = row()
  controls.touch(1, 100.0, 100.0)
  controls.move(1, 100.0, 400.0)
  expect controls.owned_by(1) is none and controls.take_changes().is_empty()
}

test "rolling over a button that another finger holds leaves it down" {
  var controls = row()
  controls.touch(1, 100.0, 400.0)
  controls.touch(2, 220.0, 400.0)
  _ = controls.take_changes()
  controls.move(1, 220.0, 400.0)
  controls.move(1, 100.0, 400.0)
  expect controls.take_changes() == [:released(a, :moved), :pressed(a)] and controls.is_down(b)
}

// Measured in pixels, it would roll on at 382 and back at 368.
test "a roll is measured in each button's own radii" {
  var controls = Controls(
    [
      thumbs.button("large", at(300.0, 400.0), diameter: 20.0, reach: 10.0, group: "face"),
      thumbs.button("small", at(450.0, 400.0), diameter: 10.0, reach: 10.0, group: "face"),
    ],
    phone,
  )

  controls.touch(1, 300.0, 400.0)
  for (x, name) in [(405.0, "large"), (406.0, "small"), (395.0, "small"), (394.0, "large")] {
    controls.move(1, x, 400.0)
    expect controls.owned_by(1) == name
  }
}

test "a thumb doesn't roll until the next button is in reach" {
  var controls = row()
  controls.touch(1, 100.0, 400.0)
  for (y, name) in [(491.0, "a"), (490.0, "b")] {
    controls.move(1, 220.0, y)
    expect controls.owned_by(1) == name
  }
}

test "a roll that's tied between two buttons goes to the later in the layout" {
  (upper, lower) = each(("a", "b"), ("b", "a"))
  layout = [
    thumbs.button(upper, at(400.0, 350.0), group: "face"),
    thumbs.button(lower, at(400.0, 450.0), group: "face"),
    thumbs.button("c", at(200.0, 400.0), group: "face"),
  ].sorted_by(control => control.name)

  var controls = Controls(layout, phone)
  controls.touch(1, 200.0, 400.0)

  // The first spot is on both, and the second is outside both.
  controls.move(1, each(400.0, 450.0), 400.0)
  expect controls.owned_by(1) == "b"
}

// ## Layout changes

const fire = Button.button("fire")
const horn_control = thumbs.button("horn", center, group: "actions")
const fire_control = thumbs.button("fire", Place { ..center, x: 15.0 }, group: "actions")
const corner = Place { anchor: :top_left, x: 10.0, y: 10.0 }
const lamp_control = thumbs.button("lamp", corner, group: "actions")

test "a button that appears beside a resting thumb doesn't fire until the thumb lands again" {
  var controls = Controls([horn_control], real_phone)
  controls.touch(1, 474.0, 195.0)
  expect controls.take_changes() == [:pressed(horn)]
  controls.set_layout([horn_control, fire_control])
  for x in [475.0, 510.0] { controls.move(1, x, 195.0) }
  expect controls.take_changes().is_empty()
  controls.lift(1)
  expect controls.take_changes() == [:released(horn, :lifted)]
  controls.touch(1, 510.0, 195.0)
  expect controls.take_changes() == [:pressed(fire)]
  controls.move(1, 420.0, 195.0)
  expect controls.take_changes() == [:released(fire, :moved), :pressed(horn)]
}

type GroupChange = removal | new_order | new_reach | ungrouping | new_insets | new_hand

test "any change to a thumb's group ends its rolls, even one that's undone" {
  layout = [horn_control, fire_control, lamp_control]
  var controls = Controls(layout, real_phone)
  controls.touch(1, 420.0, 195.0)
  match each(GroupChange.all) {
    :removal => controls.set_layout([horn_control, fire_control])
    :new_order => controls.set_layout([fire_control, horn_control, lamp_control])
    :new_reach =>
      controls.set_layout([horn_control, fire_control, Control { ..lamp_control, reach: 5.0 }])
    :ungrouping => controls.set_layout([horn_control, fire_control, thumbs.button("lamp", corner)])
    :new_insets =>
      controls.set_screen(Screen { ..real_phone, insets: Insets { top: 8.0, bottom: 8.0 } })
    :new_hand => controls.set_hand(:left)
  }

  controls.set_layout(layout)
  controls.set_screen(real_phone)
  controls.set_hand(:right)
  controls.move(1, 510.0, 195.0)
  expect controls.take_changes() == [:pressed(horn)]
}

test "a change that leaves the group as it was doesn't affect rolls" {
  var controls = Controls([horn_control, fire_control], real_phone)
  controls.touch(1, 420.0, 195.0)
  other = each(thumbs.button("pause", corner), thumbs.button("zoom", corner, group: "camera"))
  controls.set_layout([other, horn_control, fire_control])
  controls.move(1, 510.0, 195.0)
  expect controls.take_changes() == [:pressed(horn), :released(horn, :moved), :pressed(fire)]
}

test "a finger that lands after the change rolls, though it shares a button with one that can't" {
  var controls = Controls([horn_control], real_phone)
  controls.touch(1, 420.0, 195.0)
  controls.set_layout([horn_control, fire_control])
  controls.touch(2, 420.0, 195.0)
  for finger in [1, 2] { controls.move(finger, 510.0, 195.0) }
  expect controls.owned_by(1) == "horn" and controls.owned_by(2) == "fire"
}

// A thumb is at (300, 195) and presses a, which is at (120, 195). b is at (720, 195).
fn pressing_one_of_two_halves() -> Controls {
  var controls = Controls(
    [
      thumbs.button("a", Place { anchor: :left, x: 20.0 }, group: "face"),
      thumbs.button("b", Place { anchor: :right, x: 20.0 }, group: "face"),
    ],
    real_phone,
  )

  controls.set_zones(Map.of_pairs([("a", left_half), ("b", right_half)]))
  controls.touch(1, 300.0, 195.0)
  expect controls.take_changes() == [:pressed(a)]
  controls
}

test "a thumb rolls into another button's zone once it's clearly nearer to that button" {
  var controls = pressing_one_of_two_halves()
  controls.move(1, 430.0, 195.0)
  expect controls.take_changes().is_empty()
  controls.move(1, 450.0, 195.0)
  expect controls.take_changes() == [:released(a, :moved), :pressed(b)]
}

type ZoneChange = other_grows | own_shrinks | other_goes | insets_move_both

test "a change to a zone of the group ends a thumb's rolls until it lands again" {
  var controls = pressing_one_of_two_halves()
  match each(ZoneChange.all) {
    :other_grows => controls.set_zones(Map.of_pairs([("a", left_half), ("b", Zone { left: 0.25 })]))
    :own_shrinks =>
      controls.set_zones(Map.of_pairs([("a", Zone { right: 0.4 }), ("b", right_half)]))
    :other_goes => controls.set_zones(Map.of_pairs([("a", left_half)]))
    :insets_move_both =>
      controls.set_screen(Screen { ..real_phone, insets: Insets { top: 8.0, bottom: 8.0 } })
  }

  controls.move(1, 720.0, 195.0)
  expect controls.take_changes().is_empty() and controls.is_down(a)
  controls.lift(1)
  controls.touch(1, 120.0, 195.0)
  controls.move(1, 720.0, 195.0)
  expect controls.owned_by(1) == "b"
}

test "a zone that appears under a still thumb doesn't fire its button" {
  var controls = Controls([horn_control, fire_control], real_phone)
  controls.touch(1, 420.0, 195.0)
  controls.move(1, 800.0, 195.0)
  controls.set_zones(Map.of_pairs([("fire", right_half)]))
  controls.move(1, 801.0, 195.0)
  expect controls.take_changes() == [:pressed(horn)]
}

test "setting a group's zones just as they were doesn't affect rolls" {
  var controls = pressing_one_of_two_halves()
  controls.set_zones(Map.of_pairs([("b", right_half), ("pause", Zone {}), ("a", left_half)]))
  controls.move(1, 450.0, 195.0)
  expect controls.owned_by(1) == "b"
}

// ## Screens whose numbers aren't round
// rounding.tests tries these rules on random screens.

test "a far inset doesn't end a left thumb's rolls" {
  var controls = Controls(rover, small_phone, :left)
  controls.touch(1, 183.0, 291.0)
  expect controls.take_changes() == [:pressed(horn)]
  controls.set_screen(Screen { ..small_phone, insets: Insets { right: 48.0 } })
  controls.move(1, 88.0, 253.0)
  expect controls.take_changes() == [:released(horn, :moved), :pressed(lamp)]
}

// Finger 1 holds "down", which is at (422, 318). "up" is at (422, 210), and has this zone.
fn holding_down(zone: Zone) -> Controls {
  layout = [
    thumbs.button("up", Place { anchor: :bottom, y: 30.0 }, group: "lift"),
    thumbs.button("down", Place { anchor: :bottom, y: 12.0 }, group: "lift"),
  ]

  var controls = Controls(layout, Screen { ..real_phone, width: 844.0 })
  controls.set_zones(Map.of_pairs([("up", zone)]))
  controls.touch(1, 422.0, 318.0)
  expect controls.take_changes() == [:pressed(:button("down"))]
  controls
}

test "a change of hands doesn't end the rolls in a centered group with a centered zone" {
  var controls = holding_down(Zone { left: 0.3, right: 0.7 })
  controls.set_hand(:left)
  controls.move(1, 422.0, 210.0)
  expect controls.take_changes() == [:released(:button("down"), :moved), :pressed(:button("up"))]
}

test "a change of hands ends a centered group's rolls if it moves a zone" {
  var controls = holding_down(Zone { left: 0.3, right: 0.6 })
  controls.set_hand(:left)
  controls.move(1, 422.0, 210.0)
  expect controls.take_changes().is_empty()
}

test "an inset that moves only a zone by 0.001 pixels ends the rolls, even in ten steps" {
  var controls = holding_down(Zone { left: 0.3, right: 0.7 })
  var twin = copy controls
  for step in 1..=10 {
    controls.set_screen(Screen { ..controls.screen, insets: Insets { top: 0.0001 * F64(step) } })
  }

  expect controls.is_down(:button("down"))
  controls.move(1, 422.0, 210.0)
  expect controls.take_changes().is_empty() and controls.owned_by(1) == "down"
  twin.move(1, 422.0, 210.0)
  expect twin.take_changes() == [:released(:button("down"), :moved), :pressed(:button("up"))]
}
