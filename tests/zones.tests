import thumbs { BadZone, Control, Controls, Hand, Insets, Place, Rectangle, Screen, Zone, ZoneHint }
import vectors { vec2 }
import ./helpers {
  center, got_at, is_near, left_half, lower_left, real_phone, right_half, rover, zero, zoned_rover,
}

const notched = Screen { ..real_phone, insets: Insets { left: 60.0 } }

fn hint(control: Str, left: F64, top: F64, right: F64, bottom: F64) -> ZoneHint {
  ZoneHint { control, area: Rectangle { left, top, right, bottom } }
}

test "a zone is a share of the usable glass, and is mirrored with its control" {
  var controls = zoned_rover(notched)
  expect controls.zone_hints() == [hint("drive", 60.0, 0.0, 450.0, 390.0)]
  controls.set_hand(:left)
  expect controls.zone_hints() == [hint("drive", 450.0, 0.0, 840.0, 390.0)]
  controls.set_layout([thumbs.stick("drive", Place { ..lower_left, is_mirrored: false })])
  expect controls.zone_hints() == [hint("drive", 60.0, 0.0, 450.0, 390.0)]
}

test "the zones are given in the layout's order, and the shapes stay as they are" {
  var controls =
    Controls(rover, Screen { ..real_phone, insets: Insets { top: 10.0, bottom: 20.0 } })
  shapes = controls.shapes()
  expect controls.zone_hints().is_empty()
  middle = Zone { left: 0.25, top: 0.5, right: 0.5, bottom: 0.75 }
  controls.set_zones(Map.of_pairs([("lamp", middle), ("drive", Zone {})]))
  expect controls.zone_hints()
    == [hint("drive", 0.0, 10.0, 840.0, 370.0), hint("lamp", 210.0, 190.0, 420.0, 280.0)]
  expect controls.shapes() == shapes
}

test "a zone lasts until the zones are set again, even while the layout lacks its control" {
  var controls = zoned_rover()
  controls.set_layout(rover[1..])
  expect controls.zone_hints().is_empty()
  controls.set_layout(rover)
  expect controls.zone_hints() == [hint("drive", 0.0, 0.0, 420.0, 390.0)]
  controls.set_zones(Map.of_pairs([("horn", right_half)]))
  expect controls.zone_hints() == [hint("horn", 420.0, 0.0, 840.0, 390.0)]
}

test "a whole zone ends just at the glass's edges, with no rounding" (screen: Screen, hand: Hand) {
  var controls = Controls(rover, screen, hand)
  controls.set_zones(Map.of_pairs([("drive", Zone {})]))
  Insets { left, top, right, bottom } = screen.insets
  if left < screen.width - right and top < screen.height - bottom {
    expect controls.zone_hints()
      == [hint("drive", left, top, screen.width - right, screen.height - bottom)]
  } else {
    expect controls.zone_hints().is_empty()
  }
}

test "a bad zone is refused, and none of its batch gets in" {
  bad = each(
    Zone { left: 0.6, right: 0.4 },
    Zone { left: 0.5, right: 0.5 },
    Zone { bottom: 1.1 },
    Zone { top: 0.5, bottom: 0.5 },
    Zone { left: -0.1 },
    Zone { top: -0.1 },
    Zone { right: F64.infinity() },
    Zone { left: F64.nan() },
    Zone { top: F64.nan() },
    Zone { right: F64.nan() },
    Zone { bottom: F64.nan() },
  )

  var controls = zoned_rover()
  expect controls.set_zones(Map.of_pairs([("drive", right_half), ("horn", bad)])) fails BadZone {
    name: "horn",
  }

  controls.set_screen(real_phone)
  expect controls.zone_hints() == [hint("drive", 0.0, 0.0, 420.0, 390.0)]
}

test "adding, changing and removing zones disturbs no control" {
  pan = thumbs.pad("pan", Place { anchor: :top_right, x: 20.0, y: 17.0 })
  var controls = Controls([rover[0], pan], real_phone)
  controls.touch(1, 144.0, 270.0)
  controls.move(1, 144.0, 198.0)
  controls.touch(2, 660.0, 102.0)
  expect controls.take_changes() == [:pressed(:pad("pan", :left))]
  shapes = controls.shapes()
  added = Map<Text, Zone>.of_pairs([("drive", left_half), ("pan", right_half)])
  swapped = Map<Text, Zone>.of_pairs([("drive", right_half), ("pan", left_half)])
  for zones in [added, swapped, Map()] {
    controls.set_zones(zones)
    expect is_near(controls.tilt("drive"), 0.0, 1.0) and controls.take_changes().is_empty()
    expect controls.shapes() == shapes
  }
}

test "an inset that moves a zone and not its control doesn't stop the stick" {
  var controls = zoned_rover()
  controls.touch(1, 144.0, 270.0)
  controls.move(1, 144.0, 198.0)
  controls.set_screen(Screen { ..real_phone, insets: Insets { top: 30.0 } })
  expect controls.zone_hints() == [hint("drive", 0.0, 30.0, 420.0, 390.0)]
  expect is_near(controls.tilt("drive"), 0.0, 1.0)
  controls.move(1, 144.0, 342.0)
  expect is_near(controls.tilt("drive"), 0.0, -1.0)
}

test "a thumb gets the stick anywhere in its zone, edges included, and it reads zero" {
  var controls = zoned_rover()
  (x, y) = each((0.0, 0.0), (420.0, 195.0), (420.0, 390.0))
  controls.touch(1, x, y)
  expect controls.owned_by(1) == "drive" and is_near(controls.tilt("drive"), 0.0, 0.0)
}

test "a thumb keeps its stick outside the zone, and a second finger in the zone gets nothing" {
  var controls = zoned_rover()
  expect got_at(controls, 421.0, 195.0) is none
  controls.touch(1, 410.0, 100.0)
  controls.move(1, 482.0, 100.0)
  expect is_near(controls.tilt("drive"), 1.0, 0.0)
  expect got_at(controls, 300.0, 100.0) is none
}

test "a zone replaces the reach, but the face still counts" {
  upright = Screen { ..real_phone, width: 390.0, height: 840.0 }
  controls = zoned_rover(upright)
  expect got_at(controls, 190.0, 20.0) == "drive"
  expect got_at(controls, 250.0, 600.0) is none
  expect got_at(Controls(rover, upright), 250.0, 600.0) == "drive"
  expect got_at(controls, 210.0, 700.0) == "drive"
  expect got_at(controls, 190.0, 774.0) == "horn"
}

test "a new reach stops a stick, even though its zone leaves the reach unused" {
  var controls = zoned_rover()
  controls.touch(1, 210.0, 250.0)
  controls.move(1, 210.0, 150.0)
  expect is_near(controls.tilt("drive"), 0.0, 1.0)
  controls.set_layout([thumbs.stick("drive", lower_left, reach: 10.0), rover[1], rover[2]])
  expect controls.owned_by(1) == "drive" and controls.tilt("drive") == zero
  controls.move(1, 210.0, 140.0)
  expect controls.owned_by(1) == "drive" and controls.tilt("drive") == zero
  controls.lift(1)
  controls.touch(1, 400.0, 100.0)
  expect controls.owned_by(1) == "drive"
}

test "a zone keeps clear of a notch, for either hand" {
  var controls = zoned_rover(notched)
  expect got_at(controls, each(60.0, 450.0), 10.0) == "drive"
  expect got_at(controls, each(59.0, 451.0), 10.0) is none
  controls.set_hand(:left)
  expect got_at(controls, 450.0, 10.0) == "drive" and got_at(controls, 449.0, 10.0) is none
}

test "a reach comes before a zone, and the latest of two zones wins" {
  jump = thumbs.button("jump", Place { anchor: :top_right, x: 10.0, y: 10.0 })
  var controls = Controls(rover + [jump], real_phone)
  controls.set_zones(Map.of_pairs([("jump", right_half), ("drive", left_half)]))
  (x, y, name) = each(
    (500.0, 100.0, "jump"),
    (420.0, 100.0, "jump"),
    (666.0, 260.0, "jump"),
    (666.0, 264.0, "horn"),
    (419.0, 100.0, "drive"),
  )

  controls.touch(1, x, y)
  expect controls.owned_by(1) == name and controls.is_down(:button(name)) == (name != "drive")
}

test "a finger whose choice is a taken stick doesn't get the zone under it" {
  var controls = Controls(rover.reversed(), real_phone)
  controls.set_zones(Map.of_pairs([("horn", Zone {}), ("drive", left_half)]))
  controls.touch(1, 10.0, 10.0)
  expect got_at(controls, 20.0, 20.0) is none and got_at(controls, 500.0, 20.0) == "horn"
}

test "with no usable glass, a zone holds nothing and the reach doesn't come back" {
  insets = each(Insets { left: 420.0, right: 420.0 }, Insets { left: 500.0, right: 500.0 })
  var controls = Controls([thumbs.stick("drive", center)], Screen { ..real_phone, insets })
  controls.set_zones(Map.of_pairs([("drive", Zone {})]))
  expect got_at(controls, 420.0, 100.0) is none and got_at(controls, 420.0, 195.0) == "drive"
}

test "a pad or a fixed stick acts at once, however far away in its zone the finger lands" {
  layout = [thumbs.stick("drive", center, centering: :fixed), thumbs.pad("pan", center)]
  var controls = Controls(layout, real_phone)
  controls.set_zones(Map.of_pairs([("drive", left_half), ("pan", right_half)]))
  controls.touch(1, 0.0, 195.0)
  controls.touch(2, 840.0, 195.0)
  expect is_near(controls.tilt("drive"), -1.0, 0.0)
  expect controls.take_changes() == [:pressed(:pad("pan", :right))]
}

test "a program that takes a control apart field by field still compiles" {
  Control { name, kind, place, diameter, reach } = rover[0]
  expect Control { name, kind, place, diameter, reach } == rover[0]
}
