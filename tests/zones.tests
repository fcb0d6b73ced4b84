import thumbs { BadZone, Control, Controls, Hand, Insets, Place, Rectangle, Screen, Zone, ZoneHint }
import ./helpers { is_near, left_half, lower_left, real_phone, right_half, rover, zoned_rover }

const notched = Screen { ..real_phone, insets: Insets { left: 60.0 } }

fn hint(control: Str, left: F64, top: F64, right: F64, bottom: F64) -> ZoneHint {
  ZoneHint { control, area: Rectangle { left, top, right, bottom } }
}

test "a zone is a share of the usable glass, and is mirrored with its control" {
  var controls = zoned_rover(notched)
  expect controls.zone_hints() == [hint("drive", 60.0, 0.0, 450.0, 390.0)]
  controls.set_hand(:left)
  expect controls.zone_hints() == [hint("drive", 450.0, 0.0, 840.0, 390.0)]
  controls.set_layout([thumbs.stick("drive", Place { ..lower_left, is_mirrored: false })])
  expect controls.zone_hints() == [hint("drive", 60.0, 0.0, 450.0, 390.0)]
}

test "the zones are given in the layout's order, and the shapes stay as they are" {
  var controls =
    Controls(rover, Screen { ..real_phone, insets: Insets { top: 10.0, bottom: 20.0 } })
  shapes = controls.shapes()
  expect controls.zone_hints().is_empty()
  middle = Zone { left: 0.25, top: 0.5, right: 0.5, bottom: 0.75 }
  controls.set_zones(Map.of_pairs([("lamp", middle), ("drive", Zone {})]))
  expect controls.zone_hints()
    == [hint("drive", 0.0, 10.0, 840.0, 370.0), hint("lamp", 210.0, 190.0, 420.0, 280.0)]
  expect controls.shapes() == shapes
}

test "a zone lasts until the zones are set again, even while the layout lacks its control" {
  var controls = zoned_rover()
  controls.set_layout(rover[1..])
  expect controls.zone_hints().is_empty()
  controls.set_layout(rover)
  expect controls.zone_hints() == [hint("drive", 0.0, 0.0, 420.0, 390.0)]
  controls.set_zones(Map.of_pairs([("horn", right_half)]))
  expect controls.zone_hints() == [hint("horn", 420.0, 0.0, 840.0, 390.0)]
}

test "a whole zone ends just at the glass's edges, with no rounding" (screen: Screen, hand: Hand) {
  var controls = Controls(rover, screen, hand)
  controls.set_zones(Map.of_pairs([("drive", Zone {})]))
  Insets { left, top, right, bottom } = screen.insets
  if left < screen.width - right and top < screen.height - bottom {
    expect controls.zone_hints()
      == [hint("drive", left, top, screen.width - right, screen.height - bottom)]
  } else {
    expect controls.zone_hints().is_empty()
  }
}

test "a bad zone is refused, and none of its batch gets in" {
  bad = each(
    Zone { left: 0.6, right: 0.4 },
    Zone { left: 0.5, right: 0.5 },
    Zone { bottom: 1.1 },
    Zone { top: 0.5, bottom: 0.5 },
    Zone { left: -0.1 },
    Zone { top: -0.1 },
    Zone { right: F64.infinity() },
    Zone { left: F64.nan() },
    Zone { top: F64.nan() },
    Zone { right: F64.nan() },
    Zone { bottom: F64.nan() },
  )

  var controls = zoned_rover()
  expect controls.set_zones(Map.of_pairs([("drive", right_half), ("horn", bad)])) fails BadZone {
    name: "horn",
  }

  controls.set_screen(real_phone)
  expect controls.zone_hints() == [hint("drive", 0.0, 0.0, 420.0, 390.0)]
}

test "adding, changing and removing zones disturbs no control" {
  pan = thumbs.pad("pan", Place { anchor: :top_right, x: 20.0, y: 17.0 })
  var controls = Controls([rover[0], pan], real_phone)
  controls.touch(1, 144.0, 270.0)
  controls.move(1, 144.0, 198.0)
  controls.touch(2, 660.0, 102.0)
  expect controls.take_changes() == [:pressed(:pad("pan", :left))]
  shapes = controls.shapes()
  added = Map<Text, Zone>.of_pairs([("drive", left_half), ("pan", right_half)])
  swapped = Map<Text, Zone>.of_pairs([("drive", right_half), ("pan", left_half)])
  for zones in [added, swapped, Map()] {
    controls.set_zones(zones)
    expect is_near(controls.tilt("drive"), 0.0, 1.0) and controls.take_changes().is_empty()
    expect controls.shapes() == shapes
  }
}

test "an inset that moves a zone and not its control doesn't stop the stick" {
  var controls = zoned_rover()
  controls.touch(1, 144.0, 270.0)
  controls.move(1, 144.0, 198.0)
  controls.set_screen(Screen { ..real_phone, insets: Insets { top: 30.0 } })
  expect controls.zone_hints() == [hint("drive", 0.0, 30.0, 420.0, 390.0)]
  expect is_near(controls.tilt("drive"), 0.0, 1.0)
  controls.move(1, 144.0, 342.0)
  expect is_near(controls.tilt("drive"), 0.0, -1.0)
}

test "a program that takes a control apart field by field still compiles" {
  Control { name, kind, place, diameter, reach } = rover[0]
  expect Control { name, kind, place, diameter, reach } == rover[0]
}
