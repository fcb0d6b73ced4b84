import thumbs { BadTrim, Controls, Screen }
import ./helpers { real_phone, rover, zoned_rover }

fn trimmed_rover(trim: F64) -> Controls {
  var controls = zoned_rover()
  controls.set_trim("drive", trim)
  controls
}

test "a trim is 0 until it's set, and a new one replaces it for that name alone" {
  var controls = zoned_rover()
  expect controls.trim("drive") == 0.0
  controls.set_trim("horn", 0.2)
  for trim in [0.1, 0.25, -0.25, 0.0] {
    controls.set_trim("drive", trim)
    expect controls.trim("drive") == trim
    expect controls.trim("horn") == 0.2 and controls.trim("look") == 0.0
  }
}

test "a trim lasts through any layout, screen or hand" {
  var controls = trimmed_rover(0.1)
  controls.set_layout(rover[1..])
  controls.set_screen(Screen { ..real_phone, width: 390.0, height: 840.0 })
  controls.set_hand(:left)
  controls.set_zones(Map())
  controls.set_rests([])
  controls.cancel_all()
  expect controls.trim("drive") == 0.1
}

test "a bad trim is refused, and the old one stays" {
  bad = each(0.26, -0.3, 0.25000000000000006, F64.infinity(), -F64.infinity(), F64.nan())
  var controls = trimmed_rover(0.1)
  expect controls.set_trim("drive", bad) fails BadTrim { name: "drive", .. }
  expect controls.trim("drive") == 0.1
}

test "a refusal says which trim is wrong" {
  expect BadTrim { name: "drive", trim: 0.26 }.text()
    == "the trim of drive has to be from -0.25 to 0.25, not 0.26"
}
