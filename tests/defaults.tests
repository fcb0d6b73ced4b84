import thumbs { Centering, Control, Controls, Pad, Reach, Stick }
import vectors { vec2 }
import ./helpers { at, center, real_phone, zero }

test "the default sizes and settings are those in the README" {
  place = at(300.0, 400.0)
  stick = Stick { centering: :dragged, dead_zone: 0.1 }
  pad = Pad { ways: :eight, dead_zone: 0.2 }
  expect thumbs.stick("a", place)
    == Control { name: "a", kind: :stick(stick), place, diameter: 24.0, reach: 25.0 }
  expect thumbs.stick("a", place, centering: :floating).reach == 25.0
  expect thumbs.stick("a", place, centering: :fixed).reach == 6.0
  expect thumbs.pad("a", place)
    == Control { name: "a", kind: :pad(pad), place, diameter: 26.0, reach: 6.0 }
  expect thumbs.button("a", place)
    == Control { name: "a", kind: :button(none), place, diameter: 13.0, reach: 4.0 }
}

type Stray {
  diameter: Int where 1 <= it <= 60,
  millimeters_out: Int where 7 <= it <= 40,
  degrees: Int where 0 <= it < 360,
}

test "by default, a landing over 6 mm outside any control's rim moves and fires nothing" (
  stray: Stray,
) {
  diameter = F64(stray.diameter)
  every_kind = Centering.all.map(
    centering => thumbs.stick("a", center, diameter, centering: centering)
  ) + [thumbs.pad("a", center, diameter), thumbs.button("a", center, diameter)]

  pixels = (diameter / 2.0 + F64(stray.millimeters_out)) * real_phone.pixels_per_mm
  angle = F64(stray.degrees).to_radians()
  for control in every_kind {
    var controls = Controls([control], real_phone)
    controls.touch(1, 420.0 + pixels * angle.cos(), 195.0 + pixels * angle.sin())
    expect controls.tilt("a") == zero and controls.take_changes().is_empty()
  }
}

test "a reach that's given to a stick is used as it is" (reach: Reach, centering: Centering) {
  expect thumbs.stick("a", center, reach: reach, centering: centering).reach == reach
}
