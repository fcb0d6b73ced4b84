import thumbs { Control, Pad, Stick }
import ./helpers { at }

test "the default sizes and settings are those in the README" {
  place = at(300.0, 400.0)
  stick = Stick { centering: :dragged, dead_zone: 0.1 }
  pad = Pad { ways: :eight, dead_zone: 0.2 }
  expect thumbs.stick("a", place)
    == Control { name: "a", kind: :stick(stick), place, diameter: 24.0, reach: 25.0 }
  expect thumbs.pad("a", place)
    == Control { name: "a", kind: :pad(pad), place, diameter: 26.0, reach: 6.0 }
  expect thumbs.button("a", place)
    == Control { name: "a", kind: :button(none), place, diameter: 13.0, reach: 4.0 }
}
