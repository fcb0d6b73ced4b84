// How the failures read. The tests of each call check that a failure changes nothing.
import thumbs { Controls, Rest, Zone }
import ./helpers { center, real_phone, rover }

test "a refused layout names the control that it has twice" {
  var controls = Controls(rover, real_phone), message = ""
  controls.set_layout(rover + [rover[1]]) catch e { message = e.text() }
  expect message == "the layout has two controls named horn"
}

test "a refused zone names its control" {
  var controls = Controls(rover, real_phone), message = ""
  controls.set_zones(Map.of_pairs([("horn", Zone { right: 1.5 })])) catch e { message = e.text() }
  expect message == "the zone of horn needs edges from 0 to 1, and a positive width and height"
}

test "a refused rest gives its index" {
  var controls = Controls(rover, real_phone), message = ""
  good = Rest { place: center, width: 40.0, height: 40.0 }
  controls.set_rests([good, Rest { ..good, width: 0.0 }]) catch e { message = e.text() }
  expect message == "the rest at index 1 needs a positive width and height"
}

test "a refused touch gives its position" {
  var controls = Controls(rover, real_phone), message = ""
  controls.touch(1, 2e9, 5.0) catch e { message = e.text() }
  expect message == "the touch at (2000000000, 5) isn't within a billion pixels of the screen"
}
