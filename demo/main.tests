test "the rover gets these commands" {
  expect play().map(frame => frame.commands) == [
    "speed 0.00, turn 0.00",
    "speed 0.00, turn 0.00",
    "speed 0.58, turn 0.00",
    "speed 0.47, turn 0.88",
    "speed 0.47, turn 0.88, horn on",
    "speed 0.47, turn 0.88, horn off, lamp on",
    "speed 0.47, turn 0.88, lamp off",
    "speed 0.47, turn 0.88, pan left, pan up",
    "speed 0.00, turn 0.00, stop left, stop up",
    "speed 0.00, turn 0.00",
  ]
}

test "the picture has every shape of every step" {
  svg = film_strip(play(), phone).text()
  expect svg.count("<circle ") == 5 * recording.size
    and svg.count("<polygon ") == 4 * recording.size
  expect svg.contains(`<circle cx="210" cy="250" r="72" fill="#ffb020"`)
}

test "each picture has the zone and the rest, which change sides with the hand for the last two" {
  svg = film_strip(play(), phone).text()
  expect svg.count(`<rect x="0" y="0" width="420" height="390"`) == recording.size - 2
  expect svg.count(`<rect x="0" y="270" width="120" height="120"`) == recording.size - 2
  expect svg.count(`<rect x="420" y="0" width="420" height="390"`) == 2
  expect svg.count(`<rect x="720" y="270" width="120" height="120"`) == 2
}

fn controls_for(hand: Hand) -> Controls {
  var controls = Controls(layout, phone, hand)
  controls.set_zones(zones)
  controls.set_rests(rests)
  controls
}

test "a heel on the rest leaves the stick to the thumb" {
  var controls = controls_for(:right)
  controls.touch(0, 110.0, 320.0)
  controls.touch(1, 210.0, 250.0)
  expect controls.is_resting(0) and controls.owned_by(1) == "drive"
  controls.move(0, 110.0, 350.0)
  expect drive(edit controls) == ["speed 0.00", "turn 0.00"]
  controls.move(1, 210.0, 150.0)
  expect drive(edit controls) == ["speed 1.00", "turn 0.00"]
  controls.touch(2, 120.0, 270.0)
  expect controls.is_resting(2)
}

test "a heel rests on every pixel of a rest, for either hand" {
  var controls = controls_for(each(Hand.all))
  for rest in controls.rest_hints() {
    for x in 0..=840 {
      for y in 0..=390 {
        if rest.left <= F64(x) <= rest.right and rest.top <= F64(y) <= rest.bottom {
          controls.touch(0, F64(x), F64(y))
          expect controls.is_resting(0)
        }
      }
    }
  }
}
