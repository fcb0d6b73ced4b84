import thumbs {
  BadPosition, BadRest, Button, Controls, Insets, Place, Rectangle, Rest, Screen, Zone,
}
import ./helpers { center, got_at, horn, is_near, lamp, real_phone, rover, zoned_rover }

const heel = Rest { place: Place { anchor: :bottom_left }, width: 40.0, height: 40.0 }

fn rover_with_rest() -> Controls {
  var controls = zoned_rover()
  controls.set_rests([heel])
  controls
}

fn rests_at(take controls: Controls, x: F64, y: F64) -> Bool {
  controls.touch(99, x, y)
  controls.is_resting(99)
}

test "a rest is placed and mirrored like a control, but isn't moved in" {
  var controls = rover_with_rest()
  shapes = controls.shapes()
  expect controls.rest_hints()
    == [Rectangle { left: -120.0, top: 270.0, right: 120.0, bottom: 510.0 }]

  place = Place { anchor: :top_right, x: 5.0, y: -10.0, is_mirrored: false }
  controls.set_rests([Rest { place, width: 20.0, height: 10.0 }, heel])
  expect controls.shapes() == shapes
  controls.set_screen(Screen { ..real_phone, insets: Insets { left: 60.0, right: 10.0 } })
  controls.set_hand(:left)
  expect controls.rest_hints() == [
    Rectangle { left: 740.0, top: -90.0, right: 860.0, bottom: -30.0 },
    Rectangle { left: 710.0, top: 270.0, right: 950.0, bottom: 510.0 },
  ]
}

test "a heel rests and leaves the stick to the thumb, whose face comes before the rest" {
  var controls = rover_with_rest()
  controls.touch(1, 3.0, 385.0)
  controls.move(1, 144.0, 270.0)
  expect controls.owned_by(1) is none and controls.is_resting(1)
  controls.touch(2, 110.0, 290.0)
  controls.move(2, 110.0, 218.0)
  expect is_near(controls.tilt("drive"), 0.0, 1.0)
  controls.move(2, 3.0, 385.0)
  expect controls.owned_by(2) == "drive" and not controls.is_resting(2)
  controls.cancel_all()
  expect not controls.is_resting(1) and not controls.is_resting(2)
}

test "for the left hand, the heel rests on the other side" {
  var controls = rover_with_rest()
  controls.set_hand(:left)
  expect rests_at(controls, 837.0, 385.0) and not rests_at(controls, 3.0, 385.0)
}

test "a rest includes its edges, and comes before a reach or a zone" {
  var controls = each(Controls(rover, real_phone), zoned_rover())
  controls.set_rests([heel])
  expect rests_at(controls, 120.0, 385.0) and rests_at(controls, 3.0, 270.0)
  expect got_at(controls, 121.0, 385.0) == "drive" and got_at(controls, 3.0, 269.0) == "drive"
}

test "a finger that gets nothing for another reason isn't resting" {
  var controls = rover_with_rest()
  expect not rests_at(controls, 421.0, 195.0)
  controls.touch(1, 410.0, 100.0)

  // The second is on the rest, and also on the face of the stick that finger 1 has.
  (x, y) = each((300.0, 100.0), (110.0, 290.0))
  expect got_at(controls, x, y) is none and not rests_at(controls, x, y)
}

type Ending = lifts | is_canceled | lands_again

test "a finger rests until its own touch ends, in any way" {
  var controls = rover_with_rest()
  for finger in [1, 2] { controls.touch(finger, 3.0, 385.0) }
  controls.set_hand(:left)
  controls.set_screen(Screen { ..real_phone, width: 390.0, height: 840.0 })
  controls.set_layout([])
  expect controls.touch(1, F64.nan(), 0.0) fails BadPosition { .. }
  expect controls.is_resting(1)
  match each(Ending.all) {
    :lifts => controls.lift(1)
    :is_canceled => controls.cancel(1)
    :lands_again => controls.touch(1, 200.0, 200.0)
  }

  expect not controls.is_resting(1) and controls.is_resting(2)
}

test "a finger that lands again on a rest lets go of what it had" {
  var controls = rover_with_rest()
  controls.touch(1, 666.0, 324.0)
  controls.touch(1, 3.0, 385.0)
  expect controls.is_resting(1) and controls.owned_by(1) is none
  expect controls.take_changes() == [:pressed(horn), :released(horn, :canceled)]
}

test "a rest that appears under a thumb takes nothing from it, and a roll ignores the rest" {
  var controls = Controls(rover, real_phone)
  controls.touch(1, 666.0, 270.0)
  controls.set_rests([Rest { place: center, width: F64.infinity(), height: F64.infinity() }])
  expect controls.owned_by(1) == "horn" and not controls.is_resting(1)
  expect rests_at(controls, 756.0, 240.0)
  controls.move(1, 756.0, 240.0)
  expect controls.owned_by(1) == "lamp"
}

test "zones and rests can be reshaped in mid-drive" {
  var controls = rover_with_rest()
  controls.touch(1, 3.0, 385.0)
  controls.touch(2, 400.0, 200.0)
  controls.move(2, 400.0, 128.0)
  controls.touch(3, 666.0, 324.0)
  controls.set_rests([])
  controls.set_zones(Map.of_pairs([("drive", Zone { right: 0.25 })]))
  expect is_near(controls.tilt("drive"), 0.0, 1.0) and controls.is_resting(1)
  expect controls.is_down(horn) and controls.take_changes() == [:pressed(horn)]

  controls.move(2, 400.0, 272.0)
  expect is_near(controls.tilt("drive"), 0.0, -1.0)
  controls.move(3, 756.0, 288.0)
  expect controls.take_changes() == [:released(horn, :moved), :pressed(lamp)]

  for finger in 1..=3 { controls.lift(finger) }
  expect got_at(controls, 400.0, 200.0) is none and got_at(controls, 3.0, 385.0) == "drive"
}

test "a bad rest is refused, and none of its batch gets in" {
  size = each(0.0, -1.0, F64.nan())
  bad = each(Rest { ..heel, width: size }, Rest { ..heel, height: size })
  var controls = rover_with_rest()
  expect controls.set_rests([Rest { ..heel, place: center }, bad]) fails BadRest { index: 1 }
  expect controls.rest_hints() == rover_with_rest().rest_hints()
}
