import thumbs { Button, Controls, Direction, Ways }
import ./helpers { at, phone }

const up = Button.pad("walk", :up)
const left = Button.pad("walk", :left)
const right = Button.pad("walk", :right)

// The pad has a radius of 100 pixels, of which 20 are dead.
fn walker(ways: Ways = :eight) -> Controls {
  Controls(
    [
      thumbs.pad("walk", at(300.0, 400.0), diameter: 20.0, ways: ways),
      thumbs.button("jump", at(600.0, 400.0)),
    ],
    phone,
  )
}

// The point that's 80 pixels out, at an angle counterclockwise from the right.
fn toward(degrees: F64) -> (F64, F64) {
  (300.0 + 80.0 * degrees.to_radians().cos(), 400.0 - 80.0 * degrees.to_radians().sin())
}

fn pressed_by_touch(ways: Ways, degrees: F64) -> List<Direction> {
  var controls = walker(ways)
  (x, y) = toward(degrees)
  controls.touch(1, x, y)
  Direction.all.filter(direction => controls.is_down(:pad("walk", direction)))
}

test "an eight-way pad has eight equal sectors" {
  off = each(-22.0, 0.0, 22.0)
  expect pressed_by_touch(:eight, off) == [:right]
  expect pressed_by_touch(:eight, off + 45.0) == [:up, :right]
  expect pressed_by_touch(:eight, off + 90.0) == [:up]
  expect pressed_by_touch(:eight, off + 135.0) == [:up, :left]
  expect pressed_by_touch(:eight, off + 180.0) == [:left]
  expect pressed_by_touch(:eight, off + 225.0) == [:down, :left]
  expect pressed_by_touch(:eight, off + 270.0) == [:down]
  expect pressed_by_touch(:eight, off + 315.0) == [:down, :right]
}

test "a four-way pad has four" {
  off = each(-44.0, 0.0, 44.0)
  expect pressed_by_touch(:four, off) == [:right]
  expect pressed_by_touch(:four, off + 90.0) == [:up]
  expect pressed_by_touch(:four, off + 180.0) == [:left]
  expect pressed_by_touch(:four, off + 270.0) == [:down]
  expect pressed_by_touch(:four, 45.0).size == 1
}

test "rolling through a diagonal doesn't interrupt a direction" {
  var controls = walker()
  controls.touch(1, 380.0, 400.0)
  controls.move(1, 360.0, 340.0)
  controls.move(1, 300.0, 320.0)
  controls.lift(1)
  expect controls.take_changes()
    == [:pressed(right), :pressed(up), :released(right, :moved), :released(up, :lifted)]
}

test "a heading lasts a little way into the next one" {
  (ways, boundary) = each((Ways.four, 45.0), (Ways.eight, 22.5))
  var controls = walker(ways)
  controls.touch(1, 380.0, 400.0)
  for (past, is_up) in [(6.0, false), (8.0, true), (-6.0, true), (-8.0, false)] {
    (x, y) = toward(boundary + past)
    controls.move(1, x, y)
    expect controls.is_down(up) == is_up
  }
}

test "a heading lasts a little way into the dead zone" {
  var controls = walker()
  controls.touch(1, 300.0, 400.0)
  expect controls.owned_by(1) == "walk" and controls.take_changes().is_empty()
  for (pixels, is_down) in [
    (19.0, false),
    (21.0, true),
    (16.0, true),
    (15.01, true),
    (14.99, false),
    (21.0, true),
    (14.0, false),
    (19.0, false),
  ] {
    controls.move(1, 300.0 + pixels, 400.0)
    expect controls.is_down(right) == is_down
  }
}

test "a thumb that comes back to rest in the dead zone presses nothing new" {
  var controls = walker(each(Ways.all))
  controls.touch(1, 380.0, 400.0)
  (x, y) = each((282.0, 400.0), (300.0, 382.0), (309.0, 385.0))
  controls.move(1, x, y)
  expect controls.take_changes() == [:pressed(right), :released(right, :moved)]
}

test "a jump across the pad releases before it presses" {
  var controls = walker()
  controls.touch(1, 380.0, 400.0)
  controls.move(1, 220.0, 400.0)
  expect controls.take_changes() == [:pressed(right), :released(right, :moved), :pressed(left)]
}

test "a thumb keeps its pad, and a second finger can't press the opposite way" {
  var controls = walker()
  controls.touch(1, 380.0, 400.0)
  controls.move(1, 600.0, 400.0)
  controls.touch(2, 220.0, 400.0)
  expect controls.owned_by(1) == "walk" and controls.owned_by(2) is none
  expect controls.take_changes() == [:pressed(right)]
}

test "an exact diagonal on a four-way pad goes to the first of right, down, left and up" {
  (x, y, direction) = each(
    (1.0, 1.0, Direction.right),
    (-1.0, 1.0, Direction.down),
    (-1.0, -1.0, Direction.left),
    (1.0, -1.0, Direction.right),
  )
  var controls = walker(:four)
  controls.touch(1, 300.0 + 60.0 * x, 400.0 + 60.0 * y)
  expect controls.take_changes() == [:pressed(:pad("walk", direction))]
}
