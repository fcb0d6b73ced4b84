import thumbs { Centering, Controls, Direction, Outline, Part, Shape }
import vectors { vec2 }
import ./helpers { at, is_near, phone }

fn one_of_each(centering: Centering = :dragged) -> Controls {
  Controls(
    [
      thumbs.stick("drive", at(300.0, 500.0), diameter: 20.0, centering: centering),
      thumbs.pad("pan", at(1000.0, 200.0), diameter: 20.0),
      thumbs.button("boost", at(1200.0, 500.0), diameter: 10.0),
    ],
    phone,
  )
}

fn circle(x: F64, y: F64, radius: F64) -> Outline { :circle(vec2(x, y), radius) }

fn stick_outlines(controls: Controls) -> List<Outline> {
  controls.shapes().filter(shape => shape.control == "drive").map(shape => shape.outline)
}

fn active_parts(controls: Controls) -> List<Part> {
  controls.shapes().filter(shape => shape.is_active).map(shape => shape.part)
}

test "at rest, each control is drawn where it was laid out" {
  shapes = one_of_each().shapes()
  expect shapes.map(shape => shape.part) == [
    :stick_base,
    :knob,
    :pad_base,
    :arrow(:up),
    :arrow(:down),
    :arrow(:left),
    :arrow(:right),
    :button,
  ]

  expect stick_outlines(one_of_each()) == [circle(300.0, 500.0, 100.0), circle(300.0, 500.0, 45.0)]
  expect shapes[2].outline == circle(1000.0, 200.0, 100.0)
  expect shapes[7] == Shape {
    control: "boost",
    part: :button,
    outline: circle(1200.0, 500.0, 50.0),
    is_active: false,
  }

  expect active_parts(one_of_each()).is_empty()
}

test "a stick is drawn under the thumb, dragged along, and then sent home" {
  var controls = one_of_each()
  controls.touch(1, 200.0, 400.0)
  controls.move(1, 230.0, 400.0)
  expect stick_outlines(controls) == [circle(200.0, 400.0, 100.0), circle(230.0, 400.0, 45.0)]
  controls.move(1, 600.0, 400.0)
  expect stick_outlines(controls) == [circle(500.0, 400.0, 100.0), circle(600.0, 400.0, 45.0)]
  expect active_parts(controls) == [:stick_base, :knob]
  controls.lift(1)
  expect controls.shapes() == one_of_each().shapes()
}

test "a knob stops at the rim of a stick that isn't dragged" {
  var controls = one_of_each(:fixed)
  controls.touch(1, 300.0, 500.0)
  controls.move(1, 300.0, 100.0)
  expect stick_outlines(controls) == [circle(300.0, 500.0, 100.0), circle(300.0, 400.0, 45.0)]
}

test "a held stick that changes sides is drawn centered, as it reads" {
  var controls = one_of_each()
  controls.touch(1, 200.0, 400.0)
  controls.set_hand(:left)
  expect stick_outlines(controls) == [circle(1100.0, 500.0, 100.0), circle(1100.0, 500.0, 45.0)]
}

test "what's down is lit" {
  var controls = one_of_each()
  controls.touch(1, 1060.0, 140.0)
  controls.touch(2, 1200.0, 500.0)
  expect active_parts(controls) == [:pad_base, :arrow(:up), :arrow(:right), :button]
}

test "an arrow points the way that it presses" {
  var controls = one_of_each()
  part = Part.arrow(each(Direction.all))
  arrow = controls.shapes().first_where(shape => shape.part == part) else panic("it's drawn")
  :triangle(tip, _, _) = arrow.outline else panic("an arrow is a triangle")
  controls.touch(1, tip.x, tip.y)
  expect active_parts(controls) == [:pad_base, part]
}

test "an arrow is a triangle that's the same on either side of its direction" {
  :triangle(tip, one, other) =
    one_of_each().shapes()[3].outline else panic("an arrow is a triangle")
  expect is_near(tip, 1000.0, 115.0)
    and is_near(one, 1028.0, 155.0)
    and is_near(other, 972.0, 155.0)
}
