import thumbs { Button, Change, Control, Controls, Place }
import ./helpers { center, horn, lamp, real_phone, rover }

const a = Button.button("a")
const b = Button.button("b")

fn changes_on_landing(layout: [Control], x: F64) -> List<Change> {
  var controls = Controls(layout, real_phone)
  controls.touch(1, x, 195.0)
  controls.take_changes()
}

test "a button that's drawn on a pad is pressed anywhere on its face, up to the rim" {
  layout = [thumbs.pad("pan", center), thumbs.button("stop", center)]
  expect changes_on_landing(layout, each(420.0, 458.0, 459.0)) == [:pressed(:button("stop"))]
  expect changes_on_landing(layout, each(460.0, 465.0)) == [:pressed(:pad("pan", :right))]
}

test "a button that's hidden under a pad isn't pressed" {
  layout = [thumbs.button("stop", center), thumbs.pad("pan", center)]
  expect changes_on_landing(layout, 458.0) == [:pressed(:pad("pan", :right))]
}

test "of two like buttons at one spot, the top one gets a hit and a near miss" {
  layout = [thumbs.button("a", center), thumbs.button("b", center)]
  expect changes_on_landing(layout, each(420.0, 470.0)) == [:pressed(b)]
}

test "a thumb that has landed on the top button doesn't slip to the one under it" {
  var controls = Controls(
    [
      thumbs.button("a", center, group: "face"),
      thumbs.button("b", Place { ..center, x: 6.0 }, group: "face"),
    ],
    real_phone,
  )

  controls.touch(1, 425.0, 195.0)
  expect controls.take_changes() == [:pressed(b)]
  for x in [425.0, 424.0] { controls.move(1, x, 195.0) }
  expect controls.take_changes().is_empty()
  controls.move(1, 410.0, 195.0)
  expect controls.take_changes() == [:released(b, :moved), :pressed(a)]
}

test "a roll onto the top button still has to be clearly nearer to it" {
  var controls = Controls(
    [
      thumbs.button("a", center, group: "face"),
      thumbs.button("b", Place { ..center, x: 6.0 }, group: "face"),
    ],
    real_phone,
  )

  controls.touch(1, 410.0, 195.0)
  for (x, name) in [(425.0, "a"), (439.0, "a"), (440.0, "b")] {
    controls.move(1, x, 195.0)
    expect controls.owned_by(1) == name
  }
}

test "a thumb rolls onto a button of its group that's covered, where a landing gets the cover" {
  cover = thumbs.button("cover", rover[2].place, diameter: 20.0)
  var controls = Controls(rover + [cover], real_phone)
  controls.touch(1, 666.0, 324.0)
  controls.move(1, 756.0, 288.0)
  expect controls.take_changes() == [:pressed(horn), :released(horn, :moved), :pressed(lamp)]
  controls.touch(2, 756.0, 288.0)
  expect controls.take_changes() == [:pressed(:button("cover"))]
}

test "a held stick covers a button where it's laid out, and not where it has floated" {
  var controls = Controls(
    [
      thumbs.button("a", center),
      thumbs.button("b", Place { ..center, x: 30.0 }),
      thumbs.stick("drive", Place { ..center, x: 3.0 }),
    ],
    real_phone,
  )

  controls.touch(1, 500.0, 195.0)
  controls.move(1, 672.0, 195.0)
  controls.touch(2, 420.0, 195.0)
  controls.touch(3, 600.0, 195.0)
  expect controls.owned_by(1) == "drive" and controls.owned_by(2) is none
  expect controls.take_changes() == [:pressed(b)]
}
